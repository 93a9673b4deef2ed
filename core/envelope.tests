import ./odds { Chance, mean }

test "a plane is dropped only when a new one covers it in every state" {
  var envelope = Envelope([[0.0, 4.0], [1.0, 1.0], [4.0, 0.0], [2.0, 0.5]])
  expect envelope.size() == 4
  envelope.add([2.0, 2.0])
  expect envelope.size() == 3
}

test "a plane is kept for the smallest lead" {
  expect Envelope([[1.0 + F64.epsilon(), 0.0], [1.0, 5.0]]).size() == 2
}

type Level = Int where 0 <= it <= 3

test "the height is that of the highest plane ever added" (added: List<[Level; 2]>, share: u8) {
  planes = added.map(plane => [F64(plane[0]), F64(plane[1])].list()) + [[1.0, 1.0].list()]
  first = F64(share) / 256.0
  belief: Distribution = [
    Chance { index: 0, probability: first },
    Chance { index: 1, probability: 1.0 - first },
  ]

  envelope = Envelope(planes)
  expect envelope.height(belief) == planes.map(plane => mean(belief, plane)).max()
  top = envelope.highest_plane(belief)
  expect mean(belief, [envelope.value(top, 0), envelope.value(top, 1)]) == envelope.height(belief)
}

test "arithmetic on ordinary numbers gives a float's answers" (a: u16, b: u16) {
  x = (F64(a) + 1.0) / 1000.0
  y = 1.0 / (F64(b) + 1.0)
  expect Weight(x).times(Weight(y)).float() == x * y
  expect Weight(x).over(Weight(y)).float() == x / y
  expect Weight(x).plus(Weight(y)).float() == x + y
}

test "a weight far below the smallest float is kept exactly" {
  smallest = Weight(5e-324)
  var tiny = smallest
  for _ in 0..30 { tiny = tiny.times(tiny) }
  expect tiny.float() == 5e-324
  expect tiny.plus(tiny).over(tiny).float() == 2.0
  expect tiny.plus(Weight(0.3)).float() == 0.3
}

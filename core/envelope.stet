// A function of a belief that's the highest of several planes. A plane has a value for each state,
// and its height at a belief is their mean. The literature calls a plane an alpha vector.

import bytes { Bytes }
import ./odds { Distribution }
import ./ranking { first_highest, highest }

// There's a list for each state, with its value in every plane. That way a belief is scored against
// all the planes in one vector loop, which skips the states that it rules out.
pub type Envelope { by_state: List<List<F64>> }

pub Envelope is Bytes

pub fn Envelope.new(planes: [List<F64>]) -> Envelope {
  require not planes.is_empty()

  var envelope = Envelope { by_state: List.filled(planes[0].size, List<F64>()) }
  for plane in planes { envelope.add(plane) }
  envelope
}

pub fn Envelope.size(self) -> Size { @by_state[0].size }

pub fn Envelope.value(self, plane: Size, state: Size) -> F64 { @by_state[state][plane] }

pub fn Envelope.height(self, belief: Distribution) -> F64 { highest(@heights(belief)) }

// Returns the height as it would be if no term were negative, which is the scale of its rounding.
pub fn Envelope.magnitude(self, belief: Distribution) -> F64 {
  plane = @highest_plane(belief)
  belief.sum(state => state.probability * @value(plane, state.index).abs())
}

// The position holds only until the next plane is added.
pub fn Envelope.highest_plane(self, belief: Distribution) -> Size {
  first_highest(@heights(belief))
}

simd fn Envelope.heights(self, belief: Distribution) -> List<F64> {
  var heights = List.filled(@size(), 0.0)
  for state in belief {
    values = @by_state[state.index][..heights.size]
    for plane in 0..heights.size { heights[plane] += state.probability * values[plane] }
  }

  heights
}

// Adds a plane, and drops those that are above it in no state. Dropping any others could lower the
// envelope at a belief that the policy relies on, and it might then earn less than its bound.
pub fn Envelope.add(edit self, plane: [F64]) {
  require plane.size == @by_state.size

  var covered = List.filled_by(@size(), position => position)
  for state, values in @by_state {
    if covered.is_empty() { break }
    covered.retain(position => values[position] <= plane[state])
  }

  for state, edit values in @by_state {
    for position in reverse covered { _ = values.swap_remove(position) }
    values.push(plane[state])
  }
}

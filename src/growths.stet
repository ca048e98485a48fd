// How much longer an edge's detour is than the edge, and exact comparisons of that.

import ./graphs { Graph }
import ./losses { is_lost, survivors }
import ./routes { is_distance }

// An edge whose detour is longer than it is, after the loss of `lost`.
pub data Growth { edge: Size, length: Int, detour_length: i128, lost: Size? = none }
  where 0 <= length < detour_length

// Whether this is an edge's real length, and that of its shortest detour.
pub spec fn Growth.is_measured(self, graph: Graph, kept: [Int]) -> Bool {
  graph.edges.get(@edge) is some(edge)
    and @length == edge.length
    and not is_lost(@edge, @lost)
    and is_distance(graph, survivors(kept, @lost), edge.from, edge.to, @detour_length)
}

pub spec fn Growth.exceeds(self, worst: Growth?) -> Bool {
  if worst is some(known) {
    @detour_length * known.length > known.detour_length * @length
  }
}

// Whether this is strictly more than the worst so far.
pub fn Growth.is_new_worst(self, worst: Growth?) -> Bool {
  claim result == @exceeds(worst)

  known = worst else return true
  grows_more(self, known)
}

// Multiplying out the two fractions could overflow even an i128, so this compares the whole parts,
// and then what's left over.
fn grows_more(a: Growth, b: Growth) -> Bool {
  claim result == (a.detour_length * b.length > b.detour_length * a.length)

  if a.length == 0 or b.length == 0 { return b.length != 0 }
  whole_a = a.detour_length / a.length
  whole_b = b.detour_length / b.length
  if whole_a != whole_b { return whole_a > whole_b }
  (a.detour_length % a.length) * b.length > (b.detour_length % b.length) * a.length
}

// How long a detour an edge of this length can have, and be no worse than `worst`.
pub fn allowance(length: Int, worst: Growth?) -> i128 {
  proved require length >= 0
  claim result >= length
  claim if worst is some(known) {
    result * known.length <= known.detour_length * length
  } else {
    result == length
  }

  known = worst else return length
  if known.length == 0 { return i128.max_value() }

  // The whole part and what's left over are scaled apart, as in `grows_more`. A total that's too
  // large for an i128 is more than any detour.
  whole = known.detour_length / known.length
  rest = (known.detour_length - whole * known.length) * length / known.length
  whole.checked_mul(length)?.checked_add(rest) else i128.max_value()
}

// How far a node is from where a search began, and the order in which searches visit nodes.

// More than any length times any stretch, and so more than any way that visits no node twice. Two
// of these and a length still add up within an i128.
pub const out_of_reach = i128(Int.max_value()) * Int.max_value() + 1

pub type Distance = i128 where 0 <= it <= out_of_reach

// A node is queued again whenever its distance falls, so its older entries are out of date.
pub data Entry { distance: Distance, node: Size }

pub fn is_nearer(a: Entry, b: Entry) -> Bool { a.distance < b.distance }

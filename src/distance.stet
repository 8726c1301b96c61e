// What claims mean by near: that some point of one segment is within reach of some point of the
// other. The lemmas in distance_proofs.stet show that the code's shortcuts come to the same.
part distance_proofs

import ./geometry { Point, Reach, Segment }

// Picks the points that are `first / whole` and `second / whole` of the way along two segments.
pub spec data Shares { first: Int, second: Int, whole: Int }

// How far apart those points are across the panel, and up it, multiplied by `whole`.
pub spec fn across(a: Segment, b: Segment, at: Shares) -> Int {
  (a.from.x - b.from.x) * at.whole
    + (a.to.x - a.from.x) * at.first
    - (b.to.x - b.from.x) * at.second
}

pub spec fn up(a: Segment, b: Segment, at: Shares) -> Int {
  (a.from.y - b.from.y) * at.whole
    + (a.to.y - a.from.y) * at.first
    - (b.to.y - b.from.y) * at.second
}

pub spec fn is_no_longer(x: Int, y: Int, length: Int) -> Bool { x * x + y * y <= length * length }

pub spec fn are_near_at(a: Segment, b: Segment, reach: Int, at: Shares) -> Bool {
  at.whole > 0
    and 0 <= at.first <= at.whole
    and 0 <= at.second <= at.whole
    and is_no_longer(across(a, b, at), up(a, b, at), reach * at.whole)
}

pub spec fn are_near(a: Segment, b: Segment, reach: Int) -> Bool {
  any at: Shares { are_near_at(a, b, reach, at) }
}

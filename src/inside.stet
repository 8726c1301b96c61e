// What claims mean by inside. That calls nothing in geometry.stet, and looks upwards from a point
// where that looks to the right, so one slip can't change both.
part inside_proofs

import ./distance
import ./geometry { Point, Reach, Segment }

pub spec fn corner_at(corners: [Point], at: Int) -> Point {
  require 0 <= at <= corners.size and corners.size > 0

  if at == corners.size { corners[0] } else { corners[at] }
}

// How far above the point an edge's line passes, multiplied by how far the edge runs to the right.
spec fn height_over(from: Point, to: Point, point: Point) -> Int {
  (from.y - point.y) * (to.x - point.x) + (to.y - point.y) * (point.x - from.x)
}

pub spec fn is_on_edge(from: Point, to: Point, point: Point) -> Bool {
  height_over(from, to, point) == 0
    and min(from.x, to.x) <= point.x <= max(from.x, to.x)
    and min(from.y, to.y) <= point.y <= max(from.y, to.y)
}

pub spec fn is_on_border(corners: [Point], point: Point) -> Bool {
  any at in 0..corners.size { is_on_edge(corners[at], corner_at(corners, at + 1), point) }
}

// 1 if the edge passes over the point going left, and -1 if it does going right.
pub spec fn pass_over(from: Point, to: Point, point: Point) -> Int {
  if to.x <= point.x < from.x and height_over(from, to, point) < 0 { return 1 }
  if from.x <= point.x < to.x and height_over(from, to, point) > 0 { return -1 }
  0
}

// Adds up the passes of the first `count` edges.
pub spec fn passes_over(corners: [Point], count: Int, point: Point) -> Int {
  require 0 <= count <= corners.size

  if count == 0 { return 0 }
  passes_over(corners, count - 1, point)
    + pass_over(corners[count - 1], corner_at(corners, count), point)
}

// A shape that goes round a point passes over it more often one way than the other.
pub spec fn is_inside(corners: [Point], point: Point) -> Bool {
  not is_on_border(corners, point) and passes_over(corners, corners.size, point) != 0
}

// 1 if the corner is in the quarter of the plane that's above the point and to its right.
pub spec fn upper_right(corner: Point, point: Point) -> Int {
  if corner.x > point.x and corner.y > point.y { 1 } else { 0 }
}

// An edge enters or leaves that quarter either over the point or on its right.
pub proof fn enters_quarter(from: Point, to: Point, point: Point, side: Int) {
  require not is_on_edge(from, to, point)
  require side == (to.x - from.x) * (point.y - from.y) - (to.y - from.y) * (point.x - from.x)
  claim upper_right(to, point) - upper_right(from, point) + pass_over(from, to, point)
    == if from.y <= point.y < to.y and side > 0 {
      1
    } else if to.y <= point.y < from.y and side < 0 {
      -1
    } else {
      0
    }
}

// What's inside a shape has some of its corners on each side.
pub proof fn lies_between_corners(corners: [Point], point: Point) {
  require is_inside(corners, point)
  claim any corner in corners { corner.x < point.x }
  claim any corner in corners { corner.x > point.x }
  claim any corner in corners { corner.y < point.y }
  claim any corner in corners { corner.y > point.y }

  passes_cancel(corners, corners.size, point)
}

spec fn right_of(corner: Point, point: Point) -> Int {
  if corner.x > point.x { 1 } else { 0 }
}

spec fn upper_left(corner: Point, point: Point) -> Int {
  if corner.x <= point.x and corner.y > point.y { 1 } else { 0 }
}

// If all the corners are to one side, the passes depend only on where a path starts and ends.
proof fn passes_cancel(corners: [Point], count: Int, point: Point) {
  require 0 <= count <= corners.size and corners.size > 0 and not is_on_border(corners, point)
  claim if every corner in corners { corner.x <= point.x } {
    passes_over(corners, count, point) == 0
  }

  claim if every corner in corners { corner.y <= point.y } {
    passes_over(corners, count, point) == 0
  }

  claim if every corner in corners { corner.x >= point.x } {
    passes_over(corners, count, point)
      == upper_left(corner_at(corners, count), point) - upper_left(corners[0], point)
  }

  claim if every corner in corners { corner.y >= point.y } {
    passes_over(corners, count, point)
      == right_of(corners[0], point) - right_of(corner_at(corners, count), point)
  }

  if count > 0 {
    passes_cancel(corners, count - 1, point)
    one_sided_pass(corners[count - 1], corner_at(corners, count), point)
  }
}

proof fn one_sided_pass(from: Point, to: Point, point: Point) {
  require not is_on_edge(from, to, point)
  claim if max(from.y, to.y) <= point.y { pass_over(from, to, point) == 0 }
  claim if min(from.x, to.x) >= point.x {
    pass_over(from, to, point) == upper_left(to, point) - upper_left(from, point)
  }

  claim if min(from.y, to.y) >= point.y {
    pass_over(from, to, point) == right_of(from, point) - right_of(to, point)
  }
}

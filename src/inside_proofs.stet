// Lemmas that show that a path can't get in or out of a shape without meeting its edge.
part of inside

// 1 if the corner is straight above the path, which runs to the right.
spec fn above(corner: Point, path: Segment) -> Int {
  if path.from.x < corner.x <= path.to.x and height_over(path.from, path.to, corner) < 0 {
    1
  } else {
    0
  }
}

spec fn straddles(one: Segment, other: Segment) -> Bool {
  (first, second) =
    (height_over(one.from, one.to, other.from), height_over(one.from, one.to, other.to))
  first < 0 < second or second < 0 < first
}

spec fn meet(a: Segment, b: Segment) -> Bool {
  (straddles(a, b) and straddles(b, a))
    or is_on_edge(a.from, a.to, b.from)
    or is_on_edge(a.from, a.to, b.to)
    or is_on_edge(b.from, b.to, a.from)
    or is_on_edge(b.from, b.to, a.to)
}

proof fn is_near_own_edge(edge: Segment, point: Point, reach: Reach) {
  claim if is_on_edge(edge.from, edge.to, point) { edge.is_near(point, reach) }
}

proof fn near_if_they_meet(a: Segment, b: Segment, reach: Reach) {
  claim if meet(a, b) { distance.are_near(a, b, reach) }

  distance.ends_decide(a, b, reach)
  is_near_own_edge(a, b.from, reach)
  is_near_own_edge(a, b.to, reach)
  is_near_own_edge(b, a.from, reach)
  is_near_own_edge(b, a.to, reach)
}

spec fn spans_zero(first: Int, second: Int) -> Bool {
  first != second and min(first, second) <= 0 <= max(first, second)
}

// An end that's on the other's line is where the lines cross, so it's between the other's ends.
proof fn end_meets(a: Segment, end: Point, b: Segment) {
  require (end == b.from or end == b.to) and height_over(a.from, a.to, end) == 0
  require spans_zero(height_over(b.from, b.to, a.from), height_over(b.from, b.to, a.to))
  claim is_on_edge(a.from, a.to, end)

  spec first = height_over(b.from, b.to, a.from)
  spec second = height_over(b.from, b.to, a.to)
  lies_between(first, second, a.from.x - end.x, a.to.x - end.x)
  lies_between(first, second, a.from.y - end.y, a.to.y - end.y)
}

proof fn lies_between(first: Int, second: Int, from: Int, to: Int) {
  require spans_zero(first, second) and second * from == first * to
  claim min(from, to) <= 0 <= max(from, to)
}

spec fn pass_at(from: Int, to: Int, x: Int, height: Int) -> Int {
  if to <= x < from and height < 0 { 1 } else if from <= x < to and height > 0 { -1 } else { 0 }
}

// The same as `enters_strip`, for an edge from x = a to x = b and a path from x = p to x = q. Each
// end comes with the height of the other's line over it.
proof fn heights_agree(a: Int, b: Int, p: Int, q: Int, at_a: Int, at_b: Int, at_p: Int, at_q: Int) {
  require p <= q and not (spans_zero(at_a, at_b) and spans_zero(at_p, at_q))
  require at_q - at_p == at_a - at_b and at_q * p - at_p * q == at_a * b - at_b * a
  claim pass_at(a, b, p, at_p) - pass_at(a, b, q, at_q)
    == (if p < a <= q and at_a < 0 { 1 } else { 0 }) - (if p < b <= q and at_b < 0 { 1 } else { 0 })
}

// An edge that doesn't meet the path enters or leaves the strip above it over one of its ends.
proof fn enters_strip(edge: Segment, path: Segment) {
  require path.from.x <= path.to.x and not meet(edge, path)
  claim pass_over(edge.from, edge.to, path.from) - pass_over(edge.from, edge.to, path.to)
    == above(edge.from, path) - above(edge.to, path)

  spec at_a = height_over(path.from, path.to, edge.from)
  spec at_b = height_over(path.from, path.to, edge.to)
  spec at_p = height_over(edge.from, edge.to, path.from)
  spec at_q = height_over(edge.from, edge.to, path.to)
  if spans_zero(at_a, at_b) and spans_zero(at_p, at_q) {
    if at_a == 0 { end_meets(path, edge.from, edge) }
    if at_b == 0 { end_meets(path, edge.to, edge) }
    if at_p == 0 { end_meets(edge, path.from, path) }
    if at_q == 0 { end_meets(edge, path.to, path) }
  }

  heights_agree(edge.from.x, edge.to.x, path.from.x, path.to.x, at_a, at_b, at_p, at_q)
}

pub spec fn side_of(corners: [Point], at: Int) -> Segment {
  require 0 <= at < corners.size

  Segment { from: corners[at], to: corner_at(corners, at + 1) }
}

proof fn passes_differ(corners: [Point], count: Int, path: Segment) {
  require 0 <= count <= corners.size and corners.size > 0 and path.from.x <= path.to.x
  require every at in 0..corners.size { not meet(side_of(corners, at), path) }
  claim passes_over(corners, count, path.from) - passes_over(corners, count, path.to)
    == above(corners[0], path) - above(corner_at(corners, count), path)

  if count > 0 {
    passes_differ(corners, count - 1, path)
    enters_strip(side_of(corners, count - 1), path)
  }
}

// A path that keeps away from a shape's edges ends inside it just if it starts inside.
pub proof fn stays_on_its_side(corners: [Point], path: Segment, reach: Reach) {
  require corners.size > 0
  require every at in 0..corners.size { not distance.are_near(side_of(corners, at), path, reach) }
  claim not is_on_border(corners, path.from)
  claim is_inside(corners, path.to) == is_inside(corners, path.from)

  spec back = Segment { from: path.to, to: path.from }
  prove every at in 0..corners.size {
    not meet(side_of(corners, at), path) and not meet(side_of(corners, at), back)
  } by {
    near_if_they_meet(side_of(corners, at), path, reach)
  }

  passes_differ(corners, corners.size, if path.from.x <= path.to.x { path } else { back })
}

// Exact geometry on the machine's grid, whose step is 0.01 mm.
import ./distance
import ./inside

// A cutting file stores a position in 24 bits.
pub const max_position = 0xff_ffff

pub type Position = Int where 0 <= it <= max_position
pub data Point { x: Position, y: Position }

// A distance to look within: any two lengths in a design, and some slack.
pub type Reach = Int where 0 <= it <= 3 * max_position

pub fn Point.new(x: Position, y: Position) -> Point { Point { x, y } }

Point is Shown {
  fn text(self) -> Text { "{millimetres(@x)},{millimetres(@y)}" }
}

pub type Millimetres = Decimal(2)

pub fn millimetres(steps: Int) -> Text { Millimetres.units(steps).text().without_trailing_zeros() }

pub data Segment { from: Point, to: Point }

Segment is Shown {
  fn text(self) -> Text { "{@from} to {@to}" }
}

// Positive if the point is to the left of the segment's line, and zero if it's on that line.
pub fn Segment.side(self, point: Point) -> Int {
  (@to.x - @from.x) * (point.y - @from.y) - (@to.y - @from.y) * (point.x - @from.x)
}

// How far along the segment the point lies, multiplied by the segment's length.
pub fn Segment.progress(self, point: Point) -> Int {
  (@to.x - @from.x) * (point.x - @from.x) + (@to.y - @from.y) * (point.y - @from.y)
}

pub fn Segment.length_squared(self) -> Int { @progress(@to) }

pub fn Segment.length(self) -> F64 { F64(@length_squared()).sqrt() }

// Returns the point of the grid that's nearest to the one this many steps along the segment.
pub fn Segment.point_at(self, steps: Int) -> Point { @point_part_way(F64(steps) / @length()) }

// The same, for a share of the segment's length.
pub fn Segment.point_part_way(self, share: F64) -> Point {
  Point(position_between(@from.x, @to.x, share), position_between(@from.y, @to.y, share))
}

// Returns the part that starts this many steps along the segment, with its ends on the grid.
pub fn Segment.part(self, start: Int, length: Int) -> Segment {
  Segment { from: @point_at(start), to: @point_at(start + length) }
}

pub fn Segment.is_sloping(self) -> Bool { @from.x != @to.x and @from.y != @to.y }

fn position_between(from: Position, to: Position, share: F64) -> Position {
  (F64(from) + F64(to - from) * share).round().to_int(0, max_position)
    else panic("the point is on the segment")
}

// Whether the point is at most `reach` from some part of the segment.
pub fn Segment.is_near(self, point: Point, reach: Reach) -> Bool {
  progress = @progress(point)
  if 0 < progress < @length_squared() {
    side = i128(@side(point))
    return side * side <= i128(reach * reach) * i128(@length_squared())
  }

  nearer_end = if progress <= 0 { @from } else { @to }
  Segment { from: nearer_end, to: point }.length_squared() <= reach * reach
}

pub fn Segment.separates(self, other: Segment) -> Bool {
  @side(other.from).sign() * @side(other.to).sign() < 0
}

// Whether the segments cross at a point that's the end of neither.
pub fn Segment.crosses(self, other: Segment) -> Bool { @separates(other) and other.separates(self) }

// The share of this segment's length at which it crosses the other.
pub fn Segment.share_at_crossing(self, other: Segment) -> F64 {
  F64(other.side(@from)) / F64(other.side(@from) - other.side(@to))
}

// Whether the segments are at most `reach` apart. Unless they cross, they're closest at an end.
pub fn Segment.comes_within(self, other: Segment, reach: Reach) -> Bool {
  claim result == distance.are_near(self, other, reach)

  proof distance.ends_decide(self, other, reach)

  @crosses(other)
    or @is_near(other.from, reach)
    or @is_near(other.to, reach)
    or other.is_near(@from, reach)
    or other.is_near(@to, reach)
}

// The last corner joins the first.
pub type Polygon = List<Point> where it.size >= 3

// Leaves out repeated points and those in the middle of a straight line, so that each edge is a
// whole straight stretch.
pub fn true_corners(points: [Point]) -> List<Point> {
  var ring = copy points
  ring.dedup()
  if ring.size > 1 and ring.first() == ring.last() { _ = ring.pop() }

  var corners = List<Point>()
  for at, point in ring {
    shortcut = Segment {
      from: ring[(at + ring.size - 1) % ring.size],
      to: ring[(at + 1) % ring.size],
    }

    if not shortcut.is_near(point, 0) { corners.push(point) }
  }

  corners
}

// The edge that leaves the corner at this position.
pub fn edge(corners: [Point], at: Size) -> Segment {
  Segment { from: corners[at], to: corners[if at + 1 == corners.size { 0 } else { at + 1 }] }
}

// The edge that arrives at the corner at this position.
pub fn edge_before(corners: [Point], at: Size) -> Segment {
  edge(corners, (at + corners.size - 1) % corners.size)
}

// Whether the polygon winds round the point. A point on an edge may count either way.
pub fn surrounds(corners: [Point], point: Point) -> Bool {
  claim if not inside.is_on_border(corners, point) { result == inside.is_inside(corners, point) }

  var turns = 0
  for at in 0..corners.size {
    invariant if corners.size > 0 and not inside.is_on_border(corners, point) {
      turns
        == inside.passes_over(corners, at, point)
          + inside.upper_right(inside.corner_at(corners, at), point)
          - inside.upper_right(corners[0], point)
    }

    segment = edge(corners, at)
    proof if not inside.is_on_border(corners, point) {
      inside.enters_quarter(segment.from, segment.to, point, segment.side(point))
    }

    if segment.from.y <= point.y < segment.to.y and segment.side(point) > 0 { turns += 1 }
    if segment.to.y <= point.y < segment.from.y and segment.side(point) < 0 { turns -= 1 }
  }

  turns != 0
}

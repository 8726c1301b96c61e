// Finds a shape's fine tips, whose two sides are so close that they meet or cross. Rounding to the
// grid does that to the cusps of a finely drawn heart or ogee.
import ./banks
import ./geometry { Point, Polygon, Segment }

// A fine tip's sides meet within this many steps of its end,
const longest = 500

// and keep within this many of each other from there to the end.
const widest = 2

// A float that's this many steps over a distance may have been rounded from it.
const rounding = 0.000_001

// The sides last meet on these two edges, which are numbered by the corners that they leave. The
// numbers may run past either end of the shape's list.
data Tip { arriving: Int, leaving: Int, meeting: Point }

fn edge(corners: Polygon, number: Int) -> Segment {
  geometry.edge(corners, number.floor_mod(corners.size))
}

// Returns a point of the grid beside a crossing. The sides are so close that the nearest could pull
// the longer edge over a corner of the other side, so this is never on that side of it.
fn beside_crossing(arriving: Segment, leaving: Segment) -> Point {
  share = arriving.share_at_crossing(leaving)
  place =
    banks.offset(Point(0, 0), arriving.from) + banks.offset(arriving.from, arriving.to) * share
  is_arriving_longer =
    arriving.length() * share > leaving.length() * (1 - leaving.share_at_crossing(arriving))
  (longer, other_end) = if is_arriving_longer {
    (arriving, leaving.to)
  } else {
    (leaving, arriving.from)
  }

  var around = List<Point>()
  for x in [place.x.floor(), place.x.ceil()] {
    for y in [place.y.floor(), place.y.ceil()] { around.push(Point(position(x), position(y))) }
  }

  around
      .filter(point => longer.side(point).sign() != longer.side(other_end).sign())
      .min_by(point => (banks.offset(Point(0, 0), point) - place).length_squared())
    else panic("the edge passes between those points")
}

fn position(steps: F64) -> geometry.Position {
  steps.to_int(0, geometry.max_position) else panic("the crossing is between the edges' ends")
}

// Returns where an edge from each side of a tip meet, if that's near enough to its end. Their far
// ends are left to the next edges.
fn meeting_of(end: Point, arriving: Segment, leaving: Segment) -> Point? {
  if leaving.is_near(arriving.to, 0) { return arriving.to }
  if arriving.is_near(leaving.from, 0) { return leaving.from }
  if not arriving.crosses(leaving) { return none }

  way = banks.offset(end, arriving.from)
    + banks.offset(arriving.from, arriving.to) * arriving.share_at_crossing(leaving)
  if way.length() > F64(longest) + rounding { none } else { beside_crossing(arriving, leaving) }
}

// Whether one side can go on past this corner, while the other stays on its edge.
fn can_pass(end: Point, corner: Point, other_side: Segment) -> Bool {
  other_side.is_near(corner, widest)
    and Segment { from: end, to: corner }.length_squared() <= longest * longest
}

// Goes back from a corner along both sides together, in every way that keeps them close.
fn tip_at(corners: Polygon, end: Size) -> Tip? {
  var found: Tip? = none, pairs: List<(Int, Int)> = [(end - 1, end)]
  for passed in 0..corners.size - 1 {
    var next = List<(Int, Int)>()
    for (before, after) in pairs {
      (arriving, leaving) = (edge(corners, before), edge(corners, after))
      if passed > 0 and meeting_of(corners[end], arriving, leaving) is some(meeting) {
        found = Tip { arriving: before, leaving: after, meeting }
      }

      if can_pass(corners[end], arriving.from, leaving) { next.push((before - 1, after)) }
      if can_pass(corners[end], leaving.to, arriving) { next.push((before, after + 1)) }
    }

    if next.is_empty() { break }
    next.dedup()
    pairs = next
  }

  found
}

fn fine_tips(corners: Polygon) -> List<Tip> {
  var tips = List<Tip>()
  for end in 0..corners.size {
    if tip_at(corners, end) is some(tip) { tips.push(tip) }
  }

  tips
}

// Returns the shape with each fine tip ending where its sides last meet. One that's nothing but
// tips is left as it is, and so still touches itself.
pub fn shortened(corners: Polygon) -> Polygon {
  tips = fine_tips(corners)
  if tips.is_empty() { return corners }

  // A wrinkle in a tip's side is a fine tip too, so the tips with the most corners go first.
  var moved = copy corners, is_moved = List.filled(corners.size, false)
  for tip in tips.sorted_by(tip => tip.arriving - tip.leaving) {
    in_tip =
      List.filled_by(tip.leaving - tip.arriving, at => (tip.leaving - at).floor_mod(corners.size))
    if in_tip.any(corner => is_moved[corner]) { continue }
    for corner in in_tip {
      moved[corner] = tip.meeting
      is_moved[corner] = true
    }
  }

  Polygon.of(geometry.true_corners(moved)) else corners
}

// Finds a shape's fine tips, whose two sides are so close that they meet or cross. Rounding to the
// grid does that to the cusps of a finely drawn heart or ogee.
import ./floats { rounding }
import ./geometry { Point, Polygon, Segment }

// A fine tip's sides meet within this many steps of its end,
const longest = 500

// and keep within this many of each other from there to the end.
const widest = 2

// Where a tip's sides meet, and at what shares of the lengths of their two edges.
data Meeting { point: Point, on_arriving: F64, on_leaving: F64 }

// The sides last meet on these two edges, which are numbered by the corners that they leave. The
// numbers may run past either end of the shape's list.
data Tip { arriving: Int, leaving: Int, meeting: Meeting }

fn edge(corners: Polygon, number: Int) -> Segment {
  geometry.edge(corners, number.floor_mod(corners.size))
}

// Its point is on the grid, beside the crossing. The sides are so close that the nearest could pull
// the longer edge over a corner of the other side, so it's never on that side of the edge.
fn crossing_of(arriving: Segment, leaving: Segment) -> Meeting {
  on_arriving = arriving.share_at_crossing(leaving)
  on_leaving = leaving.share_at_crossing(arriving)
  is_arriving_longer = arriving.length() * on_arriving > leaving.length() * (1 - on_leaving)
  longer = if is_arriving_longer { arriving } else { leaving }
  other_side = longer.side(if is_arriving_longer { leaving.to } else { arriving.from }).sign()

  place = floats.way_along(Point(0, 0), arriving, on_arriving)
  var around = List<Point>()
  for x in [place.x.floor(), place.x.ceil()] {
    for y in [place.y.floor(), place.y.ceil()] { around.push(Point(position(x), position(y))) }
  }

  around.retain(point => longer.side(point).sign() != other_side)
  nearest = around.min_by(point => (floats.offset(Point(0, 0), point) - place).length_squared())
    else panic("the edge passes between those points")

  Meeting { point: nearest, on_arriving, on_leaving }
}

fn position(steps: F64) -> geometry.Position {
  steps.to_int(0, geometry.max_position) else panic("the crossing is between the edges' ends")
}

// Returns where an edge from each side of a tip meet, if that's near enough to its end. Their far
// ends are left to the next edges.
fn meeting_of(end: Point, arriving: Segment, leaving: Segment) -> Meeting? {
  for point in [arriving.to, leaving.from] {
    if arriving.is_near(point, 0) and leaving.is_near(point, 0) {
      return Meeting {
        point,
        on_arriving: F64(arriving.progress(point)) / F64(arriving.length_squared()),
        on_leaving: F64(leaving.progress(point)) / F64(leaving.length_squared()),
      }
    }
  }

  if not arriving.crosses(leaving) { return none }
  crossing = crossing_of(arriving, leaving)
  distance = floats.way_along(end, arriving, crossing.on_arriving).length()
  if distance <= F64(longest) + rounding { crossing } else { none }
}

// Whether one side can go on past this corner, while the other stays on its edge.
fn can_pass(end: Point, corner: Point, other_side: Segment) -> Bool {
  other_side.is_near(corner, widest)
    and Segment { from: end, to: corner }.length_squared() <= longest * longest
}

// Goes back from a corner along both sides together, in every way that keeps them close.
fn tip_at(corners: Polygon, end: Size) -> Tip? {
  var found: Tip? = none, pairs: List<(Int, Int)> = [(end - 1, end)]
  for passed in 0..corners.size - 1 {
    var next = List<(Int, Int)>()
    for (before, after) in pairs {
      (arriving, leaving) = (edge(corners, before), edge(corners, after))
      if passed > 0 and meeting_of(corners[end], arriving, leaving) is some(meeting) {
        found = Tip { arriving: before, leaving: after, meeting }
      }

      if can_pass(corners[end], arriving.from, leaving) { next.push((before - 1, after)) }
      if can_pass(corners[end], leaving.to, arriving) { next.push((before, after + 1)) }
    }

    if next.is_empty() { break }
    next.dedup()
    pairs = next
  }

  found
}

fn fine_tips(corners: Polygon) -> List<Tip> {
  var tips = List<Tip>()
  for end in 0..corners.size {
    if tip_at(corners, end) is some(tip) { tips.push(tip) }
  }

  tips
}

// Returns the shape with each fine tip ending where its sides last meet. One that's nothing but
// tips is left as it is, and so still touches itself.
pub fn shortened(corners: Polygon) -> Polygon {
  tips = fine_tips(corners)
  if tips.is_empty() { return corners }

  // A wrinkle in a tip's side is a fine tip too, so the tips with the most corners go first.
  var moved = copy corners, is_moved = List.filled(corners.size, false)
  for tip in tips.sorted_by(tip => tip.arriving - tip.leaving) {
    in_tip =
      List.filled_by(tip.leaving - tip.arriving, at => (tip.leaving - at).floor_mod(corners.size))
    if in_tip.any(corner => is_moved[corner]) { continue }
    for corner in in_tip {
      moved[corner] = tip.meeting.point
      is_moved[corner] = true
    }
  }

  Polygon.of(geometry.true_corners(moved)) else corners
}

// The part of an edge that's in no fine tip, in shares of its length. It may be empty.
pub data Stem { start: F64, end: F64 }

// Returns the stem of each edge that's at least partly in a fine tip.
pub fn stems(corners: Polygon) -> Map<Size, Stem> {
  var parts = Map<Size, Stem>()
  for tip in fine_tips(corners) {
    for number in tip.arriving..=tip.leaving {
      edit part = parts.get_or_insert(number.floor_mod(corners.size), Stem { start: 0, end: 1 })
      if number == tip.leaving {
        part.start = max(part.start, tip.meeting.on_leaving)
      } else {
        part.end = min(part.end, if number == tip.arriving { tip.meeting.on_arriving } else { 0 })
      }
    }
  }

  parts
}

// Works out the cutter's passes over a piercing, which keep a given depth inside its edge. Those
// that keep as far outside it aren't told apart here, but no pass crosses the edge.
import vectors { vec2 }
import ./banks
import ./edges { Edge, Edges }
import ./floats { Vector, rounding }
import ./geometry { Point, Polygon, Reach, Segment, max_position }
import ./shadows { Stretch }

// The points that the cutter goes through, each rounded to the grid.
pub type Pass = List<Point> where it.size >= 2

// Returns none for a place that's off the board, and so outside the piercing.
fn on_grid(origin: Point, place: Vector) -> Point? {
  Point(
    try (F64(origin.x) + place.x).round().to_int(0, max_position),
    try (F64(origin.y) + place.y).round().to_int(0, max_position),
  )
}

fn through(origin: Point, places: [Vector]) -> Pass? {
  points = places.filter_map(place => on_grid(origin, place))
  if points.size == places.size { points } else { none }
}

// Returns the parts of a line, `aside` steps to the segment's left, that keep `depth` from `near`.
// An edge only shades what's `rounding` nearer, so that it can't shade the places at just that
// depth.
fn beside(segment: Segment, aside: F64, near: [Edge], depth: F64) -> List<Pass> {
  along = floats.offset(segment.from, segment.to) / segment.length()
  start = vec2(-along.y, along.x) * aside
  Stretch { start: 0, end: segment.length() }.without(
    near.filter_map(edge => shadows.on_line(segment, aside, edge.segment, depth - rounding))
  )
    .filter_map(part => through(segment.from, [
      start + along * part.start,
      start + along * part.end,
    ]))
}

// Returns the parts of the arc round the outside of a corner that keep `depth` from `near`.
fn round(arriving: Segment, leaving: Segment, near: [Edge], depth: F64) -> List<Pass> {
  corner = leaving.from
  run = floats.offset(arriving.from, corner)
  heading = vec2(-run.y, run.x) * (banks.outer_hand(arriving, leaving).sign / arriving.length())
  turn = floats.angle_between(run, floats.offset(corner, leaving.to))
  shaded = near
    .filter(edge => edge.segment != arriving and edge.segment != leaving)
    .flat_map(edge => shadows.on_circle(corner, depth, heading, edge.segment, depth - rounding))

  parts = Stretch { start: min(turn, 0), end: max(turn, 0) }.without(shaded)
  passes = parts.filter_map(part => {
    // A chord of this angle falls one step short of its arc.
    widest = (8 / depth).sqrt()
    count = ((part.end - part.start) / widest).ceil().to_int() else panic("the angle is finite")
    places = List.filled_by(count + 1, at => {
      angle = part.start + (part.end - part.start) * F64(at) / F64(count)
      (heading * angle.cos() + vec2(-heading.y, heading.x) * angle.sin()) * depth
    })

    through(corner, places)
  })

  if turn > 0 { passes } else { backwards(passes) }
}

pub fn backwards(passes: [Pass]) -> List<Pass> { passes.reversed().map(pass => pass.reversed()) }

// Returns the border of all that's at least `depth` inside the piercing, in the order that the
// piercing is drawn. It runs beside each edge, and round each corner where wood juts in. Chords and
// the grid move it by under two steps.
pub fn rim(corners: Polygon, border: Edges, depth: Reach) -> List<Pass> {
  outside = banks.outside_hand(corners)
  var passes = List<Pass>()
  for corner in 0..corners.size {
    (arriving, leaving) = (geometry.edge_before(corners, corner), geometry.edge(corners, corner))
    near = border.near(leaving, 2 * depth)
    if banks.outer_hand(arriving, leaving) != outside {
      passes.append(round(arriving, leaving, near, F64(depth)))
    }

    passes.append(beside(leaving, -outside.sign * F64(depth), near, F64(depth)))
  }

  passes
}

// Returns the parts of a row that are at least `depth` from the edge, to the nearest step.
pub fn along(row: Segment, border: Edges, depth: Reach) -> List<Pass> {
  beside(row, 0, border.near(row, depth), F64(depth))
}

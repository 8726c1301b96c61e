// Finds the part of a line, or of a circle, that's less than some reach from an obstacle. That zone
// is a disc at each of the obstacle's ends and a straight side between them on each hand, so a path
// enters and leaves it by those.
import math { tau }
import vectors { vec2 }
import ./floats { Vector }
import ./geometry { Point, Segment }

// Part of a path, in steps along a line or in radians round a circle.
pub data Stretch { start: F64, end: F64 }

fn spanning(take crossings: List<F64>) -> Stretch? {
  crossings.sort_by(x => x)
  Stretch { start: try crossings.first(), end: try crossings.last() }
}

// The line runs beside the edge, `aside` steps to its left, and is measured from the edge's start.
pub fn on_line(edge: Segment, aside: F64, obstacle: Segment, reach: F64) -> Stretch? {
  // These are measured along the line and across it.
  length = edge.length()
  (x1, x2) = (F64(edge.progress(obstacle.from)) / length, F64(edge.progress(obstacle.to)) / length)
  y1 = F64(edge.side(obstacle.from)) / length - aside
  y2 = F64(edge.side(obstacle.to)) / length - aside

  var crossings = List<F64>()
  for (x, y) in [(x1, y1), (x2, y2)] {
    if y.abs() < reach {
      half_chord = (reach * reach - y * y).sqrt()
      crossings.extend([x - half_chord, x + half_chord])
    }
  }

  for offset in [-reach / obstacle.length(), reach / obstacle.length()] {
    share = (y1 + offset * (x2 - x1)) / (y1 - y2)
    if y1 != y2 and 0 <= share <= 1 { crossings.push(x1 + share * (x2 - x1) + offset * (y1 - y2)) }
  }

  spanning(crossings)
}

// Returns the places on a circle round the origin that are `height` along a unit direction.
fn at_height(radius: F64, direction: Vector, height: F64) -> List<Vector> {
  if height.abs() >= radius { return [] }
  half_chord = vec2(-direction.y, direction.x) * (radius * radius - height * height).sqrt()
  [direction * height - half_chord, direction * height + half_chord]
}

// Angles are measured from `heading`, and the one shadow is given for the turn before and after
// too. The reach has to be just under the radius, and the obstacle may not touch the centre.
pub fn on_circle(
  centre: Point,
  radius: F64,
  heading: Vector,
  obstacle: Segment,
  reach: F64,
) -> List<Stretch> {
  var crossings = List<Vector>()
  for end in [obstacle.from, obstacle.to] {
    way = floats.offset(centre, end)
    height = (way.length_squared() + radius * radius - reach * reach) / (2 * way.length())
    crossings.append(at_height(radius, way / way.length(), height))
  }

  // The obstacle's far side is beyond the circle.
  along = floats.offset(obstacle.from, obstacle.to) / obstacle.length()
  side = F64(obstacle.side(centre)) / obstacle.length()
  towards = if side > 0 { vec2(along.y, -along.x) } else { vec2(-along.y, along.x) }
  for place in at_height(radius, towards, side.abs() - reach) {
    progress = (place - floats.offset(centre, obstacle.from)).dot(along)
    if 0 <= progress <= obstacle.length() { crossings.push(place) }
  }

  // The shadow reaches less than half a turn to either side of the obstacle's closest point.
  closest = floats.way_to(obstacle, centre, vec2(0.0, 0.0))
  shaded = spanning(crossings.map(place => floats.angle_between(closest, place))) else return []
  base = floats.angle_between(heading, closest)
  [base - tau, base, base + tau].map(at => Stretch {
    start: at + shaded.start,
    end: at + shaded.end,
  })
}

// Returns the parts of the stretch that are in none of the shadows, in order.
pub fn Stretch.without(self, shadows: [Stretch]) -> List<Stretch> {
  var parts = List<Stretch>(), start = @start
  overlapping = shadows.filter(shaded => @start < shaded.end and shaded.start < @end)
  for shaded in overlapping.sorted_by(shaded => shaded.start) {
    if start < shaded.start { parts.push(Stretch { start, end: shaded.start }) }
    start = max(start, shaded.end)
  }

  if start < @end { parts.push(Stretch { start, end: @end }) }
  parts
}

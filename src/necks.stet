// Finds where an outline is pinched to the cutter's width, as an hourglass is, or where it nearly
// closes round a bay. The cutter would part the wood there, and one part might have no bridge.
import vectors { Vec2, vec2 }
import ./geometry { Point }

type Vector = Vec2<F64>

fn vector(point: Point) -> Vector { vec2(F64(point.x), F64(point.y)) }

// The length of a path, and the signed area that it sweeps around the origin. For a closed path,
// that's the area inside it.
data Measure { length: F64 = 0, area: F64 = 0 }

Measure is vector

fn measure(from: Vector, to: Vector) -> Measure {
  Measure { length: (to - from).length(), area: from.cross(to) / 2 }
}

// A closed path that's nowhere wider than the cutter has at most this much area, so wood is left
// inside one that has more. A sharp tip doesn't.
fn Measure.holds_wood(self, cutter: Int) -> Bool { @area.abs() > @length * F64(cutter) / 2 }

// `so_far` measures the outline up to each corner, and then all the way round.
pub type Rim { pub readonly corners: [Point], so_far: List<Measure> }

pub fn Rim.new(corners: [Point]) -> Rim {
  var so_far: List<Measure> = [Measure {}]
  for at in 0..corners.size {
    edge = geometry.edge(corners, at)
    so_far.push(so_far[at] + measure(vector(edge.from), vector(edge.to)))
  }

  Rim { corners, so_far }
}

// Whether the cutter can reach from a corner to an edge, and that leaves wood on both sides.
fn Rim.is_pinched(self, corner: Size, facing: Size, cutter: Int) -> Bool {
  edge = geometry.edge(@corners, facing)
  point = @corners[corner]
  if not edge.is_near(point, cutter) { return false }

  start = vector(edge.from)
  share = (F64(edge.progress(point)) / F64(edge.length_squared())).clamp(0, 1)
  closest = start + (vector(edge.to) - start) * share

  whole = @so_far[@corners.size]
  var ahead = @so_far[facing] + measure(start, closest) - @so_far[corner]
  if facing < corner { ahead = ahead + whole }
  (ahead + measure(closest, vector(point))).holds_wood(cutter)
    and (whole - ahead + measure(vector(point), closest)).holds_wood(cutter)
}

// Returns the corner at a neck between two edges, which are given by the corners that they leave.
pub fn Rim.neck_between(self, first: Size, second: Size, cutter: Int) -> Point? {
  if @is_pinched(first, second, cutter) { return @corners[first] }
  if @is_pinched(second, first, cutter) { return @corners[second] }
  none
}

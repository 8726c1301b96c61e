// Helpers that draw shapes with fine tips, for the tests of tips and of crossings.
import random
import vectors { vec2 }
import ./floats { Vector }
import ./geometry { Point }

pub fn on_grid(origin: Point, place: Vector) -> Point {
  [x, y] = [place.x, place.y].map(steps => steps.round().to_int() else panic("it's finite"))
    else panic("expected two")

  Point(origin.x + x, origin.y + y)
}

pub fn heading(angle: F64) -> Vector { vec2(angle.cos(), angle.sin()) }

// The same ring, from any of its points and either way round.
pub fn redrawn(edit rng: random.Rng, points: [Point]) -> List<Point> {
  start = rng.below(points.size)
  ring = points[start..] + points[..start]
  if rng.chance(0.5) { ring.reversed() } else { ring }
}

// Goes out from the base and back, along a bent line. On the way back it strays by up to two steps.
pub fn hairline(edit rng: random.Rng, base: Point, way: Vector, length: F64) -> List<Point> {
  (count, bend) = (rng.between(1, 12), 0.3 * rng.float())
  out = List.filled_by(count, at => {
    share = F64(at + 1) / F64(count)
    on_grid(base, way.rotate(heading(bend * share)) * length * share)
  })

  back = out.reversed().map(point => {
    (across, up) = [(0, 0), (0, 0), (1, 1), (-1, 1), (0, -2), (2, 0), (-1, 0)][rng.below(7)]
    Point(point.x + across, point.y + up)
  })

  [base] + out + back + [base]
}

pub const plain: List<Point> = [
  Point(2000, 2000),
  Point(9000, 2300),
  Point(8000, 9000),
  Point(5000, 6000),
  Point(2500, 8000),
]

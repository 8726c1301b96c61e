import math { pi, tau }
import random
import vectors { vec2 }
import ./banks { Vector }
import ./design { Panel }
import ./geometry { Point }
import ./job { Refused }
import ./wood

fn panel_with(kind: Str, points: [Point]) -> Panel {
  design.read("panel p\n{kind} a {points.map(point => "{point}").join(" ")}")[0]
}

fn problems_of(panel: Panel) -> List<Text> {
  _ = job.prepare([panel]) catch Refused(refused) { return refused.problems }
  []
}

fn on_grid(origin: Point, place: Vector) -> Point {
  [x, y] = [place.x, place.y].map(steps => steps.round().to_int() else panic("it's finite"))
    else panic("expected two")

  Point(origin.x + x, origin.y + y)
}

fn heading(angle: F64) -> Vector { vec2(angle.cos(), angle.sin()) }

// The same ring, from any of its points and either way round.
fn redrawn(edit rng: random.Rng, points: [Point]) -> List<Point> {
  start = rng.below(points.size)
  ring = points[start..] + points[..start]
  if rng.chance(0.5) { ring.reversed() } else { ring }
}

type Curve = heart | ogee | crescent

// Each is about 2 wide, and has its tips at 0 and at half a turn.
fn Curve.at(self, angle: F64) -> Vector {
  (sine, cosine) = (angle.sin(), angle.cos())
  match self {
    :heart => {
      height = 13 * cosine - 5 * (2 * angle).cos() - 2 * (3 * angle).cos() - (4 * angle).cos()
      vec2(sine.powi(3), height / 16)
    }
    :ogee => vec2(sine.powi(3) * sine.abs(), cosine)
    :crescent => vec2(sine.abs() * if angle < pi { 1.0 } else { 0.4 }, cosine)
  }
}

fn distance_to(corners: [Point], point: Point) -> F64 {
  wood.edges_of(corners)
      .map(side => wood.distance(side, F64(point.x), F64(point.y)))
      .min_by(distance => distance)
    else panic("it has sides")
}

// Returns whether the curve had to be shortened.
fn cuts_curve(seed: Int) -> Bool {
  var rng = random.new(seed)
  (curve, count) = (Curve.all[rng.below(3)], 2 * rng.between(32, 400))
  (radius, turn) = (F64(rng.between(1200, 6000)), heading(tau * rng.float()))
  points = List.filled_by(
    count,
    at => on_grid(Point(9000, 9000), curve.at(tau * F64(at) / F64(count)).rotate(turn) * radius),
  )

  drawn = redrawn(edit rng, points)
  panel = panel_with("piercing", drawn)
  expect problems_of(panel) == []

  // Nothing is added, and only the tips are left out.
  corners = panel.cuts[0].corners
  for corner in corners { expect distance_to(points, corner) < 1.5 }
  for point in points {
    expect distance_to(corners, point) < 1.5
      or [0, count / 2].any(end => banks.offset(points[end], point).length() <= 500)
  }

  corners != geometry.true_corners(drawn)
}

test "a curve with cusps is cut however finely it's drawn, and loses only its tips" (seed: u32) {
  set_time_limit(120s)
  _ = cuts_curve(seed)
}

test "many of those curves have fine tips" {
  expect List.filled_by(30, seed => cuts_curve(seed)).count(is_shortened => is_shortened) >= 10
}

// Goes out from the base and back, along a bent line. On the way back it strays by up to two steps.
fn hairline(edit rng: random.Rng, base: Point, way: Vector, length: F64) -> List<Point> {
  (count, bend) = (rng.between(1, 12), 0.3 * rng.float())
  out = List.filled_by(count, at => {
    share = F64(at + 1) / F64(count)
    on_grid(base, way.rotate(heading(bend * share)) * length * share)
  })

  back = out.reversed().map(point => {
    (across, up) = [(0, 0), (0, 0), (1, 1), (-1, 1), (0, -2), (2, 0), (-1, 0)][rng.below(7)]
    Point(point.x + across, point.y + up)
  })

  [base] + out + back + [base]
}

const plain: List<Point> = [
  Point(2000, 2000),
  Point(9000, 2300),
  Point(8000, 9000),
  Point(5000, 6000),
  Point(2500, 8000),
]

// Gives one of the plain shape's corners a hairline, which points in or out.
fn with_hairline(edit rng: random.Rng, length: F64) -> List<Point> {
  at = rng.below(plain.size)
  way = banks.offset(Point(5000, 4000), plain[at]).normalize_or_zero()
  tip = hairline(edit rng, plain[at], if rng.chance(0.5) { way } else { -way }, length)
  redrawn(edit rng, plain[..at] + tip + plain[at + 1..])
}

test "a shape with a fine tip is read as if it had been drawn without" (seed: u32) {
  var rng = random.new(seed)
  drawn = with_hairline(edit rng, F64(rng.between(60, 497)))
  corners = panel_with(each("outline", "piercing"), drawn).cuts[0].corners
  expect corners.sorted_by(corner => corner.x) == plain.sorted_by(corner => corner.x)
}

test "a longer hairline is refused, however many points it has" (seed: u32) {
  var rng = random.new(seed)
  drawn = with_hairline(edit rng, F64(rng.between(504, 1500)))
  expect problems_of(panel_with(each("outline", "piercing"), drawn)) is [problem]
    and problem.contains("a touches itself")
}

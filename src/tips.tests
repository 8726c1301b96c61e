import math { pi, tau }
import random
import vectors { vec2 }
import ./banks { Vector }
import ./design { Panel, Shape }
import ./designs { problems_of }
import ./geometry { Point }
import ./wood

fn panel_with(kind: Str, points: [Point]) -> Panel {
  design.read("panel p\n{kind} a {points.map(point => "{point}").join(" ")}")[0]
}

fn on_grid(origin: Point, place: Vector) -> Point {
  [x, y] = [place.x, place.y].map(steps => steps.round().to_int() else panic("it's finite"))
    else panic("expected two")

  Point(origin.x + x, origin.y + y)
}

fn heading(angle: F64) -> Vector { vec2(angle.cos(), angle.sin()) }

// The same ring, from any of its points and either way round.
fn redrawn(edit rng: random.Rng, points: [Point]) -> List<Point> {
  start = rng.below(points.size)
  ring = points[start..] + points[..start]
  if rng.chance(0.5) { ring.reversed() } else { ring }
}

type Curve = heart | ogee | crescent

// Each is about 2 wide, and has its tips at 0 and at half a turn.
fn Curve.at(self, angle: F64) -> Vector {
  (sine, cosine) = (angle.sin(), angle.cos())
  match self {
    :heart => {
      height = 13 * cosine - 5 * (2 * angle).cos() - 2 * (3 * angle).cos() - (4 * angle).cos()
      vec2(sine.powi(3), height / 16)
    }
    :ogee => vec2(sine.powi(3) * sine.abs(), cosine)
    :crescent => vec2(sine.abs() * if angle < pi { 1.0 } else { 0.4 }, cosine)
  }
}

// Returns whether the curve had to be shortened.
fn cuts_curve(seed: Int) -> Bool {
  var rng = random.new(seed)
  (curve, count) = (Curve.all[rng.below(3)], 2 * rng.between(32, 400))
  (radius, turn) = (F64(rng.between(1200, 6000)), heading(tau * rng.float()))
  points = List.filled_by(
    count,
    at => on_grid(Point(9000, 9000), curve.at(tau * F64(at) / F64(count)).rotate(turn) * radius),
  )

  drawn = redrawn(edit rng, points)
  panel = panel_with("piercing", drawn)
  expect problems_of(panel) == []

  // Nothing is added, and only the tips are left out.
  corners = panel.cuts[0].corners
  (drawn_sides, read_sides) = (wood.edges_of(points), wood.edges_of(corners))
  for corner in corners {
    expect wood.distance_to(drawn_sides, F64(corner.x), F64(corner.y)) < 1.5
  }

  for point in points {
    expect wood.distance_to(read_sides, F64(point.x), F64(point.y)) < 1.5
      or [0, count / 2].any(end => banks.offset(points[end], point).length() <= 500)
  }

  corners != geometry.true_corners(drawn)
}

test "a curve with cusps is cut however finely it's drawn, and loses only its tips" (seed: u32) {
  set_time_limit(120s)
  _ = cuts_curve(seed)
}

test "many of those curves have fine tips" {
  expect List.filled_by(30, seed => cuts_curve(seed)).count(is_shortened => is_shortened) >= 10
}

// Goes out from the base and back, along a bent line. On the way back it strays by up to two steps.
fn hairline(edit rng: random.Rng, base: Point, way: Vector, length: F64) -> List<Point> {
  (count, bend) = (rng.between(1, 12), 0.3 * rng.float())
  out = List.filled_by(count, at => {
    share = F64(at + 1) / F64(count)
    on_grid(base, way.rotate(heading(bend * share)) * length * share)
  })

  back = out.reversed().map(point => {
    (across, up) = [(0, 0), (0, 0), (1, 1), (-1, 1), (0, -2), (2, 0), (-1, 0)][rng.below(7)]
    Point(point.x + across, point.y + up)
  })

  [base] + out + back + [base]
}

const plain: List<Point> = [
  Point(2000, 2000),
  Point(9000, 2300),
  Point(8000, 9000),
  Point(5000, 6000),
  Point(2500, 8000),
]

// Gives one of the plain shape's corners a hairline, which points in or out.
fn with_hairline(edit rng: random.Rng, length: F64) -> List<Point> {
  at = rng.below(plain.size)
  way = banks.offset(Point(5000, 4000), plain[at]).normalize_or_zero()
  tip = hairline(edit rng, plain[at], if rng.chance(0.5) { way } else { -way }, length)
  redrawn(edit rng, plain[..at] + tip + plain[at + 1..])
}

test "a shape with a fine tip is read as if it had been drawn without" (seed: u32) {
  var rng = random.new(seed)
  drawn = with_hairline(edit rng, F64(rng.between(60, 497)))
  corners = panel_with(each("outline", "piercing"), drawn).cuts[0].corners
  expect corners.sorted_by(corner => corner.x) == plain.sorted_by(corner => corner.x)
}

fn carved_with(points: [Point]) -> Panel {
  var panel = panel_with("outline", [Point(0, 20_000), Point(4000, 20_000), Point(0, 24_000)])
  panel.carvings.push(Shape { name: "c", corners: geometry.true_corners(points) })
  panel
}

test "a carving may cross in a fine tip, but that excuses no other crossing" (seed: u32) {
  var rng = random.new(seed)
  tip = hairline(edit rng, plain[0], vec2(-1.0, 0.0), F64(rng.between(60, 497)))
  expect problems_of(carved_with(redrawn(edit rng, tip + plain[1..]))) == []

  swapped = tip + [plain[2], plain[1]] + plain[3..]
  expect problems_of(carved_with(redrawn(edit rng, swapped))) is [problem]
    and problem.contains("c crosses itself")
}

test "a longer hairline is refused, however many points it has" (seed: u32) {
  var rng = random.new(seed)
  drawn = with_hairline(edit rng, F64(rng.between(504, 1500)))
  expect problems_of(panel_with(each("outline", "piercing"), drawn)) is [problem]
    and problem.contains("a touches itself")
}

// Returns an outline's corners as they're read.
fn read_as(points: Str) -> Text {
  design.read("panel p\noutline a {points}")[0].cuts[0].corners.map(point => "{point}").join(" ")
}

test "a fine tip may be just 5 mm long and 0.02 mm wide" {
  drawn = "10,10 20,20 TIP 20,20 10,30"
  fine = each("25,20", "23,24", "22,20.02 24,20", "22,20.01 24,20 22,19.99", "24,20 24,20.02")
  expect read_as(drawn.replace("TIP", fine)) == "10,10 20,20 10,30"
  other = each("25.01,20", "23,24.01", "22,20.03 24,20", "24,20 24,20.03")
  expect read_as(drawn.replace("TIP", other)) == drawn.replace("TIP", other)
}

test "a tip ends where its sides last meet, and a sharp one whose sides don't is left alone" {
  expect read_as("10,10 18,20 20,20.02 21,20 22,20 21,20 20,20 18,20.02 10,30")
    == "10,10 18,20 19,20.01 18,20.02 10,30"
  expect read_as("10,10 20,10 17,10 17,30") == "10,10 17,10 17,30"
  sharp = each("10,10 20,20 24,20 20,20.01 10,30", "10,10 14,10 12,10.01")
  expect read_as(sharp) == sharp
}

test "a shape that's drawn from a fine tip starts where that tip now ends" {
  expect read_as(each("24,20 20,20 10,30 10,10 20,20", "20,20 10,30 10,10 20,20 24,20"))
    == "20,20 10,30 10,10"
}

test "ending a tip on the grid doesn't make its sides cross again" {
  // They cross nearest to 15.42,10.02, but an edge to there would pass under 15.1,10.02.
  expect read_as("10,10 20,10.04 17,10.03 15.1,10.02 12,1") == "10,10 15.42,10.03 15.1,10.02 12,1"
}

test "any other touch is still refused" {
  drawn = each(
    "10,10 20,20 21,20.5 22,20 24,20 22,20 21,19.5 20,20 10,30",  // a loop behind a fine tip
    "10,10 20,20 22,20 23,21 22,20 23,19 22,20 20,20 10,30",      // a fork with two fine tips
    "10,10 13,10 10,13 10,10 13,10 10,13",                        // twice round
    "10,10 14,10.01 14,10 10,10.01",                              // nothing but tips
  )

  expect problems_of(design.read("panel p\npiercing a {drawn}")[0]) is [problem]
    and problem.contains("a touches itself")
}

test "a carving is never shortened" {
  drawn = [
    Point(1000, 1000),
    Point(2000, 2000),
    Point(2400, 2000),
    Point(2000, 2000),
    Point(0, 3000),
  ]
  text = "panel p\noutline f 0,0 9,0 9,9\ncarving c {drawn.map(point => "{point}").join(" ")}"
  expect design.read(text)[0].carvings[0].corners == drawn[..]
}

fn carving_problems(points: Str) -> List<Text> {
  problems_of(design.read("panel p\noutline f 50,50 90,50 90,90\ncarving c {points}")[0])
}

test "a carving's tip may only cross where it's fine" {
  drawn = "10,10 20,20 TIP 20,20.02 10,30"
  expect carving_problems(drawn.replace("TIP", "22,20.02 26,20.01 22,20")) == []
  expect carving_problems(drawn.replace("TIP", "22,20.02 26.01,20.01 22,20"))
    == ["p: the carving c crosses itself, at 21,20.01"]
  expect carving_problems(drawn.replace("TIP", "24,20.04 24,20"))
    == ["p: the carving c crosses itself, at 21.33,20.01"]
}

test "an edge that runs on into a fine tip may only be crossed within that tip" {
  drawn = "10,20 24,20 20,20 20,30 30,30 30,10 X,10 X,21 20,25 10,25"
  expect carving_problems(drawn.replace("X", "22")) == []
  expect carving_problems(drawn.replace("X", "18")) == ["p: the carving c crosses itself, at 18,20"]
}

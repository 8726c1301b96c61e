import math { pi, tau }
import random
import vectors { vec2 }
import ./design { Panel }
import ./designs { listing_of, prepare_text, problems_of }
import ./floats { Vector }
import ./geometry { Point }
import ./hairlines { hairline, heading, on_grid, plain, redrawn }
import ./job { Refused }
import ./wood

fn panel_with(kind: Str, points: [Point]) -> Panel {
  design.read("panel p\n{kind} a {points.map(point => "{point}").join(" ")}")[0]
}

type Curve = heart | ogee | crescent

// Each is about 2 wide, and has its tips at 0 and at half a turn.
fn Curve.at(self, angle: F64) -> Vector {
  (sine, cosine) = (angle.sin(), angle.cos())
  match self {
    :heart => {
      height = 13 * cosine - 5 * (2 * angle).cos() - 2 * (3 * angle).cos() - (4 * angle).cos()
      vec2(sine.powi(3), height / 16)
    }
    :ogee => vec2(sine.powi(3) * sine.abs(), cosine)
    :crescent => vec2(sine.abs() * if angle < pi { 1.0 } else { 0.4 }, cosine)
  }
}

// Returns whether the curve had to be shortened.
fn cuts_curve(seed: Int) -> Bool {
  var rng = random.new(seed)
  (curve, count) = (Curve.all[rng.below(3)], 2 * rng.between(32, 400))
  (radius, turn) = (F64(rng.between(1200, 6000)), heading(tau * rng.float()))
  points = List.filled_by(
    count,
    at => on_grid(Point(9000, 9000), curve.at(tau * F64(at) / F64(count)).rotate(turn) * radius),
  )

  drawn = redrawn(edit rng, points)
  panel = panel_with("piercing", drawn)
  expect problems_of(panel) == []

  // Nothing is added, and only the tips are left out.
  corners = panel.shapes[0].corners
  (drawn_sides, read_sides) = (wood.edges_of(points), wood.edges_of(corners))
  for corner in corners {
    expect wood.distance_to(drawn_sides, F64(corner.x), F64(corner.y)) < 1.5
  }

  for point in points {
    expect wood.distance_to(read_sides, F64(point.x), F64(point.y)) < 1.5
      or [0, count / 2].any(end => floats.offset(points[end], point).length() <= 500)
  }

  corners != geometry.true_corners(drawn)
}

test "a curve with cusps is cut however finely it's drawn, and loses only its tips" (seed: u32) {
  set_time_limit(120s)
  _ = cuts_curve(seed)
}

test "many of those curves have fine tips" {
  expect List.filled_by(30, seed => cuts_curve(seed)).count(is_shortened => is_shortened) >= 10
}

// Gives one of the plain shape's corners a hairline, which points in or out.
fn with_hairline(edit rng: random.Rng, length: F64) -> List<Point> {
  at = rng.below(plain.size)
  way = floats.offset(Point(5000, 4000), plain[at]).normalize_or_zero()
  tip = hairline(edit rng, plain[at], if rng.chance(0.5) { way } else { -way }, length)
  redrawn(edit rng, plain[..at] + tip + plain[at + 1..])
}

test "a shape with a fine tip is read as if it had been drawn without" (seed: u32) {
  var rng = random.new(seed)
  drawn = with_hairline(edit rng, F64(rng.between(60, 497)))
  corners = panel_with(each("outline", "piercing"), drawn).shapes[0].corners
  expect corners.sorted_by(corner => corner.x) == plain.sorted_by(corner => corner.x)
}

test "a longer hairline is refused, however many points it has" (seed: u32) {
  var rng = random.new(seed)
  drawn = with_hairline(edit rng, F64(rng.between(504, 1500)))
  expect problems_of(panel_with(each("outline", "piercing"), drawn)) is [problem]
    and problem.contains("a touches itself")
}

// Returns an outline's corners as they're read.
fn read_as(points: Str) -> Text {
  design.read("panel p\noutline a {points}")[0].shapes[0].corners.map(point => "{point}").join(" ")
}

test "a fine tip may be just 5 mm long and 0.02 mm wide" {
  drawn = "10,10 20,20 TIP 20,20 10,30"
  fine = each("25,20", "23,24", "22,20.02 24,20", "22,20.01 24,20 22,19.99", "24,20 24,20.02")
  expect read_as(drawn.replace("TIP", fine)) == "10,10 20,20 10,30"
  other = each("25.01,20", "23,24.01", "22,20.03 24,20", "24,20 24,20.03")
  expect read_as(drawn.replace("TIP", other)) == drawn.replace("TIP", other)
}

test "a tip ends where its sides last meet, and a sharp one whose sides don't is left alone" {
  expect read_as("10,10 18,20 20,20.02 21,20 22,20 21,20 20,20 18,20.02 10,30")
    == "10,10 18,20 19,20.01 18,20.02 10,30"
  expect read_as("10,10 20,10 17,10 17,30") == "10,10 17,10 17,30"
  sharp = each("10,10 20,20 24,20 20,20.01 10,30", "10,10 14,10 12,10.01")
  expect read_as(sharp) == sharp
}

test "a shape that's drawn from a fine tip starts where that tip now ends" {
  expect read_as(each("24,20 20,20 10,30 10,10 20,20", "20,20 10,30 10,10 20,20 24,20"))
    == "20,20 10,30 10,10"
}

test "ending a tip on the grid doesn't make its sides cross again" {
  // They cross nearest to 15.42,10.02, but an edge to there would pass under 15.1,10.02.
  expect read_as("10,10 20,10.04 17,10.03 15.1,10.02 12,1") == "10,10 15.42,10.03 15.1,10.02 12,1"
}

test "any other touch is still refused" {
  drawn = each(
    "10,10 20,20 21,20.5 22,20 24,20 22,20 21,19.5 20,20 10,30",  // a loop behind a fine tip
    "10,10 20,20 22,20 23,21 22,20 23,19 22,20 20,20 10,30",      // a fork with two fine tips
    "10,10 13,10 10,13 10,10 13,10 10,13",                        // twice round
    "10,10 14,10.01 14,10 10,10.01",                              // nothing but tips
  )

  expect problems_of(design.read("panel p\npiercing a {drawn}")[0]) is [problem]
    and problem.contains("a touches itself")
}

test "a carving is never shortened" {
  drawn = [
    Point(1000, 1000),
    Point(2000, 2000),
    Point(2400, 2000),
    Point(2000, 2000),
    Point(0, 3000),
  ]
  text = "panel p\noutline f 0,0 9,0 9,9\ncarving c {drawn.map(point => "{point}").join(" ")}"
  expect design.read(text)[0].carvings[0].corners == drawn[..]
}

test "fine tips are cut, whether they point in or out, and whether their sides meet or cross" {
  listing = listing_of("""
    panel tips
    bridges 1
    outline ogee 20,20 36,20 36,30 28,38 28,40 28,38 20,30
    piercing out 50,20 60,20 60,24 63,25 67.9,25 63,25 60,26 60,30 50,30
    piercing in 80,20 100,20 100,40 92,40 90,33 90,31 90,33 88,40 80,40
    piercing crossed 40,45 50,45 58,50 60,50.01 62,50 60,50 58,50.01 50,55 40,55
    """)

  expect listing == """
    tips.cut
      1. ogee, raised from 25,20 to 31,20
      2. out, cleared
      3. in, cleared
      4. crossed, cleared

    """
}

test "a finely drawn heart is cleared" {
  listing = listing_of("""
    panel a
    piercing heart 100,106.25 100,106.31 100.02,106.49 100.06,106.79 100.15,107.2 100.29,107.7
      100.49,108.29 100.76,108.94 101.12,109.64 101.56,110.36 102.1,111.09 102.72,111.81
      103.43,112.49 104.23,113.12 105.11,113.68 106.06,114.14 107.07,114.51 108.14,114.76
      109.24,114.89 110.36,114.89 111.5,114.76 112.62,114.49 113.72,114.1 114.77,113.58
      115.77,112.95 116.69,112.21 117.53,111.37 118.26,110.44 118.87,109.45 119.36,108.39
      119.71,107.29 119.93,106.16 120,105 119.93,103.83 119.71,102.66 119.36,101.49 118.87,100.33
      118.26,99.19 117.53,98.07 116.69,96.97 115.77,95.89 114.77,94.84 113.72,93.8 112.62,92.79
      111.5,91.8 110.36,90.82 109.24,89.86 108.14,88.92 107.07,87.99 106.06,87.08 105.11,86.2
      104.23,85.33 103.43,84.49 102.72,83.69 102.1,82.92 101.56,82.2 101.12,81.52 100.76,80.91
      100.49,80.36 100.29,79.88 100.15,79.48 100.06,79.17 100.02,78.94 100,78.8 100,78.75 100,78.8
      99.98,78.94 99.94,79.17 99.85,79.48 99.71,79.88 99.51,80.36 99.24,80.91 98.88,81.52 98.44,82.2
      97.9,82.92 97.28,83.69 96.57,84.49 95.77,85.33 94.89,86.2 93.94,87.08 92.93,87.99 91.86,88.92
      90.76,89.86 89.64,90.82 88.5,91.8 87.38,92.79 86.28,93.8 85.23,94.84 84.23,95.89 83.31,96.97
      82.47,98.07 81.74,99.19 81.13,100.33 80.64,101.49 80.29,102.66 80.07,103.83 80,105
      80.07,106.16 80.29,107.29 80.64,108.39 81.13,109.45 81.74,110.44 82.47,111.37 83.31,112.21
      84.23,112.95 85.23,113.58 86.28,114.1 87.38,114.49 88.5,114.76 89.64,114.89 90.76,114.89
      91.86,114.76 92.93,114.51 93.94,114.14 94.89,113.68 95.77,113.12 96.57,112.49 97.28,111.81
      97.9,111.09 98.44,110.36 98.88,109.64 99.24,108.94 99.51,108.29 99.71,107.7 99.85,107.2
      99.94,106.79 99.98,106.49 100,106.31
    """)

  expect listing == "a.cut\n  1. heart, cleared\n"
}

test "sides that meet over 5 mm from their end are still a touch" {
  expect prepare_text("""
    panel a
    piercing out 50,20 60,20 60,24 63,25 68.1,25 63,25 60,26 60,30 50,30
    """) fails Refused { problems: ["a: out touches itself, along 60,24 to 63,25"] }
}

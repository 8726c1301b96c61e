type Small = Int where 0 <= it <= 12

fn segment(x1: Int, y1: Int, x2: Int, y2: Int) -> Segment {
  Segment { from: Point(x1, y1), to: Point(x2, y2) }
}

fn samples(line: Segment) -> List<(F64, F64)> {
  List.filled_by(
    101,
    at => (
      F64(line.from.x * (100 - at) + line.to.x * at) / 100,
      F64(line.from.y * (100 - at) + line.to.y * at) / 100,
    ),
  )
}

test "distances agree with sampling both segments" (a: [Small; 4], b: [Small; 4], reach: Small) {
  first = segment(a[0], a[1], a[2], a[3])
  second = segment(b[0], b[1], b[2], b[3])
  others = samples(second)
  var least = F64.infinity()
  for (x, y) in samples(first) {
    for (u, v) in others {
      least = min(least, ((x - u) * (x - u) + (y - v) * (y - v)).sqrt())
    }
  }

  // Every point of a segment is within 0.085 of a sample.
  if least < F64(reach) { expect first.comes_within(second, reach) }
  if least > F64(reach) + 0.17 { expect not first.comes_within(second, reach) }
}

test "a distance of exactly the reach is within it" {
  slope = segment(0, 0, 40, 30)
  point = each(Point(17, 19), Point(43, 34))
  expect slope.is_near(point, 5) and not slope.is_near(point, 4)
  expect slope.comes_within(each(segment(20, 15, 20, 40), segment(0, 30, 40, 0)), 0)
  expect not slope.comes_within(segment(44, 33, 48, 36), 4)
}

test "the largest distances don't overflow" {
  diagonal = segment(0, 0, max_position, max_position)
  expect diagonal.is_near(Point(0, max_position), max_position)
  expect not diagonal.is_near(Point(0, max_position), max_position / 2)
}

// The proof ties `surrounds` to one definition of inside, and this to a wholly different one.
test "a point is surrounded if it has to turn round to watch the outline" (
  drawn: [(Small, Small); 6],
) {
  corners = drawn.map(((x, y)) => Point(x, y))
  for x in 0..=12 {
    for y in 0..=12 {
      point = Point(x, y)
      if [0, 1, 2, 3, 4, 5].any(at => edge(corners, at).is_near(point, 0)) { continue }
      var angle = 0.0
      for at in 0..6 {
        sight = Segment { from: point, to: corners[at] }
        next = corners[(at + 1) % 6]
        angle += F64(sight.side(next)).atan2(F64(sight.progress(next)))
      }

      expect surrounds(corners, point) == (angle.abs() > 1)
    }
  }
}

fn length_round(corners: [Point]) -> F64 {
  List.filled_by(corners.size, at => edge(corners, at).length()).sum()
}

// Skipping any real corner would be a shortcut. A grid of nine points has many in a line.
test "leaving out the points that aren't corners doesn't change the path" {
  count = each(3..=5)
  for number in 0..9.pow(count) {
    points = List.filled_by(count, at => Point(number / 9.pow(at) % 3, number / 9.pow(at) / 3 % 3))
    corners = true_corners(points)
    expect corners.all(corner => points.has(corner))
    expect (length_round(corners) - length_round(points)).abs() < 0.001
  }
}

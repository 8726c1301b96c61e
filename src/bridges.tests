import ./design
import ./geometry { Point }

fn gaps(lines: Str) -> List<Text> {
  place(Board(design.read("panel p\n{lines}")[0]), 0).map(bridge => "{bridge.gap}")
}

const square = "outline a 0,0 30,0 30,30 0,30"

test "bridges are spread round the outline" {
  expect gaps("bridges 1\n{square}") == ["7.5,0 to 13.5,0"]
  expect gaps(square) == ["7.5,0 to 13.5,0", "22.5,30 to 16.5,30"]
  expect gaps("bridges 4\n{square}")
    == ["7.5,0 to 13.5,0", "30,7.5 to 30,13.5", "22.5,30 to 16.5,30", "0,22.5 to 0,16.5"]
}

test "a tilted square gets a bridge in the middle of each side" {
  expect gaps("bridges 4\noutline d 30,10 42.8,19.6 33.2,32.4 20.4,22.8") == [
    "33.99,12.99 to 38.81,16.61",
    "39.81,23.59 to 36.19,28.41",
    "29.21,29.41 to 24.39,25.79",
    "23.39,18.81 to 27.01,13.99",
  ]
}

test "bridges keep to the edges that have no carving" {
  expect gaps("{square}\ncarving c 0,0 40,0 40,40 20,40 20,10 0,10")
    == ["13.49,30 to 7.49,30", "0,22.51 to 0,16.51"]
}

test "a piece takes as many bridges as fit, and no more" {
  expect gaps("bridges 8\n{square}").size == 8
  expect gaps("bridges 9\n{square}") fails NoRoom { room_for: 8 }
  expect gaps("outline a 0,0 14.1,0 14.1,9 0,9").size == 2
  expect gaps("outline a 0,0 14.09,0 14.09,9 0,9") fails NoRoom { room_for: 0 }
}

test "a bridge may be narrower than the least wood, and so may the cut between two" {
  expect gaps("bridges 4\nleast-wood 5\nbridge-width 0.5\noutline a 0,0 26.1,0 26.1,18 0,18")
    == ["8.05,0 to 11.55,0", "14.55,0 to 18.05,0", "18.05,18 to 14.55,18", "11.55,18 to 8.05,18"]
}

test "a curve is no place for a bridge" {
  points = List.filled_by(36, at => {
    angle = F64(at * 10).to_radians()
    "{(50 + 40 * angle.cos()).to_fixed(2)},{(50 + 40 * angle.sin()).to_fixed(2)}"
  })

  expect gaps("outline round {points.join(" ")}") fails NoRoom { room_for: 0 }
}

test "a tenth of an outline is of its true length, however finely it's drawn" {
  // Each tooth's edges are 1.41 steps long, so the outline is 4,414 steps round, and not 4,000.
  teeth = List.filled_by(1001, at => Point(1000 - at, 1000 + at % 2))
  corners = [Point(0, 0), Point(1000, 0)] + teeth
  first = Bridge { corner: 0, gap: Segment { from: Point(100, 0), to: Point(200, 0) } }
  end = each(541, 542)
  second = Bridge { corner: 0, gap: Segment { from: Point(400, 0), to: Point(end, 0) } }
  expect is_hinge(corners, [first, second]) == (end == 541)
}

const any_edge = Edge {
  shape: 0,
  corner: 0,
  segment: Segment { from: Point(0, 0), to: Point(1, 0) },
}

type Step = Int where 1 <= it <= 20

test "packing fits as many as trying each step does" (
  steps: [(Step, Step)],
  length: Step,
  spacing: Step,
) {
  var spans = List<Span>(), end = 0
  for (skipped, size) in steps {
    spans.push(Span { start: end + skipped, end: end + skipped + size })
    end += skipped + size
  }

  var most = 0, at = 0
  while at < end {
    if spans.any(span => span.start <= at and at + length <= span.end) {
      most += 1
      at += length + spacing
    } else {
      at += 1
    }
  }

  starts = Ring { lanes: lanes_in(any_edge, 0, spans, length, spacing), perimeter: end }.packed()
    .map(slot => slot.start)
  expect starts.size == most
  expect starts.all(from => spans.any(span => span.start <= from and from + length <= span.end))
  for later in 1..starts.size { expect starts[later] - starts[later - 1] >= length + spacing }
}

test "a row of bridges keeps from the next span, even one that's too short for a bridge" {
  spans = [Span { start: 0, end: 30 }, Span { start: 32, end: each(35, 42) }]
  expect Ring { lanes: lanes_in(any_edge, 0, spans, 10, 12), perimeter: 100 }.packed()[0].start == 5
}

// Each lane is given by its first and last starts.
fn ring_of(lanes: [(Int, Int)], perimeter: Int) -> Ring {
  spans = lanes.map(((first, last)) => Span { start: first, end: last + 1 })
  Ring { lanes: lanes_in(any_edge, 0, spans, 1, 0), perimeter }
}

test "no three starts are further apart than the three that are chosen" (
  steps: [Step; 8],
  widths: [Step; 8],
) {
  lanes =
    List.filled_by(8, at => (steps[..at].sum(), steps[..at].sum() + widths[at] % steps[at] / 2))
  perimeter = steps.sum()
  free = List.filled_by(perimeter, at => at).filter(at => lanes.any(lane => lane.0 <= at <= lane.1))
  ring = ring_of(lanes, perimeter)
  [a, b, c] = ring.spread(lanes[..3].map(lane => lane.0), from: lanes[each(0..8)].0)
    else panic("expected three starts")
  expect [a, b, c].all(start => free.has(start % perimeter))
  for k, third in free {
    for j, second in free[..k] {
      for first in free[..j] {
        expect closest(perimeter, first, second, third) <= closest(perimeter, a, b, c)
      }
    }
  }
}

fn closest(perimeter: Int, first: Int, second: Int, third: Int) -> Int {
  min(min(second - first, third - second), perimeter + first - third)
}

test "a bunch's ends go out to whatever room there is, and keep apart" {
  lanes = [(0, 0), (10, 10), (20, 20)]
  bunch = each([0, 10, 20], [10, 20, 1000])
  expect ring_of(lanes + [(200, 300)], 1000).stretched(bunch) == [1000, 1010, 1300]
  expect ring_of(lanes + [(700, 800)], 1000).stretched(bunch) == [700, 1010, 1020]
  expect ring_of(lanes + [(30, 60), (950, 960)], 1000).stretched(bunch) == [950, 1010, 1060]
  expect ring_of(lanes + [(490, 500), (520, 530)], 1000).stretched([10, 20, 1000])
    == [520, 1010, 1020]
}

test "the route is raised over each bridge, and ends at the first corner" {
  gap = Segment { from: Point(9, 3), to: Point(9, 6) }
  expect route([Point(0, 0), Point(9, 0), Point(9, 9)], [Bridge { corner: 1, gap }])
      .map(stroke => (stroke.to.x, stroke.to.y, stroke.is_cutting))
    == [(9, 0, true), (9, 3, true), (9, 6, false), (9, 9, true), (0, 0, true)]
}

test "where the closest two bridges can't move, another does, so that they aren't a bunch" {
  drawn = """
    bridges 3
    outline f 10,10 510,10 510,510 10,510
    carving c 5,5 50,5 50,30 69.02,30 69.02,5 80,5 80,30 99.02,30 99.02,5
      232,5 232,30 END,30 END,5 515,5 515,515 5,515
    """

  expect gaps(drawn.replace("END", "263.03"))
    == ["56.51,10 to 62.51,10", "86.51,10 to 92.51,10", "250.52,10 to 256.52,10"]
  expect gaps(drawn.replace("END", "263.02")) fails Hinge {}
}

test "on a level edge, a bridge reaches the last hundredth, even beside a slant" {
  // The corners are at 30 degrees, so the safe distance is 8.08 mm along the base.
  expect gaps("outline a 10,10 45,10 36.34,15 27.5,16 18.66,15")
    == ["18.08,10 to 24.08,10", "30.92,10 to 36.92,10"]
}

test "a lone bridge is in the middle of the room that has a step to spare, if there's any" {
  drawn = "bridges 1\noutline a 10,10 END,10 END,15 18.66,15"
  expect gaps(drawn.replace("END", "30")) == ["19.02,10 to 25.02,10"]
  expect gaps(drawn.replace("END", "28.13")) == ["18.08,10 to 24.08,10"]
  expect gaps(drawn.replace("END", "28.12")) fails NoRoom { room_for: 0 }
}

import ./design
import ./geometry { Point }

fn gaps(lines: Str) -> List<Text> {
  place(Board(design.read("panel p\n{lines}")[0]), 0).map(bridge => "{bridge.gap}")
}

const square = "outline a 0,0 30,0 30,30 0,30"

test "bridges are spread round the outline" {
  expect gaps("bridges 1\n{square}") == ["7.5,0 to 13.5,0"]
  expect gaps(square) == ["7.5,0 to 13.5,0", "22.5,30 to 16.5,30"]
  expect gaps("bridges 4\n{square}")
    == ["7.5,0 to 13.5,0", "30,7.5 to 30,13.5", "22.5,30 to 16.5,30", "0,22.5 to 0,16.5"]
}

test "bridges keep to the edges that have no carving" {
  expect gaps("{square}\ncarving c 0,0 40,0 40,40 20,40 20,10 0,10")
    == ["11.77,30 to 5.77,30", "0,24.23 to 0,18.23"]
}

test "a piece takes as many bridges as fit, and no more" {
  expect gaps("bridges 8\n{square}").size == 8
  expect gaps("bridges 9\n{square}") fails NoRoom { room_for: 8 }
  expect gaps("outline a 0,0 14.1,0 14.1,9 0,9").size == 2
  expect gaps("outline a 0,0 14.09,0 14.09,9 0,9") fails NoRoom { room_for: 0 }
}

test "a bridge may be narrower than the least wood, and so may the cut between two" {
  expect gaps("bridges 4\nleast-wood 5\nbridge-width 0.5\noutline a 0,0 26.1,0 26.1,18 0,18")
    == ["8.05,0 to 11.55,0", "14.55,0 to 18.05,0", "18.05,18 to 14.55,18", "11.55,18 to 8.05,18"]
}

test "a curve is no place for a bridge" {
  points = List.filled_by(36, at => {
    angle = F64(at * 10).to_radians()
    "{(50 + 40 * angle.cos()).to_fixed(2)},{(50 + 40 * angle.sin()).to_fixed(2)}"
  })

  expect gaps("outline round {points.join(" ")}") fails NoRoom { room_for: 0 }
}

test "a tenth of an outline is of its true length, however finely it's drawn" {
  // Each tooth's edges are 1.41 steps long, so the outline is 4,414 steps round, and not 4,000.
  teeth = List.filled_by(1001, at => Point(1000 - at, 1000 + at % 2))
  corners = [Point(0, 0), Point(1000, 0)] + teeth
  first = Bridge { corner: 0, gap: Segment { from: Point(100, 0), to: Point(200, 0) } }
  end = each(541, 542)
  second = Bridge { corner: 0, gap: Segment { from: Point(400, 0), to: Point(end, 0) } }
  expect is_hinge(corners, [first, second]) == (end == 541)
}

type Step = Int where 1 <= it <= 20

test "packing fits as many as trying each step does" (
  steps: [(Step, Step)],
  length: Step,
  spacing: Step,
) {
  var spans = List<Span>(), end = 0
  for (skipped, size) in steps {
    spans.push(Span { start: end + skipped, end: end + skipped + size })
    end += skipped + size
  }

  var most = 0, at = 0
  while at < end {
    if spans.any(span => span.start <= at and at + length <= span.end) {
      most += 1
      at += length + spacing
    } else {
      at += 1
    }
  }

  starts = pack(spans, length, spacing).map(slot => slot.0)
  expect starts.size == most
  expect starts.all(from => spans.any(span => span.start <= from and from + length <= span.end))
  for later in 1..starts.size { expect starts[later] - starts[later - 1] >= length + spacing }
}

test "no three slots are further apart than the three that are chosen" (steps: [Step; 8]) {
  bridge = Bridge { corner: 0, gap: Segment { from: Point(0, 0), to: Point(1, 0) } }
  slots = List.filled_by(8, at => Slot { bridge, around: steps[..at].sum(), margin: steps[at] })
  perimeter = steps.sum()
  [a, b, c] = spread(slots, perimeter, 3) else panic("expected three slots")
  for k in 0..8 {
    for j in 0..k {
      for i in 0..j {
        expect closest(slots, perimeter, i, j, k) <= closest(slots, perimeter, a, b, c)
      }
    }
  }
}

fn closest(slots: [Slot], perimeter: Int, a: Size, b: Size, c: Size) -> Int {
  (first, second, third) = (slots[a].around, slots[b].around, slots[c].around)
  min(min(second - first, third - second), perimeter + first - third)
}

test "the route is raised over each bridge, and ends at the first corner" {
  gap = Segment { from: Point(9, 3), to: Point(9, 6) }
  expect route([Point(0, 0), Point(9, 0), Point(9, 9)], [Bridge { corner: 1, gap }])
      .map(stroke => (stroke.to.x, stroke.to.y, stroke.is_cutting))
    == [(9, 0, true), (9, 3, true), (9, 6, false), (9, 9, true), (0, 0, true)]
}

import ./design { Settings, Shape }
import ./designs { listing_of, prepare_text }
import ./job { Refused }

// The spans with a step to spare on a square's first edge, which runs from 0,20 to 100,20.
fn spans_beside(others: Str) -> List<(Int, Int)> {
  board = Board(design.read("panel p\noutline a 0,20 100,20 100,120 0,120\n{others}")[0])
  board.spans_with_a_step_to_spare(board.shape_edges.all[0]).map(span => (span.start, span.end))
}

test "a bare edge is free, apart from its corners" { expect spans_beside("") == [(405, 9595)] }

test "carving shades the part of an edge where a bridge's side would be within the clearance" {
  expect spans_beside("carving c 40,10 60,10 60,30 40,30") == [(405, 3349), (6651, 9595)]
  expect spans_beside("carving c 40,10 60,10 60,17 40,17") == [(405, 3422), (6578, 9595)]
  expect spans_beside("carving c 0,0 100,0 100,13.5 0,13.5") == []
  expect spans_beside("carving c 0,0 100,0 100,13.49 0,13.49") == [(405, 9595)]
}

test "an edge that's deep inside carving has no room" {
  expect spans_beside("carving c 0,0 200,0 200,200 0,200") == []
}

test "a wide cutter's bridge may not reach into carving" {
  expect prepare_text("""
    panel a
      cutter 12
      bridges 1
      outline f 20,20 120,20 120,120 20,120
      carving c 25.1,25.1 114.9,25.1 114.9,114.9 25.1,114.9
    """) fails Refused { problems: ["a: f has room for 0 bridges, and needs 1"] }
}

test "a bridge goes on the edge where its side is clear of carving" {
  listing = listing_of("""
    panel a
      bridges 1
      outline f 20,20 36,20 36,36 20,36
      carving c 10,26.4 46,26.4 46,29.4 10,29.4
    """)

  expect listing == "a.cut\n  1. f, raised from 31,36 to 25,36\n"
}

test "a bridge doesn't go on an arm that's too thin to hold the piece" {
  listing = listing_of("""
    panel a
      bridges 1
      outline f 10,17 17,10 30,10 37,17 37,23.45 140,23.45 140,26.55 37,26.55 37,33 30,40 17,40 10,33
    """)

  expect listing == "a.cut\n  1. f, raised from 10,28 to 10,22\n"
}

type Small = Int where 0 <= it <= 150

test "the spans with a step to spare agree with a look at each step" (
  xs: [Small; 6],
  ys: [Small; 6],
  reach: Small,
) {
  corners = List.filled_by(6, at => Point(xs[at], ys[at]))
  outline = geometry.Polygon.of(geometry.true_corners(corners[..3])) else return
  carving = geometry.Polygon.of(geometry.true_corners(corners[3..])) else return
  clearance = 1 + reach / 10
  board = Board(Panel {
    name: "p",
    settings: Settings { cutter: 3, clearance, least_wood: 2 },
    shapes: [Shape { name: "a", corners: outline }],
    carvings: [Shape { name: "c", corners: carving }],
  })

  edge = board.shape_edges.all[0]
  spans = board.spans_with_a_step_to_spare(edge)
  for distance in 0..=floats.whole(edge.segment.length().floor()) {
    point = edge.segment.point_at(distance)

    // A free step has to be clear, and one that's clear by three more steps has to be free. The
    // safe distance is nine steps, and half of the cutter rounds up to two.
    is_free = spans.any(span => span.start <= distance <= span.end)
    margin = if is_free { 0 } else { 3 }
    is_clear = not geometry.surrounds(carving, point)
      and [0, 1, 2].all(at => not geometry.edge(carving, at).is_near(point, clearance + 2 + margin))
      and [1, 2].all(at => not geometry.edge(outline, at).is_near(point, 9 + margin))

    expect is_free == is_clear
  }
}

test "a gap is clear wherever it starts in a free span, though its ends are rounded" (
  run: Small,
  rise: Small,
  tilt: Small,
) {
  // The carving runs nearly along the first edge, at about the least distance.
  far = Point(300 + run, 100 + rise)
  carving = [Point(100, 92), Point(far.x, far.y - 7 - tilt % 6), Point(far.x, 0)]
  board = Board(Panel {
    name: "p",
    settings: Settings { cutter: 3, clearance: 6, least_wood: 2 },
    shapes: [Shape { name: "a", corners: [Point(100, 100), far, Point(100, 400)] }],
    carvings: [Shape { name: "c", corners: carving }],
  })

  edge = board.shape_edges.all[0]
  for span in board.spans_to_the_limit(edge, 10) {
    for start in span.start..=span.end - 10 {
      gap = edge.segment.part(start, 10)
      expect not geometry.edge(carving, 0).comes_within(gap, 8)
      expect board.shape_edges.near(gap, 9) == [edge]
    }
  }
}

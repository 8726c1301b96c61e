import random
import ./design { Shape }
import ./wood

fn shape(points: Str) -> Shape { design.read("panel p\noutline a {points}")[0].shapes[0] }

fn show(passes: [Pass]) -> List<Text> { passes.map(pass => pass.map(point => "{point}").join(" ")) }

fn rim_of(piercing: Shape, depth: Reach) -> List<Pass> {
  rim(piercing.corners, Edges([piercing]), depth)
}

test "a rim follows the edges inside, whichever way they're drawn" {
  expect show(rim_of(shape("0,0 9,0 9,9 0,9"), 200)) == ["2,2 7,2", "7,2 7,7", "7,7 2,7", "2,7 2,2"]
  expect show(rim_of(shape("0,0 0,9 9,9 9,0"), 200)) == ["2,2 2,7", "2,7 7,7", "7,7 7,2", "7,2 2,2"]
}

test "a rim swings round wood that juts in, and goes on from where it was" {
  var piercing = shape("0,0 20,0 20,10 10,10 10,20 0,20")
  if each(false, true) { piercing.corners.reverse() }
  passes = rim_of(piercing, 200)
  expect passes.size == 7
  for at, pass in passes { expect pass.last() == passes[(at + 1) % 7].first() }
}

test "a row is broken where it comes near the edge" {
  border = Edges([shape("0,0 30,0 30,20 20,20 20,5 10,5 10,20 0,20")])
  expect show(along(Segment { from: Point(0, 600), to: Point(3000, 600) }, border, 200))
    == ["2,6 8,6", "22,6 28,6"]
  expect show(along(Segment { from: Point(0, 300), to: Point(3000, 300) }, border, 200))
    == ["2,3 28,3"]
}

test "a rim is at its depth, and misses no place that's at that depth" (seed: u32) {
  var rng = random.new(seed)
  size = [300, 10_000, 5_000_000][rng.below(3)]
  corners = wood.tangle(edit rng, size, 2 * size)
  depth = 6 + rng.below(size / 8)
  sides = wood.edges_of(corners)
  strokes = rim_of(Shape { name: "a", corners }, depth)
    .flat_map(pass => List.filled_by(pass.size - 1, at => Segment {
      from: pass[at],
      to: pass[at + 1],
    }))

  for stroke in strokes {
    (from, to) = (floats.offset(Point(0, 0), stroke.from), floats.offset(Point(0, 0), stroke.to))
    for share in [0.0, 0.3, 0.5, 1.0] {
      place = from.mix(to, share)
      expect -1.71 < wood.distance_to(sides, place.x, place.y) - F64(depth) < 0.71
    }
  }

  // Each place that's deep enough leads to one at just that depth, on the way to its closest edge.
  for _ in 0..100 {
    point = Point(size + rng.below(size), size + rng.below(size))
    place = floats.offset(Point(0, 0), point)
    way = sides.map(side => floats.way_to(side, point, vec2(0.0, 0.0))).min_by(way => way.length())
      else panic("it has sides")

    if geometry.surrounds(corners, point) and way.length() > F64(depth) {
      at_depth = place + way * (1 - F64(depth) / way.length())
      expect wood.distance_to(strokes, at_depth.x, at_depth.y) < 1.71
    }
  }
}

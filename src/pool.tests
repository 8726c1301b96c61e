import random
import ./geometry { Segment, max_position }

fn full_pool(points: [Point]) -> Pool {
  var pool = Pool(points)
  for id in 0..points.size { pool.add(id) }
  pool
}

test "only a point that's in the pool is found" {
  expect Pool([]).nearest(Point(0, 0)) is none

  var pool = Pool([Point(1, 1), Point(9, 9)])
  expect pool.nearest(Point(0, 0)) is none
  pool.add(1)
  expect pool.nearest(Point(0, 0)) == 1
  pool.add(0)
  expect pool.nearest(Point(0, 0)) == 0
  pool.remove(0)
  expect pool.nearest(Point(0, 0)) == 1
}

test "of points that are as near, the first is found" {
  var points: List<Point> = [Point(10, 5), Point(8, 9), Point(0, 5), Point(2, 1), Point(5, 10)]
  points.swap(0, each(0..5))
  expect full_pool(points).nearest(Point(5, 5)) == 0
}

test "the longest distances are compared exactly" {
  expect full_pool([Point(max_position, 1), Point(0, max_position)]).nearest(Point(0, 0)) == 1
  expect full_pool([Point(max_position, max_position)]).nearest(Point(0, 0)) == 0
}

test "as points come and go, a search finds just what a look at every point does" (seed: u32) {
  var rng = random.new(seed)

  // A small board has many ties.
  side = [4, 30, max_position + 1][rng.below(3)]
  points = List.filled_by(1 + rng.below(70), _ => Point(rng.below(side), rng.below(side)))
  var pool = Pool(points), is_in = List.filled(points.size, false)
  for _ in 0..100 {
    changed = rng.below(points.size)
    is_in[changed] = rng.below(2) == 0
    if is_in[changed] { pool.add(changed) } else { pool.remove(changed) }

    from = Point(rng.below(side), rng.below(side))
    expect pool.nearest(from)
      == List
        .filled_by(points.size, id => Size(id))
        .filter(id => is_in[id])
        .min_by(id => (Segment { from, to: points[id] }.length_squared(), id))
  }
}

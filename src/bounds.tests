import random

fn random_bounds(edit rng: random.Rng) -> Bounds {
  Bounds.around([Point(rng.below(50), rng.below(50))]).grown(rng.below(6))
}

test "a search finds just what a look at every item does" (seed: u32, count: u8) {
  var rng = random.new(seed)
  items = List.filled_by(count, _ => random_bounds(edit rng))
  area = random_bounds(edit rng)
  expect Tree(items).search(area).sorted()
    == List.filled_by(count, id => Size(id)).filter(id => items[id].meets(area))
}

test "bounds that only touch still meet" {
  square = Bounds.around([Point(4, 1), Point(1, 4), Point(2, 2)])
  expect square == Bounds { left: 1, bottom: 1, right: 4, top: 4 }
  expect square.meets(Bounds.at(each(Point(1, 1), Point(4, 4))))
  expect not square.meets(Bounds.at(each(Point(0, 1), Point(1, 0), Point(5, 4), Point(4, 5))))
}

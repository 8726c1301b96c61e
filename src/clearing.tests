import random
import ./geometry { Polygon }
import ./legacy { Legacy }
import ./waste { Waste }
import ./wood

fn area(corners: [Point]) -> F64 {
  F64(wood.edges_of(corners).sum(side => side.side(corners[0])).abs()) / 2
}

// Judges the decoded path by README.md's rules for piercings, on a sheet of `size` steps. Returns
// false if the piercing is too narrow.
fn clears_rightly(corners: Polygon, settings: Settings, size: Int, cells: Size = 200) -> Bool {
  least = F64(settings.cutter) / 2 + F64(settings.allowance)
  found = route(Shape { name: "a", corners }, settings) else {
    expect Waste([], settings.cutter, size, cells).missed(corners, least + 6) is none
    return false
  }

  [track] = Legacy.decode(writer.encode([found])) else panic("expected one track")
  expect track.strokes.last()?.to == track.start

  (cuts, sides) = (wood.cuts_in(track), wood.edges_of(corners))
  for cut in cuts {
    expect geometry.surrounds(corners, cut.to)
    expect sides.all(side => wood.gap_between(side, cut) >= least and not side.comes_within(cut, 0))
  }

  model = Waste(cuts, settings.cutter, size, cells)
  expect model.missed(corners, least + 10) is none
  expect model.largest_loose(corners, settings.allowance) <= F64(settings.cutter)
  expect cuts.sum(cut => cut.length())
    <= 2 * area(corners) / F64(settings.cutter) + 3 * sides.sum(side => side.length())

  true
}

// A wavy ring with many corners, which the grid and some noise make rough.
fn flower(edit rng: random.Rng, size: Int) -> Polygon {
  (count, petals, swell) = (20 + rng.below(130), 2 + rng.below(7), 0.45 * rng.float())
  noise = [0.0, 0.01, 0.2][rng.below(3)]
  geometry.true_corners(List.filled_by(count, at => {
    angle = (360 * F64(at) / F64(count)).to_radians()
    reach = 0.48 * (1 - swell * (1 + (angle * F64(petals)).sin()) / 1.5) * (1 - noise * rng.float())
    [x, y] = [angle.cos(), angle.sin()].map(
      share => (F64(size) * (0.5 + reach * share)).to_int_clamped(0, size)
    ) else panic("expected two")

    Point(x, y)
  }))
}

fn clears_random_piercing(seed: Int) -> Bool {
  var rng = random.new(seed)
  size = [190, 400, 5000, 60_000][rng.below(4)]
  corners = if size > 190 and rng.below(2) == 0 {
    flower(edit rng, size)
  } else {
    wood.tangle(edit rng, size / 20, size - size / 20)
  }

  cutter = (size + rng.below(size)) / [10, 20, 40, 150][rng.below(4)]
  allowance = [0, 0, rng.below(cutter), rng.below(size / 10)][rng.below(4)]
  clears_rightly(corners, Settings { cutter, allowance }, size)
}

test "a random piercing is cleared by all the rules, or has no room for the cutter" (seed: u32) {
  set_time_limit(120s)
  _ = clears_random_piercing(seed)
}

test "a spike of wood that's thinner than the model's cells isn't taken for loose waste" {
  expect clears_random_piercing(4290676659)
}

test "most random piercings have room for the cutter" {
  set_time_limit(120s)
  expect List.filled_by(30, seed => clears_random_piercing(seed)).count(is_cut => is_cut) >= 22
}

fn corners_of(points: Str) -> Polygon {
  design.read("panel p\noutline a {points}")[0].shapes[0].corners
}

test "a square is cleared in rows and then round its rim" {
  piercing = Shape { name: "a", corners: corners_of("0,0 9,0 9,9 0,9") }
  var strokes = route(piercing, Settings {}) else panic("expected a route")
  strokes.dedup()
  expect strokes.map(stroke => "{if stroke.is_cutting { "" } else { "^" }}{stroke.to}").join(" ")
    == "6.68,3.5 6.68,5 2.32,5 2.32,6.5 6.68,6.5 ^2.05,2.05 6.95,2.05 6.95,6.95 2.05,6.95 2.05,2.05 ^2.32,3.5"
}

test "a slot is cleared if there's 0.1 mm to spare, and not if the cutter doesn't fit" {
  expect clears_rightly(
    corners_of(
      each("1,1 5.2,1 5.2,19 1,19", "1,1 5.2,1 5.2,5.2 1,5.2", "1,1 13,17 16.36,14.48 4.4,0 ")
    ),
    Settings {},
    2000,
  )
  expect not clears_rightly(
    corners_of(each("1,1 4.99,1 4.99,19 1,19", "1,1 17,17 14.2,19.8 0.2,5.8")),
    Settings {},
    2000,
  )
}

test "the cutter is lowered just once in a narrow slot, whichever way that runs" {
  corners = corners_of(each("1,1 5.5,1 5.5,19 1,19", "1,1 19,1 19,5.5 1,5.5"))
  strokes = route(Shape { name: "a", corners }, Settings {}) else panic("expected a route")
  expect strokes.count(stroke => not stroke.is_cutting) == 1
  expect clears_rightly(corners, Settings {}, 2000)
}

test "a finely drawn piercing is cleared, though the grid makes its edge jagged" {
  set_time_limit(120s)
  corners = geometry.true_corners(List.filled_by(600, at => {
    angle = (0.6 * F64(at)).to_radians()
    place = [angle.cos(), angle.sin()].map(share => (200 + 190 * share).to_int_clamped(0, 400))
    Point(place[0], place[1])
  }))

  expect clears_rightly(corners, Settings { cutter: each(2, 30, 150), allowance: 20 }, 400)
}

test "the waste amid the points of three spikes only comes free in small crumbs" {
  corners = corners_of(
    "6.01,32.71 20.96,23.52 2.78,30.97 5.06,7.24 22.31,1.39 22.46,20.93 24.19,4.25 41.75,8.65 43.15,32.45 24.4,23.64 40.17,37.12 21.33,43.79"
  )

  expect clears_rightly(corners, Settings { allowance: 0 }, 4400, cells: 600)

  // Here, rows that ran right up to the rim would leave a piece that's wider than the cutter.
  larger = corners_of(
    "171.29,114.84 110.96,95.58 170.23,118.07 139.35,159.21 83.02,174.71 40.93,159.41 77.03,104.66 38.19,157.39 6.02,103.16 17.37,45.85 75.49,6.25 85.61,69.22 78.85,5.73 129.46,14.72 168.74,57.97"
  )

  expect clears_rightly(larger, Settings { cutter: 3000, allowance: 0 }, 17_500, cells: 500)
}

test "no bar of waste comes free from between two spikes" {
  corners = corners_of(
    "144.35,155.35 108.22,110.11 141.7,157.47 108.37,172.99 64.2,170.99 41.58,159.86 74.53,110.48 38.82,157.87 11.89,123.52 5.62,79.75 10.76,59.24 67.96,78.5 12.05,56.1 44.03,18.5 86.16,5.09 168.33,57 115.01,80.53 169.59,60.16 173.96,103.23 155.96,143.61"
  )

  expect clears_rightly(corners, Settings { cutter: 3000, allowance: 0 }, 18_000)
}

test "both lobes are cleared, though the cutter can't pass their neck" {
  drawn = "1,1 11,1 11,5.75 21,5.75 21,1 31,1 31,11 21,11 21,6.25 11,6.25 11,11 1,11"
  expect clears_rightly(corners_of(drawn), Settings {}, 3200)
}

test "a hairline tip of waste doesn't lead the cutter outside" {
  corners = corners_of(
    each("10,10 20,10 20,14 590,14.01 20,14.01 20,20 10,20", "0,0 590,0 10,0.01 10,10 0,10")
  )
  expect clears_rightly(corners, Settings {}, 60_000)
}

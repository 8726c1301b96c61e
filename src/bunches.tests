// Takes designs whose bridges may be in a bunch through the whole program.
import random
import ./design { Panel, Settings, Shape }
import ./designs { listing_of, prepare_text }
import ./geometry { Point }
import ./job { Refused }

// A 500 mm frame that's carved all round, apart from two gaps along its first edge.
fn carved_frame(second_gap: Int) -> Text {
  (left, right) = (second_gap, second_gap + 22)
  """
    panel a
      outline f 10,10 510,10 510,510 10,510
      carving c 5,5 139,5 139,30 161,30 161,5 {left},5 {left},30 {right},30 {right},5 515,5 515,515 5,515
    """
}

test "bridges may not all fit within a tenth of their outline" {
  expect prepare_text(carved_frame(each(329, 330))) fails Refused {
    problems: ["a: the bridges of f would be too close together"],
  }

  expect prepare_text(carved_frame(331)).size == 1
  expect listing_of(carved_frame(339))
    == "a.cut\n  1. f, raised from 145.51,10 to 151.51,10; 348.49,10 to 354.49,10\n"
}

// A round piece in 120 sectors of 15.7 mm. Only those that are flat have room, for one bridge each.
fn wheel_with_flats(flats: [Int]) -> List<Point> {
  var corners = List<Point>()
  for degrees in 0..360 {
    if degrees % 3 != 0 and flats.has(degrees / 3) { continue }
    angle = F64(degrees).to_radians()
    place =
      [angle.cos(), angle.sin()].map(share => (31_000 + 30_000 * share).to_int_clamped(0, 62_000))
    corners.push(Point(place[0], place[1]))
  }

  corners
}

// Returns whether a wheel with a bridge on each of its random flats is refused.
fn judges_bunches_rightly(seed: Int) -> Bool {
  var rng = random.new(seed)
  (base, width) = ([rng.below(120), 114][rng.below(2)], [12, 14, 24, 120][rng.below(4)])
  flats = Set.of(List.filled_by(1 + rng.below(5), _ => (base + rng.below(width)) % 120)).keys()
  var corners = wheel_with_flats(flats)
  if rng.below(2) == 0 { corners.reverse() }
  panel = Panel {
    name: "p",
    settings: Settings { bridges: flats.size },
    shapes: [Shape { name: "w", corners }],
  }

  // Twelve sectors are a tenth of the wheel, and a bridge is in the middle of its sector.
  is_hinge =
    flats.size > 1 and flats.any(first => flats.all(flat => (flat - first).floor_mod(120) < 12))
  if is_hinge {
    expect job.prepare([panel]) fails Refused {
      problems: ["p: the bridges of w would be too close together"],
    }
  } else {
    expect job.prepare([panel]).size == 1
  }

  is_hinge
}

test "a piece is refused just when its bridges would be a hinge, wherever its outline starts" (
  seed: u32,
) {
  _ = judges_bunches_rightly(seed)
}

test "random wheels come both with hinges and without" {
  expect 15
    <= List.filled_by(60, seed => judges_bunches_rightly(seed)).count(is_hinge => is_hinge)
    <= 45
}

test "two bridges on an arch's base go to its ends" {
  listing = listing_of("""
    panel one
    outline arch 10,10 42,10 42,22 42.5,34 41,46 37,57 26,65 15,57 11,46 9.5,34 10,22
    panel two
    outline arch 10,10 42,10 42,22 41,34 37,44 32,51 26,56 20,51 15,44 11,34 10,22
    """)

  expect listing == """
    one.cut
      1. arch, raised from 14.05,10 to 20.05,10; 31.95,10 to 37.95,10
    two.cut
      1. arch, raised from 14.05,10 to 20.05,10; 31.95,10 to 37.95,10

    """
}

test "bridges use all of a gap in the carving" {
  listing = listing_of("""
    panel two
    outline f 10,10 210,10 210,110 10,110
    carving v 0,0 0,120 220,120 220,0 152,0 152,30 72,30 72,0
    panel three
    bridges 3
    outline f 10,10 210,10 210,110 10,110
    carving v 0,0 0,120 220,120 220,0 152,0 152,30 72,30 72,0
    """)

  expect listing == """
    two.cut
      1. f, raised from 78.51,10 to 84.51,10; 139.49,10 to 145.49,10
    three.cut
      1. f, raised from 78.51,10 to 84.51,10; 109,10 to 115,10; 139.49,10 to 145.49,10

    """
}

import random
import ./design { Settings, Shape }
import ./designs { concentric_panel, listing_of, prepare_text }
import ./geometry { Point, Segment }
import ./legacy { Damaged, Track }
import ./wood

const frame = "outline frame 0,0 90,0 90,90 0,90"
const window = "panel window\n{frame}\noutline hole 30,30 60,30 60,60 30,60"

test "the old decoder finds the hole first, and then the frame" {
  [file] = prepare_text(window) else panic("expected one file")
  expect file.name == "window.cut"
  expect Legacy.decode(file.bytes).map(track => track.start) == [Point(3000, 3000), Point(0, 0)]
}

test "every panel's problems are reported together" {
  problems: List<Text> = [
    "a: eye has room for 0 bridges, and needs 2",
    "a: drop has room for 1 bridge, and needs 2",
    "b: the cutter would leave no wood between frame and hole, along 0,0 to 90,0",
  ]

  expect prepare_text("""
    panel a
      {frame}
      outline eye 10,10 15,10 15,15
      outline drop 30,30 53,30 41.5,37
    {window}
    panel b
      {frame}
      outline hole 30,2 60,30 30,60
    """) fails Refused { problems }
}

test "a file that the old decoder refuses or reads differently isn't returned" {
  Legacy.decode.answer_next([])
  expect prepare_text(window) fails FailedCheck {
    panel: "window",
    reason: "it has the wrong number of outlines",
  }
}

test "bytes that the old decoder can't read fail the check" {
  expect verify(Board(design.read(window)[0]), [1, 0], "JALI") fails FailedCheck {
    panel: "window",
    reason: "the file is cut short at byte 4",
  }
}

fn count_bridges(track: Track) -> Int {
  var count = 0
  for at in 1..track.strokes.size {
    if track.strokes[at - 1].is_cutting and not track.strokes[at].is_cutting { count += 1 }
  }

  count
}

// Returns false if the panel is refused. A failed check fails the test.
fn cuts_rightly(seed: Int) -> Bool {
  var rng = random.new(seed)
  panel = concentric_panel(edit rng)
  files = prepare([panel]) catch Refused(_) { return false }
  tracks = Legacy.decode(files[0].bytes)
  expect tracks.map(track => track.start) == [2, 0, 1].map(at => panel.cuts[at].corners[0])
  for track in tracks {
    expect track.strokes.last()?.to == track.start
    expect count_bridges(track) == panel.settings.bridges
  }

  true
}

test "a random panel is refused, or is cut inside out with its bridges" (seed: u32) {
  _ = cuts_rightly(seed)
}

test "most random panels aren't refused" {
  expect List.filled_by(40, seed => cuts_rightly(seed)).count(is_cut => is_cut) >= 25
}

test "a neck that rounded moves would cut through is refused" {
  // As drawn, the neck is 3.0001 mm wide. The carving leaves no room for a bridge beyond it.
  expect prepare_text("""
    panel p
      outline f 0,0 90,12 90,40 70,12.36 0,40
      carving c 70,0 99,0 99,50 70,50
    """) fails Refused { problems: ["p: the cutter would cut through a neck of f, at 70,12.36"] }
}

test "a strip that rounded moves would cut through is refused" {
  // As drawn, the outlines are 3.0015 mm apart.
  expect prepare_text("""
    panel p
      outline a 10,10 100,20 100,0
      outline b 10,13.02 91,22.02 10,80
    """) fails Refused {
    problems: ["p: the cutter would leave no wood between a and b, along 10,10 to 100,20"],
  }
}

test "a bridge doesn't go on an arm that's too thin to hold the piece" {
  listing = listing_of("""
    panel a
      bridges 1
      outline f 10,17 17,10 30,10 37,17 37,23.45 140,23.45 140,26.55 37,26.55 37,33 30,40 17,40 10,33
    """)

  expect listing == "a.cut\n  1. f, raised from 10,28 to 10,22\n"
}

test "a piece may not hang by a thin neck" {
  expect prepare_text("""
    panel a
      bridges 1
      outline f 10,10 50,10 50,28.25 60,28.25 60,10 100,10 100,50 60,50 60,31.75 50,31.75 50,50 10,50
    """) fails Refused {
    problems: ["a: there would be too little wood at a neck of f, at 50,28.25"],
  }
}

test "a thin strip between two outlines is refused" {
  expect prepare_text("""
    panel a
      bridges 1
      outline left 20,20 36,20 36,36 20,36
      outline right 40.04,20 56.04,20 56.04,36 40.04,36
    """) fails Refused {
    problems: ["a: there would be too little wood between left and right, along 20,20 to 36,20"],
  }
}

test "each panel has its own least wood, and a strip that's just over it takes bridges" {
  listing = listing_of("""
    panel fine
      bridges 4
      least-wood 0.5
      outline left 20,20 36,20 36,36 20,36
      outline right 39.6,20 55.6,20 55.6,36 39.6,36
    panel plain
      bridges 4
      outline left 20,20 36,20 36,36 20,36
      outline right 40.1,20 56.1,20 56.1,36 40.1,36
    """)

  expect listing == """
    fine.cut
      1. left, raised from 25,20 to 31,20; 36,25 to 36,31; 31,36 to 25,36; 20,31 to 20,25
      2. right, raised from 44.6,20 to 50.6,20; 55.6,25 to 55.6,31; 50.6,36 to 44.6,36; 39.6,31 to 39.6,25
    plain.cut
      1. left, raised from 25,20 to 31,20; 36,25 to 36,31; 31,36 to 25,36; 20,31 to 20,25
      2. right, raised from 45.1,20 to 51.1,20; 56.1,25 to 56.1,31; 51.1,36 to 45.1,36; 40.1,31 to 40.1,25

    """
}

test "the largest settings are refused, and don't overflow" {
  largest = ["bridge-width", "cutter", "clearance", "least-wood"].map(name => "{name} 167772.15")
  expect prepare_text(
    "panel p\n{largest.join("\n")}\noutline f 0,0 167772.15,0 167772.15,167772.15\ncarving c 0,0 1,0 1,1"
  ) fails Refused { problems: ["p: f has room for 0 bridges, and needs 2"] }
}

test "a wide cutter's bridge may not reach into carving" {
  expect prepare_text("""
    panel a
      cutter 12
      bridges 1
      outline f 20,20 120,20 120,120 20,120
      carving c 25.1,25.1 114.9,25.1 114.9,114.9 25.1,114.9
    """) fails Refused { problems: ["a: f has room for 0 bridges, and needs 1"] }
}

test "a bridge goes on the edge where its side is clear of carving" {
  listing = listing_of("""
    panel a
      bridges 1
      outline f 20,20 36,20 36,36 20,36
      carving c 10,26.4 46,26.4 46,29.4 10,29.4
    """)

  expect listing == "a.cut\n  1. f, raised from 31,36 to 25,36\n"
}

// A 500 mm frame that's carved all round, apart from two gaps along its first edge.
fn carved_frame(second_gap: Int) -> Text {
  (left, right) = (second_gap, second_gap + 22)
  """
    panel a
      outline f 10,10 510,10 510,510 10,510
      carving c 5,5 139,5 139,30 161,30 161,5 {left},5 {left},30 {right},30 {right},5 515,5 515,515 5,515
    """
}

test "bridges may not all fit within a tenth of their outline" {
  expect prepare_text(carved_frame(each(329, 330))) fails Refused {
    problems: ["a: the bridges of f would be too close together"],
  }

  expect prepare_text(carved_frame(331)).size == 1
  expect listing_of(carved_frame(339))
    == "a.cut\n  1. f, raised from 145.51,10 to 151.51,10; 348.49,10 to 354.49,10\n"
}

// A round piece in 120 sectors of 15.7 mm. Only those that are flat have room, for one bridge each.
fn wheel_with_flats(flats: [Int]) -> List<Point> {
  var corners = List<Point>()
  for degrees in 0..360 {
    if degrees % 3 != 0 and flats.has(degrees / 3) { continue }
    angle = F64(degrees).to_radians()
    place =
      [angle.cos(), angle.sin()].map(share => (31_000 + 30_000 * share).to_int_clamped(0, 62_000))
    corners.push(Point(place[0], place[1]))
  }

  corners
}

// Returns whether a wheel with a bridge on each of its random flats is refused.
fn judges_bunches_rightly(seed: Int) -> Bool {
  var rng = random.new(seed)
  (base, width) = ([rng.below(120), 114][rng.below(2)], [12, 14, 24, 120][rng.below(4)])
  flats = Set.of(List.filled_by(1 + rng.below(5), _ => (base + rng.below(width)) % 120)).keys()
  var corners = wheel_with_flats(flats)
  if rng.below(2) == 0 { corners.reverse() }
  panel = Panel {
    name: "p",
    settings: Settings { bridges: flats.size },
    cuts: [Shape { name: "w", corners }],
  }

  // Twelve sectors are a tenth of the wheel, and a bridge is in the middle of its sector.
  is_hinge =
    flats.size > 1 and flats.any(first => flats.all(flat => (flat - first).floor_mod(120) < 12))
  if is_hinge {
    expect prepare([panel]) fails Refused {
      problems: ["p: the bridges of w would be too close together"],
    }
  } else {
    expect prepare([panel]).size == 1
  }

  is_hinge
}

test "a piece is refused just when its bridges would be a hinge, wherever its outline starts" (
  seed: u32,
) {
  _ = judges_bunches_rightly(seed)
}

test "random wheels come both with hinges and without" {
  expect 15
    <= List.filled_by(60, seed => judges_bunches_rightly(seed)).count(is_hinge => is_hinge)
    <= 45
}

test "fine tips are cut, whether they point in or out, and whether their sides meet or cross" {
  listing = listing_of("""
    panel tips
    bridges 1
    outline ogee 20,20 36,20 36,30 28,38 28,40 28,38 20,30
    piercing out 50,20 60,20 60,24 63,25 67.9,25 63,25 60,26 60,30 50,30
    piercing in 80,20 100,20 100,40 92,40 90,33 90,31 90,33 88,40 80,40
    piercing crossed 40,45 50,45 58,50 60,50.01 62,50 60,50 58,50.01 50,55 40,55
    """)

  expect listing == """
    tips.cut
      1. ogee, raised from 25,20 to 31,20
      2. out, cleared
      3. in, cleared
      4. crossed, cleared

    """
}

test "a finely drawn heart is cleared" {
  listing = listing_of("""
    panel a
    piercing heart 100,106.25 100,106.31 100.02,106.49 100.06,106.79 100.15,107.2 100.29,107.7
      100.49,108.29 100.76,108.94 101.12,109.64 101.56,110.36 102.1,111.09 102.72,111.81
      103.43,112.49 104.23,113.12 105.11,113.68 106.06,114.14 107.07,114.51 108.14,114.76
      109.24,114.89 110.36,114.89 111.5,114.76 112.62,114.49 113.72,114.1 114.77,113.58
      115.77,112.95 116.69,112.21 117.53,111.37 118.26,110.44 118.87,109.45 119.36,108.39
      119.71,107.29 119.93,106.16 120,105 119.93,103.83 119.71,102.66 119.36,101.49 118.87,100.33
      118.26,99.19 117.53,98.07 116.69,96.97 115.77,95.89 114.77,94.84 113.72,93.8 112.62,92.79
      111.5,91.8 110.36,90.82 109.24,89.86 108.14,88.92 107.07,87.99 106.06,87.08 105.11,86.2
      104.23,85.33 103.43,84.49 102.72,83.69 102.1,82.92 101.56,82.2 101.12,81.52 100.76,80.91
      100.49,80.36 100.29,79.88 100.15,79.48 100.06,79.17 100.02,78.94 100,78.8 100,78.75 100,78.8
      99.98,78.94 99.94,79.17 99.85,79.48 99.71,79.88 99.51,80.36 99.24,80.91 98.88,81.52 98.44,82.2
      97.9,82.92 97.28,83.69 96.57,84.49 95.77,85.33 94.89,86.2 93.94,87.08 92.93,87.99 91.86,88.92
      90.76,89.86 89.64,90.82 88.5,91.8 87.38,92.79 86.28,93.8 85.23,94.84 84.23,95.89 83.31,96.97
      82.47,98.07 81.74,99.19 81.13,100.33 80.64,101.49 80.29,102.66 80.07,103.83 80,105
      80.07,106.16 80.29,107.29 80.64,108.39 81.13,109.45 81.74,110.44 82.47,111.37 83.31,112.21
      84.23,112.95 85.23,113.58 86.28,114.1 87.38,114.49 88.5,114.76 89.64,114.89 90.76,114.89
      91.86,114.76 92.93,114.51 93.94,114.14 94.89,113.68 95.77,113.12 96.57,112.49 97.28,111.81
      97.9,111.09 98.44,110.36 98.88,109.64 99.24,108.94 99.51,108.29 99.71,107.7 99.85,107.2
      99.94,106.79 99.98,106.49 100,106.31
    """)

  expect listing == "a.cut\n  1. heart, cleared\n"
}

test "sides that meet over 5 mm from their end are still a touch" {
  expect prepare_text("""
    panel a
    piercing out 50,20 60,20 60,24 63,25 68.1,25 63,25 60,26 60,30 50,30
    """) fails Refused { problems: ["a: out touches itself, along 60,24 to 63,25"] }
}

test "a carving with two corners swapped is refused" {
  expect prepare_text("""
    panel a
    outline f 10,10 100,10 100,100 10,100
    carving v 0,0 110,70 110,0 0,70
    """) fails Refused { problems: ["a: the carving v crosses itself, at 55,35"] }
}

test "a carving may run along itself, or cross in a fine tip" {
  listing = listing_of("""
    panel border
    bridges 1
    outline f 40,40 56,40 56,56 40,56
    carving c 0,0 100,0 100,100 0,100 0,0 20,20 20,80 80,80 80,20 20,20
    panel leaf
    bridges 1
    outline f 20,20 36,20 36,36 20,36
    carving c 50,45 58,50 60,50.01 62,50 60,50 58,50.01 50,55
    """)

  expect listing == """
    border.cut
      1. f, raised from 45,40 to 51,40
    leaf.cut
      1. f, raised from 25,20 to 31,20

    """
}

test "a carving may pass through itself at one of its corners" {
  listing = listing_of("""
    panel a
    bridges 1
    outline f 42,4 58,4 58,20 42,20
    carving bow 0,0 50,30 110,70 110,0 50,30 0,70
    """)

  expect listing == "a.cut\n  1. f, raised from 47,4 to 53,4\n"
}

// Solves for the shares of two edges' lengths at which their lines meet.
fn cross_by_hand(a: Segment, b: Segment) -> Bool {
  (run_a, rise_a) = (a.to.x - a.from.x, a.to.y - a.from.y)
  (run_b, rise_b) = (b.to.x - b.from.x, b.to.y - b.from.y)
  (x, y) = (b.from.x - a.from.x, b.from.y - a.from.y)
  whole = run_a * rise_b - rise_a * run_b
  [x * rise_b - y * run_b, x * rise_a - y * run_a].all(
    share => 0 < share * whole.sign() < whole.abs()
  )
}

// Draws a carving on a grid that's too coarse for fine tips, where edges often touch or run along
// each other. Returns whether it crosses itself.
fn judges_carving_rightly(seed: Int) -> Bool {
  var rng = random.new(seed)
  points = List.filled_by(rng.between(4, 8), _ => Point(1000 * rng.below(4), 1000 * rng.below(4)))
  corners = geometry.Polygon.of(geometry.true_corners(points)) else return false
  var panel = design.read("panel p\noutline f 50,50 90,50 90,90\ncarving other 5,5 25,5 25,25")[0]
  panel.carvings.insert(rng.below(2), Shape { name: "c", corners })

  sides = wood.edges_of(corners)
  is_crossed = sides.any(one => sides.any(other => cross_by_hand(one, other)))
  _ = prepare([panel]) catch Refused(refused) {
    expect is_crossed
    expect refused.problems is [problem] and problem.starts_with("p: the carving c crosses itself")
    return true
  }

  expect not is_crossed
  false
}

test "a panel is refused just when two of a carving's edges cross" (seed: u32) {
  _ = judges_carving_rightly(seed)
}

test "random carvings come both crossed and not" {
  expect 50
    <= List.filled_by(200, seed => judges_carving_rightly(seed)).count(is_crossed => is_crossed)
    <= 150
}

test "crossed carvings are reported along with strips and necks, and before any bridges" {
  expect prepare_text("""
    panel a
      carving v 0,0 55,35 110,70 110,0 55,35 0,70
      outline eye 10,10 15,10 15,15
      outline next 16,10 25,10 25,15
      carving w 0,0 9,0 9,9 6,9 6,0.5 3,0.5 3,9 12,4.5
    """) fails Refused {
    problems: [
      "a: the cutter would leave no wood between eye and next, along 10,10 to 15,10",
      "a: the carving v crosses itself, at 55,35",
      "a: the carving w crosses itself, at 9,3.38",
    ],
  }
}

test "two bridges on an arch's base go to its ends" {
  listing = listing_of("""
    panel one
    outline arch 10,10 42,10 42,22 42.5,34 41,46 37,57 26,65 15,57 11,46 9.5,34 10,22
    panel two
    outline arch 10,10 42,10 42,22 41,34 37,44 32,51 26,56 20,51 15,44 11,34 10,22
    """)

  expect listing == """
    one.cut
      1. arch, raised from 14.05,10 to 20.05,10; 31.95,10 to 37.95,10
    two.cut
      1. arch, raised from 14.05,10 to 20.05,10; 31.95,10 to 37.95,10

    """
}

test "bridges use all of a gap in the carving" {
  listing = listing_of("""
    panel two
    outline f 10,10 210,10 210,110 10,110
    carving v 0,0 0,120 220,120 220,0 152,0 152,30 72,30 72,0
    panel three
    bridges 3
    outline f 10,10 210,10 210,110 10,110
    carving v 0,0 0,120 220,120 220,0 152,0 152,30 72,30 72,0
    """)

  expect listing == """
    two.cut
      1. f, raised from 78.51,10 to 84.51,10; 139.49,10 to 145.49,10
    three.cut
      1. f, raised from 78.51,10 to 84.51,10; 109,10 to 115,10; 139.49,10 to 145.49,10

    """
}

import random
import ./design { Settings, Shape }
import ./designs { concentric_panel, listing_of, prepare_text }
import ./geometry { Point }
import ./legacy { Damaged, Track }

const frame = "outline frame 0,0 90,0 90,90 0,90"
const window = "panel window\n{frame}\noutline hole 30,30 60,30 60,60 30,60"

test "the old decoder finds the hole first, and then the frame" {
  [file] = prepare_text(window) else panic("expected one file")
  expect file.name == "window.cut"
  expect Legacy.decode(file.bytes).map(track => track.start) == [Point(3000, 3000), Point(0, 0)]
}

test "every panel's problems are reported together" {
  problems: List<Text> = [
    "a: eye has room for 0 bridges, and needs 2",
    "a: drop has room for 1 bridge, and needs 2",
    "b: the cutter would leave no wood between frame and hole, along 0,0 to 90,0",
  ]

  expect prepare_text("""
    panel a
      {frame}
      outline eye 10,10 15,10 15,15
      outline drop 30,30 53,30 41.5,37
    {window}
    panel b
      {frame}
      outline hole 30,2 60,30 30,60
    """) fails Refused { problems }
}

test "a file that the old decoder refuses or reads differently isn't returned" {
  Legacy.decode.answer_next([])
  expect prepare_text(window) fails FailedCheck {
    panel: "window",
    reason: "it has the wrong number of outlines",
  }
}

test "bytes that the old decoder can't read fail the check" {
  expect verify(Board(design.read(window)[0]), [1, 0], "JALI") fails FailedCheck {
    panel: "window",
    reason: "the file is cut short at byte 4",
  }
}

fn count_bridges(track: Track) -> Int {
  var count = 0
  for at in 1..track.strokes.size {
    if track.strokes[at - 1].is_cutting and not track.strokes[at].is_cutting { count += 1 }
  }

  count
}

// Returns false if the panel is refused. A failed check fails the test.
fn cuts_rightly(seed: Int) -> Bool {
  var rng = random.new(seed)
  panel = concentric_panel(edit rng)
  files = prepare([panel]) catch Refused(_) { return false }
  tracks = Legacy.decode(files[0].bytes)
  expect tracks.map(track => track.start) == [2, 0, 1].map(at => panel.cuts[at].corners[0])
  for track in tracks {
    expect track.strokes.last()?.to == track.start
    expect count_bridges(track) == panel.settings.bridges
  }

  true
}

test "a random panel is refused, or is cut inside out with its bridges" (seed: u32) {
  _ = cuts_rightly(seed)
}

test "most random panels aren't refused" {
  expect List.filled_by(40, seed => cuts_rightly(seed)).count(is_cut => is_cut) >= 25
}

test "a neck that rounded moves would cut through is refused" {
  // As drawn, the neck is 3.0001 mm wide. The carving leaves no room for a bridge beyond it.
  expect prepare_text("""
    panel p
      outline f 0,0 90,12 90,40 70,12.36 0,40
      carving c 70,0 99,0 99,50 70,50
    """) fails Refused { problems: ["p: the cutter would cut through a neck of f, at 70,12.36"] }
}

test "a strip that rounded moves would cut through is refused" {
  // As drawn, the outlines are 3.0015 mm apart.
  expect prepare_text("""
    panel p
      outline a 10,10 100,20 100,0
      outline b 10,13.02 91,22.02 10,80
    """) fails Refused {
    problems: ["p: the cutter would leave no wood between a and b, along 10,10 to 100,20"],
  }
}

test "a bridge doesn't go on an arm that's too thin to hold the piece" {
  listing = listing_of("""
    panel a
      bridges 1
      outline f 10,17 17,10 30,10 37,17 37,23.45 140,23.45 140,26.55 37,26.55 37,33 30,40 17,40 10,33
    """)

  expect listing == "a.cut\n  1. f, raised from 10,28 to 10,22\n"
}

test "a piece may not hang by a thin neck" {
  expect prepare_text("""
    panel a
      bridges 1
      outline f 10,10 50,10 50,28.25 60,28.25 60,10 100,10 100,50 60,50 60,31.75 50,31.75 50,50 10,50
    """) fails Refused {
    problems: ["a: there would be too little wood at a neck of f, at 50,28.25"],
  }
}

test "a thin strip between two outlines is refused" {
  expect prepare_text("""
    panel a
      bridges 1
      outline left 20,20 36,20 36,36 20,36
      outline right 40.04,20 56.04,20 56.04,36 40.04,36
    """) fails Refused {
    problems: ["a: there would be too little wood between left and right, along 20,20 to 36,20"],
  }
}

test "each panel has its own least wood, and a strip that's just over it takes bridges" {
  listing = listing_of("""
    panel fine
      bridges 4
      least-wood 0.5
      outline left 20,20 36,20 36,36 20,36
      outline right 39.6,20 55.6,20 55.6,36 39.6,36
    panel plain
      bridges 4
      outline left 20,20 36,20 36,36 20,36
      outline right 40.1,20 56.1,20 56.1,36 40.1,36
    """)

  expect listing == """
    fine.cut
      1. left, raised from 25,20 to 31,20; 36,25 to 36,31; 31,36 to 25,36; 20,31 to 20,25
      2. right, raised from 44.6,20 to 50.6,20; 55.6,25 to 55.6,31; 50.6,36 to 44.6,36; 39.6,31 to 39.6,25
    plain.cut
      1. left, raised from 25,20 to 31,20; 36,25 to 36,31; 31,36 to 25,36; 20,31 to 20,25
      2. right, raised from 45.1,20 to 51.1,20; 56.1,25 to 56.1,31; 51.1,36 to 45.1,36; 40.1,31 to 40.1,25

    """
}

test "the largest settings are refused, and don't overflow" {
  largest = ["bridge-width", "cutter", "clearance", "least-wood"].map(name => "{name} 167772.15")
  expect prepare_text(
    "panel p\n{largest.join("\n")}\noutline f 0,0 167772.15,0 167772.15,167772.15\ncarving c 0,0 1,0 1,1"
  ) fails Refused { problems: ["p: f has room for 0 bridges, and needs 2"] }
}

test "a wide cutter's bridge may not reach into carving" {
  expect prepare_text("""
    panel a
      cutter 12
      bridges 1
      outline f 20,20 120,20 120,120 20,120
      carving c 25.1,25.1 114.9,25.1 114.9,114.9 25.1,114.9
    """) fails Refused { problems: ["a: f has room for 0 bridges, and needs 1"] }
}

test "a bridge goes on the edge where its side is clear of carving" {
  listing = listing_of("""
    panel a
      bridges 1
      outline f 20,20 36,20 36,36 20,36
      carving c 10,26.4 46,26.4 46,29.4 10,29.4
    """)

  expect listing == "a.cut\n  1. f, raised from 31,36 to 25,36\n"
}

// A 500 mm frame that's carved all round, apart from two gaps along its first edge.
fn carved_frame(second_gap: Int) -> Text {
  (left, right) = (second_gap, second_gap + 22)
  """
    panel a
      outline f 10,10 510,10 510,510 10,510
      carving c 5,5 139,5 139,30 161,30 161,5 {left},5 {left},30 {right},30 {right},5 515,5 515,515 5,515
    """
}

test "bridges may not all fit within a tenth of their outline" {
  expect prepare_text(carved_frame(each(329, 330))) fails Refused {
    problems: ["a: the bridges of f would be too close together"],
  }

  expect prepare_text(carved_frame(331)).size == 1
  expect listing_of(carved_frame(339))
    == "a.cut\n  1. f, raised from 145.51,10 to 151.51,10; 348.49,10 to 354.49,10\n"
}

// A round piece in 120 sectors of 15.7 mm. Only those that are flat have room, for one bridge each.
fn wheel_with_flats(flats: [Int]) -> List<Point> {
  var corners = List<Point>()
  for degrees in 0..360 {
    if degrees % 3 != 0 and flats.has(degrees / 3) { continue }
    angle = F64(degrees).to_radians()
    place =
      [angle.cos(), angle.sin()].map(share => (31_000 + 30_000 * share).to_int_clamped(0, 62_000))
    corners.push(Point(place[0], place[1]))
  }

  corners
}

// Returns whether a wheel with a bridge on each of its random flats is refused.
fn judges_bunches_rightly(seed: Int) -> Bool {
  var rng = random.new(seed)
  (base, width) = ([rng.below(120), 114][rng.below(2)], [12, 14, 24, 120][rng.below(4)])
  flats = Set.of(List.filled_by(1 + rng.below(5), _ => (base + rng.below(width)) % 120)).keys()
  var corners = wheel_with_flats(flats)
  if rng.below(2) == 0 { corners.reverse() }
  panel = Panel {
    name: "p",
    settings: Settings { bridges: flats.size },
    cuts: [Shape { name: "w", corners }],
  }

  // Twelve sectors are a tenth of the wheel, and a bridge is in the middle of its sector.
  is_hinge =
    flats.size > 1 and flats.any(first => flats.all(flat => (flat - first).floor_mod(120) < 12))
  if is_hinge {
    expect prepare([panel]) fails Refused {
      problems: ["p: the bridges of w would be too close together"],
    }
  } else {
    expect prepare([panel]).size == 1
  }

  is_hinge
}

test "a piece is refused just when its bridges would be a hinge, wherever its outline starts" (
  seed: u32,
) {
  _ = judges_bunches_rightly(seed)
}

test "random wheels come both with hinges and without" {
  expect 15
    <= List.filled_by(60, seed => judges_bunches_rightly(seed)).count(is_hinge => is_hinge)
    <= 45
}

test "two bridges on an arch's base go to its ends" {
  listing = listing_of("""
    panel one
    outline arch 10,10 42,10 42,22 42.5,34 41,46 37,57 26,65 15,57 11,46 9.5,34 10,22
    panel two
    outline arch 10,10 42,10 42,22 41,34 37,44 32,51 26,56 20,51 15,44 11,34 10,22
    """)

  expect listing == """
    one.cut
      1. arch, raised from 14.05,10 to 20.05,10; 31.95,10 to 37.95,10
    two.cut
      1. arch, raised from 14.05,10 to 20.05,10; 31.95,10 to 37.95,10

    """
}

test "bridges use all of a gap in the carving" {
  listing = listing_of("""
    panel two
    outline f 10,10 210,10 210,110 10,110
    carving v 0,0 0,120 220,120 220,0 152,0 152,30 72,30 72,0
    panel three
    bridges 3
    outline f 10,10 210,10 210,110 10,110
    carving v 0,0 0,120 220,120 220,0 152,0 152,30 72,30 72,0
    """)

  expect listing == """
    two.cut
      1. f, raised from 78.51,10 to 84.51,10; 139.49,10 to 145.49,10
    three.cut
      1. f, raised from 78.51,10 to 84.51,10; 109,10 to 115,10; 139.49,10 to 145.49,10

    """
}

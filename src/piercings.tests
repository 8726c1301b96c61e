// Takes designs with piercings through the whole program. clearing.tests judges their paths.
import random
import ./design { Shape }
import ./designs { blob, concentric_panel, listing_of, prepare_text }
import ./geometry
import ./job { Refused }
import ./legacy { Legacy, Track }

test "a round piercing and a small star are cleared before their frame" {
  listing = listing_of("""
    panel a
    outline frame 10,10 140,10 140,90 10,90
    piercing round 62,50 61.32,55.18 59.32,60 56.14,64.14 52,67.32 47.18,69.32 42,70 36.82,69.32 32,67.32 27.86,64.14 24.68,60 22.68,55.18 22,50 22.68,44.82 24.68,40 27.86,35.86 32,32.68 36.82,30.68 42,30 47.18,30.68 52,32.68 56.14,35.86 59.32,40 61.32,44.82
    piercing star 125,50 117.68,57.32 117.68,67.68 107.32,67.68 100,75 92.68,67.68 82.32,67.68 82.32,57.32 75,50 82.32,42.68 82.32,32.32 92.68,32.32 100,25 107.32,32.32 117.68,32.32 117.68,42.68
    """)

  expect listing == """
    a.cut
      1. round, cleared
      2. star, cleared
      3. frame, raised from 72,10 to 78,10; 78,90 to 72,90

    """
}

test "piercings take their turns among the outlines, whatever is carved" {
  listing = listing_of("""
    panel a
    bridges 1
    piercing peg 200,20 210,20 210,30 200,30
    outline frame 10,10 150,10 150,110 10,110
    piercing slot 20,30 28,30 28,90 20,90
    outline medallion 50,30 110,30 110,90 50,90
    piercing eye 80,50 90,60 80,70 70,60
    piercing leaf 120,40 140,60 120,80
    carving vine 18,45 142,45 142,75 18,75
    """)

  expect listing == """
    a.cut
      1. eye, cleared
      2. slot, cleared
      3. medallion, raised from 72.5,30 to 78.5,30
      4. leaf, cleared
      5. peg, cleared
      6. frame, raised from 72.5,10 to 78.5,10

    """
}

test "a piercing that the cutter doesn't fit is refused, along with the outlines that lack room" {
  expect prepare_text("""
    panel good
      piercing p 20,20 40,20 40,40 20,40
    panel a
      piercing slot 20,20 23.9,20 23.9,60 20,60
    panel b
      allowance 167772.15
      piercing p 20,20 40,20 40,40 20,40
      outline eye 10,10 15,10 15,15
    """) fails Refused {
    problems: [
      "a: slot is too narrow for the cutter and the allowance",
      "b: p is too narrow for the cutter and the allowance",
      "b: eye has room for 0 bridges, and needs 2",
    ],
  }
}

test "slots, strips, necks of waste and stalks that are just wide enough are cleared" {
  listing = listing_of("""
    panel plain
    piercing slot 20,20 24.3,20 24.3,60 20,60
    piercing next 25.35,20 35,20 35,60 25.35,60
    piercing lobes 50,20 60,20 60,24.75 70,24.75 70,20 80,20 80,30 70,30 70,25.25 60,25.25 60,30 50,30
    piercing bud 50,40 64.4,40 64.4,48 60,48 60,58 70,58 70,48 65.6,48 65.6,40 80,40 80,70 50,70
    panel bare
    allowance 0
    bridges 4
    outline f 20,20 36,20 36,36 20,36
    piercing slot 22.6,22.6 25.9,22.6 25.9,33.4 22.6,33.4
    """)

  expect listing == """
    plain.cut
      1. slot, cleared
      2. next, cleared
      3. lobes, cleared
      4. bud, cleared
    bare.cut
      1. slot, cleared
      2. f, raised from 25,20 to 31,20; 36,25 to 36,31; 31,36 to 25,36; 20,31 to 20,25

    """
}

test "a thin strip or stalk beside a piercing is refused" {
  expect prepare_text("""
    panel a
      piercing left 20,20 30,20 30,30 20,30
      piercing right 31.04,20 41,20 41,30 31.04,30
    panel b
      outline frame 10,10 110,10 110,110 10,110
      piercing p 12.54,50 30,50 30,70 12.54,70
    panel c
      piercing bud 50,40 64.6,40 64.6,48 60,48 60,58 70,58 70,48 65.4,48 65.4,40 80,40 80,70 50,70
    """) fails Refused {
    problems: [
      "a: there would be too little wood between left and right, along 20,20 to 30,20",
      "b: there would be too little wood between frame and p, along 10,110 to 10,10",
      "c: there would be too little wood at a neck of bud, at 64.6,40",
    ],
  }
}

test "nothing may be inside a piercing" {
  kind = each("outline", "piercing")
  expect prepare_text("""
    panel a
      piercing p 10,10 110,10 110,110 10,110
      {kind} boss 40,40 80,40 80,80 40,80
    """) fails Refused { problems: ["a: boss is inside the piercing p, and would be ground away"] }
}

test "a shape in a piercing's bay isn't inside it, and nor is one that crosses its edge" {
  cup = "panel a\npiercing cup 0,0 90,0 90,90 70,90 70,20 20,20 20,90 0,90"
  expect listing_of("{cup}\npiercing b 30,30 60,30 60,60")
    == "a.cut\n  1. cup, cleared\n  2. b, cleared\n"
  expect prepare_text("{cup}\npiercing b 10,30 60,30 60,60") fails Refused {
    problems: ["a: the cutter would leave no wood between cup and b, along 20,20 to 20,90"],
  }
}

test "a piercing may be 200 cutters wide and high, and no more" {
  expect listing_of("panel a\ncutter 0.5\npiercing p 5,5 105,5 5,105") == "a.cut\n  1. p, cleared\n"
  expect prepare_text(
    "panel a\ncutter 0.5\npiercing p 5,5 {each("105.01,5 5,9", "9,5 5,105.01")}"
  ) fails Refused { problems: ["a: p is too large to clear, at over 200 times the cutter's width"] }
}

test "the largest settings don't overflow in a piercing" {
  largest = "167772.15"
  expect prepare_text("""
    panel p
      cutter {largest}
      least-wood {largest}
      allowance {largest}
      piercing f 0,0 {largest},0 {largest},{largest}
    """) fails Refused { problems: ["p: f is too narrow for the cutter and the allowance"] }
}

// Scatters outlines and piercings, some of them in others. Returns false if the panel is refused.
fn adds_piercings_rightly(seed: Int) -> Bool {
  var rng = random.new(seed)
  plain = concentric_panel(edit rng)
  var panel = plain
  for name in ["x", "y"] {
    (x, y) = (8000 + rng.below(24_000), 8000 + rng.below(24_000))
    shape = blob(edit rng, name, x, y, min(80 * panel.settings.cutter, 1500))
    panel.shapes.insert(rng.below(panel.shapes.size + 1), Shape { ..shape, is_piercing: true })
  }

  panel.settings.allowance = rng.below(min(10 * panel.settings.cutter, 100))
  [file] = (job.prepare([panel]) catch Refused(_) { return false }) else panic("expected one file")
  tracks = Legacy.decode(file.bytes)
  names = file.listing.lines()[1..].map(line => line.trim().cut(' ').1?.first_bytes(1) else "")
  shapes = names.filter_map(name => panel.shapes.first_where(shape => shape.name == name))
  expect shapes.size == 5 and tracks.size == 5

  // The outlines are cut just as they are without the piercings, and after those inside them.
  var outline_tracks = List<Track>()
  for at, shape in shapes {
    if not shape.is_piercing { outline_tracks.push(tracks[at]) }
    expect not shapes[at + 1..].any(later => geometry.surrounds(shape.corners, later.corners[0]))
  }

  expect outline_tracks == Legacy.decode(job.prepare([plain])[0].bytes)
  true
}

test "piercings are cleared before what surrounds them, and change no outline's path" (seed: u32) {
  _ = adds_piercings_rightly(seed)
}

test "many random panels with piercings aren't refused" {
  expect List.filled_by(60, seed => adds_piercings_rightly(seed)).count(is_cut => is_cut) >= 15
}

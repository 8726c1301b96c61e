// Takes designs with the `order` setting through the whole program.
import random
import ./design { Panel, Settings, Shape }
import ./designs { blob, listing_of }
import ./job { MachineFile, Refused }
import ./legacy { Legacy, Track }

test "with order nearest, the cutter goes each time to the nearest shape" {
  listing = listing_of("""
    panel screen
      order nearest
      piercing c 80,20 90,20 90,30 80,30
      piercing d 20,70 30,70 30,80 20,80
      piercing a 20,20 30,20 30,30 20,30
      piercing b 50,20 60,20 60,30 50,30
    """)

  expect listing == """
    screen.cut
      1. a, cleared
      2. b, cleared
      3. c, cleared
      4. d, cleared

    """
}

test "each panel has its own order, and starts from 0,0" {
  listing = listing_of("""
    panel one
      order nearest
      piercing far 100,20 110,20 110,30 100,30
      piercing near 20,20 30,20 30,30 20,30
      piercing middle 60,20 70,20 70,30 60,30
    panel two
      piercing far 100,20 110,20 110,30 100,30
      piercing near 20,20 30,20 30,30 20,30
      piercing middle 60,20 70,20 70,30 60,30
      order nearest
    panel three
      order drawn
      piercing far 100,20 110,20 110,30 100,30
      piercing near 20,20 30,20 30,30 20,30
      piercing middle 60,20 70,20 70,30 60,30
    panel four
      piercing far 100,20 110,20 110,30 100,30
      piercing near 20,20 30,20 30,30 20,30
      piercing middle 60,20 70,20 70,30 60,30
    """)

  expect listing == """
    one.cut
      1. near, cleared
      2. middle, cleared
      3. far, cleared
    two.cut
      1. near, cleared
      2. middle, cleared
      3. far, cleared
    three.cut
      1. far, cleared
      2. near, cleared
      3. middle, cleared
    four.cut
      1. far, cleared
      2. near, cleared
      3. middle, cleared

    """
}

test "distance is in a straight line" {
  listing = listing_of("""
    panel line
      order nearest
      piercing across 65,20 75,20 75,30 65,30
      piercing slant 50,50 60,50 60,60 50,60
      piercing start 20,20 30,20 30,30 20,30
    """)

  expect listing == """
    line.cut
      1. start, cleared
      2. slant, cleared
      3. across, cleared

    """
}

test "of shapes that are exactly as near, the earlier goes first" {
  listing = listing_of("""
    panel tie
      order nearest
      piercing east 70,20 80,20 80,30 70,30
      piercing slant 50,60 60,60 60,70 50,70
      piercing start 20,20 30,20 30,30 20,30
    panel swapped
      order nearest
      piercing slant 50,60 60,60 60,70 50,70
      piercing east 70,20 80,20 80,30 70,30
      piercing start 20,20 30,20 30,30 20,30
    panel hair
      order nearest
      piercing east 70,20.01 80,20.01 80,30.01 70,30.01
      piercing slant 50,60 60,60 60,70 50,70
      piercing start 20,20 30,20 30,30 20,30
    """)

  expect listing == """
    tie.cut
      1. start, cleared
      2. east, cleared
      3. slant, cleared
    swapped.cut
      1. start, cleared
      2. slant, cleared
      3. east, cleared
    hair.cut
      1. start, cleared
      2. slant, cleared
      3. east, cleared

    """
}

test "outlines and piercings are both measured by their first corners" {
  listing = listing_of("""
    panel mixed
      bridges 1
      order nearest
      piercing slot 60,20 120,20 120,30 50,30 50,20
      outline upper 20,70 36,70 36,86 20,86
      outline lower 20,20 36,20 36,36 20,36
    """)

  expect listing == """
    mixed.cut
      1. lower, raised from 25,20 to 31,20
      2. upper, raised from 25,70 to 31,70
      3. slot, cleared

    """
}

test "an outline waits for what's inside it, and then takes its turn" {
  listing = listing_of("""
    panel framed
      bridges 1
      order nearest
      outline frame 160,80 100,80 100,20 160,20
      piercing eye 120,40 130,40 130,50 120,50
      piercing peg 20,20 30,20 30,30 20,30
      piercing slot 200,80 210,80 210,90 200,90
    """)

  expect listing == """
    framed.cut
      1. peg, cleared
      2. eye, cleared
      3. frame, raised from 137.5,80 to 131.5,80
      4. slot, cleared

    """
}

// Puts frames, some with a piercing inside, and piercings by themselves in shuffled cells. Now and
// then a shape is too small to be cut, or too large for its cell.
fn scattered_panel(edit rng: random.Rng) -> Panel {
  var cuts = List<Shape>()
  for cell in 0..6 {
    (x, y) = (6000 + 9000 * (cell % 3), 6000 + 9000 * (cell / 3))
    radius = if rng.below(8) == 0 { [1000, 6000][rng.below(2)] } else { 4000 }
    if rng.below(3) > 0 { cuts.push(blob(edit rng, "frame-{cell}", x, y, radius)) }
    if rng.below(3) > 0 or cuts.is_empty() {
      cuts.push(Shape { ..blob(edit rng, "eye-{cell}", x, y, 800), is_piercing: true })
    }
  }

  rng.shuffle(edit cuts)
  Panel { name: "p", shapes: cuts }
}

// Pairs each path with its line in the listing, without the number, and sorts them by name.
fn listed_tracks(file: MachineFile) -> List<(Text, Track)> {
  tracks = Legacy.decode(file.bytes)
  lines = file.listing.lines()[1..]
  expect lines.size == tracks.size

  var listed = List<(Text, Track)>()
  for at, line in lines {
    listed.push((line.strip_prefix("  {at + 1}. ") else panic("expected a number"), tracks[at]))
  }

  listed.sorted_by(pair => pair.0[..])
}

// Returns whether the two orders give different files.
fn changes_only_the_order(seed: Int) -> Bool {
  var rng = random.new(seed)
  drawn = scattered_panel(edit rng)
  nearest = Panel { ..drawn, settings: Settings { order: :nearest } }
  before = job.prepare([drawn]) catch Refused(refused) {
    expect job.prepare([nearest]) fails Refused { problems: refused.problems }
    return false
  }

  after = job.prepare([nearest])
  expect listed_tracks(after[0]) == listed_tracks(before[0])
  after[0].bytes != before[0].bytes
}

test "the order changes no path, bridge or refusal, and the listing follows the file" (seed: u32) {
  _ = changes_only_the_order(seed)
}

test "many scattered panels are cut in another order, and many aren't" {
  expect 15
    <= List.filled_by(60, seed => changes_only_the_order(seed)).count(differs => differs)
    <= 50
}

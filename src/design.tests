import random

const triangle = "outline t 0,0 9,0 0,9"

test "a design has panels, each with its own settings and shapes" {
  text = """
    # A comment
    panel door
      bridges 3
      bridge-width 2.5
      cutter 6
      clearance 10
      least-wood 0.75
      allowance 1.2
      outline frame 0,0 100.25,0  # The points go on below.
        100.25,50.5
      carving कमल 1,1 2,1 2,2

    panel side
      outline frame 0,0 167772.15,0 0,0.01
    """

  expect read(text) == [
    Panel {
      name: "door",
      settings: Settings {
        bridges: 3,
        bridge_width: 250,
        cutter: 600,
        clearance: 1000,
        least_wood: 75,
        allowance: 120,
      },
      shapes: [
        Shape { name: "frame", corners: [Point(0, 0), Point(10025, 0), Point(10025, 5050)] },
      ],
      carvings: [
        Shape { name: "कमल", corners: [Point(100, 100), Point(200, 100), Point(200, 200)] },
      ],
    },
    Panel {
      name: "side",
      shapes: [
        Shape { name: "frame", corners: [Point(0, 0), Point(max_position, 0), Point(0, 1)] },
      ],
    },
  ]
}

test "a file from Windows reads the same" {
  expect read("\u{feff}panel a\r\n{triangle}\r\n") == read("panel a\n{triangle}")
}

test "points that aren't corners are dropped" {
  expect read("panel a\noutline t 0,4 0,0 3,0 3,0 6,0 9,0 4.5,4.5 0,9 0,4")
    == read("panel a\n{triangle}")
}

fn mistake_in(text: Str) -> Text {
  _ = read(text) catch e { return "{e.line}: {e.message}" }
  "none"
}

test "a mistake in the layout is reported with its line" {
  expect mistake_in("# nothing") == "1: the design is empty"
  expect mistake_in(each(triangle, "1,2")) == "1: expected panel NAME"
  expect mistake_in("panel a") == "1: a has no outline"
  expect mistake_in(each("panel", "panel a b")) == "1: panel takes one value"
  expect mistake_in("panel ../a").starts_with("1: a panel's name becomes a file's")
  expect mistake_in("panel a\nhole h") == "2: hole isn't a keyword"
  expect mistake_in("panel a\noutline") == "2: expected a name, and then points"
  expect mistake_in("panel a\noutline 0,0 1,0 1,1 0,1") == "2: expected a name before the points"
}

test "nothing may be given twice" {
  expect mistake_in("panel a\n{triangle}\n{triangle}") == "3: outline t is given twice"
  expect mistake_in("panel a\ncutter 1\ncutter 2") == "3: cutter is given twice"
  expect mistake_in("panel a\n{triangle}\npanel A\n{triangle}") == "3: panel a is given twice"
}

test "piercings share the outlines' names, but not the carvings'" {
  (first, second) = (each("outline", "piercing"), each("outline", "piercing"))
  expect mistake_in("panel a\n{first} t 0,0 9,0 0,9\n{second} t 0,0 9,0 0,9")
    == "3: {second} t is given twice"
  expect mistake_in("panel a\npiercing t 0,0 9,0 0,9\ncarving t 0,0 9,0 0,9") == "none"
}

test "a carving's name may not be given twice, but a shape may be named after a setting" {
  carving = "carving c 0,0 9,0 0,9"
  expect mistake_in("panel a\n{carving}\n{carving}") == "3: carving c is given twice"
  expect mistake_in("panel a\ncutter 1\noutline cutter 0,0 9,0 0,9") == "none"
}

test "the allowance is half a millimetre unless it's given, and may be 0" {
  expect read("panel a\n{triangle}")[0].settings.allowance == 50
  expect read("panel a\nallowance 0\n{triangle}")[0].settings.allowance == 0
  expect mistake_in("panel a\nallowance -0.01")
    == "2: -0.01 isn't a length in hundredths from 0 to 167772.15"
  expect mistake_in("panel a\nallowance 0\nallowance 0") == "3: allowance is given twice"
}

test "the order is drawn unless it's given" {
  expect read("panel a\n{triangle}")[0].settings.order == :drawn
  expect read("panel a\norder drawn\n{triangle}")[0].settings.order == :drawn
  expect read("panel a\n{triangle}\norder nearest")[0].settings.order == :nearest
}

test "the order is one of two words, given once" {
  word = each("shortest", "Nearest", "near", "1")
  expect mistake_in("panel a\norder {word}") == "2: {word} isn't an order, so use drawn or nearest"
  expect mistake_in("panel a\norder {each("", "drawn nearest")}") == "2: order takes one value"
  expect mistake_in("panel a\norder nearest\norder {each("drawn", "nearest")}")
    == "3: order is given twice"
}

test "a number that the machine can't use is refused" {
  point =
    each("1", "1,", "-1,0", "0,167772.16", "0.001,0", "1,2,3", "x,y", "99999999999999999999,0")
  expect mistake_in("panel a\noutline t\n0,0 {point}").starts_with("3: {point} isn't a point")
  expect mistake_in("panel a\n{each("cutter", "least-wood")} 0").starts_with("2: 0 isn't a length")
  expect mistake_in("panel a\nbridges 0") == "2: 0 isn't a whole number of bridges, from 1 up"
}

test "a shape has to have some area" {
  expect mistake_in("panel a\noutline t {each("", "1,1", "0,0 5,5", "0,0 1,1 2,2")}")
    == "2: t needs three points that aren't in a line"
}

test "a damaged design is read or refused" (position: u16, new_byte: u8?) {
  var input =
    copy "panel a\nbridges 2\ncutter 1.5\n{triangle}\n1,1 # c\ncarving c 1,1 2,1 2,2".bytes
  index = Int(position) % input.size
  if new_byte is some(byte) { input[index] = byte } else { input.truncate(index) }
  _ = mistake_in(input.utf8_lossy())
}

test "the points of an outline whose first line is commented out don't join the one above" {
  text = """
    panel a
      outline frame 0,0 90,0 90,90 0,90
      # outline hole 30,30 60,30
        60,60 30,60
    """

  expect mistake_in(text) == "4: these points may belong to the shape in the comment on line 3"
}

test "a # in a name doesn't hide the points after it" {
  expect read("panel a\noutline hole#1 3,3 6,3\n7,4 6,6 3,6")[0].shapes == [
    Shape {
      name: "hole#1",
      corners: read("panel a\noutline t 3,3 6,3 7,4 6,6 3,6")[0].shapes[0].corners,
    },
  ]
}

test "a word that begins with # starts a comment, even after a name" {
  expect read("panel a\noutline t #1 5,5\n0,0 9,0 0,9") == read("panel a\n{triangle}")
}

test "a comment ends at a line break from an old Mac" {
  expect read("panel a\n{triangle}\n# The vine\rcarving c 1,1 2,1 2,2")[0].carvings.size == 1
}

// Writes a shape over one or more lines, some with a comment beside or below them.
fn lines_for(edit rng: random.Rng, keyword: Str, shape: Shape) -> List<Text> {
  var lines: List<Text> = ["{keyword} {shape.name}"]
  for corner in shape.corners {
    if rng.below(2) == 0 {
      if rng.below(3) == 0 { lines[lines.size - 1].add(" # the outline is 1,2 #3") }
      if rng.below(4) == 0 { lines.push(["", "# the arch", "#4,5"][rng.below(3)]) }
      lines.push("")
    }

    lines[lines.size - 1].add(" {corner}")
  }

  lines
}

// Comments out some of a design's shapes, wholly or just by their first lines.
fn reads_as_drawn(seed: Int) {
  var rng = random.new(seed), panel = Panel { name: "a" }, lines: List<Text> = ["panel a"]
  var has_stray_points = false
  for at in 0..4 {
    corners = List.filled_by(3 + rng.below(4), x => Point(100 * x, 100 * (x * x + at)))
    keyword = ["outline", "piercing", "carving"][rng.below(if at == 0 { 2 } else { 3 })]
    shape = Shape {
      name: "s{["", "#", "-", "#1-"][rng.below(4)]}{at}",
      corners,
      is_piercing: keyword == "piercing",
    }

    written = lines_for(edit rng, keyword, shape)
    hidden = if at == 0 { 0 } else { [0, 0, 1, written.size][rng.below(4)] }
    mark = ["#", "# ", "  ## old: "][rng.below(3)]
    for index, line in written {
      lines.push(if index < hidden { "{mark}{line}" } else { line })
    }

    if hidden == 0 and keyword != "carving" { panel.shapes.push(shape) }
    if hidden == 0 and keyword == "carving" { panel.carvings.push(shape) }
    if 0 < hidden < written.size { has_stray_points = true }
  }

  text = lines.map(line => "{line}{["\n", "\r\n", "\r"][rng.below(3)]}").join("")
  if has_stray_points {
    expect mistake_in(text).contains("in the comment on line")
  } else {
    expect read(text) == [panel]
  }
}

test "whatever is commented out, a design is read as it was drawn or is refused" (seed: u32) {
  reads_as_drawn(seed)
}

import random
import ./design { Order, Settings }
import ./geometry { Point, Segment }

fn names_in_order(shapes: Str) -> Text {
  panel = design.read("panel p\n{shapes}")[0]
  cut_order(panel).map(id => panel.shapes[id].name).join(" ")
}

test "the deepest outlines come first, and equals stay as drawn" {
  expect names_in_order("""
    outline frame 0,0 100,0 100,100 0,100
    outline right 60,10 90,10 90,90 60,90
    outline island 20,20 30,20 30,30
    outline left 10,10 10,90 50,90 50,10
    """)
    == "island right left frame"
}

test "an outline in another's bay isn't inside it" {
  expect names_in_order("""
    outline cup 0,0 90,0 90,90 60,90 60,30 30,30 30,90 0,90
    outline in-bay 40,40 50,40 50,50
    outline in-arm 10,40 20,40 20,50
    """)
    == "in-arm cup in-bay"
}

test "a point that's level with a corner is placed rightly" {
  expect names_in_order("""
    outline diamond 50,0 100,50 50,100 0,50
    outline outside 1,1 9,1 1,9
    outline inside 40,50 60,50 50,60
    """)
    == "inside diamond outside"
}

// Draws squares and diamonds inside one another. An outline's name begins with those around it.
fn draw(edit outlines: List<Shape>, edit rng: random.Rng, name: Text, x: Int, y: Int, reach: Int) {
  offsets = if rng.below(2) == 0 {
    [(-1, -1), (1, -1), (1, 1), (-1, 1)]
  } else {
    [(0, -1), (1, 0), (0, 1), (-1, 0)]
  }

  var corners = List.filled_by(4, at => Point(x + offsets[at].0 * reach, y + offsets[at].1 * reach))
  if rng.below(2) == 0 { corners.reverse() }
  outlines.push(Shape { name, corners })
  if reach < 50 { return }
  for at, (across, up) in offsets {
    if rng.below(2) == 0 {
      draw(
        edit outlines,
        edit rng,
        "{name}{at}",
        x + across * reach / 2,
        y + up * reach / 2,
        reach / 5,
      )
    }
  }
}

test "shuffled outlines are found at the depths where they were drawn" (seed: u32) {
  var rng = random.new(seed), outlines = List<Shape>()
  draw(edit outlines, edit rng, "a", 5000, 5000, 5000)
  draw(edit outlines, edit rng, "b", 15_001, 5000, 5000)
  rng.shuffle(edit outlines)
  expect Nesting(outlines).depths() == outlines.map(outline => outline.name.size - 1)

  panel = Panel { name: "p", settings: Settings { order: each(Order.all) }, shapes: outlines }
  names = cut_order(panel).map(id => outlines[id].name)
  for at, name in names {
    expect not names[at + 1..].any(later => later.starts_with(name))
  }
}

// Looks at every shape for every turn, and knows what's inside what only from `draw`'s names.
fn nearest_by_hand(shapes: [Shape]) -> List<Text> {
  var uncut = copy shapes, names = List<Text>(), from = Point(0, 0)
  while not uncut.is_empty() {
    ready = uncut.filter(
      shape => not uncut.any(
        other => other.name != shape.name and other.name.starts_with(shape.name)
      )
    )
    next = ready.min_by(shape => Segment { from, to: shape.corners[0] }.length_squared())
      else panic("the deepest shape is ready")

    names.push(next.name)
    from = next.corners[0]
    uncut.retain(shape => shape.name != next.name)
  }

  names
}

test "the nearest order is the one that a look at every shape finds" (seed: u32) {
  var rng = random.new(seed), outlines = List<Shape>()
  for at, name in ["a", "b", "c", "d"] {
    draw(edit outlines, edit rng, name, 1000 + 2500 * (at % 2), 1000 + 2500 * (at / 2), 1000)
  }

  rng.shuffle(edit outlines)
  panel = Panel { name: "p", settings: Settings { order: :nearest }, shapes: outlines }
  expect cut_order(panel).map(id => outlines[id].name) == nearest_by_hand(outlines)
}

test "an outline doesn't wait for what's in its bay, or for deeper shapes elsewhere" {
  expect names_in_order("""
    order nearest
    outline frame 200,0 290,0 290,90 200,90
    outline hole 230,30 260,30 260,60
    outline cup 0,0 90,0 90,90 60,90 60,30 30,30 30,90 0,90
    outline in-bay 40,80 50,80 50,70
    outline in-arm 10,10 20,10 20,20
    """)
    == "in-arm cup in-bay hole frame"
}

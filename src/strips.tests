import random
import ./clashing { clashes_among, clashes_in, square }
import ./design { Settings, Shape }
import ./designs { listing_of, prepare_text }
import ./geometry { Point }
import ./job { Refused }
import ./problems { Problem }
import ./spacing
import ./wood

test "outlines have to be further apart than the cutter is wide, with room for rounding" {
  other = each(
    "b 53,20 80,10 80,30",
    "b 53.04,20 80,10 80,30",
    "b 47,20 20,10 20,30",
    "b 46.96,20 20,10 20,30",
  )

  expect clashes_in([square, other])
    == ["the cutter would leave no wood between square and b, along 50,0 to 50,50"]
}

test "outlines have to leave the least wood between them too" {
  expect clashes_in([square, "beside 54.05,20 80,10 80,30"]).is_empty()
  expect clashes_in([square, "inside 45.95,20 20,10 20,30"]).is_empty()
  other = each(
    "b 53.05,20 80,10 80,30",
    "b 54.04,20 80,10 80,30",
    "b 46.95,20 20,10 20,30",
    "b 45.96,20 20,10 20,30",
  )

  expect clashes_in([square, other])
    == ["there would be too little wood between square and b, along 50,0 to 50,50"]
}

test "outlines that cross or repeat are reported once" {
  expect clashes_in([
    square,
    each("b 20,0 50,0 50,50", "b 20,20 90,20 90,30", "b 0,0 50,0 50,50 0,50"),
  ]).size == 1
}

// The second shape points at the first, from this far away.
fn strip(first: Str, second: Str, gap: Int, cutter: Str = "3") -> List<Text> {
  tip = geometry.millimetres(5000 + gap)
  clashes_among(["cutter {cutter}", "{first} {square}", "{second} b {tip},20 80,10 80,30"])
}

const no_wood = "the cutter would leave no wood between square and b, along 50,0 to 50,50"
const thin_wood = "there would be too little wood between square and b, along 50,0 to 50,50"

test "two piercings leave the least wood between their drawn edges" {
  expect strip("piercing", "piercing", 105).is_empty()
  expect strip("piercing", "piercing", each(104, 5)) == [thin_wood]
  expect strip("piercing", "piercing", each(4, 0, -100)) == [no_wood]
}

test "a piercing and an outline need half of the cutter more, even if that's a half step" {
  kinds = each(["piercing", "outline"], ["outline", "piercing"])
  cutter = each("3", "3.01")
  expect strip(kinds[0], kinds[1], 255, cutter).is_empty()
  expect strip(kinds[0], kinds[1], each(254, 155), cutter) == [thin_wood]
  expect strip(kinds[0], kinds[1], 154, cutter) == [no_wood]

  // The corners are 2.5404 mm apart.
  shapes = ["cutter {cutter}", "{kinds[0]} {square}", "{kinds[1]} b 52.54,50.05 80,60 80,80"]
  expect clashes_among(shapes).is_empty() == (cutter == "3")
}

test "a strip that rounded moves would cut through is refused" {
  // As drawn, the outlines are 3.0015 mm apart.
  expect prepare_text("""
    panel p
      outline a 10,10 100,20 100,0
      outline b 10,13.02 91,22.02 10,80
    """) fails Refused {
    problems: ["p: the cutter would leave no wood between a and b, along 10,10 to 100,20"],
  }
}

test "a thin strip between two outlines is refused" {
  expect prepare_text("""
    panel a
      bridges 1
      outline left 20,20 36,20 36,36 20,36
      outline right 40.04,20 56.04,20 56.04,36 40.04,36
    """) fails Refused {
    problems: ["a: there would be too little wood between left and right, along 20,20 to 36,20"],
  }
}

test "each panel has its own least wood, and a strip that's just over it takes bridges" {
  listing = listing_of("""
    panel fine
      bridges 4
      least-wood 0.5
      outline left 20,20 36,20 36,36 20,36
      outline right 39.6,20 55.6,20 55.6,36 39.6,36
    panel plain
      bridges 4
      outline left 20,20 36,20 36,36 20,36
      outline right 40.1,20 56.1,20 56.1,36 40.1,36
    """)

  expect listing == """
    fine.cut
      1. left, raised from 25,20 to 31,20; 36,25 to 36,31; 31,36 to 25,36; 20,31 to 20,25
      2. right, raised from 44.6,20 to 50.6,20; 55.6,25 to 55.6,31; 50.6,36 to 44.6,36; 39.6,31 to 39.6,25
    plain.cut
      1. left, raised from 25,20 to 31,20; 36,25 to 36,31; 31,36 to 25,36; 20,31 to 20,25
      2. right, raised from 45.1,20 to 51.1,20; 56.1,25 to 56.1,31; 51.1,36 to 45.1,36; 40.1,31 to 40.1,25

    """
}

// Compares every edge of each shape with every edge of each later one, in floats.
fn strips_by_hand(panel: Panel) -> List<Problem> {
  var found = List<Problem>()
  for first, one in panel.shapes {
    for second in first + 1..panel.shapes.size {
      other = panel.shapes[second]
      taken = F64(panel.settings.cutter * [one, other].count(shape => not shape.is_piercing)) / 2
      for wood_left in [0, 4, panel.settings.least_wood + 4] {
        reach = taken + F64(wood_left) + 0.000_001
        along = wood.edges_of(one.corners).first_where(a => wood.edges_of(other.corners)
            .any(b => { a.crosses(b) or wood.gap_between(a, b) <= reach }))
          else continue

        found.push(
          if wood_left <= 4 {
            :too_close(first, second, along)
          } else {
            :thin_strip(first, second, along)
          }
        )
        break
      }
    }
  }

  found
}

test "strips are those that a look at every two edges finds, however large the settings" (
  seed: u32,
) {
  var rng = random.new(seed)
  cuts = List.filled_by(6, _ => {
    (x, y, size) = (rng.below(300), rng.below(300), [20, 50, 400][rng.below(3)])
    corners = wood.tangle(edit rng, 0, size).map(at => Point(at.x + x, at.y + y))
    Shape { name: "a", corners, is_piercing: rng.chance(0.5) }
  })

  settings = Settings {
    cutter: 1 + rng.below([9, 300][rng.below(2)]),
    least_wood: 1 + rng.below([9, 300][rng.below(2)]),
  }

  panel = Panel { name: "p", settings, shapes: cuts }
  expect spacing.clashes(Layout(panel))
      .filter(clash => clash is :too_close(_, _, _) | :thin_strip(_, _, _))
    == strips_by_hand(panel)
}

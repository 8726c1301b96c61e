import random
import vectors { vec2 }
import ./designs { listing_of, prepare_text, problems_of }
import ./geometry { Segment }
import ./hairlines { hairline, plain, redrawn }
import ./job { Refused }
import ./wood

test "a carving with two corners swapped is refused" {
  expect prepare_text("""
    panel a
    outline f 10,10 100,10 100,100 10,100
    carving v 0,0 110,70 110,0 0,70
    """) fails Refused { problems: ["a: the carving v crosses itself, at 55,35"] }
}

test "a carving may run along itself, or cross in a fine tip" {
  listing = listing_of("""
    panel border
    bridges 1
    outline f 40,40 56,40 56,56 40,56
    carving c 0,0 100,0 100,100 0,100 0,0 20,20 20,80 80,80 80,20 20,20
    panel leaf
    bridges 1
    outline f 20,20 36,20 36,36 20,36
    carving c 50,45 58,50 60,50.01 62,50 60,50 58,50.01 50,55
    """)

  expect listing == """
    border.cut
      1. f, raised from 45,40 to 51,40
    leaf.cut
      1. f, raised from 25,20 to 31,20

    """
}

test "a carving may pass through itself at one of its corners" {
  listing = listing_of("""
    panel a
    bridges 1
    outline f 42,4 58,4 58,20 42,20
    carving bow 0,0 50,30 110,70 110,0 50,30 0,70
    """)

  expect listing == "a.cut\n  1. f, raised from 47,4 to 53,4\n"
}

// Solves for the shares of two edges' lengths at which their lines meet.
fn cross_by_hand(a: Segment, b: Segment) -> Bool {
  (run_a, rise_a) = (a.to.x - a.from.x, a.to.y - a.from.y)
  (run_b, rise_b) = (b.to.x - b.from.x, b.to.y - b.from.y)
  (x, y) = (b.from.x - a.from.x, b.from.y - a.from.y)
  whole = run_a * rise_b - rise_a * run_b
  [x * rise_b - y * run_b, x * rise_a - y * run_a].all(
    share => 0 < share * whole.sign() < whole.abs()
  )
}

// Draws a carving on a grid that's too coarse for fine tips, where edges often touch or run along
// each other. Returns whether it crosses itself.
fn judges_carving_rightly(seed: Int) -> Bool {
  var rng = random.new(seed)
  points = List.filled_by(rng.between(4, 8), _ => Point(1000 * rng.below(4), 1000 * rng.below(4)))
  corners = geometry.Polygon.of(geometry.true_corners(points)) else return false
  var panel = design.read("panel p\noutline f 50,50 90,50 90,90\ncarving other 5,5 25,5 25,25")[0]
  panel.carvings.insert(rng.below(2), Shape { name: "c", corners })

  sides = wood.edges_of(corners)
  is_crossed = sides.any(one => sides.any(other => cross_by_hand(one, other)))
  _ = job.prepare([panel]) catch Refused(refused) {
    expect is_crossed
    expect refused.problems is [problem] and problem.starts_with("p: the carving c crosses itself")
    return true
  }

  expect not is_crossed
  false
}

test "a panel is refused just when two of a carving's edges cross" (seed: u32) {
  _ = judges_carving_rightly(seed)
}

test "random carvings come both crossed and not" {
  expect 50
    <= List.filled_by(200, seed => judges_carving_rightly(seed)).count(is_crossed => is_crossed)
    <= 150
}

test "crossed carvings are reported along with strips and necks, and before any bridges" {
  expect prepare_text("""
    panel a
      carving v 0,0 55,35 110,70 110,0 55,35 0,70
      outline eye 10,10 15,10 15,15
      outline next 16,10 25,10 25,15
      carving w 0,0 9,0 9,9 6,9 6,0.5 3,0.5 3,9 12,4.5
    """) fails Refused {
    problems: [
      "a: the cutter would leave no wood between eye and next, along 10,10 to 15,10",
      "a: the carving v crosses itself, at 55,35",
      "a: the carving w crosses itself, at 9,3.38",
    ],
  }
}

fn carved_with(points: [Point]) -> design.Panel {
  var panel = design.read("panel p\noutline a 0,200 40,200 0,240")[0]
  panel.carvings.push(Shape { name: "c", corners: geometry.true_corners(points) })
  panel
}

test "a carving may cross in a fine tip, but that excuses no other crossing" (seed: u32) {
  var rng = random.new(seed)
  tip = hairline(edit rng, plain[0], vec2(-1.0, 0.0), F64(rng.between(60, 497)))
  expect problems_of(carved_with(redrawn(edit rng, tip + plain[1..]))) == []

  swapped = tip + [plain[2], plain[1]] + plain[3..]
  expect problems_of(carved_with(redrawn(edit rng, swapped))) is [problem]
    and problem.contains("c crosses itself")
}

fn carving_problems(points: Str) -> List<Text> {
  problems_of(design.read("panel p\noutline f 50,50 90,50 90,90\ncarving c {points}")[0])
}

test "a carving's tip may only cross where it's fine" {
  drawn = "10,10 20,20 TIP 20,20.02 10,30"
  expect carving_problems(drawn.replace("TIP", "22,20.02 26,20.01 22,20")) == []
  expect carving_problems(drawn.replace("TIP", "22,20.02 26.01,20.01 22,20"))
    == ["p: the carving c crosses itself, at 21,20.01"]
  expect carving_problems(drawn.replace("TIP", "24,20.04 24,20"))
    == ["p: the carving c crosses itself, at 21.33,20.01"]
}

test "an edge that runs on into a fine tip may only be crossed within that tip" {
  drawn = "10,20 24,20 20,20 20,30 30,30 30,10 X,10 X,21 20,25 10,25"
  expect carving_problems(drawn.replace("X", "22")) == []
  expect carving_problems(drawn.replace("X", "18")) == ["p: the carving c crosses itself, at 18,20"]
}

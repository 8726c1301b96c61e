// Cuts a model of the wood along the decoded paths of random panels, to see that nothing comes
// loose.
import random
import ./design { Panel, Settings, Shape }
import ./geometry { Point }
import ./job { Refused }
import ./legacy { Legacy }
import ./wood { Sheet }

// With these settings, the model takes away all the wood within `radius` of a cut. What's left only
// counts as a piece if some of it is further than `solid` from the cuts.
data Trial { settings: Settings, radius: F64, solid: F64 }

// Runs the first trial whose settings are accepted, on a sheet that's made as `Sheet.new` says.
// Returns false if they're all refused.
fn stays_in_one_piece(
  outlines: [Shape],
  trials: [Trial],
  size: Size = 262,
  margin: Size = 15,
  cells_per_step: Size = 2,
) -> Bool {
  for trial in trials {
    panel = Panel { name: "p", settings: trial.settings, shapes: outlines }
    files = job.prepare([panel]) catch Refused(_) { continue }
    cuts = Legacy.decode(files[0].bytes).flat_map(track => wood.cuts_in(track))
    expect Sheet(cuts, size, margin, cells_per_step).pieces(trial.radius, trial.solid).size == 1
    return true
  }

  false
}

fn tries_any_cutter(seed: Int) -> Bool {
  var rng = random.new(seed)
  border = [Point(10, 10), Point(238, 10), Point(238, 238), Point(10, 238)]
  var outlines: List<Shape> = [Shape { name: "a", corners: wood.tangle(edit rng, 29, 219) }]
  if rng.below(2) == 0 { outlines.push(Shape { name: "frame", corners: border }) }
  (bridges, cutter) = (1 + rng.below(3), 8 + rng.below(7))

  // The moves and the model's cells are both rounded to whole steps.
  trial = Trial {
    settings: Settings { bridges, bridge_width: 4, cutter, least_wood: 1 },
    radius: F64(cutter) / 2 - 1.5,
    solid: F64(cutter) / 2 + 1,
  }

  stays_in_one_piece(outlines, [trial], size: 248, margin: 10, cells_per_step: 1)
}

test "after a file is cut, the wood is still in one piece" (seed: u32) {
  _ = tries_any_cutter(seed)
}

test "many tangled panels are cut, and hold together" {
  expect List.filled_by(60, seed => tries_any_cutter(seed)).count(is_cut => is_cut) >= 20
}

// A tangle, and perhaps a frame that passes close to it.
fn tight_outlines(edit rng: random.Rng) -> List<Shape> {
  var outlines: List<Shape> = [Shape { name: "a", corners: wood.tangle(edit rng, 35, 225) }]
  if rng.below(2) == 0 {
    top = 232 + rng.below(14)
    border = [Point(15, 15), Point(245, 15), Point(245, top), Point(15, 245)]
    outlines.push(Shape { name: "frame", corners: border })
  }

  outlines
}

// All of this width is taken away, and shavings of under four steps from it don't count.
fn at_full_width(settings: Settings, width: Int) -> Trial {
  Trial { settings, radius: F64(width) / 2, solid: F64(width) / 2 + 4 }
}

// The widest cutter that a panel is accepted for leaves the least to spare for rounding.
fn tries_widest_cutter(seed: Int) -> Bool {
  var rng = random.new(seed), trials = List<Trial>()
  outlines = tight_outlines(edit rng)
  bridges = 1 + rng.below(3)
  for cutter in reverse 4..=20 {
    trials.push(at_full_width(Settings { bridges, bridge_width: 4, cutter, least_wood: 1 }, cutter))
  }

  stays_in_one_piece(outlines, trials)
}

test "even the widest cutter that's accepted leaves the wood in one piece" (seed: u32) {
  _ = tries_widest_cutter(seed)
}

test "most tangled panels are cut by some cutter, and survive the widest" {
  expect List.filled_by(60, seed => tries_widest_cutter(seed)).count(is_cut => is_cut) >= 30
}

// Asks for the most wood that a panel is accepted for, and then snaps any that's thinner, by paring
// half of that from each side.
fn tries_most_wood(seed: Int) -> Bool {
  var rng = random.new(seed), trials = List<Trial>()
  outlines = tight_outlines(edit rng)
  (bridges, cutter) = (1 + rng.below(3), 2 + rng.below(5))
  for least_wood in reverse 4..=14 {
    // The bridges are wide enough to outlast the paring.
    settings = Settings { bridges, bridge_width: least_wood + 4, cutter, least_wood }
    trials.push(at_full_width(settings, cutter + least_wood))
  }

  stays_in_one_piece(outlines, trials)
}

test "no piece hangs by less than the least wood" (seed: u32) { _ = tries_most_wood(seed) }

test "most tangled panels are cut for some least wood, and hang by no less" {
  expect List.filled_by(60, seed => tries_most_wood(seed)).count(is_cut => is_cut) >= 30
}

// Finds cuts that would run into each other. They have no inside and outside to order them by, and
// could free wood that no bridge holds. It also finds those that leave too little wood between
// them.
part spacing_proofs

import vectors { vec2 }
import ./banks
import ./design { Panel }
import ./distance
import ./edges { Edge, Edges, edge_of }
import ./geometry { Point, Reach, Segment }
import ./legacy { Track }
import ./necks { Pinch }
import ./rules

// Outlines and piercings are given by their positions in the panel.
pub type Clash =
  | too_close(first: Size, second: Size, along: Segment)
  | touches_itself(outline: Size, along: Segment)
  | neck(outline: Size, at: Point)
  | thin_strip(first: Size, second: Size, along: Segment)
  | thin_neck(outline: Size, at: Point)

fn are_neighbours(earlier: Edge, later: Edge, corner_count: Size) -> Bool {
  later.corner - earlier.corner == 1 or later.corner - earlier.corner == corner_count - 1
}

// Returns twice the distance at which two shapes' edges leave just this much wood between them. An
// outline's cut takes half of the cutter's width from it, and a piercing is carved to its edge.
fn twice_distance(panel: Panel, first: Size, second: Size, wood: Reach) -> Int {
  taken =
    [first, second].map(id => if panel.cuts[id].is_piercing { 0 } else { panel.settings.cutter })
  2 * wood + taken[0] + taken[1]
}

// Whether two edges are no further apart than half of `twice`.
fn are_within(one: Segment, other: Segment, twice: Int) -> Bool {
  if one.comes_within(other, twice / 2) { return true }

  // Nothing on the grid is exactly a half step's distance away, so floats can settle the rest.
  twice % 2 == 1
    and [(one, other.from), (one, other.to), (other, one.from), (other, one.to)].any(
      ((segment, end)) => 2 * banks.way_to(segment, end, vec2(0.0, 0.0)).length() < F64(twice)
    )
}

// Returns the edges that leave no more than this much wood beside one.
fn crowding(panel: Panel, cuts: Edges, edge: Edge, wood: Reach) -> List<Edge> {
  claim every other in cuts.all {
    if is_crowding(panel, edge, other, wood) { result.has(other) }
  }

  // No edge reaches further than an outline's, so those that are found for two outlines all count.
  is_piercing = panel.cuts[edge.shape].is_piercing
  cutter = panel.settings.cutter
  var near = cuts.near(edge.segment, wood + if is_piercing { cutter.ceil_div(2) } else { cutter })
  near.retain(other => {
    not (is_piercing or panel.cuts[other.shape].is_piercing)
      or are_within(
        other.segment,
        edge.segment,
        twice_distance(panel, edge.shape, other.shape, wood),
      )
  })

  near
}

// Judges two edges that crowd each other.
fn clash_between(panel: Panel, earlier: Edge, later: Edge) -> Clash? {
  if earlier.shape != later.shape {
    return :too_close(earlier.shape, later.shape, earlier.segment)
  }

  if not are_neighbours(earlier, later, panel.cuts[earlier.shape].corners.size)
      and earlier.segment.comes_within(later.segment, 0) {
    return :touches_itself(earlier.shape, earlier.segment)
  }

  none
}

pub spec fn is_crowding(panel: Panel, edge: Edge, other: Edge, wood: Int) -> Bool {
  edge.shape < panel.cuts.size
    and other.shape < panel.cuts.size
    and distance.are_near(
      other.segment,
      edge.segment,
      wood + rules.taken_between(panel, edge.shape, other.shape),
    )
}

// More than this much wood is left between this edge and those of all later shapes.
pub spec fn is_apart(panel: Panel, all: [Edge], edge: Edge, wood: Int) -> Bool {
  every other in all {
    if other.shape > edge.shape { not is_crowding(panel, edge, other, wood) }
  }
}

pub spec fn has_found_no_neck() -> Bool {
  every necks.find returned neck { neck is none }
}

// Returns a clash for each shape, or pair of them, that leaves no more than this much wood.
fn clashes_with(panel: Panel, cuts: Edges, wood: Reach) -> Map<(Size, Size), Clash> {
  claim if result.is_empty() {
    every edge in cuts.all { is_apart(panel, cuts.all, edge, wood) }
  }

  claim if result.is_empty() { has_found_no_neck() }

  var found = Map<(Size, Size), Clash>(), pinches = Map<Size, List<Pinch>>()
  for at, edge in cuts.all {
    invariant if found.is_empty() {
      every done in 0..at { is_apart(panel, cuts.all, cuts.all[done], wood) }
    }

    near = crowding(panel, cuts, edge, wood)
    for seen, other in near {
      invariant if found.is_empty() {
        (every done in 0..at { is_apart(panel, cuts.all, cuts.all[done], wood) })
          and every done in 0..seen { near[done].shape <= edge.shape }
      }

      pair = (edge.shape, other.shape)
      if (other.shape, other.corner) <= (edge.shape, edge.corner) or found.has(pair) { continue }
      if clash_between(panel, edge, other) is some(clash) { found[pair] = clash }
    }

    // The cutter doesn't reach a piercing's stalks, so it leaves no chips beyond them.
    shape = panel.cuts[edge.shape]
    if shape.is_piercing and wood < panel.settings.safe_wood() { continue }
    width = twice_distance(panel, edge.shape, edge.shape, wood) / 2
    for pinch in necks.pinches_at(shape.corners, edge, near, width) {
      pinches.get_or_insert(edge.shape, []).push(pinch)
    }
  }

  for id, pinched in pinches {
    if found.has((id, id)) { continue }
    width = twice_distance(panel, id, id, wood) / 2
    if necks.find(panel.cuts[id], id, pinched, cuts, width) is some(corner) {
      found[(id, id)] = :neck(id, corner)
    }
  }

  found
}

// What a clash comes to if some wood is left, but not enough.
fn Clash.as_thin_wood(self) -> Clash {
  match self {
    :too_close(first, second, along) => :thin_strip(first, second, along)
    :neck(outline, at) => :thin_neck(outline, at)
    :touches_itself(_, _) | :thin_strip(_, _, _) | :thin_neck(_, _) => self
  }
}

// Returns at most one clash for each shape or pair of them. `cuts` has the shapes' edges.
pub fn clashes(panel: Panel, cuts: Edges) -> List<Clash> {
  claim if result.is_empty() {
    every edge in cuts.all { is_apart(panel, cuts.all, edge, panel.settings.safe_wood()) }
  }

  claim if result.is_empty() { has_found_no_neck() }

  var found = clashes_with(panel, cuts, panel.settings.safe_wood())
  for _, edit clash in found { clash = clash.as_thin_wood() }

  // Each narrower cut leaves chips that a wider one would clear, and its clashes are the worse. The
  // cutter may stray, but it may not.
  for wood in [design.straying, 0] {
    invariant if found.is_empty() { has_found_no_neck() }

    narrower = clashes_with(panel, cuts, wood)
    for pair, clash in narrower { found[pair] = clash }
  }

  found.entry_list().sorted_by(entry => entry.key).map(entry => entry.value)
}

pub fn Clash.describe(self, panel: Panel) -> Text {
  match self {
    :too_close(first, second, along) => "the cutter would leave no wood between {panel.cuts[first].name} and {panel.cuts[second].name}, along {along}"
    :touches_itself(outline, along) => "{panel.cuts[outline].name} touches itself, along {along}"
    :neck(outline, at) =>
      "the cutter would cut through a neck of {panel.cuts[outline].name}, at {at}"
    :thin_strip(first, second, along) => "there would be too little wood between {panel.cuts[first].name} and {panel.cuts[second].name}, along {along}"
    :thin_neck(outline, at) =>
      "there would be too little wood at a neck of {panel.cuts[outline].name}, at {at}"
  }
}

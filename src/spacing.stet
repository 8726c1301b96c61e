// Finds cuts that would run into each other. They have no inside and outside to order them by, and
// could free wood that no bridge holds. It also finds those that leave too little wood between
// them.
part spacing_proofs

import ./design { Panel }
import ./distance
import ./edges { Edge, Edges, edge_of }
import ./geometry { Point, Reach, Segment }
import ./legacy { Track }
import ./necks { Pinch }
import ./rules

// Outlines are given by their positions in the panel.
pub type Clash =
  | too_close(first: Size, second: Size, along: Segment)
  | touches_itself(outline: Size, along: Segment)
  | neck(outline: Size, at: Point)
  | thin_strip(first: Size, second: Size, along: Segment)
  | thin_neck(outline: Size, at: Point)

fn are_neighbours(earlier: Edge, later: Edge, corner_count: Size) -> Bool {
  later.corner - earlier.corner == 1 or later.corner - earlier.corner == corner_count - 1
}

// Judges two edges that are within the cutter's width of each other.
fn clash_between(panel: Panel, earlier: Edge, later: Edge) -> Clash? {
  if earlier.shape != later.shape {
    return :too_close(earlier.shape, later.shape, earlier.segment)
  }

  if not are_neighbours(earlier, later, panel.cuts[earlier.shape].corners.size)
      and earlier.segment.comes_within(later.segment, 0) {
    return :touches_itself(earlier.shape, earlier.segment)
  }

  none
}

// The cutter leaves wood between this edge and those of all later outlines.
pub spec fn is_apart(all: [Edge], edge: Edge, cutter: Int) -> Bool {
  every other in all {
    if other.shape > edge.shape { not distance.are_near(other.segment, edge.segment, cutter) }
  }
}

pub spec fn has_found_no_neck() -> Bool {
  every necks.find returned neck { neck is none }
}

// Returns a clash for each outline, or pair of them, where a cutter of this width would have one.
fn clashes_with(panel: Panel, cuts: Edges, cutter: Reach) -> Map<(Size, Size), Clash> {
  claim if result.is_empty() {
    every edge in cuts.all { is_apart(cuts.all, edge, cutter) }
  }

  claim if result.is_empty() { has_found_no_neck() }

  var found = Map<(Size, Size), Clash>(), pinches = Map<Size, List<Pinch>>()
  for at, edge in cuts.all {
    invariant if found.is_empty() {
      every done in 0..at { is_apart(cuts.all, cuts.all[done], cutter) }
    }

    near = cuts.near(edge.segment, cutter)
    for seen, other in near {
      invariant if found.is_empty() {
        (every done in 0..at { is_apart(cuts.all, cuts.all[done], cutter) })
          and every done in 0..seen { near[done].shape <= edge.shape }
      }

      pair = (edge.shape, other.shape)
      if (other.shape, other.corner) <= (edge.shape, edge.corner) or found.has(pair) { continue }
      if clash_between(panel, edge, other) is some(clash) { found[pair] = clash }
    }

    for pinch in necks.pinches_at(panel.cuts[edge.shape].corners, edge, near, cutter) {
      pinches.get_or_insert(edge.shape, []).push(pinch)
    }
  }

  for id, pinched in pinches {
    if found.has((id, id)) { continue }
    if necks.find(panel.cuts[id].corners, id, pinched, cuts, cutter) is some(corner) {
      found[(id, id)] = :neck(id, corner)
    }
  }

  found
}

// What a clash comes to if only a cutter as wide as the safe distance would have it.
fn Clash.as_thin_wood(self) -> Clash {
  match self {
    :too_close(first, second, along) => :thin_strip(first, second, along)
    :neck(outline, at) => :thin_neck(outline, at)
    :touches_itself(_, _) | :thin_strip(_, _, _) | :thin_neck(_, _) => self
  }
}

// Returns at most one clash for each outline or pair of them. `cuts` has the outlines' edges.
pub fn clashes(panel: Panel, cuts: Edges) -> List<Clash> {
  claim if result.is_empty() {
    every edge in cuts.all { is_apart(cuts.all, edge, panel.settings.safe_distance()) }
  }

  claim if result.is_empty() { has_found_no_neck() }

  var found = clashes_with(panel, cuts, panel.settings.safe_distance())
  for _, edit clash in found { clash = clash.as_thin_wood() }

  // Each narrower cutter leaves chips that a wider one would clear, and its clashes are the worse.
  // The whole swath may be cut, but it may not be.
  for cutter in [panel.settings.swath(), panel.settings.cutter] {
    narrower = clashes_with(panel, cuts, cutter)
    for pair, clash in narrower { found[pair] = clash }
    prove every pair, _ in narrower { found.has(pair) }
  }

  found.entry_list().sorted_by(entry => entry.key).map(entry => entry.value)
}

pub fn Clash.describe(self, panel: Panel) -> Text {
  match self {
    :too_close(first, second, along) => "the cutter would leave no wood between {panel.cuts[first].name} and {panel.cuts[second].name}, along {along}"
    :touches_itself(outline, along) => "{panel.cuts[outline].name} touches itself, along {along}"
    :neck(outline, at) =>
      "the cutter would cut through a neck of {panel.cuts[outline].name}, at {at}"
    :thin_strip(first, second, along) => "there would be too little wood between {panel.cuts[first].name} and {panel.cuts[second].name}, along {along}"
    :thin_neck(outline, at) =>
      "there would be too little wood at a neck of {panel.cuts[outline].name}, at {at}"
  }
}

// Finds cuts that would run into each other. They have no inside and outside to order them by, and
// could free wood that no bridge holds.
import ./design { Panel }
import ./edges { Edge, Edges }
import ./geometry { Point, Segment }
import ./necks { Rim }

// Outlines are given by their positions in the panel.
pub type Clash =
  | too_close(first: Size, second: Size, along: Segment)
  | touches_itself(outline: Size, along: Segment)
  | neck(outline: Size, at: Point)

fn are_neighbours(earlier: Edge, later: Edge, corner_count: Size) -> Bool {
  later.corner - earlier.corner == 1 or later.corner - earlier.corner == corner_count - 1
}

// Judges two edges of one outline that are within the cutter's width of each other.
fn clash_within(rim: Rim, earlier: Edge, later: Edge, cutter: Int) -> Clash? {
  if not are_neighbours(earlier, later, rim.corners.size)
      and earlier.segment.comes_within(later.segment, 0) {
    return :touches_itself(earlier.shape, earlier.segment)
  }

  :neck(earlier.shape, try rim.neck_between(earlier.corner, later.corner, cutter))
}

// Returns at most one clash for each outline or pair of them. `cuts` has the outlines' edges.
pub fn clashes(panel: Panel, cuts: Edges) -> List<Clash> {
  cutter = panel.settings.cutter
  rims = panel.outlines.map(outline => Rim(outline.corners))
  var found = Map<(Size, Size), Clash>()
  for edge in cuts.all {
    for other in cuts.near(edge.segment, cutter) {
      pair = (edge.shape, other.shape)
      if (other.shape, other.corner) <= (edge.shape, edge.corner) { continue }

      // An outline looks narrow beside the place where it touches itself, so that replaces a neck.
      if found.get(pair) is some(known) and known is not :neck(_, _) { continue }
      if other.shape != edge.shape {
        found[pair] = :too_close(edge.shape, other.shape, edge.segment)
      } else if clash_within(rims[edge.shape], edge, other, cutter) is some(clash) {
        found[pair] = clash
      }
    }
  }

  found.entry_list().sorted_by(entry => entry.key).map(entry => entry.value)
}

pub fn Clash.describe(self, panel: Panel) -> Text {
  match self {
    :too_close(first, second, along) => "the cutter would leave no wood between {panel.outlines[first].name} and {panel.outlines[second].name}, along {along}"
    :touches_itself(outline, along) =>
      "{panel.outlines[outline].name} touches itself, along {along}"
    :neck(outline, at) =>
      "the cutter would cut through a neck of {panel.outlines[outline].name}, at {at}"
  }
}

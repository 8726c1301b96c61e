// Finds cuts that would run into each other. They have no inside and outside to order them by, and
// could free wood that no bridge holds.
import ./design { Panel }
import ./edges { Edge, Edges }
import ./geometry { Segment }

// Outlines are given by their positions in the panel.
pub type Clash =
  | too_close(first: Size, second: Size, along: Segment)
  | touches_itself(outline: Size, along: Segment)

fn are_neighbours(earlier: Edge, later: Edge, corner_count: Size) -> Bool {
  later.corner - earlier.corner == 1 or later.corner - earlier.corner == corner_count - 1
}

// Returns at most one clash for each outline or pair of them. `cuts` has the outlines' edges.
pub fn clashes(panel: Panel, cuts: Edges) -> List<Clash> {
  var found = Map<(Size, Size), Clash>()
  for edge in cuts.all {
    corner_count = panel.outlines[edge.shape].corners.size
    for other in cuts.near(edge.segment, panel.settings.cutter) {
      pair = (edge.shape, other.shape)
      if (other.shape, other.corner) <= (edge.shape, edge.corner) or found.has(pair) { continue }
      if other.shape != edge.shape {
        found[pair] = :too_close(edge.shape, other.shape, edge.segment)
      } else if not are_neighbours(edge, other, corner_count)
          and edge.segment.comes_within(other.segment, 0) {
        found[pair] = :touches_itself(edge.shape, edge.segment)
      }
    }
  }

  found.entry_list().sorted_by(entry => entry.key).map(entry => entry.value)
}

pub fn Clash.describe(self, panel: Panel) -> Text {
  match self {
    :too_close(first, second, along) => "the cutter would leave no wood between {panel.outlines[first].name} and {panel.outlines[second].name}, along {along}"
    :touches_itself(outline, along) =>
      "{panel.outlines[outline].name} touches itself, along {along}"
  }
}

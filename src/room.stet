// Finds the parts of an edge where a bridge may go: away from carving, and away from outlines'
// cuts, which would eat into the bridge or the wood that it holds on to.
import ./bounds { Bounds, Tree }
import ./design { Panel }
import ./edges { Edge, Edges }
import ./geometry { Point, Segment }
import ./inside
import ./shadows

// A panel, made ready for searching.
pub type Board {
  pub readonly panel: Panel,
  pub readonly cuts: Edges,
  pub readonly carving_edges: Edges,
  carving_bounds: Tree,
}
  claim edges.has_edges_of(@cuts.all, @panel.cuts)
  claim edges.has_edges_of(@carving_edges.all, @panel.carvings)
  claim @carving_bounds.items == @panel.carvings.map(carving => Bounds.around(carving.corners))

pub fn Board.new(panel: Panel) -> Board {
  Board {
    panel,
    cuts: Edges(panel.cuts),
    carving_edges: Edges(panel.carvings),
    carving_bounds: Tree(panel.carvings.map(carving => Bounds.around(carving.corners))),
  }
}

pub fn Board.is_carved(self, point: Point) -> Bool {
  claim every carving in @panel.carvings {
    if inside.is_inside(carving.corners, point) { result }
  }

  prove every id, carving in @panel.carvings {
    if inside.is_inside(carving.corners, point) {
      @carving_bounds.items[id].meets(Bounds.at(point))
    }
  } by {
    inside.lies_between_corners(carving.corners, point)
  }

  @carving_bounds.search(Bounds.at(point))
    .any(id => geometry.surrounds(@panel.carvings[id].corners, point))
}

// Part of an edge, in steps from the edge's start.
pub data Span { start: Int, end: Int }

fn shadow(edge: Segment, obstacle: Segment, reach: F64) -> Span? {
  shaded = try shadows.on_line(edge, 0, obstacle, reach)
  Span { start: whole(shaded.start.floor()), end: whole(shaded.end.ceil()) }
}

fn whole(steps: F64) -> Int { steps.to_int() else panic("distances on a panel are finite") }

// Rounding a point to the grid moves it less than this many steps.
const slack = 1

fn Board.shadows(self, edge: Edge) -> List<Span> {
  from_cuts = @panel.settings.safe_distance() + slack
  from_carving = @panel.settings.carving_distance() + slack
  other_cuts = @cuts.near(edge.segment, from_cuts)
    .filter(other => other != edge and not @panel.cuts[other.shape].is_piercing)
  carvings = @carving_edges.near(edge.segment, from_carving)
  other_cuts.filter_map(other => shadow(edge.segment, other.segment, F64(from_cuts)))
    + carvings.filter_map(other => shadow(edge.segment, other.segment, F64(from_carving)))
}

// Returns the parts of an edge where the cutter may be raised, in order.
pub fn Board.free_spans(self, edge: Edge) -> List<Span> {
  // The neighbouring edges shade both ends, so every free span lies between two shadows.
  var spans = List<Span>(), shaded_to = 0
  for shaded in @shadows(edge).sorted_by(span => span.start) {
    is_free = shaded_to < shaded.start
      and F64(shaded.start) < edge.segment.length()
      and not @is_carved(edge.segment.point_at(shaded_to))

    if is_free { spans.push(Span { start: shaded_to, end: shaded.start }) }
    shaded_to = max(shaded_to, shaded.end)
  }

  spans
}

// Finds the parts of an edge where a bridge may go: away from carving, and away from outlines'
// cuts, which would eat into the bridge or the wood that it holds on to.
import ./bounds { Bounds, Tree }
import ./design { Panel }
import ./edges { Edge, Edges }
import ./floats { rounding }
import ./geometry { Point, Reach, Segment }
import ./inside
import ./shadows

// A panel, made ready for finding what a bridge has to keep away from.
pub type Board {
  pub readonly panel: Panel,
  pub readonly shape_edges: Edges,
  pub readonly carving_edges: Edges,
  carving_bounds: Tree,
}
  claim edges.has_edges_of(@shape_edges.all, @panel.shapes)
  claim edges.has_edges_of(@carving_edges.all, @panel.carvings)
  claim @carving_bounds.is_around(@panel.carvings)

pub fn Board.new(panel: Panel) -> Board {
  Board {
    panel,
    shape_edges: Edges(panel.shapes),
    carving_edges: Edges(panel.carvings),
    carving_bounds: Tree.around(panel.carvings),
  }
}

pub fn Board.is_carved(self, point: Point) -> Bool {
  claim every carving in @panel.carvings {
    if inside.is_inside(carving.corners, point) { result }
  }

  prove every id, carving in @panel.carvings {
    if inside.is_inside(carving.corners, point) {
      @carving_bounds.items[id].meets(Bounds.at(point))
    }
  } by {
    inside.lies_between_corners(carving.corners, point)
  }

  @carving_bounds.search(Bounds.at(point))
    .any(id => geometry.surrounds(@panel.carvings[id].corners, point))
}

// Part of an edge, in steps from the edge's start.
pub data Span { start: Int, end: Int }

// An edge of an outline or a carving, which the raised cutter has to be further than `reach` from.
data Obstacle { segment: Segment, reach: Reach }

fn Obstacle.shadow(self, edge: Segment, spare: F64) -> Span? {
  shaded = try shadows.on_line(edge, 0, @segment, F64(@reach) + spare)
  Span { start: floats.whole(shaded.start.floor()), end: floats.whole(shaded.end.ceil()) }
}

// Rounding a point to the grid moves it less than this many steps.
const slack = 1

fn Board.obstacles(self, edge: Edge) -> List<Obstacle> {
  from_cuts = @panel.settings.safe_distance()
  from_carving = @panel.settings.carving_distance()
  other_cuts = @shape_edges.near(edge.segment, from_cuts + slack)
    .filter(other => other != edge and not @panel.shapes[other.shape].is_piercing)
  carvings = @carving_edges.near(edge.segment, from_carving + slack)
  other_cuts.map(other => Obstacle { segment: other.segment, reach: from_cuts })
    + carvings.map(other => Obstacle { segment: other.segment, reach: from_carving })
}

fn Board.unshaded(self, edge: Segment, obstacles: [Obstacle], spare: F64) -> List<Span> {
  // The neighbouring edges shade both ends, so every free span lies between two shadows.
  var spans = List<Span>(), shaded_to = 0
  for shaded in obstacles
      .filter_map(other => other.shadow(edge, spare))
      .sorted_by(span => span.start) {
    is_free = shaded_to < shaded.start
      and F64(shaded.start) < edge.length()
      and not @is_carved(edge.point_at(shaded_to))

    if is_free { spans.push(Span { start: shaded_to, end: shaded.start }) }
    shaded_to = max(shaded_to, shaded.end)
  }

  spans
}

// Returns the parts of an edge where the cutter may be raised with a step to spare, in order.
pub fn Board.spans_with_a_step_to_spare(self, edge: Edge) -> List<Span> {
  @unshaded(edge.segment, @obstacles(edge), F64(slack))
}

// Returns all the parts of an edge where the cutter may be raised for `length`, in order. Two may
// overlap, by less than that.
pub fn Board.spans_to_the_limit(self, edge: Edge, length: Int) -> List<Span> {
  obstacles = @obstacles(edge)
  spans = @unshaded(edge.segment, obstacles, rounding)
  if not edge.segment.is_sloping() { return spans }

  // Putting a gap's ends on the grid can bring it too near, so each that's in doubt is tried. One
  // step would be a lot to spare, since an obstacle that's nearly parallel takes many to gain it.
  doubts = obstacles.filter_map(other => (other, try other.shadow(edge.segment, F64(slack))))
  spans.flat_map(span => {
    var too_near = List<Int>()
    for (other, doubt) in doubts {
      for start in max(span.start, doubt.start - length)..=min(span.end - length, doubt.end) {
        if edge.segment.part(start, length).comes_within(other.segment, other.reach) {
          too_near.push(start)
        }
      }
    }

    span.avoiding_starts(too_near, length)
  })
}

// Splits the span, so that no gap of this length in it can begin at any of these starts.
fn Span.avoiding_starts(self, starts: [Int], length: Int) -> List<Span> {
  var parts = List<Span>(), first = @start
  for start in starts.sorted() + [@end - length + 1] {
    if first < start { parts.push(Span { start: first, end: start - 1 + length }) }
    first = start + 1
  }

  parts
}

// Finds where the strip of wood between two shapes would be too thin.
part strips_proofs

import ./bounds { Bounds }
import ./design { Panel }
import ./distance
import ./edges { Edge, Edges, edge_of }
import ./geometry { Reach, Segment }
import ./layout { Layout }
import ./legacy { Track }
import ./rules
import ./separation { Separation }

spec fn keeps_from(border: Edges, segment: Segment, reach: Int) -> Bool {
  every edge in border.all { not distance.are_near(edge.segment, segment, reach) }
}

fn has_edge_within(border: Edges, segment: Segment, apart: Separation) -> Bool {
  claim result or keeps_from(border, segment, apart.steps)

  border.near(segment, apart.rounded_up()).any(edge => apart.spans(edge.segment, segment))
}

// Returns the first edge of one shape that's no further than `apart` from the other shape.
fn first_within(one: Edges, other: Edges, apart: Separation) -> Segment? {
  claim if result is none {
    every edge in one.all { keeps_from(other, edge.segment, apart.steps) }
  }

  one.facing(other, apart.rounded_up())
    .first_where(edge => has_edge_within(other, edge.segment, apart))?.segment
}

// Returns the first edge of the first shape that leaves no more than this much wood by the second.
pub fn find(layout: Layout, first: Size, second: Size, wood: Reach) -> Segment? {
  proved require first < second < layout.panel.shapes.size
  claim if result is none and wood == layout.panel.settings.safe_wood() {
    rules.are_drawn_apart(layout.panel, first, second)
  }

  spec shapes = layout.panel.shapes
  (one, other) = (layout.borders[first], layout.borders[second])
  prove every a in 0..shapes[first].corners.size {
    one.all.has(Edge { ..edge_of(shapes, first, a), shape: 0 })
  }

  prove every b in 0..shapes[second].corners.size {
    other.all.has(Edge { ..edge_of(shapes, second, b), shape: 0 })
  }

  first_within(one, other, separation.leaving(layout.panel, first, second, wood))
}

// Returns the later shapes that may leave too little wood by this one, in order.
pub fn shapes_to_compare(layout: Layout, first: Size) -> List<Size> {
  proved require first < layout.panel.shapes.size
  claim every second in result { first < second < layout.panel.shapes.size }
  claim every second in first + 1..layout.panel.shapes.size {
    result.has(second) or rules.are_drawn_apart(layout.panel, first, second)
  }

  panel = layout.panel
  area = layout.bounds.items[first].grown(panel.settings.safe_distance())
  prove every second in first + 1..panel.shapes.size {
    if not layout.bounds.items[second].meets(area) { rules.are_drawn_apart(panel, first, second) }
  } by {
    far_ones_are_apart(panel, first, second)
  }

  layout.bounds.search(area).filter(second => first < second < panel.shapes.size).sorted()
}

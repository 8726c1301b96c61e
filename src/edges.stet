// All the edges of some shapes, which can be searched by place.
import ./bounds { Bounds, Tree }
import ./design { Shape }
import ./distance
import ./geometry { Reach, Segment }
import ./inside

// It leaves the corner at position `corner` of the shape at position `shape`.
pub data Edge { shape: Size, corner: Size, segment: Segment }

pub type Edges { pub readonly all: List<Edge>, tree: Tree }
  claim @tree.items == @all.map(edge => bounds_of(edge.segment))

pub spec fn edge_of(shapes: [Shape], shape: Size, corner: Size) -> Edge {
  require shape < shapes.size and corner < shapes[shape].corners.size

  corners = shapes[shape].corners
  Edge {
    shape,
    corner,
    segment: Segment { from: corners[corner], to: inside.corner_at(corners, corner + 1) },
  }
}

pub spec fn has_edges_of(all: [Edge], shapes: [Shape]) -> Bool {
  every shape in 0..shapes.size {
    every corner in 0..shapes[shape].corners.size { all.has(edge_of(shapes, shape, corner)) }
  }
}

fn bounds_of(segment: Segment) -> Bounds { Bounds.at(segment.from).joined(Bounds.at(segment.to)) }

pub fn Edges.new(shapes: [Shape]) -> Edges {
  claim has_edges_of(result.all, shapes)

  var all = List<Edge>()
  for id, shape in shapes {
    for corner in 0..shape.corners.size {
      all.push(Edge { shape: id, corner, segment: geometry.edge(shape.corners, corner) })
    }
  }

  tree = Tree(all.map(edge => bounds_of(edge.segment)))
  Edges { all, tree }
}

// Returns the edges that come within `reach` of the segment, in no particular order.
pub fn Edges.near(self, segment: Segment, reach: Reach) -> List<Edge> {
  claim every edge in result {
    @all.has(edge) and distance.are_near(edge.segment, segment, reach)
  }

  claim every edge in @all {
    if distance.are_near(edge.segment, segment, reach) { result.has(edge) }
  }

  prove every id, edge in @all {
    if distance.are_near(edge.segment, segment, reach) {
      @tree.items[id].meets(bounds_of(segment).grown(reach))
    }
  } by {
    distance.near_ones_overlap(edge.segment, segment, reach)
  }

  @tree.search(bounds_of(segment).grown(reach))
    .filter(id => @all[id].segment.comes_within(segment, reach))
    .map(id => @all[id])
}

// Returns, in order, the edges that may come within `reach` of any of the others.
pub fn Edges.facing(self, others: Edges, reach: Reach) -> List<Edge> {
  claim every edge in @all {
    every other in others.all {
      if distance.are_near(other.segment, edge.segment, reach) { result.has(edge) }
    }
  }

  prove every id, edge in @all {
    every at, other in others.all {
      if distance.are_near(other.segment, edge.segment, reach) {
        bounds.are_within(@tree.items[id], others.tree.items[at], reach)
      }
    }
  } by {
    distance.near_ones_overlap(other.segment, edge.segment, reach)
  }

  @tree.search_near(others.tree, reach).map(id => @all[id])
}

// All the edges of some shapes, which can be searched by place.
import ./bounds { Bounds, Tree }
import ./design { Shape }
import ./geometry { Segment }

// It leaves the corner at position `corner` of the shape at position `shape`.
pub data Edge { shape: Size, corner: Size, segment: Segment }

pub type Edges { pub readonly all: List<Edge>, tree: Tree }

fn bounds_of(segment: Segment) -> Bounds { Bounds.at(segment.from).joined(Bounds.at(segment.to)) }

pub fn Edges.new(shapes: [Shape]) -> Edges {
  var all = List<Edge>()
  for id, shape in shapes {
    for corner in 0..shape.corners.size {
      all.push(Edge { shape: id, corner, segment: geometry.edge(shape.corners, corner) })
    }
  }

  tree = Tree(all.map(edge => bounds_of(edge.segment)))
  Edges { all, tree }
}

// Returns the edges that come within `reach` of the segment, in no particular order.
pub fn Edges.near(self, segment: Segment, reach: Int) -> List<Edge> {
  @tree.search(bounds_of(segment).grown(reach))
    .filter(id => @all[id].segment.comes_within(segment, reach))
    .map(id => @all[id])
}

// A panel's outlines and piercings, made ready to be compared a pair at a time. With a large
// setting, each edge is near a great many others, and listing all of those would take minutes.
import ./bounds { Tree }
import ./design { Panel }
import ./edges { Edges }

// `bounds` finds the shapes in an area, and `borders` has each one's own edges.
pub type Layout {
  pub readonly panel: read Panel,
  pub readonly bounds: Tree,
  pub readonly borders: List<Edges>,
}
  claim @bounds.is_around(@panel.shapes) and @borders.size == @panel.shapes.size
  claim every id, shape in @panel.shapes { edges.has_edges_of(@borders[id].all, [shape]) }

pub fn Layout.new(panel: Panel) -> Layout {
  claim result.panel == panel

  Layout {
    panel,
    bounds: Tree.around(panel.shapes),
    borders: panel.shapes.map(shape => Edges([shape])),
  }
}

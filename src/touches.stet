// Finds where a shape touches itself. It then has no inside and outside to order the cuts by.
import ./edges { Edge, Edges }
import ./geometry { Segment }

fn are_neighbours(earlier: Edge, later: Edge, corner_count: Size) -> Bool {
  later.corner - earlier.corner == 1 or later.corner - earlier.corner == corner_count - 1
}

// Returns the first of a shape's edges that touches a later one, other than its neighbours.
pub fn find(border: Edges) -> Segment? {
  border.all.first_where(edge => {
    border.near(edge.segment, 0)
      .any(other => other.corner > edge.corner and not are_neighbours(edge, other, border.all.size))
  })?.segment
}

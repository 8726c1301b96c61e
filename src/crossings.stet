// Finds where a carving crosses itself, as it does if two corners are swapped. It would then leave
// some of the area that was meant unmarked, and a bridge could go there.
import ./design { Shape }
import ./edges { Edge, Edges }
import ./geometry { Point }
import ./shadows { Stretch }
import ./tips

// Whether another edge crosses this one outside fine tips. `stems` is from `tips.stems`.
fn is_crossed_by(edge: Edge, other: Edge, stems: [Stretch]) -> Bool {
  stem = stems[edge.corner]
  edge.segment.crosses(other.segment)
    and stem.start < edge.segment.share_at_crossing(other.segment) < stem.end
}

// Returns the first place where two edges cross, other than in a fine tip.
pub fn find(carving: Shape) -> Point? {
  border = Edges([carving])
  stems = tips.stems(carving.corners)
  for edge in border.all {
    shares = border.near(edge.segment, 0)
      .filter(other => is_crossed_by(edge, other, stems) and is_crossed_by(other, edge, stems))
      .map(other => edge.segment.share_at_crossing(other.segment))

    if shares.min_by(share => share) is some(first) { return edge.segment.point_part_way(first) }
  }

  none
}

// Finds where a carving crosses itself, as it does if two corners are swapped. It would then leave
// some of the area that was meant unmarked, and a bridge could go there.
import ./design { Shape }
import ./distance
import ./edges { Edge, Edges, edge_of }
import ./geometry { Point }
import ./tips { Stem }

// Whether the place where another edge crosses this one is outside any fine tip on this one.
fn is_in_stem(edge: Edge, other: Edge, stems: Map<Size, Stem>) -> Bool {
  stem = stems.get(edge.corner) else return true
  stem.start < edge.segment.share_at_crossing(other.segment) < stem.end
}

fn cross_outside_tips(edge: Edge, other: Edge, stems: Map<Size, Stem>) -> Bool {
  edge.segment.crosses(other.segment)
    and is_in_stem(edge, other, stems)
    and is_in_stem(other, edge, stems)
}

// Returns the first place where two edges cross, other than in a fine tip.
pub fn find(carving: Shape) -> Point? {
  claim if result is none {
    every a in 0..carving.corners.size {
      every b in 0..carving.corners.size {
        not cross_outside_tips(
          edge_of([carving], 0, a),
          edge_of([carving], 0, b),
          tips.stems(carving.corners),
        )
      }
    }
  }

  border = Edges([carving])
  stems = tips.stems(carving.corners)
  for at, edge in border.all {
    invariant every done in 0..at {
      every other in border.all { not cross_outside_tips(border.all[done], other, stems) }
    }

    prove every other in border.all {
      if edge.segment.crosses(other.segment) { distance.are_near(other.segment, edge.segment, 0) }
    } by {
      distance.ends_decide(other.segment, edge.segment, 0)
    }

    crossing = border.near(edge.segment, 0).filter(other => cross_outside_tips(edge, other, stems))
    shares = crossing.map(other => edge.segment.share_at_crossing(other.segment))
    if shares.min_by(share => share) is some(first) { return edge.segment.point_part_way(first) }
  }

  none
}

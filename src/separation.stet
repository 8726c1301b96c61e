// How far apart two edges have to be drawn for some wood to be left between them.
import vectors { vec2 }
import ./design { Panel }
import ./distance
import ./floats
import ./geometry { Reach, Segment }

// A distance, which has half a step more if it includes half of an odd cutter.
pub data Separation { steps: Reach, has_half_step: Bool }

// Returns the distance at which two shapes' edges leave just this much wood between them. An
// outline's cut takes half of the cutter's width from it, and a piercing is carved to its edge.
pub fn leaving(panel: Panel, first: Size, second: Size, wood: Reach) -> Separation {
  cutter = panel.settings.cutter
  match (panel.shapes[first].is_piercing, panel.shapes[second].is_piercing) {
    (true, true) => Separation { steps: wood, has_half_step: false }
    (false, false) => Separation { steps: wood + cutter, has_half_step: false }
    else => Separation { steps: wood + cutter / 2, has_half_step: cutter % 2 == 1 }
  }
}

pub fn Separation.rounded_up(self) -> Reach {
  if @has_half_step { @steps + 1 } else { @steps }
}

// Whether two edges are no further apart than this.
pub fn Separation.spans(self, one: Segment, other: Segment) -> Bool {
  claim if distance.are_near(one, other, @steps) { result }

  if one.comes_within(other, @steps) { return true }

  // Nothing on the grid is exactly a half step's distance away, so floats can settle the rest.
  @has_half_step
    and [(one, other.from), (one, other.to), (other, one.from), (other, one.to)].any(
      ((segment, end)) => floats.way_to(segment, end, vec2(0.0, 0.0)).length() < F64(@steps) + 0.5
    )
}

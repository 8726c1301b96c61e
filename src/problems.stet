// Every reason why a panel can't be cut as it's drawn, and the words for each.
import ./clearing
import ./design { Panel }
import ./geometry { Point, Segment }

// Shapes and carvings are given by their positions in the panel.
pub type Problem =
  | touches_itself(shape: Size, along: Segment)
  | neck(shape: Size, at: Point)
  | thin_neck(shape: Size, at: Point)
  | too_close(first: Size, second: Size, along: Segment)
  | thin_strip(first: Size, second: Size, along: Segment)
  | too_large(piercing: Size)
  | ground_away(shape: Size, piercing: Size)
  | crosses_itself(carving: Size, at: Point)
  | no_room(outline: Size, room_for: Size)
  | hinge(outline: Size)
  | too_narrow(piercing: Size)

pub fn Problem.describe(self, panel: Panel) -> Text {
  shapes = panel.shapes
  match self {
    :touches_itself(shape, along) => "{shapes[shape].name} touches itself, along {along}"
    :neck(shape, at) => "the cutter would cut through a neck of {shapes[shape].name}, at {at}"
    :thin_neck(shape, at) =>
      "there would be too little wood at a neck of {shapes[shape].name}, at {at}"
    :too_close(first, second, along) => "the cutter would leave no wood between {shapes[first].name} and {shapes[second].name}, along {along}"
    :thin_strip(first, second, along) => "there would be too little wood between {shapes[first].name} and {shapes[second].name}, along {along}"
    :too_large(piercing) => "{shapes[piercing].name} is too large to clear, at over {clearing.most_cutters} times the cutter's width"
    :ground_away(shape, piercing) => "{shapes[shape].name} is inside the piercing {shapes[piercing].name}, and would be ground away"
    :crosses_itself(carving, at) =>
      "the carving {panel.carvings[carving].name} crosses itself, at {at}"
    :no_room(outline, room_for) => "{shapes[outline].name} has room for {room_for.with_noun("bridge", "bridges")}, and needs {panel.settings.bridges}"
    :hinge(outline) => "the bridges of {shapes[outline].name} would be too close together"
    :too_narrow(piercing) =>
      "{shapes[piercing].name} is too narrow for the cutter and the allowance"
  }
}

// Exact geometry on the machine's grid, whose step is 0.01 mm.

// A cutting file stores a position in 24 bits.
pub const max_position = 0xff_ffff

pub type Position = Int where 0 <= it <= max_position
pub data Point { x: Position, y: Position }

pub fn Point.new(x: Position, y: Position) -> Point { Point { x, y } }

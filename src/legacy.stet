// The older C module in legacy/, which legacy.c connects to this port.
import ./geometry { Point }

// The cutter goes straight to a point, either through the wood or raised above it.
pub data Stroke { to: Point, is_cutting: Bool }

// Where the cutter goes for one shape.
pub data Track { start: Point, strokes: List<Stroke> }

pub data Damaged { offset: Size, reason: Text }

pub port Legacy {
  // The old writer, which keeps the given order and leaves no bridges. Only tests call it now.
  encode(outlines: [List<Point>]) readonly -> List<u8>
    require outlines.all(corners => not corners.is_empty())

  decode(file: [u8]) readonly -> List<Track> fails Damaged
}

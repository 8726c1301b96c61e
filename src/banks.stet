// Finds where a cut of some width leaves wood beside a shape. The wood's border, or bank, runs
// straight beside each edge and curves round the outside of each corner, wherever no other edge's
// cut takes it away.
import vectors { vec2 }
import ./floats { Vector }
import ./geometry { Point, Polygon, Segment }

// The sides of a shape, as seen on the way round it.
pub table Hand | sign: F64 {
  left         | 1
  right        | -1
}

// The side on which the shape bends away at this corner.
pub fn outer_hand(arriving: Segment, leaving: Segment) -> Hand {
  if arriving.side(leaving.to) > 0 { :right } else { :left }
}

// The hand that the outside of a shape is on. The shape may not touch itself.
pub fn outside_hand(corners: Polygon) -> Hand {
  leftmost = corners.find_min_by(corner => (corner.x, corner.y)) else panic("it has corners")
  outer_hand(geometry.edge_before(corners, leftmost), geometry.edge(corners, leftmost))
}

// A bank lies this many steps beyond the cut, so a slot that's exactly as wide as the cut
// has none. It has to be under half a step, since a bridge may stand on a sliver one step
// wide.
const depth = 0.25

// A bank isn't split into parts that are shorter than this many steps.
const finest = 0.01

// It moves by `run` along an edge, or swings by the angle `turn` round a corner.
pub type Bank { origin: Point, radius: F64, heading: F64, run: Vector, turn: F64 }

pub fn Bank.beside(edge: Segment, hand: Hand, width: Int) -> Bank {
  run = floats.offset(edge.from, edge.to)
  heading = (run.x * hand.sign).atan2(-run.y * hand.sign)
  Bank { origin: edge.from, radius: F64(width) / 2 + depth, heading, run, turn: 0 }
}

// The bank on the outer hand of the corner between two edges.
pub fn Bank.round(arriving: Segment, leaving: Segment, width: Int) -> Bank {
  before = Bank.beside(arriving, outer_hand(arriving, leaving), width)
  after = floats.offset(leaving.from, leaving.to)
  turn = floats.angle_between(before.run, after)
  Bank { ..before, origin: leaving.from, run: vec2(0.0, 0.0), turn }
}

fn Bank.at(self, share: F64, radius: F64) -> Vector {
  angle = @heading + @turn * share
  @run * share + vec2(angle.cos(), angle.sin()) * radius
}

fn Bank.is_cut_by(self, edge: Segment, place: Vector) -> Bool {
  floats.way_to(edge, @origin, place).length_squared() < @radius * @radius
}

// Whether the other edges' cuts leave any of the bank between two shares of its length.
pub fn Bank.has_wood(self, others: [Segment], from: F64 = 0, to: F64 = 1) -> Bool {
  half = (from + to) / 2
  middle = @at(half, @radius)
  if not others.any(edge => @is_cut_by(edge, middle)) { return true }
  if (@run.length() + @radius * @turn.abs()) * (to - from) < finest { return false }

  // This part lies in a triangle. An edge's cut is convex, so it takes all if it takes the corners.
  apex = @at(half, @radius / (@turn * (to - from) / 2).cos())
  triangle = [apex, @at(from, @radius), @at(to, @radius)]
  if others.any(edge => triangle.all(place => @is_cut_by(edge, place))) { return false }
  @has_wood(others, from, half) or @has_wood(others, half, to)
}

// Geometry in floats, for the places between the points of the grid. geometry.stet has what's
// exact.
import vectors { Vec2, vec2 }
import ./geometry { Point, Segment }

pub type Vector = Vec2<F64>

// A float that's within this many steps of a distance may have been rounded from it.
pub const rounding = 0.000_001

pub fn whole(steps: F64) -> Int { steps.to_int() else panic("distances on a panel are finite") }

// Positions are taken from a nearby origin, so that floats are as precise all over a panel.
pub fn offset(origin: Point, point: Point) -> Vector {
  vec2(F64(point.x - origin.x), F64(point.y - origin.y))
}

// Returns the way from a place, which is given from the origin, to the segment's closest point.
pub fn way_to(segment: Segment, origin: Point, place: Vector) -> Vector {
  start = offset(origin, segment.from) - place
  run = offset(segment.from, segment.to)
  start + run * (-start.dot(run) / run.length_squared()).clamp(0, 1)
}

// Returns the way from the origin to the place at this share of the segment's length.
pub fn way_along(origin: Point, segment: Segment, share: F64) -> Vector {
  offset(origin, segment.from) + offset(segment.from, segment.to) * share
}

// Positive if it's anticlockwise, and at most half a turn.
pub fn angle_between(from: Vector, to: Vector) -> F64 { from.cross(to).atan2(from.dot(to)) }

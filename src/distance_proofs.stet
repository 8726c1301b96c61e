// Lemmas that tie the code's tests of distance to the definition in distance.stet.
part of distance

// `is_near` measures from the closest point, so it passes if any point of the segment is in reach.
proof fn end_is_near(segment: Segment, point: Point, reach: Reach, share: Int, whole: Int) {
  require whole > 0 and 0 <= share <= whole
  require is_no_longer(
    (segment.from.x - point.x) * whole + (segment.to.x - segment.from.x) * share,
    (segment.from.y - point.y) * whole + (segment.to.y - segment.from.y) * share,
    reach * whole,
  )
  claim segment.is_near(point, reach)

  closest_is_near(
    segment.to.x - segment.from.x,
    segment.to.y - segment.from.y,
    point.x - segment.from.x,
    point.y - segment.from.y,
    reach,
    share,
    whole,
  )
}

// The same, for a segment from the origin to (dx, dy).
proof fn closest_is_near(dx: Int, dy: Int, x: Int, y: Int, reach: Int, share: Int, whole: Int) {
  require whole > 0 and 0 <= share <= whole
  require is_no_longer(dx * share - x * whole, dy * share - y * whole, reach * whole)
  claim (dx * y - dy * x) * (dx * y - dy * x) <= reach * reach * (dx * dx + dy * dy)
  claim if dx * x + dy * y <= 0 { is_no_longer(x, y, reach) }
  claim if dx * x + dy * y >= dx * dx + dy * dy { is_no_longer(x - dx, y - dy, reach) }

  side_is_near(dx, dy, x, y, reach, share, whole)

  // The far end is the start of the same segment, taken backwards.
  if dx * x + dy * y <= 0 { start_is_near(dx, dy, x, y, reach, share, whole) }
  if dx * x + dy * y >= dx * dx + dy * dy {
    start_is_near(-dx, -dy, x - dx, y - dy, reach, whole - share, whole)
  }
}

proof fn side_is_near(dx: Int, dy: Int, x: Int, y: Int, reach: Int, share: Int, whole: Int) {
  require whole > 0
  require is_no_longer(dx * share - x * whole, dy * share - y * whole, reach * whole)
  claim (dx * y - dy * x) * (dx * y - dy * x) <= reach * reach * (dx * dx + dy * dy)

  spec u = dx * share - x * whole
  spec v = dy * share - y * whole
  spec side = dx * y - dy * x
  spec along = dx * u + dy * v
  spec length = dx * dx + dy * dy

  // By Pythagoras, the way to any point of the line is at least as long as the way straight across.
  prove (u * u + v * v) * length == along * along + side * side * (whole * whole)
  prove (u * u + v * v) * length <= (reach * whole) * (reach * whole) * length
  prove side * side * (whole * whole) <= reach * reach * length * (whole * whole)
}

proof fn start_is_near(dx: Int, dy: Int, x: Int, y: Int, reach: Int, share: Int, whole: Int) {
  require whole > 0 and share >= 0 and dx * x + dy * y <= 0
  require is_no_longer(dx * share - x * whole, dy * share - y * whole, reach * whole)
  claim is_no_longer(x, y, reach)
}

// Whether the points at these shares of the segments' lines are no further apart than at `start`,
// and in the same direction. With a `whole` of zero, the shares are a way for both to slide
// together.
spec fn is_no_further(a: Segment, b: Segment, at: Shares, start: Shares, scale: Int) -> Bool {
  scale >= 0
    and at.whole >= scale * start.whole
    and across(a, b, at) == scale * across(a, b, start)
    and up(a, b, at) == scale * up(a, b, start)
}

// Where the segments' lines cross, or for parallel ones, a direction along both.
spec fn crossing(a: Segment, b: Segment) -> Shares {
  (a_across, a_up) = (a.to.x - a.from.x, a.to.y - a.from.y)
  (b_across, b_up) = (b.to.x - b.from.x, b.to.y - b.from.y)
  (x, y) = (b.from.x - a.from.x, b.from.y - a.from.y)
  whole = a_across * b_up - a_up * b_across
  if whole > 0 {
    return Shares { first: x * b_up - y * b_across, second: x * a_up - y * a_across, whole }
  }

  if whole < 0 {
    return Shares { first: y * b_across - x * b_up, second: y * a_across - x * a_up, whole: -whole }
  }

  if b_across != 0 { return Shares { first: b_across, second: a_across, whole } }
  if b_up != 0 { return Shares { first: b_up, second: a_up, whole } }
  Shares { first: 0, second: 1, whole }
}

proof fn lines_meet(a: Segment, b: Segment) {
  claim across(a, b, crossing(a, b)) == 0 and up(a, b, crossing(a, b)) == 0
  claim crossing(a, b).whole > 0
    or (crossing(a, b).whole == 0 and (crossing(a, b).first != 0 or crossing(a, b).second != 0))
  claim is_between_ends(crossing(a, b)) == (a.separates(b) and b.separates(a))
}

spec fn is_between_ends(at: Shares) -> Bool { 0 < at.first < at.whole and 0 < at.second < at.whole }

// How far the shares are from each of the four ends.
spec fn room(at: Shares, end: Int) -> Int {
  if end == 0 {
    at.first
  } else if end == 1 {
    at.second
  } else if end == 2 {
    at.whole - at.first
  } else {
    at.whole - at.second
  }
}

spec fn blend(one: Shares, weight: Int, other: Shares, other_weight: Int) -> Shares {
  Shares {
    first: one.first * weight + other.first * other_weight,
    second: one.second * weight + other.second * other_weight,
    whole: one.whole * weight + other.whole * other_weight,
  }
}

// Slides two near points towards a goal where they're no further apart, until one reaches an end
// of its segment. The goal is already on the right side of the ends before `end`.
proof fn slide(
  a: Segment,
  b: Segment,
  reach: Reach,
  start: Shares,
  goal: Shares,
  scale: Int,
  end: Int,
) {
  require are_near_at(a, b, reach, start) and is_no_further(a, b, goal, start, scale)
  require 0 <= end <= 4 and every done in 0..end { room(goal, done) >= 0 }
  require not is_between_ends(goal) and (goal.whole != 0 or goal.first != 0 or goal.second != 0)
  claim has_near_end(a, b, reach)
  decreases 4 - end

  if end == 4 {
    prove room(goal, 0) >= 0 and room(goal, 1) >= 0 and room(goal, 2) >= 0 and room(goal, 3) >= 0
    scaled_is_no_longer(across(a, b, start), up(a, b, start), reach, start.whole, scale, goal.whole)
    at_an_end(a, b, reach, goal)
  } else if room(goal, end) >= 0 {
    slide(a, b, reach, start, goal, scale, end + 1)
  } else {
    spec back = -room(goal, end)
    spec ahead = room(start, end)
    spec stop = blend(start, back, goal, ahead)
    blend_is_linear(a, b, start, back, goal, ahead)

    // The goal is past this end, so stop exactly on it.
    prove room(stop, end) == 0
    slide(a, b, reach, start, stop, back + scale * ahead, end + 1)
  }
}

proof fn blend_is_linear(
  a: Segment,
  b: Segment,
  one: Shares,
  weight: Int,
  other: Shares,
  other_weight: Int,
) {
  claim across(a, b, blend(one, weight, other, other_weight))
    == across(a, b, one) * weight + across(a, b, other) * other_weight
  claim up(a, b, blend(one, weight, other, other_weight))
    == up(a, b, one) * weight + up(a, b, other) * other_weight
  claim every end in 0..4 {
    room(blend(one, weight, other, other_weight), end)
      == room(one, end) * weight + room(other, end) * other_weight
  }
}

proof fn scaled_is_no_longer(x: Int, y: Int, reach: Int, whole: Int, scale: Int, new_whole: Int) {
  require is_no_longer(x, y, reach * whole) and 0 <= scale * whole <= new_whole
  claim is_no_longer(scale * x, scale * y, reach * new_whole)

  prove (x * x + y * y) * (scale * scale) <= (reach * whole) * (reach * whole) * (scale * scale)
}

pub spec fn has_near_end(a: Segment, b: Segment, reach: Reach) -> Bool {
  a.is_near(b.from, reach)
    or a.is_near(b.to, reach)
    or b.is_near(a.from, reach)
    or b.is_near(a.to, reach)
}

proof fn at_an_end(a: Segment, b: Segment, reach: Reach, at: Shares) {
  require are_near_at(a, b, reach, at) and not is_between_ends(at)
  claim has_near_end(a, b, reach)

  if at.second == 0 {
    end_is_near(a, b.from, reach, at.first, at.whole)
  } else if at.second == at.whole {
    end_is_near(a, b.to, reach, at.first, at.whole)
  } else if at.first == 0 {
    end_is_near(b, a.from, reach, at.second, at.whole)
  } else {
    end_is_near(b, a.to, reach, at.second, at.whole)
  }
}

// Segments that are near either cross, or are near at an end.
proof fn near_is_found(a: Segment, b: Segment, reach: Reach) {
  require are_near(a, b, reach)
  claim (a.separates(b) and b.separates(a)) or has_near_end(a, b, reach)

  lines_meet(a, b)
  prove every at: Shares {
    if are_near_at(a, b, reach, at) and not is_between_ends(crossing(a, b)) {
      has_near_end(a, b, reach)
    }
  } by {
    slide(a, b, reach, at, crossing(a, b), 0, 0)
  }
}

// Segments that cross, or are near at an end, are near.
proof fn found_is_near(a: Segment, b: Segment, reach: Reach) {
  require (a.separates(b) and b.separates(a)) or has_near_end(a, b, reach)
  claim are_near(a, b, reach)

  if a.is_near(b.from, reach) {
    spec at = closest(a, b.from)
    closest_is_in_reach(a, b.from, reach)
    prove are_near_at(a, b, reach, Shares { first: at.first, second: 0, whole: at.whole })
  } else if a.is_near(b.to, reach) {
    spec at = closest(a, b.to)
    closest_is_in_reach(a, b.to, reach)
    prove are_near_at(a, b, reach, Shares { first: at.first, second: at.whole, whole: at.whole })
  } else if b.is_near(a.from, reach) {
    spec at = closest(b, a.from)
    closest_is_in_reach(b, a.from, reach)
    prove are_near_at(a, b, reach, Shares { first: 0, second: at.first, whole: at.whole })
  } else if b.is_near(a.to, reach) {
    spec at = closest(b, a.to)
    closest_is_in_reach(b, a.to, reach)
    prove are_near_at(a, b, reach, Shares { first: at.whole, second: at.first, whole: at.whole })
  } else {
    lines_meet(a, b)
  }
}

// The share of the segment that's closest to the point.
spec fn closest(segment: Segment, point: Point) -> Shares {
  if segment.progress(point) <= 0 { return Shares { first: 0, second: 0, whole: 1 } }
  if segment.progress(point) >= segment.length_squared() {
    return Shares { first: 1, second: 0, whole: 1 }
  }

  Shares { first: segment.progress(point), second: 0, whole: segment.length_squared() }
}

proof fn closest_is_in_reach(segment: Segment, point: Point, reach: Reach) {
  require segment.is_near(point, reach)
  claim are_near_at(segment, Segment { from: point, to: point }, reach, closest(segment, point))

  if 0 < segment.progress(point) < segment.length_squared() {
    spec at = closest(segment, point)
    spec dx = segment.to.x - segment.from.x
    spec dy = segment.to.y - segment.from.y
    spec x = point.x - segment.from.x
    spec y = point.y - segment.from.y
    foot_is_near(dx, dy, x, y, reach, at)
  }
}

// The foot of the perpendicular from (x, y) to a line from the origin to (dx, dy).
proof fn foot_is_near(dx: Int, dy: Int, x: Int, y: Int, reach: Int, at: Shares) {
  require at.first == dx * x + dy * y and at.whole == dx * dx + dy * dy
  require (dx * y - dy * x) * (dx * y - dy * x) <= reach * reach * at.whole
  claim is_no_longer(dx * at.first - x * at.whole, dy * at.first - y * at.whole, reach * at.whole)

  spec side = dx * y - dy * x
  prove side * side * at.whole <= reach * reach * at.whole * at.whole
}

proof fn part_is_no_longer(x: Int, y: Int, length: Int) {
  require is_no_longer(x, y, length) and length >= 0
  claim -length <= x <= length
}

// Segments that are near are no further apart than that across the panel, or up it.
pub proof fn near_ones_overlap(a: Segment, b: Segment, reach: Reach) {
  require are_near(a, b, reach)
  claim overlap(a.from.x, a.to.x, b.from.x, b.to.x, reach)
    and overlap(a.from.y, a.to.y, b.from.y, b.to.y, reach)

  prove every at: Shares {
    if are_near_at(a, b, reach, at) {
      overlap(a.from.x, a.to.x, b.from.x, b.to.x, reach)
        and overlap(a.from.y, a.to.y, b.from.y, b.to.y, reach)
    }
  } by {
    overlap_on_axis(a.from.x, a.to.x, b.from.x, b.to.x, reach, at, up(a, b, at))
    overlap_on_axis(a.from.y, a.to.y, b.from.y, b.to.y, reach, at, across(a, b, at))
  }
}

pub spec fn overlap(a_from: Int, a_to: Int, b_from: Int, b_to: Int, reach: Int) -> Bool {
  min(a_from, a_to) <= max(b_from, b_to) + reach and min(b_from, b_to) <= max(a_from, a_to) + reach
}

proof fn overlap_on_axis(
  a_from: Int,
  a_to: Int,
  b_from: Int,
  b_to: Int,
  reach: Reach,
  at: Shares,
  aside: Int,
) {
  require at.whole > 0 and 0 <= at.first <= at.whole and 0 <= at.second <= at.whole
  require is_no_longer(
    (a_from - b_from) * at.whole + (a_to - a_from) * at.first - (b_to - b_from) * at.second,
    aside,
    reach * at.whole,
  )
  claim overlap(a_from, a_to, b_from, b_to, reach)

  spec on_a = a_from * at.whole + (a_to - a_from) * at.first
  spec on_b = b_from * at.whole + (b_to - b_from) * at.second
  prove min(b_from, b_to) * at.whole <= on_b <= max(b_from, b_to) * at.whole
  part_is_no_longer(on_a - on_b, aside, reach * at.whole)
}

// The ends decide whether two segments are near, unless they cross.
pub proof fn ends_decide(a: Segment, b: Segment, reach: Reach) {
  claim are_near(a, b, reach) == ((a.separates(b) and b.separates(a)) or has_near_end(a, b, reach))

  if are_near(a, b, reach) { near_is_found(a, b, reach) }
  if (a.separates(b) and b.separates(a)) or has_near_end(a, b, reach) { found_is_near(a, b, reach) }
}

pub proof fn point_is_near(segment: Segment, point: Point, reach: Reach) {
  claim if segment.is_near(point, reach) {
    are_near(segment, Segment { from: point, to: point }, reach)
  }

  if segment.is_near(point, reach) { closest_is_in_reach(segment, point, reach) }
}

proof fn product_is_no_more(a: Int, most_a: Int, b: Int, most_b: Int) {
  require 0 <= a <= most_a and 0 <= b <= most_b
  claim a * b <= most_a * most_b
}

// The triangle inequality, for two ways that are each scaled first.
proof fn sum_is_no_longer(x: Int, y: Int, a: Int, m: Int, u: Int, v: Int, b: Int, n: Int) {
  require is_no_longer(x, y, a) and is_no_longer(u, v, b)
  require a >= 0 and b >= 0 and m >= 0 and n >= 0
  claim is_no_longer(x * m + u * n, y * m + v * n, a * m + b * n)

  spec along = x * u + y * v
  spec side = x * v - y * u

  // By Lagrange's identity, `along` is at most the product of the two lengths.
  prove along * along + side * side == (x * x + y * y) * (u * u + v * v)
  product_is_no_more(x * x + y * y, a * a, u * u + v * v, b * b)
  part_is_no_longer(along, side, a * b)
}

pub spec fn dot(point: Point) -> Segment { Segment { from: point, to: point } }

// `start` and `end` pick the points of the edge that the path's ends are near. The edge's point
// that lies between those as `at` does on the path is no further from that than they are.
proof fn edge_is_near_at(
  edge: Segment,
  path: Segment,
  stray: Int,
  other: Segment,
  reach: Int,
  start: Shares,
  end: Shares,
  at: Shares,
) {
  require stray >= 0 and reach >= 0 and are_near_at(path, other, reach, at)
  require are_near_at(edge, dot(path.from), stray, start)
  require are_near_at(edge, dot(path.to), stray, end)
  claim are_near(other, edge, reach + stray)

  spec start_weight = end.whole * (at.whole - at.first)
  spec end_weight = start.whole * at.first
  spec scale = start.whole * end.whole
  spec between = Shares {
    first: at.second * scale,
    second: start.first * start_weight + end.first * end_weight,
    whole: at.whole * scale,
  }

  (x1, y1) = (across(edge, dot(path.from), start), up(edge, dot(path.from), start))
  (x2, y2) = (across(edge, dot(path.to), end), up(edge, dot(path.to), end))
  sum_is_no_longer(x1, y1, stray * start.whole, start_weight, x2, y2, stray * end.whole, end_weight)

  (x, y) = (x1 * start_weight + x2 * end_weight, y1 * start_weight + y2 * end_weight)
  (u, v) = (across(path, other, at), up(path, other, at))
  sum_is_no_longer(x, y, stray * between.whole, 1, u, v, reach * at.whole, scale)
  prove across(other, edge, between) == -(x + u * scale)
  prove up(other, edge, between) == -(y + v * scale)
  prove 0 <= between.second <= between.whole
  prove are_near_at(other, edge, reach + stray, between)
}

// What's near a path is nearly as near the edge that the path keeps to.
pub proof fn edge_is_near(edge: Segment, path: Segment, stray: Int, other: Segment, reach: Int) {
  require stray >= 0 and reach >= 0 and are_near(path, other, reach)
  require are_near(edge, dot(path.from), stray) and are_near(edge, dot(path.to), stray)
  claim are_near(other, edge, reach + stray)

  prove every start: Shares, end: Shares, at: Shares {
    if are_near_at(edge, dot(path.from), stray, start)
        and are_near_at(edge, dot(path.to), stray, end)
        and are_near_at(path, other, reach, at) {
      are_near(other, edge, reach + stray)
    }
  } by {
    edge_is_near_at(edge, path, stray, other, reach, start, end, at)
  }
}

pub proof fn is_mutual(a: Segment, b: Segment, reach: Reach) {
  claim are_near(a, b, reach) == are_near(b, a, reach)

  ends_decide(a, b, reach)
  ends_decide(b, a, reach)
}

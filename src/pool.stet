// Points that come and go, and a search for the nearest of those that are in. A `bounds.Tree` is
// fixed once it's built, so a search of that would keep meeting the points that are out.
import ./bounds { Bounds }
import ./geometry { Point }

// Some of the points that are in the pool, and the least of their ids.
data Group { bounds: Bounds, least_id: Size }

// A squared distance and an id. Of two points, the one with the lower rank goes first.
type Rank = (Int, Size)

// A point's id is its position in `points`. `groups` is a binary tree, whose root is at 1, and in
// which the children of n are at 2n and 2n + 1. Its second half has a leaf for each point, which
// `leaves` finds. A node is none if no point below it is in the pool.
pub type Pool { pub readonly points: List<Point>, leaves: List<Size>, groups: List<Group?> }
  claim @leaves.size == @points.size and @groups.size == 2 * @points.size
  claim every leaf in @leaves { @points.size <= leaf < @groups.size }
  claim every later in 0..@leaves.size {
    every earlier in 0..later { @leaves[earlier] != @leaves[later] }
  }
  claim every leaf in @points.size..@groups.size {
    if @groups[leaf] is some(group) {
      group.least_id < @points.size
        and @leaves[group.least_id] == leaf
        and group.bounds == Bounds.at(@points[group.least_id])
    }
  }
  claim every node in 1..@points.size { joins_children(@groups, node) }

pub spec fn Pool.has(self, id: Int) -> Bool {
  0 <= id < @points.size and @groups[@leaves[id]] is not none
}

pub spec fn distance_squared(from: Point, to: Point) -> Int {
  (from.x - to.x) * (from.x - to.x) + (from.y - to.y) * (from.y - to.y)
}

// Whether one point is nearer than another, or is as near and no later in the list.
pub spec fn goes_first(points: [Point], from: Point, one: Size, other: Size) -> Bool {
  require one < points.size and other < points.size

  (distance_squared(from, points[one]), one) <= (distance_squared(from, points[other]), other)
}

spec fn joins_children(groups: [Group?], node: Int) -> Bool {
  require 1 <= node and 2 * node + 1 < groups.size

  groups[node] == joined(groups[2 * node], groups[2 * node + 1])
}

// A node counts as below itself.
spec fn is_below(lower: Int, node: Int) -> Bool {
  lower == node or (lower > max(node, 1) and is_below(lower / 2, node))
}

// Interleaves the bits of x and y. Points that are close in this order tend to be close on the
// board, which keeps the groups small. Only the speed depends on it.
fn z_order(point: Point) -> Int {
  var key = 0
  for bit in reverse 0..24 {
    key = 4 * key + 2 * ((point.y >> bit) & 1) + ((point.x >> bit) & 1)
  }

  key
}

// None of the points is in the pool at first.
pub fn Pool.new(points: [Point]) -> Pool {
  claim result.points == points and every id in 0..points.size { not result.has(id) }

  keys = points.map(point => z_order(point))
  ids = List.filled_by(points.size, id => id).sorted_by(id => keys[id])
  var leaves: List<Size> = List.filled(points.size, 0)
  for at, id in ids {
    invariant every done in 0..at { leaves[ids[done]] == points.size + done }

    leaves[id] = points.size + at
  }

  Pool { points, leaves, groups: List.filled(2 * points.size, none) }
}

fn joined(left: Group?, right: Group?) -> Group? {
  one = left else return right
  other = right else return left
  Group { bounds: one.bounds.joined(other.bounds), least_id: min(one.least_id, other.least_id) }
}

fn set_leaf(edit groups: List<Group?>, leaf: Size, group: Group?) {
  proved require groups.size % 2 == 0 and groups.size / 2 <= leaf < groups.size
  proved require every node in 1..groups.size / 2 { joins_children(groups, node) }
  claim groups.size == (old groups).size
  claim every node in 1..groups.size / 2 { joins_children(groups, node) }
  claim every at in groups.size / 2..groups.size {
    groups[at] == if at == leaf { group } else { (old groups)[at] }
  }

  groups[leaf] = group
  var node = leaf / 2
  while node > 0 {
    invariant every other in 1..groups.size / 2 { other == node or joins_children(groups, other) }

    groups[node] = joined(groups[2 * node], groups[2 * node + 1])
    node /= 2
  }
}

pub fn Pool.add(edit self, id: Size) {
  claim @points == old @points
  claim every other in 0..@points.size { @has(other) == (other == id or (old self).has(other)) }

  set_leaf(edit @groups, @leaves[id], Group { bounds: Bounds.at(@points[id]), least_id: id })
}

pub fn Pool.remove(edit self, id: Size) {
  claim @points == old @points
  claim every other in 0..@points.size { @has(other) == (other != id and (old self).has(other)) }

  set_leaf(edit @groups, @leaves[id], none)
}

// No point of the group ranks lower than this, and a group of one ranks as its point does.
fn Group.rank(self, from: Point) -> Rank {
  claim result.1 == @least_id
  claim every point: Point {
    if @bounds.meets(Bounds.at(point)) { result.0 <= distance_squared(from, point) }
  }

  claim every point: Point {
    if @bounds == Bounds.at(point) { result.0 == distance_squared(from, point) }
  }

  across = from.x - from.x.clamp(@bounds.left, @bounds.right)
  up = from.y - from.y.clamp(@bounds.bottom, @bounds.top)
  (across * across + up * up, @least_id)
}

// A node's group takes in each point that's below it, however far up the tree it is.
proof fn groups_hold(pool: Pool, id: Size, lower: Int, node: Int) {
  require id < pool.points.size
    and 1 <= lower < pool.groups.size
    and 1 <= node
    and is_below(lower, node)
  require holds(pool.groups[lower], pool.points[id], id)
  claim node < pool.groups.size and holds(pool.groups[node], pool.points[id], id)

  if lower != node { groups_hold(pool, id, lower / 2, node) }
}

spec fn holds(node: Group?, point: Point, id: Size) -> Bool {
  node is some(group) and group.least_id <= id and group.bounds.meets(Bounds.at(point))
}

proof fn tree_branches(lower: Int, node: Int) {
  require lower >= 1 and node >= 1
  claim is_below(lower, 1)
  claim if is_below(lower, node) {
    lower == node
      or (lower >= 2 * node and (is_below(lower, 2 * node) or is_below(lower, 2 * node + 1)))
  }

  if lower > 1 { tree_branches(lower / 2, node) }
}

// Returns the lowest rank among `best` and the points below the node.
fn Pool.search(self, node: Size, from: Point, best: Rank?) -> Rank? {
  proved require 1 <= node < @groups.size
  claim result == best
    or (result is some((distance, id))
      and @has(id)
      and distance == distance_squared(from, @points[id]))
  claim if best is some(before) { result is some(after) and after <= before }
  claim every id in 0..@points.size {
    if @has(id) and is_below(@leaves[id], node) {
      result is some(found) and found <= (distance_squared(from, @points[id]), id)
    }
  }

  prove every id in 0..@points.size {
    if @has(id) and is_below(@leaves[id], node) {
      holds(@groups[node], @points[id], id)
        and (@leaves[id] == node
          or (node < @points.size
            and (is_below(@leaves[id], 2 * node) or is_below(@leaves[id], 2 * node + 1))))
    }
  } by {
    groups_hold(self, id, @leaves[id], node)
    tree_branches(@leaves[id], node)
  }

  group = @groups[node] else return best
  rank = group.rank(from)
  if best is some(found) and found <= rank { return best }
  if node >= @points.size { return rank }

  // What's found in the nearer child usually rules out the other.
  is_right_nearer = @groups[2 * node] is some(left)
    and @groups[2 * node + 1] is some(right)
    and right.rank(from) < left.rank(from)

  (first, second) = if is_right_nearer {
    (2 * node + 1, 2 * node)
  } else {
    (2 * node, 2 * node + 1)
  }

  @search(second, from, @search(first, from, best))
}

// Returns the id of the nearest point that's in the pool, or the least of several that are as near.
pub fn Pool.nearest(self, from: Point) -> Size? {
  claim if result is some(id) { @has(id) }
  claim every other in 0..@points.size {
    if @has(other) { result is some(id) and goes_first(@points, from, id, other) }
  }

  prove every id in 0..@points.size { is_below(@leaves[id], 1) } by {
    tree_branches(@leaves[id], 1)
  }

  if @points.is_empty() { return none }
  (try @search(1, from, none)).1
}

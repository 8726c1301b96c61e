// Points that come and go, and a search for the nearest of those that are in. A `bounds.Tree` is
// fixed once it's built, so a search of that would keep meeting the points that are out.
import ./bounds { Bounds }
import ./geometry { Point }

// Some of the points that are in the pool, and the least of their ids.
data Group { bounds: Bounds, least_id: Size }

// A squared distance and an id. Of two points, the one with the lower rank goes first.
type Rank = (Int, Size)

// A point's id is its position in `points`. `groups` is a binary tree, whose root is at 1, and in
// which the children of n are at 2n and 2n + 1. Its second half has a leaf for each point, which
// `leaves` finds. A node is none if no point below it is in the pool.
pub type Pool { pub readonly points: List<Point>, leaves: List<Size>, groups: List<Group?> }

// Interleaves the bits of x and y. Points that are close in this order tend to be close on the
// board, which keeps the groups small. Only the speed depends on it.
fn z_order(point: Point) -> Int {
  var key = 0
  for bit in reverse 0..24 {
    key = 4 * key + 2 * ((point.y >> bit) & 1) + ((point.x >> bit) & 1)
  }

  key
}

// None of the points is in the pool at first.
pub fn Pool.new(points: [Point]) -> Pool {
  keys = points.map(point => z_order(point))
  ids = List.filled_by(points.size, id => id).sorted_by(id => keys[id])
  var leaves: List<Size> = List.filled(points.size, 0)
  for at, id in ids { leaves[id] = points.size + at }
  Pool { points, leaves, groups: List.filled(2 * points.size, none) }
}

fn joined(left: Group?, right: Group?) -> Group? {
  one = left else return right
  other = right else return left
  Group { bounds: one.bounds.joined(other.bounds), least_id: min(one.least_id, other.least_id) }
}

fn set_leaf(edit groups: List<Group?>, leaf: Size, group: Group?) {
  groups[leaf] = group
  var node = leaf / 2
  while node > 0 {
    groups[node] = joined(groups[2 * node], groups[2 * node + 1])
    node /= 2
  }
}

pub fn Pool.add(edit self, id: Size) {
  set_leaf(edit @groups, @leaves[id], Group { bounds: Bounds.at(@points[id]), least_id: id })
}

pub fn Pool.remove(edit self, id: Size) { set_leaf(edit @groups, @leaves[id], none) }

// No point of the group ranks lower than this, and a group of one ranks as its point does.
fn Group.rank(self, from: Point) -> Rank {
  across = from.x - from.x.clamp(@bounds.left, @bounds.right)
  up = from.y - from.y.clamp(@bounds.bottom, @bounds.top)
  (across * across + up * up, @least_id)
}

// Returns the lowest rank among `best` and the points below the node.
fn Pool.search(self, node: Size, from: Point, best: Rank?) -> Rank? {
  group = @groups[node] else return best
  rank = group.rank(from)
  if best is some(found) and found <= rank { return best }
  if node >= @points.size { return rank }

  // What's found in the nearer child usually rules out the other.
  is_right_nearer = @groups[2 * node] is some(left)
    and @groups[2 * node + 1] is some(right)
    and right.rank(from) < left.rank(from)

  (first, second) = if is_right_nearer {
    (2 * node + 1, 2 * node)
  } else {
    (2 * node, 2 * node + 1)
  }

  @search(second, from, @search(first, from, best))
}

// Returns the id of the nearest point that's in the pool, or the least of several that are as near.
pub fn Pool.nearest(self, from: Point) -> Size? {
  if @points.is_empty() { return none }
  (try @search(1, from, none)).1
}

// Upright rectangles, and a tree that finds those in an area without looking at all the others.
import ./design { Shape }
import ./geometry { Point }

// It includes its sides.
pub data Bounds { left: Int, bottom: Int, right: Int, top: Int }

pub fn Bounds.at(point: Point) -> Bounds {
  Bounds { left: point.x, bottom: point.y, right: point.x, top: point.y }
}

pub fn Bounds.around(points: [Point]) -> Bounds {
  require points.size > 0
  claim every point in points {
    result.left <= point.x <= result.right and result.bottom <= point.y <= result.top
  }

  claim (any point in points { point.x == result.left })
    and any point in points { point.x == result.right }
  claim (any point in points { point.y == result.bottom })
    and any point in points { point.y == result.top }

  var bounds = Bounds.at(points[0])
  for point in points { bounds = bounds.joined(Bounds.at(point)) }
  bounds
}

pub fn Bounds.joined(self, other: Bounds) -> Bounds {
  Bounds {
    left: min(@left, other.left),
    bottom: min(@bottom, other.bottom),
    right: max(@right, other.right),
    top: max(@top, other.top),
  }
}

pub fn Bounds.grown(self, margin: Int) -> Bounds {
  Bounds {
    left: @left - margin,
    bottom: @bottom - margin,
    right: @right + margin,
    top: @top + margin,
  }
}

pub fn Bounds.meets(self, other: Bounds) -> Bool {
  @left <= other.right and other.left <= @right and @bottom <= other.top and other.bottom <= @top
}

spec fn covers(outer: Bounds, inner: Bounds) -> Bool {
  outer.left <= inner.left
    and inner.right <= outer.right
    and outer.bottom <= inner.bottom
    and inner.top <= outer.top
}

pub spec fn are_within(one: Bounds, other: Bounds, margin: Int) -> Bool {
  one.left - margin <= other.right
    and other.left <= one.right + margin
    and one.bottom - margin <= other.top
    and other.bottom <= one.top + margin
}

const leaf_size = 8

data Entry { id: Size, bounds: Bounds }

// A leaf has only entries, and a branch only children.
type Node { bounds: Bounds, entries: List<Entry>, children: List<Node> }

spec fn holds(node: Node, entry: Entry) -> Bool {
  node.entries.has(entry)
    or any child in node.children { covers(child.bounds, entry.bounds) and holds(child, entry) }
}

// Splits the entries in half across their longer side, so the tree's depth is logarithmic.
fn build(entries: [Entry]) -> Node {
  claim every entry in entries { covers(result.bounds, entry.bounds) and holds(result, entry) }

  var bounds = Bounds {
    left: Int.max_value(),
    bottom: Int.max_value(),
    right: Int.min_value(),
    top: Int.min_value(),
  }

  for entry in entries { bounds = bounds.joined(entry.bounds) }
  if entries.size <= leaf_size { return Node { bounds, entries, children: [] } }

  is_wide = bounds.right - bounds.left > bounds.top - bounds.bottom
  var sorted = copy entries
  sorted.sort_by_int(entry => {
    if is_wide {
      entry.bounds.left + entry.bounds.right
    } else {
      entry.bounds.bottom + entry.bounds.top
    }
  })

  half = sorted.size / 2
  Node { bounds, entries: [], children: [build(sorted[..half]), build(sorted[half..])] }
}

fn Node.search(self, area: Bounds, edit found: List<Size>) {
  claim every id in old found { found.has(id) }
  claim every entry: Entry {
    if holds(self, entry) and entry.bounds.meets(area) { found.has(entry.id) }
  }

  for entry in @entries {
    if entry.bounds.meets(area) { found.push(entry.id) }
  }

  for child in @children {
    if child.bounds.meets(area) { child.search(area, edit found) }
  }
}

spec fn has_near(node: Node, bounds: Bounds, margin: Int) -> Bool {
  any entry: Entry {
    holds(node, entry) and are_within(bounds, entry.bounds, margin)
  }
}

fn Node.comes_near(self, area: Bounds, margin: Int) -> Bool {
  claim every part: Bounds {
    if covers(area, part) and has_near(self, part, margin) { result }
  }

  grown = area.grown(margin)
  @entries.any(entry => entry.bounds.meets(grown))
    or @children.any(child => child.bounds.meets(grown) and child.comes_near(area, margin))
}

fn Node.search_near(self, other: Node, margin: Int, edit found: List<Size>) {
  claim every id in old found { found.has(id) }
  claim every entry: Entry {
    if holds(self, entry) and has_near(other, entry.bounds, margin) { found.has(entry.id) }
  }

  for entry in @entries {
    if other.comes_near(entry.bounds, margin) { found.push(entry.id) }
  }

  for child in @children {
    if other.comes_near(child.bounds, margin) { child.search_near(other, margin, edit found) }
  }
}

pub type Tree { pub readonly items: List<Bounds>, root: Node }
  claim every id, bounds in @items { holds(@root, Entry { id, bounds }) }

pub fn Tree.new(items: [Bounds]) -> Tree {
  claim result.items == items

  entries = List.filled_by(items.size, id => Entry { id, bounds: items[id] })
  Tree { items, root: build(entries) }
}

// Its items are the shapes' bounds, at the shapes' own positions.
pub spec fn Tree.is_around(self, shapes: [Shape]) -> Bool {
  @items == shapes.map(shape => Bounds.around(shape.corners))
}

pub fn Tree.around(shapes: [Shape]) -> Tree {
  claim result.is_around(shapes)

  Tree(shapes.map(shape => Bounds.around(shape.corners)))
}

// Returns the positions of the items that meet the area, in no particular order.
pub fn Tree.search(self, area: Bounds) -> List<Size> {
  // No item is missed.
  claim every id, bounds in @items {
    if bounds.meets(area) { result.has(id) }
  }

  var found = List<Size>()
  @root.search(area, edit found)
  found
}

// Returns the positions of the items that are within a margin of any in the other tree, in order.
pub fn Tree.search_near(self, other: Tree, margin: Int) -> List<Size> {
  // No item is missed.
  claim every id, bounds in @items {
    if any near in other.items { are_within(bounds, near, margin) } { result.has(id) }
  }

  var found = List<Size>()
  @root.search_near(other.root, margin, edit found)
  found.sorted()
}

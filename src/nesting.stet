// Finds which shapes enclose others, and orders them from the inside out. A piercing takes its turn
// as an outline does.
import ./bounds { Bounds, Tree }
import ./design { Panel, Shape }
import ./geometry
import ./inside
import ./layout { Layout }
import ./pool
import ./tour

pub spec fn encloses(outer: Shape, inner: Shape) -> Bool {
  every corner in inner.corners { inside.is_inside(outer.corners, corner) }
}

// For shapes that don't touch, this says as much as `encloses` does.
spec fn has_first_corner(outer: Shape, inner: Shape) -> Bool {
  inside.is_inside(outer.corners, inner.corners[0])
    or inside.is_on_border(outer.corners, inner.corners[0])
}

// A shape that's nearer, or as near and drawn earlier, is only passed over if it has to wait for
// another that's still uncut.
spec fn goes_to_nearest(shapes: [Shape], order: [Size]) -> Bool {
  require every id in order { id < shapes.size }

  starts = shapes.map(shape => shape.corners[0])
  every later in 0..order.size {
    every turn in 0..later {
      pool.goes_first(starts, tour.place_after(starts, order[..turn]), order[turn], order[later])
        or any between in turn..later {
          has_first_corner(shapes[order[later]], shapes[order[between]])
        }
    }
  }
}

pub spec fn has_empty_piercings(shapes: [Shape]) -> Bool {
  every inner in 0..shapes.size {
    every outer in 0..shapes.size {
      not (shapes[outer].is_piercing and encloses(shapes[outer], shapes[inner]))
    }
  }
}

proof fn bounds_are_nested(outer: Shape, inner: Shape) {
  require encloses(outer, inner)
  claim is_within(Bounds.around(inner.corners), Bounds.around(outer.corners))

  spec around = Bounds.around(outer.corners)
  prove every corner in inner.corners {
    around.left < corner.x < around.right and around.bottom < corner.y < around.top
  } by {
    inside.lies_between_corners(outer.corners, corner)
  }
}

fn is_within(inner: Bounds, outer: Bounds) -> Bool {
  outer.left < inner.left <= inner.right < outer.right
    and outer.bottom < inner.bottom <= inner.top < outer.top
}

// Returns the positions of the shapes whose bounds are around this one's.
fn may_enclose(shapes: [Shape], tree: Tree, inner: Size) -> List<Size> {
  proved require inner < shapes.size and tree.is_around(shapes)
  claim every outer in result {
    outer < shapes.size and tree.items[outer].left < tree.items[inner].left
  }

  claim every outer in 0..shapes.size {
    if encloses(shapes[outer], shapes[inner]) { result.has(outer) }
  }

  prove every outer in 0..shapes.size {
    if encloses(shapes[outer], shapes[inner]) { is_within(tree.items[inner], tree.items[outer]) }
  } by {
    bounds_are_nested(shapes[outer], shapes[inner])
  }

  tree.search(tree.items[inner]).filter(outer => is_within(tree.items[inner], tree.items[outer]))
}

// For shapes that may still cross, where one point doesn't tell.
fn has_every_corner(outer: Shape, inner: Shape) -> Bool {
  claim if encloses(outer, inner) { result }

  inner.corners.all(corner => geometry.surrounds(outer.corners, corner))
}

// Returns the positions of each shape that's inside a piercing, and of that piercing.
pub fn inside_piercings(layout: Layout) -> List<(Size, Size)> {
  claim if result.is_empty() { has_empty_piercings(layout.panel.shapes) }

  shapes = layout.panel.shapes
  var found = List<(Size, Size)>()
  if not shapes.any(shape => shape.is_piercing) { return found }
  for inner in 0..shapes.size {
    invariant if found.is_empty() {
      every done in 0..inner {
        every outer in 0..shapes.size {
          not (shapes[outer].is_piercing and encloses(shapes[outer], shapes[done]))
        }
      }
    }

    piercings = may_enclose(shapes, layout.bounds, inner)
      .filter(outer => shapes[outer].is_piercing and has_every_corner(shapes[outer], shapes[inner]))

    found.append(piercings.sorted().map(outer => (inner, outer)))
  }

  found
}

// Returns the positions of the shapes around this one.
fn enclosers(shapes: [Shape], tree: Tree, inner: Size) -> List<Size> {
  proved require inner < shapes.size and tree.is_around(shapes)
  claim every outer in result {
    outer < shapes.size and tree.items[outer].left < tree.items[inner].left
  }

  claim every outer in result { has_first_corner(shapes[outer], shapes[inner]) }
  claim every outer in 0..shapes.size {
    if encloses(shapes[outer], shapes[inner]) { result.has(outer) }
  }

  // Shapes that don't touch are nested or apart, so one point of the inner one tells which.
  may_enclose(shapes, tree, inner)
    .filter(outer => geometry.surrounds(shapes[outer].corners, shapes[inner].corners[0]))
}

// For each shape, `outers` has the positions of those around it.
type Nesting { shapes: [Shape], tree: Tree, outers: List<List<Size>> }
  claim @tree.is_around(@shapes) and @outers.size == @shapes.size
  claim every inner in 0..@shapes.size {
    every outer in @outers[inner] {
      outer < @shapes.size
        and @tree.items[outer].left < @tree.items[inner].left
        and has_first_corner(@shapes[outer], @shapes[inner])
    }
  }
  claim every inner in 0..@shapes.size {
    every outer in 0..@shapes.size {
      if encloses(@shapes[outer], @shapes[inner]) { @outers[inner].has(outer) }
    }
  }

fn Nesting.new(shapes: [Shape]) -> Nesting {
  claim result.shapes == shapes

  tree = Tree.around(shapes)
  outers = List.filled_by(shapes.size, inner => enclosers(shapes, tree, inner))
  Nesting { shapes, tree, outers }
}

// Returns a depth that's greater than that of each of the outer shapes.
fn depth_inside(outers: [Size], depths: [Int]) -> Int {
  claim every outer in outers { result > depths[outer] }

  var depth = 0
  for outer in outers { depth = max(depth, depths[outer] + 1) }
  depth
}

// A shape reaches further left than anything inside it, so going from left to right finds its
// depth before theirs.
fn depths_from(outers: [List<Size>], bounds: [Bounds]) -> List<Int> {
  proved require outers.size == bounds.size
  proved require every inner in 0..outers.size {
    every outer in outers[inner] {
      outer < bounds.size and bounds[outer].left < bounds[inner].left
    }
  }

  claim result.size == outers.size
  claim every inner in 0..outers.size {
    every outer in outers[inner] { result[inner] > result[outer] }
  }

  from_left = positions(outers.size).sorted_by(id => bounds[id].left)
  var found = List.filled(outers.size, 0)
  for at, inner in from_left {
    invariant every done in 0..at {
      every outer in outers[from_left[done]] { found[from_left[done]] > found[outer] }
    }

    found[inner] = depth_inside(outers[inner], found)
  }

  found
}

// Returns how many shapes each one is inside.
fn Nesting.depths(self) -> List<Int> {
  claim result.size == @shapes.size
  claim every inner in 0..@shapes.size {
    every outer in 0..@shapes.size {
      if encloses(@shapes[outer], @shapes[inner]) { result[inner] > result[outer] }
    }
  }

  depths_from(@outers, @tree.items)
}

fn positions(count: Size) -> List<Size> { List.filled_by(count, id => id) }

fn Nesting.deepest_first(self) -> List<Size> {
  depth = @depths()
  positions(@shapes.size).sorted_by(id => -depth[id])
}

// A shape that's never ready would have an uncut one inside it, and so on without end, though each
// is further to the right than the last.
proof fn gets_its_turn(outers: [List<Size>], bounds: [Bounds], order: [Size], id: Size) {
  require outers.size == bounds.size and id < outers.size
  require every around in bounds { around.left <= geometry.max_position }
  require every inner in 0..outers.size {
    every outer in outers[inner] {
      outer < bounds.size and bounds[outer].left < bounds[inner].left
    }
  }

  require every other in 0..outers.size { not tour.is_ready(outers, order, other) }
  decreases geometry.max_position - bounds[id].left
  claim order.has(id)

  prove every inner in 0..outers.size {
    if outers[inner].has(id) { order.has(inner) }
  } by {
    gets_its_turn(outers, bounds, order, inner)
  }
}

fn Nesting.nearest_first(self) -> List<Size> {
  claim result.size == @shapes.size and every id in result { id < @shapes.size }
  claim every id in 0..@shapes.size { result.has(id) }
  claim every later in 0..result.size {
    every earlier in 0..later {
      not encloses(@shapes[result[earlier]], @shapes[result[later]])
    }
  }

  claim goes_to_nearest(@shapes, result)

  order = tour.nearest_first(@shapes.map(shape => shape.corners[0]), @outers)
  prove every id in 0..@shapes.size { order.has(id) } by {
    gets_its_turn(@outers, @tree.items, order, id)
  }

  prove every later in 0..order.size {
    every earlier in 0..later { order[earlier] != order[later] }
  }

  proof pigeonhole_in_range(order, id => id, 0, @shapes.size)
  proof pigeonhole(range_list(0, @shapes.size), id => id, order.map(id => Int(id)))
  order
}

// Returns the positions of a panel's shapes, in the order to cut them.
pub fn cut_order(panel: Panel) -> List<Size> {
  // Every shape is cut, and just once.
  claim result.size == panel.shapes.size and every id in result { id < panel.shapes.size }
  claim every id in 0..panel.shapes.size { result.has(id) }

  // Nothing is cut after a shape that surrounds it.
  claim every later in 0..result.size {
    every earlier in 0..later {
      not encloses(panel.shapes[result[earlier]], panel.shapes[result[later]])
    }
  }

  claim if panel.settings.order == :nearest { goes_to_nearest(panel.shapes, result) }

  nesting = Nesting(panel.shapes)
  match panel.settings.order {
    :drawn => nesting.deepest_first()
    :nearest => nesting.nearest_first()
  }
}

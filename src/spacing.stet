// Finds cuts that would run into each other. They have no inside and outside to order them by, and
// could free wood that no bridge holds. It also finds those that leave too little wood between
// them.
part spacing_proofs

import ./bounds { Bounds, Tree }
import ./design { Panel }
import ./distance
import ./edges { Edge, Edges, edge_of }
import ./geometry { Point, Reach, Segment }
import ./legacy { Track }
import ./necks { Pinch }
import ./rules
import ./separation { Separation }

// Outlines and piercings are given by their positions in the panel.
pub type Clash =
  | too_close(first: Size, second: Size, along: Segment)
  | touches_itself(shape: Size, along: Segment)
  | neck(shape: Size, at: Point)
  | thin_strip(first: Size, second: Size, along: Segment)
  | thin_neck(shape: Size, at: Point)

fn are_neighbours(earlier: Edge, later: Edge, corner_count: Size) -> Bool {
  later.corner - earlier.corner == 1 or later.corner - earlier.corner == corner_count - 1
}

spec fn keeps_from(border: Edges, segment: Segment, reach: Int) -> Bool {
  every edge in border.all { not distance.are_near(edge.segment, segment, reach) }
}

fn has_edge_within(border: Edges, segment: Segment, apart: Separation) -> Bool {
  claim result or keeps_from(border, segment, apart.steps)

  border.near(segment, apart.rounded_up()).any(edge => apart.spans(edge.segment, segment))
}

// Returns the first edge of one shape that's no further than `apart` from the other shape.
fn first_within(one: Edges, other: Edges, apart: Separation) -> Segment? {
  claim if result is none {
    every edge in one.all { keeps_from(other, edge.segment, apart.steps) }
  }

  one.facing(other, apart.rounded_up())
    .first_where(edge => has_edge_within(other, edge.segment, apart))?.segment
}

// Each shape has its own edges.
spec fn are_borders_of(borders: [Edges], panel: Panel) -> Bool {
  borders.size == panel.shapes.size
    and every id, shape in panel.shapes { edges.has_edges_of(borders[id].all, [shape]) }
}

// Looks for a place that would be left with no wood, by a search that's given how much wood to ask
// for. It's tried as the shapes are drawn, and then with what the cuts may take by straying. The
// second doesn't cover the first, since a wider cut clears chips that a narrower one frees.
fn place_with_no_wood<T>(search: fn(Reach) -> T?) -> T? { search(0) else search(design.straying) }

fn clash_between(panel: Panel, borders: [Edges], first: Size, second: Size) -> Clash? {
  proved require first < second < panel.shapes.size and are_borders_of(borders, panel)
  claim if result is none { rules.are_drawn_apart(panel, first, second) }

  (one, other) = (borders[first], borders[second])
  prove every a in 0..panel.shapes[first].corners.size {
    one.all.has(Edge { ..edge_of(panel.shapes, first, a), shape: 0 })
  } by {
    prove one.all.has(edge_of([panel.shapes[first]], 0, a))
  }

  prove every b in 0..panel.shapes[second].corners.size {
    other.all.has(Edge { ..edge_of(panel.shapes, second, b), shape: 0 })
  } by {
    prove other.all.has(edge_of([panel.shapes[second]], 0, b))
  }

  safe = separation.leaving(panel, first, second, panel.settings.safe_wood())
  thin = try first_within(one, other, safe)

  bare = place_with_no_wood(
    wood => first_within(one, other, separation.leaving(panel, first, second, wood))
  )
  if bare is some(along) { return :too_close(first, second, along) }

  :thin_strip(first, second, thin)
}

// Returns the first edge that touches a later one, other than its neighbours.
fn first_touch(border: Edges) -> Segment? {
  border.all.first_where(edge => {
    border.near(edge.segment, 0)
      .any(other => other.corner > edge.corner and not are_neighbours(edge, other, border.all.size))
  })?.segment
}

pub spec fn has_found_no_neck() -> Bool {
  every necks.find returned neck { neck is none }
}

// Returns the corner of a neck that has no more than this much wood. `border` has the shape's own
// edges, and `cuts` those of all the shapes.
fn neck_of(panel: Panel, cuts: Edges, id: Size, border: Edges, wood: Reach) -> Point? {
  claim if result is none { has_found_no_neck() }

  shape = panel.shapes[id]
  width = separation.leaving(panel, id, id, wood).steps
  var pinches = List<Pinch>()
  for edge in border.all {
    corner = Segment { from: edge.segment.from, to: edge.segment.from }
    for pinch in necks.pinches_at(shape.corners, edge, border.near(edge.segment, width), width) {
      // A shape that's in a pinch, and leaves too little wood there, is reported in its place.
      is_filled = cuts.near(corner, pinch.reach()).any(other => {
        other.shape != id
          and pinch.is_entered_by(other.segment)
          and separation.leaving(panel, id, other.shape, wood).spans(other.segment, edge.segment)
      })

      if not is_filled { pinches.push(pinch) }
    }
  }

  necks.find(shape, pinches, border, width)
}

fn clash_within(panel: Panel, cuts: Edges, id: Size, border: Edges) -> Clash? {
  claim if result is none { has_found_no_neck() }

  if first_touch(border) is some(along) { return :touches_itself(id, along) }

  // The cutter doesn't reach a piercing's stalks, so they can only be thin.
  if not panel.shapes[id].is_piercing
      and place_with_no_wood(wood => neck_of(panel, cuts, id, border, wood)) is some(corner) {
    return :neck(id, corner)
  }

  :thin_neck(id, try neck_of(panel, cuts, id, border, panel.settings.safe_wood()))
}

// Returns a shape's clashes with the later ones, in order. The tree holds the shapes' bounds.
fn clashes_after(panel: Panel, borders: [Edges], tree: Tree, first: Size) -> List<Clash> {
  proved require first < panel.shapes.size and are_borders_of(borders, panel)
  proved require tree.is_around(panel.shapes)
  claim if result.is_empty() {
    every second in first + 1..panel.shapes.size { rules.are_drawn_apart(panel, first, second) }
  }

  area = tree.items[first].grown(panel.settings.safe_distance())
  prove every second in first + 1..panel.shapes.size {
    if not tree.items[second].meets(area) { rules.are_drawn_apart(panel, first, second) }
  } by {
    far_ones_are_apart(panel, first, second)
  }

  later = tree.search(area).filter(second => first < second < panel.shapes.size).sorted()
  prove every second in first + 1..panel.shapes.size {
    later.has(second) or rules.are_drawn_apart(panel, first, second)
  }

  var found = List<Clash>()
  for at, second in later {
    invariant if found.is_empty() {
      every done in 0..at { rules.are_drawn_apart(panel, first, later[done]) }
    }

    if clash_between(panel, borders, first, second) is some(clash) { found.push(clash) }
  }

  found
}

// Returns at most one clash for each shape or pair of them. `cuts` has the shapes' edges.
//
// Shapes are compared a pair at a time. With a large setting, each edge is near a great many
// others, and listing all of those would take minutes.
pub fn clashes(panel: Panel, cuts: Edges) -> List<Clash> {
  claim if result.is_empty() { rules.is_drawn_apart(panel) }
  claim if result.is_empty() { has_found_no_neck() }

  borders = panel.shapes.map(shape => Edges([shape]))
  tree = Tree.around(panel.shapes)
  var found = List<Clash>()
  for id, border in borders {
    invariant if found.is_empty() {
      every first in 0..id {
        every second in first + 1..panel.shapes.size { rules.are_drawn_apart(panel, first, second) }
      }
    }

    if clash_within(panel, cuts, id, border) is some(clash) { found.push(clash) }
    found.append(clashes_after(panel, borders, tree, id))
  }

  found
}

pub fn Clash.describe(self, panel: Panel) -> Text {
  match self {
    :too_close(first, second, along) => "the cutter would leave no wood between {panel.shapes[first].name} and {panel.shapes[second].name}, along {along}"
    :touches_itself(shape, along) => "{panel.shapes[shape].name} touches itself, along {along}"
    :neck(shape, at) => "the cutter would cut through a neck of {panel.shapes[shape].name}, at {at}"
    :thin_strip(first, second, along) => "there would be too little wood between {panel.shapes[first].name} and {panel.shapes[second].name}, along {along}"
    :thin_neck(shape, at) =>
      "there would be too little wood at a neck of {panel.shapes[shape].name}, at {at}"
  }
}

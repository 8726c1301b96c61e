// Finds where a shape is pinched to some width, as an hourglass is, or where it nearly closes round
// a bay. A cut of that width along its edges would part the wood there, and one part might have no
// bridge. The width needn't be the cutter's: one that includes the least wood finds thin necks, and
// a piercing's thin stalks.
import vectors { vec2 }
import ./banks { Bank, Hand }
import ./bounds { Bounds }
import ./edges { Edge, Edges }
import ./floats { Vector, rounding }
import ./geometry { Point, Reach, Segment }
import ./layout { Layout }
import ./separation

// A shape's corners and edges are numbered together, in the order that they're drawn.
fn place_of_corner(corner: Size) -> Int { 2 * corner }
fn place_of_edge(corner: Size) -> Int { 2 * corner + 1 }

fn previous(corners: [Point], corner: Size) -> Size { (corner + corners.size - 1) % corners.size }

// A line from a corner to the place that faces it, where the shape is at its narrowest and the
// cut takes all the wood. Any way from one piece of wood to another on that hand crosses one.
// The line starts at `point`, and runs along `way`.
type Pinch { corner: Size, facing: Int, hand: Hand, point: Point, way: Vector }

// Whether an edge enters the circle that the line spans. If so, this isn't the narrowest place.
fn Pinch.is_entered_by(self, edge: Segment) -> Bool {
  floats.way_to(edge, @point, @way / 2).length() < @way.length() / 2 - rounding
}

// All of that circle is within this distance of the corner.
fn Pinch.reach(self) -> Reach {
  @way.length().ceil().to_int(0, 2 * geometry.max_position) else panic("it's on the board")
}

// Whether neither of a corner's edges heads towards the part of `facing` that's closest to it. This
// is exact, since it settles which hand a pinch is on.
fn points_at(arriving: Segment, leaving: Segment, facing: Segment) -> Bool {
  corner = leaving.from
  [arriving.from, leaving.to].all(neighbour => {
    if facing.progress(corner) <= 0 {
      Segment { from: corner, to: facing.from }.progress(neighbour) <= 0
    } else {
      (facing.side(neighbour) - facing.side(corner)) * facing.side(corner).sign() >= 0
    }
  })
}

// Returns the pinches at the corner that an edge leaves. `near` has the shape's edges within
// `width` of that edge.
fn pinches_at(corners: [Point], edge: Edge, near: [Edge], width: Int) -> List<Pinch> {
  point = edge.segment.from
  arriving = geometry.edge_before(corners, edge.corner)
  near.filter_map(other => {
    facing = other.segment
    progress = facing.progress(point)

    // An edge's far end is left to the next edge, which starts there.
    if other.corner == edge.corner
        or progress >= facing.length_squared()
        or not points_at(arriving, edge.segment, facing)
        or not facing.is_near(point, width) {
      return none
    }

    pinch = Pinch {
      corner: edge.corner,
      facing: if progress <= 0 {
        place_of_corner(other.corner)
      } else {
        place_of_edge(other.corner)
      },
      hand: banks.outer_hand(arriving, edge.segment),
      point,
      way: floats.way_to(facing, point, vec2(0.0, 0.0)),
    }

    if near.any(third => pinch.is_entered_by(third.segment)) { none } else { pinch }
  })
}

// Returns the places that have wood on this hand, in order.
fn places_with_wood(corners: [Point], border: Edges, hand: Hand, width: Int) -> List<Int> {
  var places = List<Int>()
  for corner in 0..corners.size {
    before = previous(corners, corner)
    (arriving, leaving) = (geometry.edge(corners, before), geometry.edge(corners, corner))
    near = border.near(leaving, width + 1).filter(other => other.corner != corner)
    if banks.outer_hand(arriving, leaving) == hand {
      others = near.filter(other => other.corner != before).map(other => other.segment)
      if Bank.round(arriving, leaving, width).has_wood(others) {
        places.push(place_of_corner(corner))
      }
    }

    if Bank.beside(leaving, hand, width).has_wood(near.map(other => other.segment)) {
      places.push(place_of_edge(corner))
    }
  }

  places
}

// Whether there's wood both ways round from one end of the pinch to the other. The ends themselves
// can be left out, since it takes three places to enclose a piece of wood.
fn Pinch.parts(self, wood: [Int]) -> Bool {
  (low, high) = (min(place_of_corner(@corner), @facing), max(place_of_corner(@corner), @facing))
  next = wood.get(wood.partition_point(place => place <= low)) else return false
  next < high and (wood[0] < low or high < wood[wood.size - 1])
}

// Whether another shape is in the pinch, and leaves no more than this much wood there. That strip
// is reported in the neck's place.
fn Pinch.is_filled(self, layout: Layout, id: Size, wood: Reach) -> Bool {
  own_edge = geometry.edge(layout.panel.shapes[id].corners, @corner)
  layout.bounds.search(Bounds.at(@point).grown(@reach())).any(other => {
    apart = separation.leaving(layout.panel, id, other, wood)
    other != id
      and layout.borders[other].near(Segment { from: @point, to: @point }, @reach())
        .any(edge => @is_entered_by(edge.segment) and apart.spans(edge.segment, own_edge))
  })
}

// Returns the corner of a neck that has no more than this much wood, and has wood on both sides.
// The shape may not touch itself.
pub fn find(layout: Layout, id: Size, wood: Reach) -> Point? {
  (shape, border) = (layout.panel.shapes[id], layout.borders[id])
  width = separation.leaving(layout.panel, id, id, wood).steps
  pinches = border.all.flat_map(
    edge => pinches_at(shape.corners, edge, border.near(edge.segment, width), width)
  )
  for hand in Hand.all {
    // A piercing only has wood outside it.
    if shape.is_piercing and hand != banks.outside_hand(shape.corners) { continue }
    on_hand = pinches.filter(pinch => pinch.hand == hand)

    // Finding the wood is slow, and so is searching the other shapes for every pinch.
    first_open = on_hand.find_where(pinch => not pinch.is_filled(layout, id, wood)) else continue
    places = places_with_wood(shape.corners, border, hand, width)
    for pinch in on_hand[first_open..] {
      if pinch.parts(places) and not pinch.is_filled(layout, id, wood) { return pinch.point }
    }
  }

  none
}

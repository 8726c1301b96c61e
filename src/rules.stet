// What it means for the paths in a file to be right for a panel, by the rules in NOTES.md. These
// are only for claims, and use none of the code that they judge.
import ./design { Panel, Settings, Shape }
import ./distance
import ./edges { edge_of }
import ./geometry { Point, Segment }
import ./inside
import ./legacy { Track }

// `order` says which outline or piercing each track cuts.
pub spec fn is_right(panel: Panel, order: [Size], tracks: [Track]) -> Bool {
  has_each_once(panel.shapes, order)
    and tracks.size == order.size
    and goes_outwards(panel.shapes, order, tracks)
    and every at in 0..order.size {
      if panel.shapes[order[at]].is_piercing {
        clears_piercing(panel.shapes[order[at]], panel.settings, tracks[at])
      } else {
        cuts_outline(panel, order[at], tracks[at])
      }
    }
}

// Every shape has one turn.
pub spec fn has_each_once(shapes: [Shape], order: [Size]) -> Bool {
  order.size == shapes.size
    and (every id in order { id < shapes.size })
    and every later in 0..order.size {
      every earlier in 0..later { order[earlier] != order[later] }
    }
}

// The cutter never starts inside a shape that it has already cut.
pub spec fn goes_outwards(shapes: [Shape], order: [Size], tracks: [Track]) -> Bool {
  require has_each_once(shapes, order) and tracks.size == order.size

  every later in 0..order.size {
    every earlier in 0..later {
      not inside.is_inside(shapes[order[earlier]].corners, tracks[later].start)
    }
  }
}

// How much of the space between two shapes the cutter takes, in whole steps.
pub spec fn taken_between(panel: Panel, first: Size, second: Size) -> Int {
  require first < panel.shapes.size and second < panel.shapes.size

  if panel.shapes[first].is_piercing and panel.shapes[second].is_piercing { return 0 }
  if panel.shapes[first].is_piercing or panel.shapes[second].is_piercing {
    return panel.settings.cutter / 2
  }

  panel.settings.cutter
}

// Once the outlines are cut and the piercings carved to their edges, there's more than the least
// wood and 0.04 mm between any two.
pub spec fn is_drawn_apart(panel: Panel) -> Bool {
  every later in 0..panel.shapes.size {
    every earlier in 0..later { are_drawn_apart(panel, earlier, later) }
  }
}

pub spec fn are_drawn_apart(panel: Panel, earlier: Size, later: Size) -> Bool {
  require earlier < panel.shapes.size and later < panel.shapes.size

  every a in 0..panel.shapes[later].corners.size {
    every b in 0..panel.shapes[earlier].corners.size {
      not distance.are_near(
        edge_of(panel.shapes, later, a).segment,
        edge_of(panel.shapes, earlier, b).segment,
        panel.settings.least_wood + 4 + taken_between(panel, earlier, later),
      )
    }
  }
}

// Between any two outlines' tracks there's room for the cutter, and for more than the least wood.
pub spec fn leaves_wood_between(panel: Panel, order: [Size], tracks: [Track]) -> Bool {
  require has_each_once(panel.shapes, order) and tracks.size == order.size

  every later in 0..tracks.size {
    every earlier in 0..later {
      panel.shapes[order[earlier]].is_piercing
        or panel.shapes[order[later]].is_piercing
        or are_apart(
          tracks[earlier],
          tracks[later],
          panel.settings.cutter + panel.settings.least_wood,
        )
    }
  }
}

pub spec fn are_apart(one: Track, other: Track, reach: Int) -> Bool {
  every a in 0..one.strokes.size {
    every b in 0..other.strokes.size {
      not distance.are_near(stretch(one, a, a + 1), stretch(other, b, b + 1), reach)
    }
  }
}

pub spec fn cuts_outline(panel: Panel, outline: Size, track: Track) -> Bool {
  require outline < panel.shapes.size

  position(track, track.strokes.size) == track.start
    and follows(panel.shapes, outline, track)
    and goes_round_once(panel.shapes, outline, track)
    and has_bridges(panel, outline, track)
}

// The track closes, and keeps within the piercing at its start and on every stroke that cuts. That
// it takes all the waste isn't said here.
pub spec fn clears_piercing(piercing: Shape, settings: Settings, track: Track) -> Bool {
  position(track, track.strokes.size) == track.start
    and keeps_within(piercing, settings, stretch(track, 0, 0))
    and every at in 0..track.strokes.size {
      if track.strokes[at].is_cutting {
        keeps_within(piercing, settings, stretch(track, at, at + 1))
      }
    }
}

// Both ends are inside, and all of it is more than the allowance and half the cutter from the edge.
pub spec fn keeps_within(piercing: Shape, settings: Settings, part: Segment) -> Bool {
  inside.is_inside(piercing.corners, part.from)
    and inside.is_inside(piercing.corners, part.to)
    and is_away_from(piercing, part, settings.allowance + (settings.cutter + 1) / 2)
}

pub spec fn is_away_from(shape: Shape, part: Segment, reach: Int) -> Bool {
  every corner in 0..shape.corners.size {
    not distance.are_near(inside.side_of(shape.corners, corner), part, reach)
  }
}

// So none of the wood that the lowered cutter covers is within the allowance of the edge.
pub proof fn cutter_spares_allowance(
  piercing: Shape,
  settings: Settings,
  part: Segment,
  wood: Point,
  corner: Size,
) {
  spec spot = Segment { from: wood, to: wood }

  require keeps_within(piercing, settings, part) and corner < piercing.corners.size
  require distance.are_near(part, spot, (settings.cutter + 1) / 2)

  claim not distance.are_near(spot, inside.side_of(piercing.corners, corner), settings.allowance)

  spec edge = inside.side_of(piercing.corners, corner)
  if distance.are_near(spot, edge, settings.allowance) {
    distance.edge_is_near(part, spot, (settings.cutter + 1) / 2, edge, settings.allowance)
  }
}

// Where the cutter is after this many strokes.
pub spec fn position(track: Track, count: Int) -> Point {
  require 0 <= count <= track.strokes.size

  if count == 0 { track.start } else { track.strokes[count - 1].to }
}

pub spec fn stretch(track: Track, first: Int, end: Int) -> Segment {
  require 0 <= first <= end <= track.strokes.size

  Segment { from: position(track, first), to: position(track, end) }
}

// To within 0.02 mm.
pub spec fn is_at(point: Point, edge: Segment) -> Bool {
  distance.are_near(edge, Segment { from: point, to: point }, 2)
}

pub spec fn lies_along(part: Segment, edge: Segment) -> Bool {
  is_at(part.from, edge) and is_at(part.to, edge)
}

pub spec fn keeps_to(shapes: [Shape], outline: Size, part: Segment) -> Bool {
  require outline < shapes.size

  any corner in 0..shapes[outline].corners.size {
    lies_along(part, edge_of(shapes, outline, corner).segment)
  }
}

// The track reaches every corner, and each of its strokes lies along one edge.
pub spec fn follows(shapes: [Shape], outline: Size, track: Track) -> Bool {
  require outline < shapes.size

  (every corner in shapes[outline].corners {
    corner == track.start or any stroke in track.strokes { stroke.to == corner }
  }) and every at in 0..track.strokes.size { keeps_to(shapes, outline, stretch(track, at, at + 1)) }
}

// How many edges are finished after this many strokes, taking them in the order that they're drawn.
pub spec fn edges_done(corners: [Point], track: Track, count: Int) -> Size {
  require 0 <= count <= track.strokes.size

  if count == 0 { return 0 }
  before = edges_done(corners, track, count - 1)
  if before < corners.size and position(track, count) == inside.corner_at(corners, before + 1) {
    return before + 1
  }

  before
}

pub spec fn heads_along(part: Segment, edge: Segment) -> Bool {
  lies_along(part, edge)
    and (part.to.x - part.from.x) * (edge.to.x - edge.from.x)
        + (part.to.y - part.from.y) * (edge.to.y - edge.from.y)
      > 0
}

pub spec fn goes_on(shapes: [Shape], outline: Size, track: Track, at: Int) -> Bool {
  require outline < shapes.size and 0 <= at < track.strokes.size

  corner = edges_done(shapes[outline].corners, track, at)
  corner < shapes[outline].corners.size
    and heads_along(stretch(track, at, at + 1), edge_of(shapes, outline, corner).segment)
}

// Each stroke goes forwards on the first edge that isn't finished, so no edge is left out, and the
// cutter never comes back to cut a bridge that it has passed over.
pub spec fn goes_round_once(shapes: [Shape], outline: Size, track: Track) -> Bool {
  require outline < shapes.size

  corners = shapes[outline].corners
  track.start == corners[0]
    and edges_done(corners, track, track.strokes.size) == corners.size
    and every at in 0..track.strokes.size { goes_on(shapes, outline, track, at) }
}

pub spec fn is_raised(track: Track, at: Int) -> Bool {
  0 <= at < track.strokes.size and not track.strokes[at].is_cutting
}

// How often the cutter is lifted in the first `count` strokes.
pub spec fn lifts(track: Track, count: Int) -> Int {
  range_list(0, count).count(at => is_raised(track, at) and not is_raised(track, at - 1))
}

// The cutter is raised for just the strokes from `first` up to `end`.
pub spec fn is_bridge(track: Track, first: Int, end: Int) -> Bool {
  not is_raised(track, first - 1)
    and not is_raised(track, end)
    and every at in first..end { is_raised(track, at) }
}

pub spec fn has_bridges(panel: Panel, outline: Size, track: Track) -> Bool {
  require outline < panel.shapes.size

  lifts(track, track.strokes.size) == panel.settings.bridges
    and every end in 0..=track.strokes.size {
      every first in 0..end {
        if is_bridge(track, first, end) { is_sound(panel, outline, stretch(track, first, end)) }
      }
    }
}

// A bridge lies along one edge of its outline, and keeps clear of all the others and of carving.
pub spec fn is_sound(panel: Panel, outline: Size, gap: Segment) -> Bool {
  require outline < panel.shapes.size

  is_long_enough(panel, gap)
    and is_clear_of_carving(panel, gap)
    and any corner in 0..panel.shapes[outline].corners.size {
      lies_along(gap, edge_of(panel.shapes, outline, corner).segment)
        and is_clear_of_cuts(panel, gap, outline, corner)
    }
}

// The cutter takes half of its width from each end.
pub spec fn is_long_enough(panel: Panel, gap: Segment) -> Bool {
  (across, up) = (gap.to.x - gap.from.x, gap.to.y - gap.from.y)
  least = panel.settings.bridge_width + panel.settings.cutter
  across * across + up * up >= least * least
}

// A bridge reaches this far to each side of the cutter's path, to the next whole step.
pub spec fn half_width(panel: Panel) -> Int { (panel.settings.cutter + 1) / 2 }

// It starts outside each carving, and its sides never come near that carving's border.
pub spec fn is_clear_of_carving(panel: Panel, gap: Segment) -> Bool {
  every id in 0..panel.carvings.size {
    not inside.is_inside(panel.carvings[id].corners, gap.from)
      and every corner in 0..panel.carvings[id].corners.size {
        not distance.are_near(
          edge_of(panel.carvings, id, corner).segment,
          gap,
          panel.settings.clearance + half_width(panel),
        )
      }
  }
}

// So none of the wood that the raised cutter passes over, which a carver has to chisel out, is
// within the clearance of a carving's border.
pub proof fn chisel_spares_carving(
  panel: Panel,
  gap: Segment,
  wood: Point,
  id: Size,
  corner: Size,
) {
  spec spot = Segment { from: wood, to: wood }

  require is_clear_of_carving(panel, gap)
  require distance.are_near(gap, spot, half_width(panel))
  require id < panel.carvings.size and corner < panel.carvings[id].corners.size

  claim not distance.are_near(
    spot,
    edge_of(panel.carvings, id, corner).segment,
    panel.settings.clearance,
  )

  spec border = edge_of(panel.carvings, id, corner).segment
  if distance.are_near(spot, border, panel.settings.clearance) {
    distance.edge_is_near(gap, spot, half_width(panel), border, panel.settings.clearance)
  }
}

// It has the least wood to hold, even if the paths on both sides of that wood stray by 0.02 mm.
// Piercings are kept from the whole outline, by `is_drawn_apart`.
pub spec fn is_clear_of_cuts(
  panel: Panel,
  gap: Segment,
  own_outline: Size,
  own_corner: Size,
) -> Bool {
  every id in 0..panel.shapes.size {
    every corner in 0..panel.shapes[id].corners.size {
      (id == own_outline and corner == own_corner)
        or panel.shapes[id].is_piercing
        or not distance.are_near(
          edge_of(panel.shapes, id, corner).segment,
          gap,
          panel.settings.cutter + panel.settings.least_wood + 4,
        )
    }
  }
}

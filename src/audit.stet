// Checks the paths that the old decoder reads from a file against the design. It takes nothing
// from the code that ordered the cuts, placed the bridges or wrote the file, and its distances are
// exact.
import ./bounds { Bounds, Tree }
import ./design { Settings, Shape }
import ./distance
import ./edges { Edge, Edges, edge_of }
import ./geometry { Point, Segment }
import ./inside
import ./legacy { Track }
import ./room { Board }
import ./rules

// The messages follow the file's format, which calls every path an outline.
pub table Fault | message: Str {
  wrong_count   | "it has the wrong number of outlines"
  cut_twice     | "an outline is cut twice"
  too_late      | "an outline is cut after one that surrounds it"
  not_closed    | "an outline doesn't return to its start"
  off_outline   | "a path leaves its outline"
  bridge_count  | "an outline has the wrong number of bridges"
  short_bridge  | "a bridge is too short"
  near_cut      | "a bridge is too near a corner or another cut"
  near_carving  | "a bridge is too near carving"
  near_edge     | "the cutter is lowered too near a piercing's edge"
  outside       | "the cutter is lowered outside a piercing"
}

// A bridge's end is rounded to the grid, and so are the moves that lead to it.
const tolerance = 2

fn is_closed(track: Track) -> Bool {
  track.strokes.last() is some(stroke) and stroke.to == track.start
}

// Whether a gap lies along the edge that it's listed with, and that's an edge of this outline.
spec fn is_placed(shapes: [Shape], outline: Size, edge: Edge, gap: Segment) -> Bool {
  outline < shapes.size
    and edge.corner < shapes[outline].corners.size
    and edge == edge_of(shapes, outline, edge.corner)
    and rules.lies_along(gap, edge.segment)
}

// Whether the gaps have every bridge that ends before the stroke at `limit`.
spec fn lists_bridges(gaps: [(Edge, Segment)], track: Track, limit: Int) -> Bool {
  require limit <= track.strokes.size + 1

  every end in 0..limit {
    every first in 0..end {
      if rules.is_bridge(track, first, end) {
        any found in gaps { found.1 == rules.stretch(track, first, end) }
      }
    }
  }
}

// Follows a track round its outline, corner by corner. Returns where the cutter was raised.
fn follow(track: Track, shapes: [Shape], outline: Size) -> List<(Edge, Segment)> {
  proved require outline < shapes.size
  claim if succeeds { rules.follows(shapes, outline, track) }
  claim if succeeds { rules.goes_round_once(shapes, outline, track) }
  claim if succeeds { result.size == rules.lifts(track, track.strokes.size) }
  claim if succeeds { lists_bridges(result, track, track.strokes.size + 1) }
  claim if succeeds {
    every found in result { is_placed(shapes, outline, found.0, found.1) }
  }

  corners = shapes[outline].corners
  if track.start != corners[0] { fail Fault.off_outline }

  var gaps = List<(Edge, Segment)>(), at = track.start, corner = 0, lifted_at: Point? = none
  spec var first = 0
  for done, stroke in track.strokes {
    invariant 0 <= corner <= corners.size and at == rules.position(track, done)
    invariant if corner < corners.size { rules.is_at(at, edge_of(shapes, outline, corner).segment) }

    invariant every passed in 0..min(corner + 1, corners.size) {
      corners[passed] == track.start
        or any earlier in track.strokes { earlier.to == corners[passed] }
    }

    invariant corner == rules.edges_done(corners, track, done)
    invariant every earlier in 0..done { rules.goes_on(shapes, outline, track, earlier) }

    invariant (lifted_at is not none) == rules.is_raised(track, done - 1)
    invariant if lifted_at is some(from) {
      0 <= first < done
        and corner < corners.size
        and from == rules.position(track, first)
        and rules.is_at(from, edge_of(shapes, outline, corner).segment)
        and not rules.is_raised(track, first - 1)
        and every raised in first..done { rules.is_raised(track, raised) }
    }

    invariant gaps.size + (if lifted_at is none { 0 } else { 1 }) == rules.lifts(track, done)
    invariant lists_bridges(gaps, track, done)

    if corner == corners.size { fail Fault.off_outline }
    segment = geometry.edge(corners, corner)
    if not segment.is_near(stroke.to, tolerance)
        or segment.progress(stroke.to) <= segment.progress(at) {
      fail Fault.off_outline
    }

    proof distance.point_is_near(segment, stroke.to, tolerance)
    if stroke.is_cutting {
      if lifted_at is some(from) {
        gaps.push((Edge { shape: outline, corner, segment }, Segment { from, to: at }))
      }

      lifted_at = none
    } else if lifted_at is none {
      lifted_at = at
      spec first = done
    }

    at = stroke.to
    if at == segment.to {
      if not stroke.is_cutting { fail Fault.near_cut }
      corner += 1
      proof if corner < corners.size { starts_on_edge(edge_of(shapes, outline, corner).segment) }
    }
  }

  if corner < corners.size { fail Fault.off_outline }
  gaps
}

proof fn starts_on_edge(edge: Segment) {
  claim rules.is_at(edge.from, edge)

  distance.point_is_near(edge, edge.from, 2)
}

fn check_bridge(board: Board, edge: Edge, gap: Segment) {
  claim if succeeds {
    rules.is_long_enough(board.panel, gap)
      and rules.is_clear_of_cuts(board.panel, gap, edge.shape, edge.corner)
      and rules.is_clear_of_carving(board.panel, gap)
  }

  settings = board.panel.settings
  if gap.length_squared() < settings.gap() * settings.gap() { fail Fault.short_bridge }
  near = board.shape_edges.near(gap, settings.safe_distance())
  if near.any(other => other != edge and not board.panel.shapes[other.shape].is_piercing) {
    fail Fault.near_cut
  }

  prove every other in board.shape_edges.all {
    other == edge
      or (other.shape < board.panel.shapes.size and board.panel.shapes[other.shape].is_piercing)
      or not distance.are_near(other.segment, gap, settings.cutter + settings.least_wood + 4)
  }

  if board.is_carved(gap.from)
      or not board.carving_edges.near(gap, settings.carving_distance()).is_empty() {
    fail Fault.near_carving
  }
}

fn check_track(board: Board, outline: Size, track: Track) {
  proved require outline < board.panel.shapes.size
  claim if succeeds { rules.cuts_outline(board.panel, outline, track) }

  if not is_closed(track) { fail Fault.not_closed }
  gaps = follow(track, board.panel.shapes, outline)
  if gaps.size != board.panel.settings.bridges { fail Fault.bridge_count }
  for at, (edge, gap) in gaps {
    invariant every done in 0..at { rules.is_sound(board.panel, outline, gaps[done].1) }

    check_bridge(board, edge, gap)
  }
}

// The order was found with `geometry.surrounds`, so this deliberately doesn't use that.
fn goes_round(corners: [Point], point: Point) -> Bool {
  claim result == (inside.passes_over(corners, corners.size, point) != 0)

  var passes = 0
  for at in 0..corners.size {
    segment = geometry.edge(corners, at)
    if segment.to.x <= point.x < segment.from.x and segment.side(point) > 0 { passes += 1 }
    if segment.from.x <= point.x < segment.to.x and segment.side(point) < 0 { passes -= 1 }
  }

  passes != 0
}

// The cutter is lowered at the start, and for each stroke that cuts.
fn check_clearing(piercing: Shape, settings: Settings, track: Track) {
  claim if succeeds { rules.clears_piercing(piercing, settings, track) }

  if not is_closed(track) { fail Fault.not_closed }
  border = Edges([piercing])
  var at = track.start, is_lowered = true
  check_lowered(piercing, border, settings, Segment { from: at, to: at }, false)
  for done, stroke in track.strokes {
    invariant at == rules.position(track, done)

    // This is why only the first stroke after each lowering has to be placed inside.
    invariant if is_lowered { inside.is_inside(piercing.corners, at) }
    invariant every earlier in 0..done {
      if track.strokes[earlier].is_cutting {
        rules.keeps_within(piercing, settings, rules.stretch(track, earlier, earlier + 1))
      }
    }

    if stroke.is_cutting {
      check_lowered(piercing, border, settings, Segment { from: at, to: stroke.to }, is_lowered)
    }

    at = stroke.to
    is_lowered = stroke.is_cutting
  }
}

// A stroke that goes on from another starts inside, since that one kept away from the edge.
fn check_lowered(piercing: Shape, border: Edges, settings: Settings, part: Segment, goes_on: Bool) {
  proved require edges.has_edges_of(border.all, [piercing])
  proved require if goes_on { inside.is_inside(piercing.corners, part.from) }
  claim if succeeds { rules.keeps_within(piercing, settings, part) }

  if not border.near(part, settings.inset()).is_empty() { fail Fault.near_edge }
  prove every corner in 0..piercing.corners.size {
    border.all.has(edge_of([piercing], 0, corner))
      and not distance.are_near(inside.side_of(piercing.corners, corner), part, settings.inset())
  }

  proof inside.stays_on_its_side(piercing.corners, part, settings.inset())
  if not goes_on and not goes_round(piercing.corners, part.from) { fail Fault.outside }
}

fn check_each_once(shapes: [Shape], order: [Size]) {
  claim if succeeds { rules.has_each_once(shapes, order) }

  if order.size != shapes.size { fail Fault.wrong_count }
  var is_cut = List.filled(shapes.size, false)
  for id in order {
    if is_cut[id] { fail Fault.cut_twice }
    is_cut[id] = true
  }
}

fn check_outwards(shapes: [Shape], order: [Size], tracks: [Track]) {
  proved require rules.has_each_once(shapes, order) and tracks.size == order.size
  claim if succeeds { rules.goes_outwards(shapes, order, tracks) }

  tree = Tree.around(shapes)
  var is_cut = List.filled(shapes.size, false)
  for later, track in tracks {
    invariant is_cut.size == shapes.size and every earlier in 0..later { is_cut[order[earlier]] }
    invariant every done in 0..later {
      every earlier in 0..done {
        not inside.is_inside(shapes[order[earlier]].corners, tracks[done].start)
      }
    }

    prove every earlier in 0..later {
      if inside.is_inside(shapes[order[earlier]].corners, track.start) {
        tree.items[order[earlier]].meets(Bounds.at(track.start))
      }
    } by {
      inside.lies_between_corners(shapes[order[earlier]].corners, track.start)
    }

    is_late = tree.search(Bounds.at(track.start))
      .any(id => is_cut[id] and goes_round(shapes[id].corners, track.start))

    if is_late { fail Fault.too_late }
    is_cut[order[later]] = true
  }
}

// Fails unless the tracks cut every shape once, from the inside out, leave each outline its
// bridges, and keep within each piercing. `order` says which shape each track is meant to be, and
// isn't trusted.
pub fn check(board: Board, order: [Size], tracks: [Track]) {
  claim if succeeds { rules.is_right(board.panel, order, tracks) }

  if tracks.size != order.size { fail Fault.wrong_count }
  check_each_once(board.panel.shapes, order)
  for at, id in order {
    if board.panel.shapes[id].is_piercing {
      check_clearing(board.panel.shapes[id], board.panel.settings, tracks[at])
    } else {
      check_track(board, id, tracks[at])
    }
  }

  check_outwards(board.panel.shapes, order, tracks)
}

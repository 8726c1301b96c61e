// Checks the paths that the old decoder reads from a file against the design. It takes nothing
// from the code that ordered the cuts, placed the bridges or wrote the file, and its distances are
// exact.
import ./bounds { Bounds, Tree }
import ./design { Shape }
import ./edges { Edge }
import ./geometry { Point, Segment }
import ./inside
import ./legacy { Track }
import ./room { Board }

pub table Fault | message: Str {
  wrong_count   | "it has the wrong number of outlines"
  cut_twice     | "an outline is cut twice"
  too_late      | "an outline is cut after one that surrounds it"
  not_closed    | "an outline doesn't return to its start"
  off_outline   | "a path leaves its outline"
  bridge_count  | "an outline has the wrong number of bridges"
  short_bridge  | "a bridge is too short"
  near_cut      | "a bridge is too near a corner or another cut"
  near_carving  | "a bridge is too near carving"
}

// A bridge's end is rounded to the grid, and so are the moves that lead to it.
const tolerance = 2

pub fn is_closed(track: Track) -> Bool {
  track.strokes.last() is some(stroke) and stroke.to == track.start
}

// Follows a track round its outline, corner by corner. Returns where the cutter was raised.
fn follow(track: Track, outline: Size, corners: [Point]) -> List<(Edge, Segment)> {
  if track.start != corners[0] { fail Fault.off_outline }

  var gaps = List<(Edge, Segment)>(), at = track.start, corner = 0, was_cutting = true
  for stroke in track.strokes {
    if corner == corners.size { fail Fault.off_outline }
    segment = geometry.edge(corners, corner)
    if not segment.is_near(stroke.to, tolerance)
        or segment.progress(stroke.to) <= segment.progress(at) {
      fail Fault.off_outline
    }

    if not stroke.is_cutting {
      if was_cutting {
        gaps.push((Edge { shape: outline, corner, segment }, Segment { from: at, to: stroke.to }))
      } else {
        gaps[gaps.size - 1].1.to = stroke.to
      }
    }

    at = stroke.to
    was_cutting = stroke.is_cutting
    if at == segment.to {
      if not stroke.is_cutting { fail Fault.near_cut }
      corner += 1
    }
  }

  if corner < corners.size { fail Fault.off_outline }
  gaps
}

fn check_bridge(board: Board, edge: Edge, gap: Segment) {
  settings = board.panel.settings
  if gap.length_squared() < settings.gap() * settings.gap() { fail Fault.short_bridge }
  if board.cuts.near(gap, settings.cutter).any(other => other != edge) { fail Fault.near_cut }
  if board.is_carved(gap.from) or not board.carving_edges.near(gap, settings.clearance).is_empty() {
    fail Fault.near_carving
  }
}

// The order was found with `geometry.surrounds`, so this deliberately doesn't use that.
fn goes_round(corners: [Point], point: Point) -> Bool {
  claim if inside.is_inside(corners, point) { result }

  var passes = 0
  for at in 0..corners.size {
    invariant passes == inside.passes_over(corners, at, point)

    segment = geometry.edge(corners, at)
    if segment.to.x <= point.x < segment.from.x and segment.side(point) > 0 { passes += 1 }
    if segment.from.x <= point.x < segment.to.x and segment.side(point) < 0 { passes -= 1 }
  }

  passes != 0
}

// Every outline has one turn.
pub spec fn has_each_once(outlines: [Shape], order: [Size]) -> Bool {
  order.size == outlines.size
    and (every id in order { id < outlines.size })
    and every later in 0..order.size {
      every earlier in 0..later { order[earlier] != order[later] }
    }
}

fn check_each_once(outlines: [Shape], order: [Size]) {
  claim if succeeds { has_each_once(outlines, order) }

  if order.size != outlines.size { fail Fault.wrong_count }
  var is_cut = List.filled(outlines.size, false)
  for at, id in order {
    invariant every done in 0..at { order[done] < outlines.size and is_cut[order[done]] }

    if is_cut[id] { fail Fault.cut_twice }
    is_cut[id] = true
  }
}

// The cutter never starts inside an outline that it has already cut.
pub spec fn goes_outwards(outlines: [Shape], order: [Size], tracks: [Track]) -> Bool {
  require has_each_once(outlines, order) and tracks.size == order.size

  every later in 0..order.size {
    every earlier in 0..later {
      not inside.is_inside(outlines[order[earlier]].corners, tracks[later].start)
    }
  }
}

fn check_outwards(outlines: [Shape], order: [Size], tracks: [Track]) {
  proved require has_each_once(outlines, order) and tracks.size == order.size
  claim if succeeds { goes_outwards(outlines, order, tracks) }

  tree = Tree(order.map(id => Bounds.around(outlines[id].corners)))
  for later, track in tracks {
    invariant every done in 0..later {
      every earlier in 0..done {
        not inside.is_inside(outlines[order[earlier]].corners, tracks[done].start)
      }
    }

    prove every earlier in 0..later {
      if inside.is_inside(outlines[order[earlier]].corners, track.start) {
        tree.items[earlier].meets(Bounds.at(track.start))
      }
    } by {
      inside.lies_between_corners(outlines[order[earlier]].corners, track.start)
    }

    is_late = tree.search(Bounds.at(track.start))
      .any(earlier => earlier < later and goes_round(outlines[order[earlier]].corners, track.start))

    if is_late { fail Fault.too_late }
  }
}

// Fails unless the tracks cut every outline once, from the inside out, with its bridges. `order`
// says which outline each track is meant to be, and isn't trusted.
pub fn check(board: Board, order: [Size], tracks: [Track]) {
  claim if succeeds {
    tracks.size == order.size and every track in tracks { is_closed(track) }
  }

  claim if succeeds {
    has_each_once(board.panel.outlines, order)
      and goes_outwards(board.panel.outlines, order, tracks)
  }

  if tracks.size != order.size { fail Fault.wrong_count }
  check_each_once(board.panel.outlines, order)
  if not tracks.all(track => is_closed(track)) { fail Fault.not_closed }
  for at, outline in order {
    gaps = follow(tracks[at], outline, board.panel.outlines[outline].corners)
    if gaps.size != board.panel.settings.bridges { fail Fault.bridge_count }
    for (edge, gap) in gaps { check_bridge(board, edge, gap) }
  }

  check_outwards(board.panel.outlines, order, tracks)
}

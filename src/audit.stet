// Checks the paths that the old decoder reads from a file against the design. It takes nothing
// from the code that placed the bridges or wrote the file, and its distances are exact.
import ./edges { Edge }
import ./geometry { Point, Segment }
import ./legacy { Track }
import ./room { Board }

pub table Fault | message: Str {
  wrong_count   | "it has the wrong number of outlines"
  not_closed    | "an outline doesn't return to its start"
  off_outline   | "a path leaves its outline"
  bridge_count  | "an outline has the wrong number of bridges"
  short_bridge  | "a bridge is too short"
  near_cut      | "a bridge is too near a corner or another cut"
  near_carving  | "a bridge is too near carving"
}

// A bridge's end is rounded to the grid, and so are the moves that lead to it.
const tolerance = 2

pub fn is_closed(track: Track) -> Bool {
  track.strokes.last() is some(stroke) and stroke.to == track.start
}

// Follows a track round its outline, corner by corner. Returns where the cutter was raised.
fn follow(track: Track, outline: Size, corners: [Point]) -> List<(Edge, Segment)> {
  if track.start != corners[0] { fail Fault.off_outline }

  var gaps = List<(Edge, Segment)>(), at = track.start, corner = 0, was_cutting = true
  for stroke in track.strokes {
    if corner == corners.size { fail Fault.off_outline }
    segment = geometry.edge(corners, corner)
    if not segment.is_near(stroke.to, tolerance)
        or segment.progress(stroke.to) <= segment.progress(at) {
      fail Fault.off_outline
    }

    if not stroke.is_cutting {
      if was_cutting {
        gaps.push((Edge { shape: outline, corner, segment }, Segment { from: at, to: stroke.to }))
      } else {
        gaps[gaps.size - 1].1.to = stroke.to
      }
    }

    at = stroke.to
    was_cutting = stroke.is_cutting
    if at == segment.to {
      if not stroke.is_cutting { fail Fault.near_cut }
      corner += 1
    }
  }

  if corner < corners.size { fail Fault.off_outline }
  gaps
}

fn check_bridge(board: Board, edge: Edge, gap: Segment) {
  settings = board.panel.settings
  if gap.length_squared() < settings.gap() * settings.gap() { fail Fault.short_bridge }
  if board.cuts.near(gap, settings.cutter).any(other => other != edge) { fail Fault.near_cut }
  if board.is_carved(gap.from) or not board.carving_edges.near(gap, settings.clearance).is_empty() {
    fail Fault.near_carving
  }
}

// Fails unless the tracks cut the outlines at these positions, in this order, with their bridges.
pub fn check(board: Board, order: [Size], tracks: [Track]) {
  claim if succeeds {
    tracks.size == order.size and every track in tracks { is_closed(track) }
  }

  if tracks.size != order.size { fail Fault.wrong_count }
  if not tracks.all(track => is_closed(track)) { fail Fault.not_closed }
  for at, outline in order {
    gaps = follow(tracks[at], outline, board.panel.outlines[outline].corners)
    if gaps.size != board.panel.settings.bridges { fail Fault.bridge_count }
    for (edge, gap) in gaps { check_bridge(board, edge, gap) }
  }
}

// Writes cutting files, in place of the C writer. legacy/cutfile.h describes the format.
import ./geometry { Point, Position }
import ./legacy { Stroke }

const max_move = 127
const escape: u8 = 0x80

// The cutter's way over one shape. It starts where its last stroke ends, so it can't be left open.
pub type Route = List<Stroke> where it.size > 0

data Move { dx: Int, dy: Int, is_cutting: Bool }

// Whether a move fits in its two bytes.
spec fn is_short(move: Move) -> Bool {
  -max_move <= move.dx <= max_move and -max_move <= move.dy <= max_move
}

// Returns the position `done / count` of the way along, to the nearest step. Halves round up.
fn part_way(from: Position, to: Position, done: Position, count: Position) -> Int {
  require done <= count and count > 0
  claim if done == 0 { result == from }
  claim if done == count { result == to }

  (2 * (from * (count - done) + to * done) + count) / (2 * count)
}

proof fn parts_are_short(from: Position, to: Position, done: Position, count: Position) {
  require done < count and (to - from).abs() <= max_move * count
  claim (part_way(from, to, done + 1, count) - part_way(from, to, done, count)).abs() <= max_move
}

// Each move aims at a point on the true line, so rounding errors don't add up.
fn add_moves(edit moves: List<Move>, from: Point, stroke: Stroke) {
  claim moves.sum(move => move.dx) == (old moves).sum(move => move.dx) + stroke.to.x - from.x
  claim moves.sum(move => move.dy) == (old moves).sum(move => move.dy) + stroke.to.y - from.y
  claim if every move in old moves { is_short(move) } {
    every move in moves { is_short(move) }
  }

  to = stroke.to
  count = max((to.x - from.x).abs(), (to.y - from.y).abs()).ceil_div(max_move)
  var x: Int = from.x, y: Int = from.y
  for done in 0..count {
    invariant if count == 0 {
      x == from.x and y == from.y
    } else {
      x == part_way(from.x, to.x, done, count) and y == part_way(from.y, to.y, done, count)
    }

    invariant moves.sum(move => move.dx) == (old moves).sum(move => move.dx) + x - from.x
    invariant moves.sum(move => move.dy) == (old moves).sum(move => move.dy) + y - from.y

    proof parts_are_short(from.x, to.x, done, count)
    proof parts_are_short(from.y, to.y, done, count)
    next_x = part_way(from.x, to.x, done + 1, count)
    next_y = part_way(from.y, to.y, done + 1, count)
    moves.push(Move { dx: next_x - x, dy: next_y - y, is_cutting: stroke.is_cutting })
    x = next_x
    y = next_y
  }
}

fn start_of(route: Route) -> Point { route[route.size - 1].to }

fn moves_along(route: Route) -> List<Move> {
  // A route's moves bring the cutter back exactly to where it started.
  claim result.sum(move => move.dx) == 0 and result.sum(move => move.dy) == 0
  claim every move in result { is_short(move) }

  var moves = List<Move>(), at = start_of(route)
  for stroke in route {
    add_moves(edit moves, at, stroke)
    at = stroke.to
  }

  moves
}

fn add_route(edit file: List<u8>, route: Route) {
  start = start_of(route)
  file.extend([escape, 'S'])
  for position in [start.x, start.y] { file.extend(u32(position).be_bytes()[1..]) }

  var is_cutting = true
  for move in moves_along(route) {
    if move.is_cutting != is_cutting {
      is_cutting = move.is_cutting
      file.extend([escape, if is_cutting { 'D' } else { 'U' }])
    }

    // The bytes are in two's complement.
    file.extend([u8.wrap(move.dx), u8.wrap(move.dy)])
  }

  file.extend([escape, 'E'])
}

pub fn encode(routes: [Route]) -> List<u8> {
  var file = copy "JALI".bytes
  for route in routes { add_route(edit file, route) }
  file.extend([escape, 'Z'])
  file
}

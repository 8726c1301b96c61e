// A slow model of the wood itself, for other tests: it takes away what the cutter passes over, on a
// fine grid, and sees what still hangs together. It shares no geometry with the program.
import random
import ./geometry { Point, Polygon, Segment }
import ./legacy { Track }

// `clearance` has each cell's distance from the nearest cut, in steps, wherever that's small.
pub type Sheet { side: Size, cells_per_step: Size, clearance: List<F64> }

pub fn distance(cut: Segment, x: F64, y: F64) -> F64 {
  (dx, dy) = (F64(cut.to.x - cut.from.x), F64(cut.to.y - cut.from.y))
  (px, py) = (x - F64(cut.from.x), y - F64(cut.from.y))
  share = if cut.from == cut.to {
    0.0
  } else {
    ((px * dx + py * dy) / (dx * dx + dy * dy)).clamp(0, 1)
  }

  ((px - share * dx).powi(2) + (py - share * dy).powi(2)).sqrt()
}

pub fn distance_to(segments: [Segment], x: F64, y: F64) -> F64 {
  segments.map(segment => distance(segment, x, y)).min_by(gap => gap) else F64.infinity()
}

// The segments may not cross.
pub fn gap_between(a: Segment, b: Segment) -> F64 {
  [(a, b.from), (a, b.to), (b, a.from), (b, a.to)]
      .map(((segment, end)) => distance(segment, F64(end.x), F64(end.y)))
      .min_by(gap => gap)
    else panic("they have ends")
}

// Returns where the cutter is lowered, which it is at the start.
pub fn cuts_in(track: Track) -> List<Segment> {
  var cuts: List<Segment> = [Segment { from: track.start, to: track.start }], from = track.start
  for stroke in track.strokes {
    if stroke.is_cutting { cuts.push(Segment { from, to: stroke.to }) }
    from = stroke.to
  }

  cuts
}

// The cuts have to keep `margin` from the sheet's sides, and distances over that aren't measured.
pub fn Sheet.new(cuts: [Segment], size: Size, margin: Size, cells_per_step: Size) -> Sheet {
  side = size * cells_per_step + 1
  scale = F64(cells_per_step)
  var clearance = List.filled(side * side, F64(margin))
  for cut in cuts {
    (left, right) = (min(cut.from.x, cut.to.x) - margin, max(cut.from.x, cut.to.x) + margin)
    (bottom, top) = (min(cut.from.y, cut.to.y) - margin, max(cut.from.y, cut.to.y) + margin)
    for row in bottom * cells_per_step..top * cells_per_step {
      for column in left * cells_per_step..right * cells_per_step {
        edit cell = clearance[row * side + column]
        cell = min(cell, distance(cut, F64(column) / scale, F64(row) / scale))
      }
    }
  }

  Sheet { side, cells_per_step, clearance }
}

// Returns a point in each piece that's left by a cutter with this radius. A piece is only counted
// if some of it is further than `solid` from the cuts.
pub fn Sheet.pieces(self, radius: F64, solid: F64) -> List<Point> {
  var is_unseen = @clearance.map(distance => distance > radius), found = List<Point>()
  for first, distance in @clearance {
    if distance <= solid or not is_unseen[first] { continue }
    found.push(Point(first % @side / @cells_per_step, first / @side / @cells_per_step))
    var waiting: List<Int> = [first]
    while waiting.pop() is some(cell) {
      // Going off one side leads to the other, but both are in the uncut margin.
      for next in [cell - 1, cell + 1, cell - @side, cell + @side] {
        if is_unseen.get(next) == true {
          is_unseen[next] = false
          waiting.push(next)
        }
      }
    }
  }

  found
}

pub fn edges_of(corners: [Point]) -> List<Segment> {
  List.filled_by(corners.size, at => Segment {
    from: corners[at],
    to: corners[(at + 1) % corners.size],
  })
}

fn is_simple(corners: [Point]) -> Bool {
  sides = edges_of(corners)
  for later, side in sides {
    if side.side(corners[(later + 2) % corners.size]) == 0 { return false }
    for earlier in (if later == sides.size - 1 { 1 } else { 0 })..later - 1 {
      if side.comes_within(sides[earlier], 0) { return false }
    }
  }

  true
}

// Draws an outline with arms, bays and spikes, in the square from `low` to `high`. Half of them
// keep to a coarse grid, for the sake of parallel edges and exact fits.
pub fn tangle(edit rng: random.Rng, low: Int, high: Int) -> Polygon {
  pitch = if rng.below(2) == 0 { 1 } else { (high - low) / 10 }
  var corners: List<Point> = [Point(low, low), Point(high, low), Point(low, high)]
  for _ in 0..10 + rng.below(80) {
    count = (high - low) / pitch + 1
    point = Point(low + pitch * rng.below(count), low + pitch * rng.below(count))
    at = rng.below(corners.size)
    changed = corners[..at] + [point] + corners[at + rng.below(2)..]
    if is_simple(changed) { corners = changed }
  }

  if rng.below(2) == 0 { corners.reverse() }
  corners
}

test "the model parts an hourglass only if the cutter spans its waist" {
  corners =
    [(10, 10), (50, 10), (33, 30), (50, 50), (10, 50), (27, 30)].map(((x, y)) => Point(x, y))
  sheet = Sheet(edges_of(corners), 60, 10, 1)
  expect sheet.pieces(2.5, 3.5).size == 2 and sheet.pieces(3, 3.5).size == 3
}

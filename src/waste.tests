// A slow model of a piercing's waste, for other tests: it samples the wood on a grid, and notes
// when the cutter first reaches each cell. It shares no geometry with the code that routes the
// cutter.
import ./geometry { Point, Segment }
import ./wood

// Cells are `pitch` steps apart. `cut_at` counts cuts, with the share of the one that's under way.
pub type Waste { side: Size, pitch: F64, radius: F64, cut_at: List<F64> }

fn Waste.place(self, cell: Int) -> (F64, F64) {
  (F64(cell % @side) * @pitch, F64(cell / @side) * @pitch)
}

fn Waste.lines_between(self, low: F64, high: F64) -> (Int, Int) {
  (
    ((low - @radius) / @pitch).to_int_clamped(0, @side),
    ((high + @radius) / @pitch + 2).to_int_clamped(0, @side),
  )
}

// Returns at least the cells that are under the cutter as it goes between two places.
fn Waste.cells_around(self, from: (F64, F64), to: (F64, F64)) -> List<Int> {
  (left, right) = @lines_between(min(from.0, to.0), max(from.0, to.0))
  (bottom, top) = @lines_between(min(from.1, to.1), max(from.1, to.1))
  var cells = List<Int>()
  for row in bottom..top {
    for column in left..right { cells.push(row * @side + column) }
  }

  cells
}

// The sheet runs from 0 to `size` steps both ways, and its first cell may not be cut.
pub fn Waste.new(cuts: [Segment], cutter: Int, size: Int, side: Size) -> Waste {
  (pitch, radius) = (F64(size) / F64(side), F64(cutter) / 2)
  var waste = Waste { side, pitch, radius, cut_at: List.filled(side * side, F64.infinity()) }
  for done, cut in cuts {
    from = (F64(cut.from.x), F64(cut.from.y))
    to = (F64(cut.to.x), F64(cut.to.y))
    for cell in waste.cells_around(from, to) {
      (x, y) = waste.place(cell)
      if waste.cut_at[cell] < F64(done) or wood.distance(cut, x, y) > radius + 0.000_001 {
        continue
      }

      // The cutter's front is half a chord ahead of its centre.
      (dx, dy, px, py) = (to.0 - from.0, to.1 - from.1, x - from.0, y - from.1)
      length = max(cut.length(), 1)
      half_chord = max(radius * radius - ((px * dy - py * dx) / length).powi(2), 0).sqrt()
      share = ((px * dx + py * dy) / length - half_chord) / length
      waste.cut_at[cell] = F64(done) + share.clamp(0, 0.999_999)
    }
  }

  waste
}

// Returns a place that's left, though a cutter at least `depth` inside the edge would cover it.
pub fn Waste.missed(self, corners: [Point], depth: F64) -> (F64, F64)? {
  sides = wood.edges_of(corners)
  has_room = List.filled_by(@cut_at.size, cell => {
    (x, y) = @place(cell)
    sides.all(side => wood.distance(side, x, y) >= depth)
      and geometry.surrounds(
        corners,
        Point(
          x.to_int_clamped(0, geometry.max_position),
          y.to_int_clamped(0, geometry.max_position),
        ),
      )
  })

  for centre, is_deep in has_room {
    if not is_deep { continue }
    (x, y) = @place(centre)

    // What's covered from amid such places is also covered from their border, or is one of them.
    is_amid = [centre - 1, centre + 1, centre - @side, centre + @side].all(next => has_room[next])
    cells: List<Int> = if is_amid { [centre] } else { @cells_around((x, y), (x, y)) }
    for cell in cells {
      place = @place(cell)
      is_covered = (place.0 - x).powi(2) + (place.1 - y).powi(2) <= @radius * @radius
      if is_covered and @cut_at[cell] == F64.infinity() { return place }
    }
  }

  none
}

// Cells that hang together. Each leads to its piece's root, which has the piece's extent.
data Piece { parent: Int, left: Int, bottom: Int, right: Int, top: Int }

fn root_of(edit pieces: List<Piece>, cell: Int) -> Int {
  var at = cell
  while pieces[at].parent != at {
    pieces[at].parent = pieces[pieces[at].parent].parent
    at = pieces[at].parent
  }

  at
}

fn join(edit pieces: List<Piece>, cell: Int, other: Int) {
  (a, b) = (root_of(edit pieces, cell), root_of(edit pieces, other))

  // The board has the first cell, so that stays its root.
  (kept, added) = (min(a, b), max(a, b))
  pieces[kept] = Piece {
    parent: kept,
    left: min(pieces[a].left, pieces[b].left),
    bottom: min(pieces[a].bottom, pieces[b].bottom),
    right: max(pieces[a].right, pieces[b].right),
    top: max(pieces[a].top, pieces[b].top),
  }

  pieces[added].parent = kept
}

// Returns the diagonal, in steps, of the largest piece that's ever free of the board. It runs the
// cutting backwards, putting each cell back and joining it to its neighbours. A spike of wood can
// be thinner than a cell, so the wood that's within `allowance` of the edge is a neighbour too.
pub fn Waste.largest_loose(self, corners: [Point], allowance: Int) -> F64 {
  sides = wood.edges_of(corners)
  var pieces = List.filled_by(@cut_at.size, cell => {
    (column, row) = (cell % @side, cell / @side)
    Piece { parent: cell, left: column, bottom: row, right: column, top: row }
  })

  var largest = 0.0
  latest_first = List.filled_by(@cut_at.size, cell => cell).sorted_by(cell => -@cut_at[cell])
  for together in latest_first.chunks_by(cell => @cut_at[cell].bits()) {
    for cell in together {
      (x, y) = @place(cell)
      if sides.any(side => wood.distance(side, x, y) <= F64(allowance) + @pitch) {
        join(edit pieces, cell, 0)
      }

      for step in [1, @side - 1, @side, @side + 1] {
        for next in [cell - step, cell + step] {
          if @cut_at.get(next) is some(time) and time >= @cut_at[cell] {
            join(edit pieces, cell, next)
          }
        }
      }
    }

    for cell in together {
      root = root_of(edit pieces, cell)
      if root == 0 { continue }
      (width, height) =
        (pieces[root].right - pieces[root].left, pieces[root].top - pieces[root].bottom)
      largest = max(largest, F64(width * width + height * height).sqrt() * @pitch)
    }
  }

  largest
}

const square = [Point(10, 10), Point(70, 10), Point(70, 70), Point(10, 70)]

test "the model sees a slug come free, even if it's ground away afterwards" {
  rim = wood.edges_of([Point(20, 20), Point(60, 20), Point(60, 60), Point(20, 60)])
  rows = [28, 36, 44, 52].map(y => Segment { from: Point(20, y), to: Point(60, y) })
  expect Waste(rows + rim, 10, 80, 80).largest_loose(square, 0) == 0
  expect Waste(rim + rows, 10, 80, 80).largest_loose(square, 0) > 35
  expect Waste(rim + rows, 10, 80, 80).missed(square, 10) is none
  expect Waste(rim + rows, 10, 80, 80).missed(square, 9) is not none
  expect Waste(rim + rows[1..], 10, 80, 80).missed(square, 10) is not none
}

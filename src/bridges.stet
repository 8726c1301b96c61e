// Chooses where an outline's bridges go, and routes the cutter over them.
import ./design { BridgeCount }
import ./edges { Edge }
import ./geometry { Polygon, Segment }
import ./legacy { Stroke }
import ./room { Board, Span }
import ./writer { Route }

// The cutter is raised over `gap`, which lies on the edge that leaves this corner.
pub data Bridge { corner: Size, gap: Segment }

pub data NoRoom { room_for: Size }

// The bridges would all be in one bunch.
pub data Hinge {}

// A place for a bridge. `around` is its distance along the outline, and `margin` its distance from
// the nearer end of its free span.
data Slot { bridge: Bridge, around: Int, margin: Int }

// Fits as many bridges as possible into the spans, with `spacing` between them. Returns where each
// starts, and its margin.
fn pack(spans: [Span], length: Int, spacing: Int) -> List<(Int, Int)> {
  pitch = length + spacing
  var packed = List<(Int, Int)>(), free_from = 0
  for at, span in spans {
    start = max(span.start, free_from)
    if span.end - start < length { continue }
    count = (span.end - start + spacing) / pitch

    // Centres the row in its span, as far as that takes no room from the next span.
    limit = if spans.get(at + 1) is some(next) {
      min(span.end, next.start - spacing)
    } else {
      span.end
    }

    first = start + max(limit + spacing - start - count * pitch, 0) / 2
    free_from = first + count * pitch
    for from in first..free_from by pitch {
      packed.push((from, min(from - span.start, span.end - from - length)))
    }
  }

  packed
}

// Returns the slots in order, and the outline's length.
fn slots_on(board: Board, outline: Size) -> (List<Slot>, Int) {
  settings = board.panel.settings
  corners = board.panel.cuts[outline].corners
  var slots = List<Slot>(), around = 0
  for corner in 0..corners.size {
    segment = geometry.edge(corners, corner)

    // On a slope, rounding both ends to the grid can shorten a distance by nearly two steps.
    allowance = if segment.from.x == segment.to.x or segment.from.y == segment.to.y { 0 } else { 2 }
    length = settings.gap() + allowance
    if segment.length_squared() > length * length {
      spans = board.free_spans(Edge { shape: outline, corner, segment })
      for (from, margin) in pack(spans, length, settings.cutter + allowance) {
        gap = Segment { from: segment.point_at(from), to: segment.point_at(from + length) }
        slots.push(Slot { bridge: Bridge { corner, gap }, around: around + from, margin })
      }
    }

    around += segment.length_squared().isqrt()
  }

  (slots, around)
}

// Goes once round from the first slot, and takes each next slot that's `spacing` further on.
// Returns none if that doesn't find enough, or leaves too little before the first.
fn walk(slots: [Slot], perimeter: Int, count: Int, first: Size, spacing: Int) -> List<Size>? {
  require count >= 1 and first < slots.size
  claim if result is some(chosen) { chosen.size == count }

  var chosen: List<Size> = [first], around = slots[first].around
  while chosen.size < count {
    next = slots.partition_point(slot => slot.around < around + spacing)
    around = (try slots.get(next)).around
    chosen.push(next)
  }

  if slots[first].around + perimeter - around >= spacing { chosen } else { none }
}

// Chooses the slots whose closest two are furthest apart, since bridges in a bunch act as a hinge.
// Where several choices are as good, it starts from the slot with the most margin.
fn spread(slots: [Slot], perimeter: Int, count: BridgeCount) -> List<Size> {
  require count <= slots.size
  claim result.size == count

  // No spacing is over `widest`. A choice that starts later than that could trade its last slot for
  // the very first, and be no worse.
  widest = perimeter / count
  start_count = slots.partition_point(slot => slot.around < slots[0].around + widest)

  var best: List<Size> = List.filled_by(count, at => at), best_spacing = 0
  for first in List.filled_by(start_count, at => at).sorted_by(at => -slots[at].margin) {
    // This searches by halves, after one try has shown that this start is an improvement.
    var spacing = best_spacing + 1, too_wide = widest + 1
    while spacing < too_wide {
      if walk(slots, perimeter, count, first, spacing) is some(chosen) {
        best = chosen
        best_spacing = spacing
      } else {
        too_wide = spacing
      }

      spacing = best_spacing + (too_wide - best_spacing).ceil_div(2)
    }
  }

  best
}

// Whether two or more bridges all fit within a tenth of their outline. They have to be in order. It
// doesn't use a slot's `around`, whose rounding adds up over the many edges of a curve.
fn is_hinge(corners: Polygon, bridges: [Bridge]) -> Bool {
  if bridges.size < 2 { return false }
  var to_corner = List<F64>(), perimeter = 0.0
  for corner in 0..corners.size {
    to_corner.push(perimeter)
    perimeter += geometry.edge(corners, corner).length()
  }

  starts = bridges.map(
    bridge => to_corner[bridge.corner]
      + Segment { from: corners[bridge.corner], to: bridge.gap.from }.length()
  )
  ends = List.filled_by(bridges.size, at => starts[at] + bridges[at].gap.length())

  // The bunch may begin at any bridge, and go on past the outline's start to the one before it.
  var shortest = ends[bridges.size - 1] - starts[0]
  for at in 1..bridges.size {
    shortest = min(shortest, perimeter + ends[at - 1] - starts[at])
  }

  10 * shortest <= perimeter
}

// Returns the outline's bridges, in the order that the cutter reaches them.
pub fn place(board: Board, outline: Size) -> List<Bridge> {
  claim if succeeds { result.size == board.panel.settings.bridges }

  (slots, perimeter) = slots_on(board, outline)
  count = board.panel.settings.bridges
  if slots.size < count { fail NoRoom { room_for: slots.size } }
  chosen = spread(slots, perimeter, count).map(at => slots[at].bridge)
  if is_hinge(board.panel.cuts[outline].corners, chosen) { fail Hinge {} }
  chosen
}

// The way round an outline from its first corner. The bridges have to be in order.
pub fn route(corners: Polygon, bridges: [Bridge]) -> Route {
  var strokes = List<Stroke>(), next = 0
  for corner in 0..corners.size {
    while bridges.get(next) is some(bridge) and bridge.corner == corner {
      strokes.push(Stroke { to: bridge.gap.from, is_cutting: true })
      strokes.push(Stroke { to: bridge.gap.to, is_cutting: false })
      next += 1
    }

    strokes.push(Stroke { to: geometry.edge(corners, corner).to, is_cutting: true })
  }

  strokes
}

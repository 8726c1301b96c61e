// Chooses where an outline's bridges go, and routes the cutter over them.
import ./design { BridgeCount }
import ./edges { Edge }
import ./geometry { Polygon, Segment }
import ./legacy { Stroke }
import ./room { Board, Span }
import ./writer { Route }

// The cutter is raised over `gap`, which lies on the edge that leaves this corner.
pub data Bridge { corner: Size, gap: Segment }

pub data NoRoom { room_for: Size }

// The bridges would all be in one bunch.
pub data Hinge {}

// Fits as many bridges as possible into the spans, with `spacing` between them. Returns where each
// starts, and its margin.
fn pack(spans: [Span], length: Int, spacing: Int) -> List<(Int, Int)> {
  pitch = length + spacing
  var packed = List<(Int, Int)>(), free_from = 0
  for at, span in spans {
    start = max(span.start, free_from)
    if span.end - start < length { continue }
    count = (span.end - start + spacing) / pitch

    // Centres the row in its span, as far as that takes no room from the next span.
    limit = if spans.get(at + 1) is some(next) {
      min(span.end, next.start - spacing)
    } else {
      span.end
    }

    first = start + max(limit + spacing - start - count * pitch, 0) / 2
    free_from = first + count * pitch
    for from in first..free_from by pitch {
      packed.push((from, min(from - span.start, span.end - from - length)))
    }
  }

  packed
}

// One of the bridges that `pack` fits. `margin` is its distance from the nearer end of its span.
data Slot { start: Int, margin: Int }

// A gap of `length` may start anywhere from `first` to `last`, on the edge that begins at `origin`.
// The next has to start at least `pitch` further on.
data Lane { edge: Edge, origin: Int, first: Int, last: Int, length: Int, pitch: Int }

// The room on an outline, in order. Places are in steps along the outline from its first corner,
// and may go on round it again.
data Ring { lanes: List<Lane>, slots: List<Slot>, perimeter: Int }

// `spans_on` is given each edge, and the length of a gap on it.
fn Ring.new(board: Board, outline: Size, spans_on: fn(Edge, Int) -> List<Span>) -> Ring {
  settings = board.panel.settings
  corners = board.panel.cuts[outline].corners
  var lanes = List<Lane>(), slots = List<Slot>(), around = 0.0
  for corner in 0..corners.size {
    edge = Edge { shape: outline, corner, segment: geometry.edge(corners, corner) }

    // On a slope, rounding both ends to the grid can shorten a distance by nearly two steps.
    allowance = if edge.segment.is_sloping() { 2 } else { 0 }
    (length, spacing) = (settings.gap() + allowance, settings.cutter + allowance)
    if edge.segment.length_squared() > length * length {
      origin = room.whole(around.round())
      spans = spans_on(edge, length)
      for span in spans.filter(span => span.end - span.start >= length) {
        (first, last) = (origin + span.start, origin + span.end - length)
        lanes.push(Lane { edge, origin, first, last, length, pitch: length + spacing })
      }

      for (from, margin) in pack(spans, length, spacing) {
        slots.push(Slot { start: origin + from, margin })
      }
    }

    around += edge.segment.length()
  }

  Ring { lanes, slots, perimeter: room.whole(around.round()) }
}

// Returns the first start that isn't before this place.
fn Ring.first_from(self, place: Int) -> Int {
  within = place.floor_mod(@perimeter)
  next = @lanes.get(@lanes.partition_point(lane => lane.last < within))
  place - within + max(within, next?.first else @lanes[0].first + @perimeter)
}

// Returns the last start that isn't after this place.
fn Ring.last_up_to(self, place: Int) -> Int {
  within = place.floor_mod(@perimeter)
  before = @lanes.get(@lanes.partition_point(lane => lane.first <= within) - 1)
  place - within + min(within, before?.last else @lanes[@lanes.size - 1].last - @perimeter)
}

fn Ring.lane_at(self, start: Int) -> Lane {
  within = start.floor_mod(@perimeter)
  @lanes[@lanes.partition_point(lane => lane.last < within)]
}

// Returns where the next bridge can start, if that has to be at least `spacing` further on.
fn Ring.after(self, start: Int, spacing: Int) -> Int {
  @first_from(start + max(spacing, @lane_at(start).pitch))
}

// Returns starts that are all at least `spacing` apart, and are the earliest such from `from` on.
fn Ring.walk(self, count: BridgeCount, from: Int, spacing: Int) -> List<Int>? {
  claim if result is some(starts) { starts.size == count }

  // If there are any such, then there are some with a start between `from` and this.
  latest = @after(from, spacing)
  var first = from
  while first <= latest {
    var starts: List<Int> = [first]
    while starts.size < count { starts.push(@after(starts[starts.size - 1], spacing)) }

    // The first bridge has to keep ahead of the last, which can't be brought any further back.
    needed = @after(starts[count - 1], spacing) - @perimeter
    if needed <= first { return starts }
    first = needed
  }

  none
}

// Chooses the starts whose closest two are furthest apart, since bridges in a bunch act as a hinge.
// Where several choices are as good, it begins at the slot with the most margin, or soonest after.
fn Ring.spread(self, count: BridgeCount) -> List<Int> {
  require count <= @slots.size
  claim result.size == count

  from = (@slots.min_by(slot => -slot.margin) else panic("there are slots")).start
  var widest = 0, too_wide = @perimeter / count + 1
  while too_wide - widest > 1 {
    spacing = (widest + too_wide) / 2
    if @walk(count, from, spacing) is none { too_wide = spacing } else { widest = spacing }
  }

  @walk(count, from, widest) else panic("the slots show that there's room")
}

// Moves the two ends of a bunch as far out as they can go, which brings no two bridges closer than
// the closest were. If it's still a bunch, then all of the room is within it.
fn Ring.stretched(self, bunch: [Int]) -> List<Int> {
  claim result.size == bunch.size

  opposite = bunch[0] + @perimeter / 2
  var starts = bunch.map(start => opposite + (start - opposite).floor_mod(@perimeter)).sorted()
  starts[0] = @first_from(opposite)

  // The last mustn't go so far round that it comes up behind the first.
  starts[bunch.size - 1] = @last_up_to(starts[0] + @perimeter * 3 / 4)
  starts
}

// Returns the bridges that start at these places, in the order that the cutter reaches them.
fn Ring.bridges_at(self, starts: [Int]) -> List<Bridge> {
  claim result.size == starts.size

  starts.map(start => start.floor_mod(@perimeter)).sorted().map(start => {
    lane = @lane_at(start)
    Bridge {
      corner: lane.edge.corner,
      gap: lane.edge.segment.part(start - lane.origin, lane.length),
    }
  })
}

// Whether two or more bridges all fit within a tenth of their outline. They have to be in order.
fn is_hinge(corners: Polygon, bridges: [Bridge]) -> Bool {
  if bridges.size < 2 { return false }
  var to_corner = List<F64>(), perimeter = 0.0
  for corner in 0..corners.size {
    to_corner.push(perimeter)
    perimeter += geometry.edge(corners, corner).length()
  }

  starts = bridges.map(
    bridge => to_corner[bridge.corner]
      + Segment { from: corners[bridge.corner], to: bridge.gap.from }.length()
  )
  ends = List.filled_by(bridges.size, at => starts[at] + bridges[at].gap.length())

  // The bunch may begin at any bridge, and go on past the outline's start to the one before it.
  var shortest = ends[bridges.size - 1] - starts[0]
  for at in 1..bridges.size {
    shortest = min(shortest, perimeter + ends[at - 1] - starts[at])
  }

  10 * shortest <= perimeter
}

fn ring_for(board: Board, outline: Size, count: BridgeCount) -> Ring {
  // A lone bridge has no other to keep away from, so it leaves a step to spare if it can.
  if count == 1 {
    roomy = Ring(board, outline, (edge, _) => board.roomy_spans(edge))
    if not roomy.slots.is_empty() { return roomy }
  }

  Ring(board, outline, (edge, length) => board.free_spans(edge, length))
}

// Returns the outline's bridges, in the order that the cutter reaches them.
pub fn place(board: Board, outline: Size) -> List<Bridge> {
  claim if succeeds { result.size == board.panel.settings.bridges }

  count = board.panel.settings.bridges
  ring = ring_for(board, outline, count)
  if ring.slots.size < count { fail NoRoom { room_for: ring.slots.size } }

  corners = board.panel.cuts[outline].corners
  starts = ring.spread(count)
  spread = ring.bridges_at(starts)
  if not is_hinge(corners, spread) { return spread }

  // Only the closest two have been kept apart, so the others may have room to go further.
  stretched = ring.bridges_at(ring.stretched(starts))
  if is_hinge(corners, stretched) { fail Hinge {} }
  stretched
}

// The way round an outline from its first corner. The bridges have to be in order.
pub fn route(corners: Polygon, bridges: [Bridge]) -> Route {
  var strokes = List<Stroke>(), next = 0
  for corner in 0..corners.size {
    while bridges.get(next) is some(bridge) and bridge.corner == corner {
      strokes.push(Stroke { to: bridge.gap.from, is_cutting: true })
      strokes.push(Stroke { to: bridge.gap.to, is_cutting: false })
      next += 1
    }

    strokes.push(Stroke { to: geometry.edge(corners, corner).to, is_cutting: true })
  }

  strokes
}

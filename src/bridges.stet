// Chooses where an outline's bridges go, and routes the cutter over them.
import ./design { BridgeCount }
import ./edges { Edge }
import ./floats
import ./geometry { Polygon, Segment }
import ./legacy { Stroke }
import ./room { Board, Span }
import ./writer { Route }

// The cutter is raised over `gap`, which lies on the edge that leaves this corner.
pub data Bridge { corner: Size, gap: Segment }

pub data NoRoom { room_for: Size }

// The bridges would all be in one bunch.
pub data Hinge {}

// A gap of `length` may start anywhere from `first` to `last`, on the edge that begins at `origin`.
// The next has to start at least `pitch` further on, so one that starts after `last_free` crowds
// the span beyond.
data Lane {
  edge: Edge,
  origin: Int,
  first: Int,
  last: Int,
  last_free: Int,
  length: Int,
  pitch: Int,
}

// Returns a lane for each of an edge's spans that's long enough. Gaps are `spacing` apart.
fn lanes_in(edge: Edge, origin: Int, spans: [Span], length: Int, spacing: Int) -> List<Lane> {
  pitch = length + spacing
  var lanes = List<Lane>()
  for at, span in spans {
    (first, last) = (origin + span.start, origin + span.end - length)
    if last < first { continue }
    last_free = if spans.get(at + 1) is some(next) {
      min(last, origin + next.start - pitch)
    } else {
      last
    }

    lanes.push(Lane { edge, origin, first, last, last_free, length, pitch })
  }

  lanes
}

// The room on an outline, in order. Places are in steps along the outline from its first corner,
// and may go on round it again.
data Ring { lanes: List<Lane>, perimeter: Int }

// Returns how far along the outline each corner is, and lastly the whole way round.
fn distances_along(corners: Polygon) -> List<F64> {
  var distances: List<F64> = [0]
  for corner in 0..corners.size {
    distances.push(distances[corner] + geometry.edge(corners, corner).length())
  }

  distances
}

// How closely a bridge may approach cuts and carving.
type Fit = with_a_step_to_spare | to_the_limit

fn Ring.new(board: Board, outline: Size, fit: Fit) -> Ring {
  settings = board.panel.settings
  corners = board.panel.shapes[outline].corners
  distances = distances_along(corners)
  var lanes = List<Lane>()
  for corner in 0..corners.size {
    edge = Edge { shape: outline, corner, segment: geometry.edge(corners, corner) }

    // On a slope, rounding both ends to the grid can shorten a distance by nearly two steps.
    shortening = if edge.segment.is_sloping() { 2 } else { 0 }
    (length, spacing) = (settings.gap() + shortening, settings.cutter + shortening)
    if edge.segment.length_squared() <= length * length { continue }

    spans = match fit {
      :with_a_step_to_spare => board.spans_with_a_step_to_spare(edge)
      :to_the_limit => board.spans_to_the_limit(edge, length)
    }

    lanes.append(lanes_in(edge, floats.whole(distances[corner].round()), spans, length, spacing))
  }

  Ring { lanes, perimeter: floats.whole(distances[corners.size].round()) }
}

// A start for a bridge, and its distance from the nearer end of its lane.
data Slot { start: Int, margin: Int }

// Fits as many bridges as possible, in order, which shows how many there's room for and where one
// has the most. Each lane's row of them is centred, as far as that takes no room from the next.
fn Ring.packed(self) -> List<Slot> {
  var slots = List<Slot>(), free_from = 0
  for lane in @lanes {
    earliest = max(lane.first, free_from)
    if earliest > lane.last { continue }
    row_length = (lane.last - earliest) / lane.pitch * lane.pitch
    first = earliest + max(lane.last_free - earliest - row_length, 0) / 2
    free_from = first + row_length + lane.pitch
    for start in first..free_from by lane.pitch {
      slots.push(Slot { start, margin: min(start - lane.first, lane.last - start) })
    }
  }

  slots
}

fn roomiest(slots: [Slot]) -> Int? { slots.max_by(slot => slot.margin)?.start }

// Returns the first start that isn't before this place.
fn Ring.first_from(self, place: Int) -> Int {
  within = place.floor_mod(@perimeter)
  next = @lanes.get(@lanes.partition_point(lane => lane.last < within))
  place - within + max(within, next?.first else @lanes[0].first + @perimeter)
}

// Returns the last start that isn't after this place.
fn Ring.last_up_to(self, place: Int) -> Int {
  within = place.floor_mod(@perimeter)
  before = @lanes.get(@lanes.partition_point(lane => lane.first <= within) - 1)
  place - within + min(within, before?.last else @lanes[@lanes.size - 1].last - @perimeter)
}

fn Ring.lane_at(self, start: Int) -> Lane {
  within = start.floor_mod(@perimeter)
  @lanes[@lanes.partition_point(lane => lane.last < within)]
}

// Returns where the next bridge can start, if that has to be at least `spacing` further on.
fn Ring.after(self, start: Int, spacing: Int) -> Int {
  @first_from(start + max(spacing, @lane_at(start).pitch))
}

// Returns starts that are all at least `spacing` apart, and are the earliest such from `from` on.
fn Ring.walk(self, count: BridgeCount, from: Int, spacing: Int) -> List<Int>? {
  claim if result is some(starts) { starts.size == count }

  // If there are any such, then there are some with a start between `from` and this.
  latest = @after(from, spacing)
  var first = from
  while first <= latest {
    var starts: List<Int> = [first]
    while starts.size < count { starts.push(@after(starts[starts.size - 1], spacing)) }

    // The first bridge has to keep ahead of the last, which can't be brought any further back.
    needed = @after(starts[count - 1], spacing) - @perimeter
    if needed <= first { return starts }
    first = needed
  }

  none
}

// Returns as many starts as are given, with the closest two as far apart as they can be, since
// bridges in a bunch act as a hinge. Where several choices are as good, it begins at `from`, or
// soonest after.
fn Ring.spread(self, starts: [Int], from: Int) -> List<Int> {
  require not starts.is_empty()
  claim result.size == starts.size

  var best = copy starts, widest = 0, too_wide = @perimeter / starts.size + 1
  while too_wide - widest > 1 {
    spacing = (widest + too_wide) / 2
    if @walk(starts.size, from, spacing) is some(wider) {
      best = wider
      widest = spacing
    } else {
      too_wide = spacing
    }
  }

  best
}

// Moves the two ends of a bunch as far out as they can go, which brings no two bridges closer than
// the closest were. If it's still a bunch, then all of the room is within it.
fn Ring.stretched(self, bunch: [Int]) -> List<Int> {
  claim result.size == bunch.size

  opposite = bunch[0] + @perimeter / 2
  var starts = bunch.map(start => opposite + (start - opposite).floor_mod(@perimeter)).sorted()
  starts[0] = @first_from(opposite)

  // The last mustn't go so far round that it comes up behind the first.
  starts[bunch.size - 1] = @last_up_to(starts[0] + @perimeter * 3 / 4)
  starts
}

// Returns the bridges that start at these places, in the order that the cutter reaches them.
fn Ring.bridges_at(self, starts: [Int]) -> List<Bridge> {
  claim result.size == starts.size

  starts.map(start => start.floor_mod(@perimeter)).sorted().map(start => {
    lane = @lane_at(start)
    Bridge {
      corner: lane.edge.corner,
      gap: lane.edge.segment.part(start - lane.origin, lane.length),
    }
  })
}

// Whether the bridges all fit within a tenth of their outline. They have to be in order.
fn is_hinge(corners: Polygon, bridges: [Bridge]) -> Bool {
  to_corner = distances_along(corners)
  perimeter = to_corner[corners.size]
  starts = bridges.map(
    bridge => to_corner[bridge.corner]
      + Segment { from: corners[bridge.corner], to: bridge.gap.from }.length()
  )
  ends = List.filled_by(bridges.size, at => starts[at] + bridges[at].gap.length())

  // The bunch may begin at any bridge, and go on past the outline's start to the one before it.
  var shortest = ends[bridges.size - 1] - starts[0]
  for at in 1..bridges.size {
    shortest = min(shortest, perimeter + ends[at - 1] - starts[at])
  }

  10 * shortest <= perimeter
}

// A lone bridge has no other to keep away from, so it goes where it has the most room.
fn place_one(board: Board, outline: Size) -> List<Bridge> {
  claim if succeeds { result.size == 1 }

  for fit in [Fit.with_a_step_to_spare, :to_the_limit] {
    ring = Ring(board, outline, fit)
    if roomiest(ring.packed()) is some(start) { return ring.bridges_at([start]) }
  }

  fail NoRoom { room_for: 0 }
}

fn place_several(board: Board, outline: Size, count: BridgeCount) -> List<Bridge> {
  claim if succeeds { result.size == count }

  ring = Ring(board, outline, :to_the_limit)
  packed = ring.packed()
  from = roomiest(packed) else fail NoRoom { room_for: 0 }
  if packed.size < count { fail NoRoom { room_for: packed.size } }

  corners = board.panel.shapes[outline].corners
  starts = ring.spread(packed[..count].map(slot => slot.start), from)
  spread = ring.bridges_at(starts)
  if not is_hinge(corners, spread) { return spread }

  // Only the closest two have been kept apart, so the others may have room to go further.
  stretched = ring.bridges_at(ring.stretched(starts))
  if is_hinge(corners, stretched) { fail Hinge {} }
  stretched
}

// Returns the outline's bridges, in the order that the cutter reaches them.
pub fn place(board: Board, outline: Size) -> List<Bridge> {
  claim if succeeds { result.size == board.panel.settings.bridges }

  count = board.panel.settings.bridges
  if count == 1 { place_one(board, outline) } else { place_several(board, outline, count) }
}

// The way round an outline from its first corner. The bridges have to be in order.
pub fn route(corners: Polygon, bridges: [Bridge]) -> Route {
  var strokes = List<Stroke>(), next = 0
  for corner in 0..corners.size {
    while bridges.get(next) is some(bridge) and bridge.corner == corner {
      strokes.push(Stroke { to: bridge.gap.from, is_cutting: true })
      strokes.push(Stroke { to: bridge.gap.to, is_cutting: false })
      next += 1
    }

    strokes.push(Stroke { to: geometry.edge(corners, corner).to, is_cutting: true })
  }

  strokes
}

// A slow model of the room for bridges, which tries a raised stretch at every step of an outline.
import math { tau }
import random
import ./bridges { Hinge, NoRoom }
import ./design { Panel, Settings, Shape }
import ./geometry { Point, Segment }
import ./room { Board }
import ./wood

// A raised stretch, measured along the outline.
data Place { start: F64, end: F64 }

fn is_sloping(side: Segment) -> Bool { side.from.x != side.to.x and side.from.y != side.to.y }

fn place_of(sides: [Segment], corner: Size, gap: Segment) -> Place {
  start = sides[..corner].sum(side => side.length())
    + Segment { from: sides[corner].from, to: gap.from }.length()
  Place { start, end: start + gap.length() }
}

// The stretch has to be clear where the edge truly runs, and also once its ends are on the grid.
fn keeps_from(side: Segment, from: Int, to: Int, obstacle: Segment, reach: Int) -> Bool {
  if not side.comes_within(obstacle, reach + 1) { return true }
  if Segment { from: side.point_at(from), to: side.point_at(to) }.comes_within(obstacle, reach) {
    return false
  }

  for steps in from..=to {
    share = F64(steps) / side.length()
    x = F64(side.from.x) + share * F64(side.to.x - side.from.x)
    y = F64(side.from.y) + share * F64(side.to.y - side.from.y)
    if is_sloping(side) and wood.distance(obstacle, x, y) < F64(reach) + 0.02 { return false }
  }

  true
}

fn free_places(panel: Panel) -> List<Place> {
  settings = panel.settings
  sides = wood.edges_of(panel.shapes[0].corners)
  borders = panel.carvings.flat_map(carving => wood.edges_of(carving.corners))
  var places = List<Place>()
  for corner, side in sides {
    length = settings.bridge_width + settings.cutter + if is_sloping(side) { 2 } else { 0 }
    for from in 0..side.length_squared().isqrt() - length {
      gap = Segment { from: side.point_at(from), to: side.point_at(from + length) }
      (from_cuts, from_carving) =
        (settings.cutter + settings.least_wood + 4, settings.clearance + (settings.cutter + 1) / 2)
      is_free = not panel.carvings.any(carving => geometry.surrounds(carving.corners, gap.from))
        and borders.all(other => keeps_from(side, from, from + length, other, from_carving))
        and sides.all(
          other => other == side or keeps_from(side, from, from + length, other, from_cuts)
        )

      if is_free { places.push(place_of(sides, corner, gap)) }
    }
  }

  places
}

// Whether this many of the places can all have this much of the outline between them.
fn fit(places: [Place], perimeter: F64, count: Int, between: F64) -> Bool {
  places.any(first => {
    var last = first
    for _ in 1..count {
      last = places.get(places.partition_point(place => place.start < last.end + between))
        else return false
    }

    last.end + between <= first.start + perimeter
  })
}

// The least of the outline that has all of the places, which are in order.
fn extent(places: [Place], perimeter: F64) -> F64 {
  var least = places[places.size - 1].end - places[0].start
  for at in 1..places.size {
    least = min(least, perimeter + places[at - 1].end - places[at].start)
  }

  least
}

fn closest(places: [Place], perimeter: F64) -> F64 {
  var least = perimeter + places[0].start - places[places.size - 1].end
  for at in 1..places.size { least = min(least, places[at].start - places[at - 1].end) }
  least
}

// A ring of short edges with a few flats, which are often close together.
fn small_ring(edit rng: random.Rng) -> List<Point> {
  (base, width) = (rng.below(120), [8, 12, 16, 120][rng.below(4)])
  var is_corner = List.filled(120, true)
  for _ in 0..rng.between(1, 4) {
    first = base + rng.below(width)
    for at in first..first + rng.between(1, 4) { is_corner[at % 120] = false }
  }

  var corners = List<Point>()
  for at, is_kept in is_corner {
    angle = tau * F64(at) / 120
    [x, y] = [angle.cos(), angle.sin()].map(share => (400 + 300 * share).to_int_clamped(0, 800))
      else panic("expected two")

    if is_kept { corners.push(Point(x, y)) }
  }

  corners
}

// A long, thin carving, which may pass an edge at a glancing angle.
fn sliver(edit rng: random.Rng, side: Segment) -> List<Point> {
  [side.from, side.to, side.point_part_way(rng.float())].map(
    point => Point(point.x + rng.between(-30, 30), point.y + rng.between(-30, 30))
  )
}

fn carved_piece(edit rng: random.Rng) -> Panel {
  (right, top) = (rng.between(130, 700), rng.between(130, 700))
  corners = geometry.true_corners(match rng.below(4) {
    0 => [Point(100, 100), Point(right, 100), Point(right, top), Point(100, top)]
    1 => wood.tangle(edit rng, 100, 400)
    else => small_ring(edit rng)
  })

  var carvings = List<Shape>()
  for _ in 0..rng.below(4) {
    drawn = sliver(edit rng, wood.edges_of(corners)[rng.below(corners.size)])
    if geometry.Polygon.of(geometry.true_corners(drawn)) is some(carved) {
      carvings.push(Shape { name: "c", corners: carved })
    }
  }

  settings = Settings {
    bridges: rng.between(2, 5),
    bridge_width: rng.between(4, 12),
    cutter: rng.between(3, 8),
    clearance: rng.between(1, 12),
    least_wood: rng.between(1, 3),
  }

  Panel { name: "p", settings, shapes: [Shape { name: "a", corners }], carvings }
}

type Verdict = placed | no_room | hinge

fn places_rightly(seed: Int) -> Verdict {
  var rng = random.new(seed)
  panel = carved_piece(edit rng)
  sides = wood.edges_of(panel.shapes[0].corners)
  (free, perimeter) = (free_places(panel), sides.sum(side => side.length()))
  (count, cutter) = (panel.settings.bridges, F64(panel.settings.cutter))

  // Level and upright edges are used to the last step, and others to within 0.1 mm.
  spare = if sides.any(side => is_sloping(side)) { 10.0 } else { 1.0 }
  found = bridges.place(Board(panel), 0) catch e {
    match e {
      NoRoom(_) => {
        expect not fit(free, perimeter, count, cutter + spare - 1)
        return :no_room
      }
      Hinge(_) => {
        expect free.is_empty() or extent(free, perimeter) < perimeter / 10 + spare
        return :hinge
      }
    }
  }

  chosen = found.map(bridge => place_of(sides, bridge.corner, bridge.gap))
  expect closest(chosen, perimeter) >= cutter - 0.5 and extent(chosen, perimeter) > perimeter / 10
  expect not fit(free, perimeter, count, closest(chosen, perimeter) + spare)
  :placed
}

test "bridges are as far apart as there's room for, and are only a bunch if they have to be" (
  seed: u32,
) {
  set_time_limit(120s)
  _ = places_rightly(seed)
}

test "random pieces come with room, with none and with only enough for a bunch" {
  verdicts = List.filled_by(100, seed => places_rightly(seed))
  expect Verdict.all.all(kind => verdicts.count(verdict => verdict == kind) >= 10)
}

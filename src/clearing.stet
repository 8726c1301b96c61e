// Routes the cutter over a piercing, so that all of its waste is ground away. Rows come first, each
// widening the hole that the one before left, and the rim last, since it would cut free whatever
// was still inside it.
import ./bounds { Bounds }
import ./design { Settings, Shape }
import ./edges { Edges }
import ./geometry { Point, Reach, Segment }
import ./legacy { Stroke }
import ./passes { Pass }
import ./writer { Route }

// These say how many steps deeper than the inset each kind of move is aimed, to allow for rounding.
// The rim strays by under three, so even the finest cutter stays within the rows' ends and cuts off
// no shavings, and it's still well within the ten steps that may be spared.
const link_margin = 1
const row_margin = 2
const rim_margin = 5

// A piercing may be this many times as wide, and as high, as the cutter.
pub const most_cutters = 200

pub fn is_too_large(piercing: Shape, settings: Settings) -> Bool {
  bounds = Bounds.around(piercing.corners)
  max(bounds.right - bounds.left, bounds.top - bounds.bottom) > most_cutters * settings.cutter
}

// Goes to and fro, from the bottom up. Rows are half of the cutter apart, so no strip is left
// standing between two even where the row between them is broken.
fn rows(bounds: Bounds, border: Edges, settings: Settings) -> List<Pass> {
  pitch = settings.cutter.ceil_div(2)

  // They stop well short of the rim. Otherwise rows from either side of a spike could meet across
  // its point, and cut free the waste amid several such points before the rim got there. But if
  // they stopped much shorter, they'd leave a bar across a neck, for the rim to cut free.
  depth = settings.inset() + row_margin + settings.cutter / 10
  var found = List<Pass>(), is_returning = false
  for y in bounds.bottom + settings.inset() + pitch..bounds.top - settings.inset() by pitch {
    row = Segment { from: Point(bounds.left, y), to: Point(bounds.right, y) }
    parts = passes.along(row, border, depth)
    found.append(if is_returning { passes.backwards(parts) } else { parts })
    is_returning = not is_returning
  }

  found
}

// Whether the cutter can stay lowered from one pass to the next.
fn can_link(link: Segment, border: Edges, settings: Settings) -> Bool {
  longest: Reach = settings.cutter + 1
  link.from == link.to
    or (link.length_squared() <= longest * longest
      and border.near(link, settings.inset() + link_margin).is_empty())
}

// Returns none if the cutter fits nowhere. The piercing may not touch itself.
pub fn route(piercing: Shape, settings: Settings) -> Route? {
  bounds = Bounds.around(piercing.corners)
  if min(bounds.right - bounds.left, bounds.top - bounds.bottom)
      < 2 * (settings.inset() + rim_margin) {
    return none
  }

  border = Edges([piercing])
  rim = passes.rim(piercing.corners, border, settings.inset() + rim_margin)
  var strokes = List<Stroke>()
  for pass in rows(bounds, border, settings) + rim {
    start = pass[0]
    is_linked = strokes.last() is some(last)
      and can_link(Segment { from: last.to, to: start }, border, settings)

    if not is_linked and not geometry.surrounds(piercing.corners, start) { continue }
    strokes.push(Stroke { to: start, is_cutting: is_linked })
    for to in pass[1..] { strokes.push(Stroke { to, is_cutting: true }) }

    // The cutter is only lowered for a move, so a pass that was rounded to a point is given one.
    if not is_linked and pass.all(point => point == start) {
      strokes.push(Stroke { to: Point(start.x + 1, start.y), is_cutting: true })
    }
  }

  // The path starts where the cutter is first lowered, and goes back there raised.
  first = try strokes.first()
  strokes[1..] + [first]
}

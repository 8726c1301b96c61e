// Goes each time to the nearest shape that can be cut next.
import ./geometry { Point }
import ./pool { Pool }

// The shape isn't cut yet, and all that are inside it are.
pub spec fn is_ready(outers: [List<Size>], cut: [Size], id: Size) -> Bool {
  not cut.has(id) and every inner, around in outers { cut.has(inner) or not around.has(id) }
}

// Where the next shape is measured from.
pub spec fn place_after(starts: [Point], cut: [Size]) -> Point {
  if cut.last() is some(id) and id < starts.size { starts[id] } else { Point(0, 0) }
}

pub spec fn is_next(starts: [Point], outers: [List<Size>], cut: [Size], id: Size) -> Bool {
  id < starts.size and is_ready(outers, cut, id) and every other in 0..starts.size {
    if is_ready(outers, cut, other) { pool.goes_first(starts, place_after(starts, cut), id, other) }
  }
}

spec fn mentions(outers: [List<Size>], id: Int) -> Int {
  outers.sum(around => around.count(outer => outer == id))
}

proof fn is_mentioned(outers: [List<Size>], id: Size) {
  claim mentions(outers, id) >= 0
  claim (mentions(outers, id) == 0) == every around in outers { not around.has(id) }
}

// Returns how many shapes are inside each one.
fn count_inner(outers: [List<Size>]) -> List<Int> {
  claim result.size == outers.size
  claim every id, count in result { count == mentions(outers, id) }

  var counts = List.filled(outers.size, 0)
  for inner, around in outers {
    for at, outer in around {
      invariant every id, count in counts {
        count == mentions(outers[..inner], id) + around[..at].count(each => each == id)
      }

      counts[outer] += 1
    }
  }

  counts
}

// Returns the shapes' positions in the order to cut them. Each shape is measured by its point in
// `starts`, and `outers` has the positions of those that have to wait for it.
pub fn nearest_first(starts: [Point], outers: [List<Size>]) -> List<Size> {
  proved require outers.size == starts.size
  claim every turn, id in result { is_next(starts, outers, result[..turn], id) }

  // It only stops when no shape is ready.
  claim every id in 0..starts.size { not is_ready(outers, result, id) }

  var uncut_inside = count_inner(outers), ready = Pool(starts)
  for id, count in uncut_inside {
    invariant every other in 0..starts.size {
      ready.has(other) == (other < id and uncut_inside[other] == 0)
    }

    if count == 0 { ready.add(id) }
  }

  var order = List<Size>(), from = Point(0, 0)

  // This is `outers` with an empty list for each shape that's been cut.
  spec var waiting = outers
  while ready.nearest(from) is some(id) {
    invariant ready.points == starts
      and uncut_inside.size == starts.size
      and waiting.size == starts.size
    invariant from == place_after(starts, order)
    invariant every inner, around in waiting {
      around == if order.has(inner) { [] } else { outers[inner] }
    }

    invariant every other, count in uncut_inside { count == mentions(waiting, other) }
    invariant every other, count in uncut_inside {
      if order.has(other) {
        count == 0 and not ready.has(other)
      } else {
        ready.has(other) == (count == 0)
      }
    }

    prove every other in 0..starts.size { ready.has(other) == is_ready(outers, order, other) } by {
      is_mentioned(waiting, other)
    }

    spec waiting[id] = []
    order.push(id)
    from = starts[id]
    ready.remove(id)
    for at, outer in outers[id] {
      invariant every other, count in uncut_inside {
        count == mentions(waiting, other) + outers[id][at..].count(each => each == other)
      }

      invariant every other, count in uncut_inside {
        if order.has(other) {
          count == 0 and not ready.has(other)
        } else {
          ready.has(other) == (count == 0)
        }
      }

      uncut_inside[outer] -= 1
      if uncut_inside[outer] == 0 { ready.add(outer) }
    }
  }

  prove every id in 0..starts.size { not is_ready(outers, order, id) } by {
    is_mentioned(waiting, id)
  }

  order
}

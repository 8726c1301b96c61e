// Goes each time to the nearest shape that can be cut next.
import ./geometry { Point }
import ./pool { Pool }

// Returns how many shapes are inside each one.
fn count_inner(outers: [List<Size>]) -> List<Int> {
  var counts = List.filled(outers.size, 0)
  for around in outers {
    for outer in around { counts[outer] += 1 }
  }

  counts
}

// Returns the shapes' positions in the order to cut them. Each shape is measured by its point in
// `starts`, and `outers` has the positions of those that have to wait for it.
pub fn nearest_first(starts: [Point], outers: [List<Size>]) -> List<Size> {
  var uncut_inside = count_inner(outers), ready = Pool(starts)
  for id, count in uncut_inside {
    if count == 0 { ready.add(id) }
  }

  var order = List<Size>(), from = Point(0, 0)
  while ready.nearest(from) is some(id) {
    order.push(id)
    from = starts[id]
    ready.remove(id)
    for outer in outers[id] {
      uncut_inside[outer] -= 1
      if uncut_inside[outer] == 0 { ready.add(outer) }
    }
  }

  order
}

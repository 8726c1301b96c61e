import ./design
import ./legacy { Stroke }

const drawing = """
  panel p
  bridges 1
  outline a 0,0 100,0 100,100 0,100
  outline b 70,2 80,2 80,30
  carving small 40,4 42,4 41,6
  carving large 80,40 120,40 120,90 80,90
  """

// Reads a path in millimetres. The cutter is raised on the way to a point that follows a ^.
fn track(path: Str) -> Track {
  strokes = path.words().map(word => {
    numbers = word.trim_prefix("^").split(',').filter_map(text => geometry.Millimetres.read(text))
    Stroke { to: Point(numbers[0].units, numbers[1].units), is_cutting: not word.starts_with("^") }
  })

  Track { start: strokes[0].to, strokes: strokes[1..] }
}

const right_square = "0,0 10,0 ^16,0 100,0 100,100 0,100 0,0"
const right_triangle = "70,2 80,2 80,10 ^80,16 80,30 70,2"

fn check_square(path: Str) {
  check(Board(design.read(drawing)[0]), [1, 0], [track(right_triangle), track(path)])
}

fn check_first_edge(path: Str) { check_square("0,0 {path} 100,0 100,100 0,100 0,0") }

test "a right path passes" {
  check_first_edge(each("10,0 ^13,0 ^16,0 50,0.02", "4.05,0 ^10.05,0", "28.87,0 ^34.87,0"))
}

test "a path has to close, and go once round its own outline" {
  expect check_square("0,0 10,0 ^16,0 100,0 100,100 0,100 0,0.01") fails :not_closed
  expect check_square("0,0") fails :not_closed
  path = each(
    "0,0 10,0 ^16,0 50,0.03 100,0 100,100 0,100 0,0",
    "0,0 10,0 ^16,0 10,0 100,0 100,100 0,100 0,0",
    "0,0 20,0 10,0 ^16,0 100,0 100,100 0,100 0,0",
    "0,0 10,0 ^16,0 100,0 100,100 0,0",
    "0,0 10,0 ^16,0 100,0 100,100 0,100 0,0 100,0 0,0",
    "1,0 10,0 ^16,0 100,0 100,100 0,100 0,0 1,0",
  )

  expect check_square(path) fails :off_outline
}

test "an outline may not be missing or out of order" {
  board = Board(design.read(drawing)[0])
  square = track(right_square)
  triangle = track(right_triangle)
  check(board, [1, 0], [triangle, square])
  expect check(board, [1, 0], [square, triangle]) fails :off_outline
  expect check(board, [1, 0], [triangle]) fails :wrong_count
}

test "a wrong order is caught, even if the file follows it" {
  board = Board(design.read(drawing)[0])
  (square, triangle) = (track(right_square), track(right_triangle))
  expect check(board, [0, 1], [square, triangle]) fails :too_late
  expect check(board, [1, 1], [triangle, triangle]) fails :cut_twice
  expect check(board, [0], [square]) fails :wrong_count
}

test "an outline in another's bay may be cut before it or after" {
  board = Board(
    design.read("""
      panel p
      bridges 1
      outline cup 0,0 90,0 90,90 70,90 70,20 20,20 20,90 0,90
      outline in-bay 30,30 60,30 60,60
      """)[0]
  )
  cup = track("0,0 10,0 ^16,0 90,0 90,90 70,90 70,20 20,20 20,90 0,90 0,0")
  in_bay = track("30,30 45,30 ^51,30 60,30 60,60 30,30")
  check(board, [0, 1], [cup, in_bay])
  check(board, [1, 0], [in_bay, cup])
}

test "each kind of bad bridge is caught" {
  expect check_first_edge(each("", "10,0 ^16,0 20,0 ^26,0")) fails :bridge_count
  expect check_first_edge("10,0 ^15.99,0") fails :short_bridge
  expect check_first_edge(
    each("^6,0", "3,0 ^9,0", "3.04,0 ^9.04,0", "4.04,0 ^10.04,0", "72,0 ^78,0", "94,0 ^100,0")
  ) fails :near_cut
  expect check_first_edge(each("31,0 ^37,0", "28.88,0 ^34.88,0")) fails :near_carving
  expect check_square("0,0 100,0 100,60 ^100,66 100,100 0,100 0,0") fails :near_carving
}

// An L, whose arms are 10 mm wide.
fn check_piercing(path: Str) {
  drawn = "panel p\npiercing l 10,10 40,10 40,20 20,20 20,40 10,40"
  check(Board(design.read(drawn)[0]), [0], [track(path)])
}

test "a piercing's path may go anywhere while it's raised" {
  check_piercing("12.01,12.01 37.99,12.01 ^0,0 ^15,30 15,37.99 ^12.01,12.01")
}

test "a piercing's path has to close" {
  expect check_piercing(each("15,15 30,15 ^15,15.01", "15,15")) fails :not_closed
}

test "the lowered cutter keeps its half width and the allowance from a piercing's edge" {
  path = each(
    "15,15 38.01,15 ^15,15",
    "11.99,15 ^15,15 30,15 ^11.99,15",
    "15,15 ^15,11.99 15,15",
    "22.5,15 15,22.5 ^25,15 15,25 ^22.5,15",
    "15,15 30,30 ^15,15",
  )

  expect check_piercing(path) fails :near_edge
}

test "the cutter may not be lowered outside a piercing, even just at the start" {
  path = each("30,30 ^15,15 16,15 ^30,30", "15,15 16,15 ^30,30 31,30 ^15,15", "50,15 51,15 50,15")
  expect check_piercing(path) fails :outside
}

test "a piercing may not be cleared after the outline around it" {
  board = Board(design.read(drawing.replace("outline b", "piercing b"))[0])
  (square, clearing) = (track(right_square), track("75,5 77,5 75,5"))
  check(board, [1, 0], [clearing, square])
  expect check(board, [0, 1], [square, clearing]) fails :too_late
}

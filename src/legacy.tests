// These tests call the real C module.
import ./geometry { max_position }

const header = "JALI"
const start_at_origin: List<u8> = [0x80, 'S', 0, 0, 0, 0, 0, 0]

test "the old writer splits a long edge into short moves" {
  expect Legacy.encode([[Point(1, 258), Point(201, 258), Point(201, 261)]]) == concat([
    header,
    [0x80, 'S', 0, 0, 1, 0, 1, 2],
    [100, 0, 100, 0, 0, 3, 0x9c, 0xff, 0x9c, 0xfe],
    [0x80, 'E', 0x80, 'Z'],
  ])
}

test "an outline is decoded with all its corners, and closes" (first: Point, others: [Point]) {
  corners = [first] + others.first_items(3)
  [track] = Legacy.decode(Legacy.encode([corners])) else panic("expected one track")
  visited = [track.start] + track.strokes.map(stroke => stroke.to)
  expect visited.first() == first and visited.last() == first
  expect corners.all(corner => visited.has(corner))
  expect track.strokes.all(stroke => stroke.is_cutting)
}

test "the decoder follows the cutter up and down" {
  moves: List<u8> = [5, 0, 0x80, 'U', 0, 7, 0x80, 'D', 0xfb, 0xf9]
  strokes = [
    Stroke { to: Point(5, 0), is_cutting: true },
    Stroke { to: Point(5, 7), is_cutting: false },
    Stroke { to: Point(0, 0), is_cutting: true },
  ]

  expect Legacy.decode(concat([header, start_at_origin, moves, [0x80, 'E', 0x80, 'Z']]))
    == [Track { start: Point(0, 0), strokes }]
}

fn damage(records: [u8]) -> Text {
  _ = Legacy.decode(concat([header, records])) catch e { return "{e.offset}: {e.reason}" }
  "none"
}

test "the decoder says what's wrong with a file, and where" {
  expect Legacy.decode("JAL") fails Damaged { offset: 0, reason: "not a cutting file" }
  expect damage([0x80, 'Z']) == "none"
  expect damage([0x80, 'Z', 0]) == "4: bytes after the end"
  expect damage([1, 1]) == "4: a move outside an outline"
  expect damage([0x80, each('U', 'D', 'E')]) == "4: a command outside an outline"
  expect damage([0x80, '?']) == "4: an unknown command"
  expect damage(start_at_origin + [0xff, 0]) == "12: a move out of range"
  expect damage(start_at_origin + [0, 0x80]) == "12: a move that's too long"
  expect damage(start_at_origin + [0x80, each('S', 'Z')]) == "12: an outline that doesn't end"
  expect damage([0x80, 'S', 0, 0, 0, 0xff, 0xff, 0xff, 0, 1]) == "12: a move out of range"
}

test "a file that's cut short anywhere is refused" {
  file = Legacy.encode([[Point(max_position, 0), Point(max_position, 9), Point(0xff_ff00, 0)]])
  for size in 0..file.size { expect Legacy.decode(file[..size]) fails Damaged { .. } }
}

import ./geometry { max_position }
import ./legacy { Legacy }

// Positions up to 20 mm keep generated outlines small, and still need several moves for an edge.
type Near = Int where 0 <= it <= 2000

fn without_bridges(corners: [Point]) -> Route {
  (corners[1..] + [corners[0]]).map(to => Stroke { to, is_cutting: true })
}

test "without bridges, the bytes are the old writer's" (drawn: [List<(Near, Near)>]) {
  outlines =
    drawn.filter(pairs => not pairs.is_empty()).map(pairs => pairs.map(((x, y)) => Point(x, y)))

  expect encode(outlines.map(corners => without_bridges(corners))) == Legacy.encode(outlines)
}

test "the longest edges are the old writer's too" {
  corners = [Point(0, 1), Point(max_position, 0), Point(max_position, max_position)]
  expect encode([without_bridges(corners)]) == Legacy.encode([corners])
}

test "the old decoder follows a route, and ends at its start" (drawn: [(Near, Near, Bool)]) {
  route = drawn.map(((x, y, is_cutting)) => Stroke { to: Point(x, y), is_cutting })
    + [Stroke { to: Point(2001, 7), is_cutting: true }]

  [track] = Legacy.decode(encode([route])) else panic("expected one track")
  expect track.start == Point(2001, 7)

  var at = track.start, next = 0
  for stroke in route {
    while at != stroke.to {
      expect track.strokes[next].is_cutting == stroke.is_cutting
      at = track.strokes[next].to
      next += 1
    }
  }

  expect next == track.strokes.size
}

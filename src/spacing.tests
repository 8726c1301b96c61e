import ./design

fn clashes_in(shapes: [Str]) -> List<Text> {
  panel = design.read("panel p\n{shapes.map(shape => "outline {shape}").join("\n")}")[0]
  clashes(panel, Edges(panel.outlines)).map(clash => clash.describe(panel))
}

const square = "square 0,0 50,0 50,50 0,50"

test "outlines have to be further apart than the cutter is wide" {
  expect clashes_in([square, "beside 53.01,20 80,10 80,30"]).is_empty()
  expect clashes_in([square, "inside 46.99,20 20,10 20,30"]).is_empty()
  expect clashes_in([square, each("b 53,20 80,10 80,30", "b 47,20 20,10 20,30")])
    == ["the cutter would leave no wood between square and b, along 50,0 to 50,50"]
}

test "outlines that cross or repeat are reported once" {
  expect clashes_in([
    square,
    each("b 20,0 50,0 50,50", "b 20,20 90,20 90,30", "b 0,0 50,0 50,50 0,50"),
  ]).size == 1
}

test "an outline may not cross, touch or retrace itself" {
  expect clashes_in(["bow 0,0 50,50 50,0 0,50"]) == ["bow touches itself, along 0,0 to 50,50"]
  drawn = each(
    "a 0,0 50,0 50,50 25,0 0,50",
    "a 0,0 80,0 50,0 50,50",
    "a 0,0 50,0 0,0 50,0",
    "a 0,0 50,0 0,50 0,0 50,0 0,50",
  )

  expect clashes_in([drawn]) is [message] and message.starts_with("a touches itself")
}

test "a sharp tip and a finely drawn corner are no clash" {
  expect clashes_in(["tip 0,0 90,2 0,4", "round 0,20 49,20 49.7,20.3 50,21 50,50"]).is_empty()
}

test "a waist that the cutter would cut through is reported, wherever the outline starts" {
  var points: List<Str> = ["0,0", "90,0", "90,40", "45,3", "0,40"]
  if each(false, true) { points.reverse() }
  start = each(0..5)
  drawn = "waist {(points[start..] + points[..start]).join(" ")}"
  expect clashes_in([drawn]) == ["the cutter would cut through a neck of waist, at 45,3"]
  expect clashes_in([drawn.replace("45,3", "45,3.01")]).is_empty()
}

test "a bay whose mouth the cutter would close is reported" {
  drawn = "bay 0,0 90,0 90,90 46,90 70,30 20,30 44,90 0,90"
  expect clashes_in([drawn]) is [message] and message.contains("a neck of bay")
  expect clashes_in([drawn.replace("46,90", "48,90")]).is_empty()
}

test "a slot that the cutter clears altogether is no neck" {
  expect clashes_in(["keyway 0,0 40,0 40,20 120,20 120,23 40,23 40,40 0,40"]).is_empty()
}

import random
import ./clashing { clashes_among, clashes_in }
import ./design { Panel, Settings, Shape }
import ./designs { prepare_text }
import ./job { Refused }
import ./spacing
import ./touches
import ./wood { Sheet }

test "a neck that rounded moves would cut through is refused" {
  // As drawn, the neck is 3.0001 mm wide. The carving leaves no room for a bridge beyond it.
  expect prepare_text("""
    panel p
      outline f 0,0 90,12 90,40 70,12.36 0,40
      carving c 70,0 99,0 99,50 70,50
    """) fails Refused { problems: ["p: the cutter would cut through a neck of f, at 70,12.36"] }
}

test "a piece may not hang by a thin neck" {
  expect prepare_text("""
    panel a
      bridges 1
      outline f 10,10 50,10 50,28.25 60,28.25 60,10 100,10 100,50 60,50 60,31.75 50,31.75 50,50 10,50
    """) fails Refused {
    problems: ["a: there would be too little wood at a neck of f, at 50,28.25"],
  }
}

test "a waist that the cutter would cut through is reported, wherever the outline starts" {
  var points: List<Str> = ["0,0", "90,0", "90,40", "45,3", "0,40"]
  if each(false, true) { points.reverse() }
  start = each(0..5)
  drawn = "waist {(points[start..] + points[..start]).join(" ")}"
  expect clashes_in([drawn]) == ["the cutter would cut through a neck of waist, at 45,3"]
  expect clashes_in([drawn.replace("45,3", "45,3.04")])
    == ["the cutter would cut through a neck of waist, at 45,3.04"]
  for thin in ["45,3.05", "45,4.04"] {
    expect clashes_in([drawn.replace("45,3", thin)])
      == ["there would be too little wood at a neck of waist, at {thin}"]
  }

  expect clashes_in([drawn.replace("45,3", "45,4.05")]).is_empty()
}

test "a bay whose mouth the cutter would close is reported" {
  drawn = "bay 0,0 90,0 90,90 46,90 70,30 20,30 44,90 0,90"
  expect clashes_in([drawn]) is [message] and message.contains("through a neck of bay")
  expect clashes_in([drawn.replace("46,90", "48,90")]) is [thin]
    and thin.contains("too little wood at a neck of bay")
  expect clashes_in([drawn.replace("46,90", "49,90")]).is_empty()
}

test "a slot that the cutter clears altogether is no neck" {
  expect clashes_in(["keyway 0,0 40,0 40,20 120,20 120,23 40,23 40,40 0,40"]).is_empty()
}

test "an arm that's too thin all the way to its end is no neck, unless it has a knob" {
  arm = "a 0,0 40,0 40,20 END 40,23.1 40,40 0,40"
  expect clashes_in([
    arm.replace("END", each("120,20 120,23.1", "120,20 120,50 116.9,50 116.9,23.1")),
  ]).is_empty()
  expect clashes_in([arm.replace("END", "120,20 120,25 115,25 115,23.1")]) is [message]
    and message.contains("too little wood at a neck of a")
}

fn has_neck(points: Str) -> Bool {
  clashes_in(["a {points}"]) is [message] and message.contains("through a neck of a")
}

test "a severed bud is reported, however long a spire it has" {
  tip = each(70, 166, 5000)
  expect has_neck(
    "0,0 40,0 40,19 50,19 50,12 66,12 66,19.5 {tip},20 66,20.5 66,28 50,28 50,21 40,21 40,40 0,40"
  )
}

test "a bay is reported, however long a slit leads out of it" {
  expect has_neck(
    "0,0 200,0 200,40 0,40 0,21 10,21 10,28 26,28 26,20.5 126,20 26,19.5 26,12 10,12 10,19 0,19"
  )
}

test "a chip or a shaving beyond a neck is reported" {
  keyway = "0,0 40,0 40,20 END 40,23 40,40 0,40"
  expect has_neck(keyway.replace("END", "120,20 120,50 117,50 117,23"))
  expect has_neck(keyway.replace("END", "120,20 120,23.01 50,23.01 50,23"))
}

test "wood that's bordered only by the tips of teeth is still wood" {
  teeth = List.filled_by(175, at => {
    (angle, radius) = (F64(2 * at - 174).to_radians(), if at % 2 == 0 { 10.0 } else { 14.0 })
    "{(70 + radius * angle.cos()).to_fixed(2)},{(20 + radius * angle.sin()).to_fixed(2)}"
  })

  expect has_neck("0,0 40,0 40,19 {teeth.join(" ")} 40,21 40,40 0,40")
}

test "a hairline slit or spike parts nothing" {
  tip = each(10, 199, 150_000)
  expect clashes_in(["a 0,0 9,0 9,5 {tip},5 9,5.01 9,10 0,10"]).is_empty()
  expect clashes_in(["a 0,0 900,0 900,40 0,40 0,20.01 890,20 0,20"]).is_empty()
}

test "a slender, finely drawn leaf has no neck at its tips" {
  width = each(4.0, 10.0, 30.0)
  points = List.filled_by(400, at => {
    x = F64(min(at, 400 - at)) / 2
    y = 50 + width / 2 * (x * 1.8).to_radians().sin() * if at < 200 { 1.0 } else { -1.0 }
    "{x.to_fixed(2)},{y.to_fixed(2)}"
  })

  expect clashes_in(["leaf {points.join(" ")}"]).is_empty()
}

fn is_cut_through(corners: geometry.Polygon, cutter: design.Length) -> Bool {
  panel = Panel { name: "p", settings: Settings { cutter }, shapes: [Shape { name: "a", corners }] }
  layout = Layout(panel)
  expect touches.find(layout.borders[0]) is none
  find(layout, 0, 0) is not none
}

// Whether two of the pieces are on the same side of the outline.
fn is_parted(corners: [Point], pieces: [Point]) -> Bool {
  inside = pieces.count(point => geometry.surrounds(corners, point))
  inside > 1 or pieces.size - inside > 1
}

// Returns whether a random outline has a neck.
fn judges_necks_rightly(seed: Int) -> Bool {
  var rng = random.new(seed)
  corners = wood.tangle(edit rng, 6, 46)
  cutter = 4 + rng.below(5)
  has_one = is_cut_through(corners, cutter)

  // Cells are a fifth of a step apart, so the model is given that much benefit of the doubt.
  sheet = Sheet(wood.edges_of(corners), 52, 6, 5)
  radius = F64(cutter) / 2
  if not has_one {
    expect not is_parted(corners, sheet.pieces(radius - 0.2, radius + 0.3))
  } else {
    expect is_parted(corners, sheet.pieces(radius + 0.1, radius + 0.1))
  }

  has_one
}

test "a neck is reported just when a model of the wood falls apart" (seed: u32) {
  _ = judges_necks_rightly(seed)
}

test "random outlines come both with necks and without" {
  expect 8 <= List.filled_by(40, seed => judges_necks_rightly(seed)).count(has_one => has_one) <= 32
}

test "a neck is still found when the outline and the cutter are far larger" (seed: u32) {
  var rng = random.new(seed)
  corners = wood.tangle(edit rng, 6, 46)
  if not is_cut_through(corners, 6) { return }
  for scale in [50, 3001, 300_000] {
    expect is_cut_through(corners.map(at => Point(at.x * scale, at.y * scale)), 6 * scale)
  }
}

test "a neck between parallel edges is reported, though no two corners face each other" {
  drawn = "0,19 50,19 50,0 90,0 90,TOP 45,TOP 45,40 0,40"
  expect has_neck(drawn.replace("TOP", each("22", "22.04")))
  expect clashes_in(["a {drawn.replace("TOP", each("22.05", "23.04"))}"]) is [message]
    and message.contains("too little wood at a neck of a")
  expect clashes_in(["a {drawn.replace("TOP", "23.05")}"]).is_empty()
}

test "a bud needs a thick stalk, but a thin tip and a neck of waste are fine" {
  var points = "50,40 64,40 64,48 HEAD STALK,48 STALK,40 80,40 80,70 50,70".words().list()
  if each(false, true) { points.reverse() }
  bud = "piercing a {points.join(" ").replace("HEAD", if points[0] == "50,40" { "60,48 60,58 70,58 70,48" } else { "70,48 70,58 60,58 60,48" })}"
  expect clashes_among([bud.replace("STALK", "65.05")]).is_empty()
  expect clashes_among([bud.replace("STALK", each("65.04", "64.01"))]) is [message]
    and message.starts_with("there would be too little wood at a neck of a")

  tip = "piercing a {points.join(" ").replace("HEAD", "64.1,50")}"
  expect clashes_among([tip.replace("STALK", each("65.04", "64.2"))]).is_empty()
  expect clashes_among(["piercing waist 0,0 90,0 90,40 45,0.01 0,40"]).is_empty()
}

test "a tip may swell, so long as it's thin all the way" {
  drawn = "piercing a 0,0 10,0 10,5 9.6,8 10,11 10.4,8 10.02,5 10.02,0 20,0 20,20 0,20"
  expect clashes_among([drawn]).is_empty()
}

test "a piercing that points at an outline's neck doesn't hide it" {
  // The piercing's tip is 2.7 mm from each side of the neck, and inside the circle that spans it.
  shapes: List<Text> = [
    "outline a 0,0 30,0 50,28 50,0 90,0 90,60 50,60 50,32 30,60 0,60",
    "piercing b 48.1,30 30,28 30,32",
  ]

  expect clashes_among(shapes) is [message] and message.contains("too little wood at a neck of a")
}

// Returns whether a random piercing has a bud on a thin stalk.
fn judges_stalks_rightly(seed: Int) -> Bool {
  var rng = random.new(seed)
  corners = wood.tangle(edit rng, 6, 46)
  settings = Settings { least_wood: 1 + rng.below(4) }
  panel = Panel { name: "p", settings, shapes: [Shape { name: "a", corners, is_piercing: true }] }
  found = spacing.clashes(Layout(panel))

  // Half of a stalk is pared from each side of all the wood, and the waste is left out.
  sheet = Sheet(wood.edges_of(corners), 52, 6, 5)
  radius = F64(settings.least_wood + 4) / 2
  if found.is_empty() {
    expect sheet.pieces(radius - 0.2, radius + 0.3).count(at => not geometry.surrounds(corners, at))
      == 1
  } else {
    expect found is [:thin_neck(_, _)]
    expect sheet.pieces(radius + 0.1, radius + 0.1).count(at => not geometry.surrounds(corners, at))
      > 1
  }

  not found.is_empty()
}

test "a stalk is reported just when a model of the wood loses a bud" (seed: u32) {
  _ = judges_stalks_rightly(seed)
}

test "random piercings come both with thin stalks and without" {
  expect 8
    <= List.filled_by(100, seed => judges_stalks_rightly(seed)).count(has_one => has_one)
    <= 80
}

import random
import ./designs { concentric_panel, prepare_text }
import ./geometry { Point }
import ./legacy { Damaged, Track }

const frame = "outline frame 0,0 90,0 90,90 0,90"
const window = "panel window\n{frame}\noutline hole 30,30 60,30 60,60 30,60"

test "the old decoder finds the hole first, and then the frame" {
  [file] = prepare_text(window) else panic("expected one file")
  expect file.name == "window.cut"
  expect Legacy.decode(file.bytes).map(track => track.start) == [Point(3000, 3000), Point(0, 0)]
}

test "every panel's problems are reported together" {
  problems: List<Text> = [
    "a: eye has room for 0 bridges, and needs 2",
    "a: drop has room for 1 bridge, and needs 2",
    "b: the cutter would leave no wood between frame and hole, along 0,0 to 90,0",
  ]

  expect prepare_text("""
    panel a
      {frame}
      outline eye 10,10 15,10 15,15
      outline drop 30,30 53,30 41.5,37
    {window}
    panel b
      {frame}
      outline hole 30,2 60,30 30,60
    """) fails Refused { problems }
}

test "a file that the old decoder refuses or reads differently isn't returned" {
  Legacy.decode.answer_next([])
  expect prepare_text(window) fails FailedCheck {
    panel: "window",
    reason: "it has the wrong number of outlines",
  }
}

test "bytes that the old decoder can't read fail the check" {
  expect verify(Board(design.read(window)[0]), [1, 0], "JALI") fails FailedCheck {
    panel: "window",
    reason: "the file is cut short at byte 4",
  }
}

fn count_bridges(track: Track) -> Int {
  var count = 0
  for at in 1..track.strokes.size {
    if track.strokes[at - 1].is_cutting and not track.strokes[at].is_cutting { count += 1 }
  }

  count
}

// Returns false if the panel is refused. A failed check fails the test.
fn cuts_rightly(seed: Int) -> Bool {
  var rng = random.new(seed)
  panel = concentric_panel(edit rng)
  files = prepare([panel]) catch Refused(_) { return false }
  tracks = Legacy.decode(files[0].bytes)
  expect tracks.map(track => track.start) == [2, 0, 1].map(at => panel.shapes[at].corners[0])
  for track in tracks {
    expect track.strokes.last()?.to == track.start
    expect count_bridges(track) == panel.settings.bridges
  }

  true
}

test "a random panel is refused, or is cut inside out with its bridges" (seed: u32) {
  _ = cuts_rightly(seed)
}

test "most random panels aren't refused" {
  expect List.filled_by(40, seed => cuts_rightly(seed)).count(is_cut => is_cut) >= 25
}

test "the largest settings are refused, and don't overflow" {
  largest = ["bridge-width", "cutter", "clearance", "least-wood"].map(name => "{name} 167772.15")
  expect prepare_text(
    "panel p\n{largest.join("\n")}\noutline f 0,0 167772.15,0 167772.15,167772.15\ncarving c 0,0 1,0 1,1"
  ) fails Refused { problems: ["p: f has room for 0 bridges, and needs 2"] }
}

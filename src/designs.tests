// Helpers for the tests that take a whole design through the program.
import random
import ./design { Panel, Settings, Shape }
import ./geometry { Point }
import ./job { MachineFile, Refused }

pub fn prepare_text(text: Str) -> List<MachineFile> { job.prepare(design.read(text)) }

pub fn listing_of(text: Str) -> Text { prepare_text(text).map(file => file.listing).join("") }

// Returns no problems if the panel is cut.
pub fn problems_of(panel: Panel) -> List<Text> {
  _ = job.prepare([panel]) catch Refused(refused) { return refused.problems }
  []
}

// A polygon whose corners go round a point, each between half of the radius and all of it away.
pub fn blob(edit rng: random.Rng, name: Text, x: Int, y: Int, radius: Int) -> Shape {
  count = 5 + rng.below(4)
  turn = rng.float()
  corners = List.filled_by(count, at => {
    angle = (360 * (F64(at) + turn) / F64(count)).to_radians()
    reach = F64(radius) * (1 + rng.float()) / 2
    Point(
      x + (reach * angle.cos()).to_int_clamped(-radius, radius),
      y + (reach * angle.sin()).to_int_clamped(-radius, radius),
    )
  })

  Shape { name, corners }
}

// Three outlines, one inside another, with some carving and odd settings.
pub fn concentric_panel(edit rng: random.Rng) -> Panel {
  outlines =
    List.filled_by(3, at => blob(edit rng, "{at}", 20_000, 20_000, [6000, 18_000, 2000][at]))
  carvings = List.filled_by(
    rng.below(4),
    at => blob(edit rng, "{at}", 12_000 + rng.below(16_000), 12_000 + rng.below(16_000), 4000),
  )
  settings = Settings {
    bridges: 1 + rng.below(5),
    bridge_width: [1, 3, 127, 300][rng.below(4)],
    cutter: [1, 2, 50, 300][rng.below(4)],
    clearance: 1 + rng.below(500),
    least_wood: [1, 2, 100, 200][rng.below(4)],
  }

  Panel { name: "p", settings, shapes: outlines, carvings }
}

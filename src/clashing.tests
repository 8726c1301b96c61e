// Helpers for the tests of strips, touches and necks.
import ./design
import ./layout { Layout }
import ./spacing

pub fn clashes_among(lines: [Text]) -> List<Text> {
  panel = design.read("panel p\n{lines.join("\n")}")[0]
  spacing.clashes(Layout(panel)).map(clash => clash.describe(panel))
}

pub fn clashes_in(shapes: [Str]) -> List<Text> {
  clashes_among(shapes.map(shape => "outline {shape}"))
}

pub const square = "square 0,0 50,0 50,50 0,50"

// Reads a design, which README.md describes.
import ./geometry { Millimetres, Point, Polygon, Position, Reach, max_position, millimetres }
import ./tips

pub type Length = Int where 1 <= it <= max_position
pub type BridgeCount = Int where it >= 1

// How the next shape is chosen. Either way, what's inside an outline is cut before it.
pub type Order = drawn | nearest

// Lengths are in steps.
pub data Settings {
  bridges: BridgeCount = 2,
  bridge_width: Length = 300,
  cutter: Length = 300,
  clearance: Length = 500,
  least_wood: Length = 100,
  allowance: Position = 50,
  order: Order = :drawn,
}

// How far the cutter stays raised for a bridge. It takes half of its own width from each end.
pub fn Settings.gap(self) -> Int { @bridge_width + @cutter }

// How much wood two cuts may take by straying. Moves are rounded to the grid, so the cutter can
// stray up to two steps to either side of a drawn edge.
pub const straying = 4

// Wood that's drawn thicker than this has at least the least wood left.
pub fn Settings.safe_wood(self) -> Reach { @least_wood + straying }

// Outlines' edges that are further apart than this have safe wood between them.
pub fn Settings.safe_distance(self) -> Reach { @cutter + @safe_wood() }

// How far the raised cutter's path keeps from carving. A bridge is as wide as the cutter.
pub fn Settings.carving_distance(self) -> Reach { @clearance + @cutter.ceil_div(2) }

// How far the lowered cutter's path keeps inside a piercing's edge.
pub fn Settings.inset(self) -> Reach { @allowance + @cutter.ceil_div(2) }

// An outline is drawn as the path of the cutter's centre, and a piercing as its finished edge.
pub data Shape { name: Text, corners: Polygon, is_piercing: Bool = false }

// `shapes` has all that's cut, the outlines and the piercings together, in the design's order.
pub data Panel {
  name: Text,
  settings: Settings = Settings {},
  shapes: List<Shape> = [],
  carvings: List<Shape> = [],
}

pub data Mistake { line: Int, message: Text }

// The keywords that draw something.
type Kind = outline | piercing | carving

data Word { line: Int, text: Str }

// A keyword with the words after it, including any lines of points below it.
data Statement { keyword: Word, arguments: List<Word> }

fn Word.mistake(self, message: Str) -> Mistake { Mistake { line: @line, message } }

// A comment starts with a word, so a # inside a name is part of that name.
fn words_before_comment(line: Str) -> List<Str> {
  words = line.words().list()
  words[..(words.find_where(word => word.starts_with("#")) else words.size)]
}

fn statements(text: Str) -> List<Statement> {
  var found = List<Statement>(), hidden_shape_line: Int? = none
  for index, line in text.lines() {
    words = words_before_comment(line).map(word => Word { line: index + 1, text: word })
    first = words.first() else {
      if Kind.all.any(kind => line.contains(kind.name)) { hidden_shape_line = index + 1 }

      continue
    }

    // Points that don't fit on one line may go on over the next ones.
    if first.text.has(',') and not found.is_empty() {
      if hidden_shape_line is some(hidden) {
        fail first.mistake("these points may belong to the shape in the comment on line {hidden}")
      }

      found[found.size - 1].arguments.extend(words)
    } else {
      found.push(Statement { keyword: first, arguments: words[1..] })
      hidden_shape_line = none
    }
  }

  found
}

fn read_position(text: Str) -> Position? { Position.of((try Millimetres.read(text)).units) }

fn read_point(word: Word) -> Point {
  if word.text.cut(',') is (left, some(right))
      and read_position(left) is some(x)
      and read_position(right) is some(y) {
    return Point(x, y)
  }

  fail word.mistake(
    "{word.text} isn't a point such as 12.5,40, in hundredths from 0 to {millimetres(max_position)}"
  )
}

fn Statement.only_argument(self) -> Word {
  [word] = @arguments else fail @keyword.mistake("{@keyword.text} takes one value")
  word
}

fn Statement.length(self, least: Position = 1) -> Position {
  word = @only_argument()
  if read_position(word.text) is some(steps) and steps >= least { return steps }
  fail word.mistake(
    "{word.text} isn't a length in hundredths from {millimetres(least)} to {millimetres(max_position)}"
  )
}

fn Statement.bridge_count(self) -> BridgeCount {
  word = @only_argument()
  if word.text.to_int() is some(count) and count >= 1 { return count }
  fail word.mistake("{word.text} isn't a whole number of bridges, from 1 up")
}

fn Statement.order(self) -> Order {
  word = @only_argument()
  Order.from_name(word.text)
    else fail word.mistake("{word.text} isn't an order, so use drawn or nearest")
}

const name_characters = ascii_set_where(c => c is 'a'..='z' | 'A'..='Z' | '0'..='9' | '-' | '_')

fn Statement.panel_name(self) -> Text {
  word = @only_argument()
  if not word.text.bytes.all(c => name_characters.has(c)) {
    fail word.mistake(
      "a panel's name becomes a file's, so use only A to Z, a to z, digits, - and _"
    )
  }

  word.text
}

fn Statement.shape(self, kind: Kind) -> Shape {
  name = @arguments.first() else fail @keyword.mistake("expected a name, and then points")
  if name.text.has(',') { fail name.mistake("expected a name before the points") }
  points = @arguments[1..].map(word => read_point(word))
  corners = Polygon.of(geometry.true_corners(points))
    else fail name.mistake("{name.text} needs three points that aren't in a line")

  match kind {
    :outline => Shape { name: name.text, corners: tips.shortened(corners) }
    :piercing => Shape { name: name.text, corners: tips.shortened(corners), is_piercing: true }
    // A carving keeps its tips, since bridges have to avoid all that's marked.
    :carving => Shape { name: name.text, corners }
  }
}

fn Settings.set(edit self, statement: Statement) {
  match statement.keyword.text {
    "bridges" => @bridges = statement.bridge_count()
    "bridge-width" => @bridge_width = statement.length()
    "cutter" => @cutter = statement.length()
    "clearance" => @clearance = statement.length()
    "least-wood" => @least_wood = statement.length()
    "allowance" => @allowance = statement.length(least: 0)
    "order" => @order = statement.order()
    else => fail statement.keyword.mistake("{statement.keyword.text} isn't a keyword")
  }
}

// Notes the name that this keyword gives, which may not be in use already.
fn Word.name_once(self, edit used: Set<Text>, name: Str) {
  if used.has(name) { fail @mistake("{@text} {name} is given twice") }
  used.add(name)
}

fn read_panel(heading: Statement, body: [Statement]) -> Panel {
  var panel = Panel { name: heading.panel_name() }, settings_given = Set<Text>()

  // Outlines and piercings share their names, and carvings have their own.
  var shape_names = Set<Text>(), carving_names = Set<Text>()
  for statement in body {
    keyword = statement.keyword
    match Kind.from_name(keyword.text) {
      some(:carving) => {
        carving = statement.shape(:carving)
        keyword.name_once(edit carving_names, carving.name)
        panel.carvings.push(carving)
      }
      some(kind) => {
        shape = statement.shape(kind)
        keyword.name_once(edit shape_names, shape.name)
        panel.shapes.push(shape)
      }
      none => {
        panel.settings.set(statement)
        if settings_given.has(keyword.text) {
          fail keyword.mistake("{keyword.text} is given twice")
        }

        settings_given.add(keyword.text)
      }
    }
  }

  if panel.shapes.is_empty() { fail heading.keyword.mistake("{panel.name} has no outline") }
  panel
}

pub fn read(text: Str) -> List<Panel> {
  plain = text.trim_prefix("\u{feff}").replace("\r\n", "\n").replace("\r", "\n")
  all = statements(plain)
  if all.is_empty() { fail Mistake { line: 1, message: "the design is empty" } }

  var panels = List<Panel>(), used = Set<Text>(), rest = all[..]
  while rest.first() is some(heading) {
    if heading.keyword.text != "panel" { fail heading.keyword.mistake("expected panel NAME") }
    below = rest[1..]
    end = below.find_where(statement => statement.keyword.text == "panel") else below.size
    panel = read_panel(heading, below[..end])

    // A machine's memory card may not tell the cases of letters apart.
    heading.keyword.name_once(edit used, panel.name.lower_ascii())
    panels.push(panel)
    rest = below[end..]
  }

  panels
}

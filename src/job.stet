// Turns a design's panels into checked machine files, in memory.
import ./audit
import ./bridges { Bridge }
import ./clearing
import ./crossings
import ./design { Panel }
import ./layout { Layout }
import ./legacy { Legacy }
import ./nesting
import ./problems { Problem }
import ./room { Board }
import ./rules
import ./spacing
import ./strips
import ./writer { Route }

// The design can't be cut as it's drawn. Each problem is a line for the user.
pub data Refused { problems: List<Text> }

// A file didn't pass the old decoder or the audit, which means a bug in this program.
pub data FailedCheck { panel: Text, reason: Text }

// Only this module can make one, so no other file can be saved. `listing` describes its cuts.
pub type MachineFile {
  pub readonly name: Text,
  pub readonly bytes: List<u8>,
  pub readonly listing: Text,
}

// One panel can't be cut.
data Unfit { problems: List<Problem> }

fn oversized_piercings(panel: Panel) -> List<Problem> {
  var found = List<Problem>()
  for id, shape in panel.shapes {
    if shape.is_piercing and clearing.is_too_large(shape, panel.settings) {
      found.push(:too_large(id))
    }
  }

  found
}

fn shapes_ground_away(layout: Layout) -> List<Problem> {
  claim if result.is_empty() { nesting.has_empty_piercings(layout.panel.shapes) }

  nesting.inside_piercings(layout).map(((shape, piercing)) => Problem.ground_away(shape, piercing))
}

fn crossed_carvings(panel: Panel) -> List<Problem> {
  claim if result.is_empty() {
    every carving in panel.carvings { crossings.find(carving) is none }
  }

  var found = List<Problem>()
  for id, carving in panel.carvings {
    if crossings.find(carving) is some(at) { found.push(:crosses_itself(id, at)) }
  }

  found
}

// How one outline or piercing is cut.
data Plan { route: Route, bridges: List<Bridge> }

data TooNarrow {}

fn plan_cut(board: Board, id: Size) -> Plan {
  claim if succeeds { bridges.place never failed }
  claim if succeeds and not board.panel.shapes[id].is_piercing {
    result.bridges.size == board.panel.settings.bridges
  }

  shape = board.panel.shapes[id]
  if shape.is_piercing {
    route = clearing.route(shape, board.panel.settings) else fail TooNarrow {}
    return Plan { route, bridges: [] }
  }

  found = bridges.place(board, id)
  Plan { route: bridges.route(shape.corners, found), bridges: found }
}

// Returns a plan for each outline and piercing.
fn plan_cuts(board: Board) -> List<Plan> {
  claim if succeeds { bridges.place never failed }
  claim if succeeds { result.size == board.panel.shapes.size }
  claim if succeeds {
    every id, plan in result {
      board.panel.shapes[id].is_piercing or plan.bridges.size == board.panel.settings.bridges
    }
  }

  var plans = List<Plan>(), problems = List<Problem>()
  for id in 0..board.panel.shapes.size {
    plan = plan_cut(board, id) catch e {
      problems.push(match e {
        bridges.NoRoom(lack) => :no_room(id, lack.room_for)
        bridges.Hinge(_) => :hinge(id)
        TooNarrow(_) => :too_narrow(id)
      })

      continue
    }

    plans.push(plan)
  }

  if not problems.is_empty() { fail Unfit { problems } }
  plans
}

fn list_cuts(name: Str, panel: Panel, order: [Size], plans: [Plan]) -> Text {
  var listing = "{name}\n"
  for at, id in order {
    gaps = plans[id].bridges.map(bridge => "{bridge.gap}").join("; ")
    how = if panel.shapes[id].is_piercing { "cleared" } else { "raised from {gaps}" }
    listing.add("  {at + 1}. {panel.shapes[id].name}, {how}\n")
  }

  listing
}

fn verify(board: Board, order: [Size], bytes: [u8]) {
  claim if succeeds {
    any Legacy.decode(file) returned tracks {
      file == bytes and rules.is_right(board.panel, order, tracks)
    }
  }

  panel = board.panel.name
  tracks = Legacy.decode(bytes) catch e {
    fail FailedCheck { panel, reason: "{e.reason} at byte {e.offset}" }
  }

  audit.check(board, order, tracks) catch fault {
    fail FailedCheck { panel, reason: fault.message }
  }
}

fn prepare_panel(panel: Panel) -> MachineFile {
  claim if succeeds { bridges.place never failed }

  // No file is made for a panel in which a clash or a neck was found.
  claim if succeeds {
    any spacing.clashes(judged) returned found { judged.panel == panel and found.is_empty() }
  }

  claim if succeeds { spacing.has_found_no_neck() }
  claim if succeeds {
    rules.is_drawn_apart(panel) and nesting.has_empty_piercings(panel.shapes)
  }

  // Nor for one with a carving that crosses itself, other than in a fine tip.
  claim if succeeds {
    every carving in panel.carvings { crossings.find(carving) is none }
  }

  // The file's very bytes were checked, against the order that puts inner outlines first.
  claim if succeeds {
    any verify(board, order, bytes) returned _ {
      board.panel == panel and order == nesting.cut_order(panel) and bytes == result.bytes
    }
  }

  // So the paths that the old decoder reads from those bytes keep the rules, and wherever rounding
  // has put them, more than the least wood is left between two outlines.
  claim if succeeds {
    any Legacy.decode(file) returned tracks {
      file == result.bytes
        and rules.is_right(panel, nesting.cut_order(panel), tracks)
        and rules.leaves_wood_between(panel, nesting.cut_order(panel), tracks)
    }
  }

  layout = Layout(panel)
  problems = spacing.clashes(layout)
    + oversized_piercings(panel)
    + shapes_ground_away(layout)
    + crossed_carvings(panel)
  if not problems.is_empty() { fail Unfit { problems } }

  board = Board(panel)
  plans = plan_cuts(board)
  order = nesting.cut_order(panel)
  bytes = writer.encode(order.map(id => plans[id].route))
  verify(board, order, bytes)
  prove every tracks: List<legacy.Track> {
    if rules.is_right(panel, order, tracks) { rules.leaves_wood_between(panel, order, tracks) }
  } by {
    strips.tracks_are_apart(panel, order, tracks)
  }

  name = "{panel.name}.cut"
  listing = list_cuts(name, panel, order, plans)
  MachineFile { name, bytes, listing }
}

// Returns a file for every panel, or fails with the problems of all of them.
pub fn prepare(panels: [Panel]) -> List<MachineFile> {
  claim if succeeds { result.size == panels.size and bridges.place never failed }
  claim if succeeds {
    every at in 0..panels.size {
      any prepare_panel(panel) returned file { panel == panels[at] and file == result[at] }
    }
  }

  var files = List<MachineFile>(), problems = List<Text>()
  for panel in panels {
    file = prepare_panel(panel) catch Unfit(unfit) {
      problems.append(unfit.problems.map(problem => "{panel.name}: {problem.describe(panel)}"))
      continue
    }

    files.push(file)
  }

  if files.size < panels.size { fail Refused { problems } }
  files
}

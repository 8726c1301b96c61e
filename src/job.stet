// Turns a design's panels into checked machine files, in memory.
import ./audit
import ./bridges { Bridge }
import ./design { Panel }
import ./edges
import ./legacy { Legacy }
import ./nesting
import ./room { Board }
import ./rules
import ./spacing
import ./writer

// The design can't be cut as it's drawn. Each problem is a line for the user.
pub data Refused { problems: List<Text> }

// A file didn't pass the old decoder or the audit, which means a bug in this program.
pub data FailedCheck { panel: Text, reason: Text }

// Only this module can make one, so no other file can be saved. `listing` describes its cuts.
pub type MachineFile {
  pub readonly name: Text,
  pub readonly bytes: List<u8>,
  pub readonly listing: Text,
}

// Returns the bridges of each outline.
fn place_bridges(board: Board) -> List<List<Bridge>> {
  claim if succeeds { bridges.place never failed }
  claim if succeeds { result.size == board.panel.cuts.size }
  claim if succeeds {
    every found in result { found.size == board.panel.settings.bridges }
  }

  var placed = List<List<Bridge>>(), problems = List<Text>()
  for id, outline in board.panel.cuts {
    found = bridges.place(board, id) catch e {
      problems.push(match e {
        bridges.NoRoom(lack) => "{outline.name} has room for {lack.room_for.with_noun("bridge", "bridges")}, and needs {board.panel.settings.bridges}"
        bridges.Hinge(_) => "the bridges of {outline.name} would be too close together"
      })

      continue
    }

    placed.push(found)
  }

  if not problems.is_empty() { fail Refused { problems } }
  placed
}

fn list_cuts(name: Str, panel: Panel, order: [Size], placed: [List<Bridge>]) -> Text {
  var listing = "{name}\n"
  for at, id in order {
    gaps = placed[id].map(bridge => "{bridge.gap}").join("; ")
    listing.add("  {at + 1}. {panel.cuts[id].name}, raised from {gaps}\n")
  }

  listing
}

fn verify(board: Board, order: [Size], bytes: [u8]) {
  claim if succeeds {
    any Legacy.decode(file) returned tracks {
      file == bytes and rules.is_right(board.panel, order, tracks)
    }
  }

  panel = board.panel.name
  tracks = Legacy.decode(bytes) catch e {
    fail FailedCheck { panel, reason: "{e.reason} at byte {e.offset}" }
  }

  audit.check(board, order, tracks) catch fault {
    fail FailedCheck { panel, reason: fault.message }
  }
}

fn prepare_panel(panel: Panel) -> MachineFile {
  claim if succeeds { bridges.place never failed }

  // No file is made for a panel in which a clash or a neck was found.
  claim if succeeds {
    any spacing.clashes(judged, cuts) returned found {
      judged == panel and edges.has_edges_of(cuts.all, panel.cuts) and found.is_empty()
    }
  }

  claim if succeeds { spacing.has_found_no_neck() }

  // The file's very bytes were checked, against the order that puts inner outlines first.
  claim if succeeds {
    any verify(board, order, bytes) returned _ {
      board.panel == panel and order == nesting.cut_order(panel.cuts) and bytes == result.bytes
    }
  }

  // So the paths that the old decoder reads from those bytes keep the rules.
  claim if succeeds {
    any Legacy.decode(file) returned tracks {
      file == result.bytes and rules.is_right(panel, nesting.cut_order(panel.cuts), tracks)
    }
  }

  // And wherever rounding has put them, more than the least wood is left between any two paths.
  claim if succeeds {
    any Legacy.decode(file) returned tracks {
      file == result.bytes and rules.leaves_wood_between(tracks, panel.settings)
    }
  }

  board = Board(panel)
  problems = spacing.clashes(panel, board.cuts).map(clash => clash.describe(panel))
  if not problems.is_empty() { fail Refused { problems } }

  placed = place_bridges(board)
  order = nesting.cut_order(panel.cuts)
  bytes = writer.encode(order.map(id => bridges.route(panel.cuts[id].corners, placed[id])))
  verify(board, order, bytes)
  prove every tracks: List<legacy.Track> {
    if rules.is_right(panel, order, tracks) { rules.leaves_wood_between(tracks, panel.settings) }
  } by {
    spacing.tracks_are_apart(panel, board.cuts.all, order, tracks)
  }

  name = "{panel.name}.cut"
  listing = list_cuts(name, panel, order, placed)
  MachineFile { name, bytes, listing }
}

// Returns a file for every panel, or fails with the problems of all of them.
pub fn prepare(panels: [Panel]) -> List<MachineFile> {
  claim if succeeds { result.size == panels.size and bridges.place never failed }
  claim if succeeds {
    every at in 0..panels.size {
      any prepare_panel(panel) returned file { panel == panels[at] and file == result[at] }
    }
  }

  var files = List<MachineFile>(), problems = List<Text>()
  for panel in panels {
    file = prepare_panel(panel) catch Refused(refused) {
      problems.append(refused.problems.map(problem => "{panel.name}: {problem}"))
      continue
    }

    files.push(file)
  }

  if files.size < panels.size { fail Refused { problems } }
  files
}

// These tests run the real main on a simulated machine.
import server/scenarios {
  CommandResult, check_all_or_nothing, check_concurrent, read_file, read_file_bytes, run_command,
  write_file,
}
import ./geometry { Point }
import ./legacy { Legacy }

const two_panels = """
  panel window
    outline frame 0,0 90,0 90,90 0,90
    outline hole 30,30 60,30 60,60 30,60
  panel tile
    bridges 1
    outline edge 0,0 30,0 30,30 0,30
  """

const listing = """
  window.cut
    1. hole, raised from 37.5,30 to 43.5,30; 52.5,60 to 46.5,60
    2. frame, raised from 42,0 to 48,0; 48,90 to 42,90
  tile.cut
    1. edge, raised from 7.5,0 to 13.5,0

  """

fn with_tool(scene: fn()) {
  other = "panel tile\noutline edge 0,0 40,0 0,40"
  scenarios.run(main, autostart: false, files: [("in", two_panels), ("other", other)], scene)
}

fn starts_in(path: Str) -> List<Point> {
  Legacy.decode(read_file_bytes(path) else panic("expected a file")).map(track => track.start)
}

test "each panel gets a file that the old decoder reads" with scenarios {
  with_tool(() => {
    expect run_command("in --out cuts") == CommandResult { stdout: listing }
    expect starts_in("cuts/window.cut") == [Point(3000, 3000), Point(0, 0)]
    expect starts_in("cuts/tile.cut") == [Point(0, 0)]
  })
}

test "the saved bytes are the ones that were checked" with scenarios {
  with_tool(() => {
    expect run_command("in --out cuts").exit_code == 0
    expect ["cuts/window.cut", "cuts/tile.cut"].filter_map(path => read_file_bytes(path))
      == job.prepare(design.read(two_panels)).map(file => file.bytes)
  })
}

test "without a folder, the cuts are only listed" with scenarios {
  with_tool(() => {
    expect run_command("in") == CommandResult { stdout: listing }
    expect read_file_bytes("window.cut") is none
  })
}

test "a piece with no room in the last panel stops every file" with scenarios {
  with_tool(() => {
    write_file("in", "{two_panels}\noutline eye 10,10 15,10 15,15")
    expect run_command("in --out cuts") == CommandResult {
      exit_code: 1,
      stderr: "lattice: tile: eye has room for 0 bridges, and needs 1\nlattice: no file was written\n",
    }

    expect read_file_bytes("cuts/window.cut") is none
  })
}

test "a block that would come loose stops every file" with scenarios {
  with_tool(() => {
    write_file(
      "in",
      """
        {two_panels}
        panel spire
          outline f 0,0 40,0 40,19 50,19 50,12 66,12 66,19.5 166,20 66,20.5 66,28 50,28 50,21 40,21 40,40 0,40
        """,
    )
    expect run_command("in --out cuts") == CommandResult {
      exit_code: 1,
      stderr: "lattice: spire: the cutter would cut through a neck of f, at 40,19\nlattice: no file was written\n",
    }

    expect read_file_bytes("cuts/window.cut") is none
  })
}

test "a piercing that can't be cleared stops every file" with scenarios {
  with_tool(() => {
    write_file("in", "{two_panels}\npiercing slot 10,10 13.9,10 13.9,20 10,20")
    expect run_command("in --out cuts") == CommandResult {
      exit_code: 1,
      stderr: "lattice: tile: slot is too narrow for the cutter and the allowance\nlattice: no file was written\n",
    }

    expect read_file_bytes("cuts/window.cut") is none
  })
}

test "a design that can't be read is reported" with scenarios {
  with_tool(() => {
    write_file("in", "panel a\nhole")
    expect run_command("in")
      == CommandResult { exit_code: 1, stderr: "lattice: in:2: hole isn't a keyword\n" }
    expect run_command("x")
      == CommandResult { exit_code: 2, stderr: "lattice: \"x\": no such file or folder\n" }
    expect run_command("").exit_code == 2
  })
}

test "nothing is overwritten" with scenarios {
  with_tool(() => {
    expect run_command("other --out cuts").exit_code == 0
    before = read_file_bytes("cuts/tile.cut")
    expect run_command("in --out cuts") == CommandResult {
      exit_code: 3,
      stderr: "lattice: couldn't make the new folder cuts: it already exists\n",
    }

    expect read_file_bytes("cuts/tile.cut") == before and read_file_bytes("cuts/window.cut") is none
    expect run_command("in --out in").exit_code == 3 and read_file("in") == two_panels
  })
}

test "a folder that has some other file is left as it was" with scenarios {
  with_tool(() => {
    write_file("in", "panel a\npiercing p 20,20 40,20 40,40 20,40\n")
    write_file("cuts/old.cut", "keep\n")
    run = run_command("in --out cuts")
    expect run.exit_code == 3 and run.stdout == "" and run.stderr.contains("already exists")
    expect io.list_names("cuts") == ["old.cut"] and read_file("cuts/old.cut") == "keep\n"
  })
}

test "whatever fails, there are all of the files or none" with scenarios {
  with_tool(() => check_all_or_nothing("in --out cuts"))
}

test "two runs at once don't mix their files" with scenarios {
  with_tool(() => check_concurrent("in --out cuts", "other --out cuts", busy: ["busy"]))
}

const example: [u8] = embed "../examples/window.txt"

test "the example is cut from the inside out" with scenarios {
  with_tool(() => {
    write_file("in", example)
    run = run_command("in --out cuts")
    expect run.exit_code == 0
      and run.stdout.contains("1. eye,")
      and run.stdout.contains("7. round, cleared\n")
      and run.stdout.contains("9. frame,")
    expect starts_in("cuts/window.cut").size == 9 and starts_in("cuts/tile.cut").size == 2
  })
}

const readme: [u8] = embed "../README.md"

// Returns the first indented block of README.md that begins with this line, without its indent.
fn readme_block(first_line: Str) -> Text {
  lines = readme.utf8_lossy().lines().map(line => "{line}\n")
  block = lines[(lines.find("    {first_line}\n") else panic("expected the block"))..]
  end = block.find("\n") else panic("expected a blank line")
  block[..end].map(line => line.trim_prefix("    ")).join("")
}

test "README.md's first design runs as it's shown" with scenarios {
  with_tool(() => {
    write_file("tile.txt", readme_block("panel tile"))
    command = readme_block("stet build").lines()[1].trim_prefix("tmp/main ")
    expect run_command(command) == CommandResult { stdout: readme_block("tile.cut") }
    expect io.list_names("cuts") == ["tile.cut"]
  })
}

test "bridges in a bunch stop every file, and are reported with the pieces that lack room"
    with scenarios {
  with_tool(() => {
    write_file(
      "in",
      """
        {two_panels}
        panel door
          bridges 3
          outline frame 10,10 510,10 510,510 10,510
          outline pane 600,10 900,10 900,300 600,300
          carving vine 5,5 139,5 139,30 178,30 178,5 700,5 700,30 730,30 730,5 905,5 905,515 5,515
        """,
    )
    expect run_command("in --out cuts") == CommandResult {
      exit_code: 1,
      stderr: "lattice: door: the bridges of frame would be too close together\nlattice: door: pane has room for 2 bridges, and needs 3\nlattice: no file was written\n",
    }

    expect read_file_bytes("cuts/window.cut") is none
  })
}

test "an order that's unknown, or given twice, is a mistake" with scenarios {
  piercing = "piercing a 20,20 30,20 30,30 20,30"
  with_tool(() => {
    write_file("in", "panel a\norder shortest\n{piercing}")
    expect run_command("in") == CommandResult {
      exit_code: 1,
      stderr: "lattice: in:2: shortest isn't an order, so use drawn or nearest\n",
    }

    write_file("in", "panel a\norder nearest\norder drawn\n{piercing}")
    expect run_command("in")
      == CommandResult { exit_code: 1, stderr: "lattice: in:3: order is given twice\n" }
  })
}

test "a file that can't be written is named, and so is the folder" with scenarios {
  with_tool(() => {
    before = io.list_names(".")
    scenarios.main_host().edit_disk(disk => { disk.max_file_size = 500 })
    expect run_command("in --out cuts") == CommandResult {
      exit_code: 3,
      stderr: "lattice: couldn't make the new folder cuts: window.cut: it's too large\n",
    }

    expect io.list_names(".") == before
  })
}

test "so is a file whose name is too long" with scenarios {
  name = "a".repeat(300)
  with_tool(() => {
    write_file("in", "panel {name}\npiercing p 20,20 30,20 30,30 20,30")
    expect run_command("in --out cuts") == CommandResult {
      exit_code: 3,
      stderr: "lattice: couldn't make the new folder cuts: {name}.cut: the path or the operation is invalid\n",
    }
  })
}

test "whichever change to the disk fails, the message names the folder as it was asked for"
    with scenarios {
  (folder, failing) = (each("cuts", "./cuts/", "card/cuts"), each(0..20))
  with_tool(() => {
    write_file("card/note", "")
    before = io.list_names(".")
    scenarios.main_host().edit_disk(disk => { disk.failing_changes = [failing] })
    run = run_command("in --out {folder}")
    if run.exit_code == 0 { return }
    expect run.exit_code == 3 and run.stdout == ""
    expect run.stderr.strip_prefix("lattice: couldn't make the new folder {folder}: ") is some(why)
      and not why.contains("cuts")
      and not why.is_blank()

    // The last change only makes the finished folder durable, so that's whole if it's there.
    if run.stderr.ends_with("{folder}: it may or may not have been done\n")
        and read_file_bytes("{folder}/tile.cut") is not none {
      expect starts_in("{folder}/window.cut").size == 2 and starts_in("{folder}/tile.cut").size == 1
    } else {
      expect io.list_names(".") == before and io.list_names("card") == ["note"]
    }
  })
}

test "whatever is in the way is named, unless it's the folder itself" with scenarios {
  with_tool(() => {
    write_file("card/cuts/note", "")
    expect run_command("in --out card/cuts/").stderr
      == "lattice: couldn't make the new folder card/cuts/: it already exists\n"
    expect run_command("in --out no/cuts").stderr
      == "lattice: couldn't make the new folder no/cuts: no such file or folder\n"

    write_file(".partial-tree-of-new", "")
    expect run_command("in --out new").stderr
      .starts_with("lattice: couldn't make the new folder new: .partial-tree-of-new: ")
  })
}

test "a design that's refused or has a mistake exits with 1, and lists nothing" with scenarios {
  (lines, words) = each(
    ("outline waist 10,10 100,10 100,50 55,13 10,50", "cut through a neck"),
    ("cutter 0.5\npiercing p 10,10 110.01,10 110.01,30 10,30", "too large"),
    (
      "outline leaf 10,10 60,10 60,60 10,60\npiercing leaf 30,30 40,30 40,40 30,40",
      "piercing leaf is given twice",
    ),
    (
      "outline frame 10,10 100,10 100,100 10,100\n# outline hole 40,40 70,40\n  70,70 40,70",
      "comment on line 3",
    ),
  )

  with_tool(() => {
    write_file("in", "panel a\n{lines}\n")
    run = run_command("in")
    expect run.exit_code == 1 and run.stdout == "" and run.stderr.contains(words)
  })
}

test "a design from Windows, with comments and a spare zero, gives just its one file"
    with scenarios {
  drawn = [
    "# A tile",
    "panel tile",
    "bridges 4",
    "cutter 3.000",
    "outline edge#1 28,20 36,20 # the base",
    "  36,36 20,36",
    "  20,20",
  ]

  with_tool(() => {
    write_file("in", "{drawn.join("\r\n")}\r\n")
    expect run_command("in --out cuts") == CommandResult {
      stdout: "tile.cut\n  1. edge#1, raised from 36,25 to 36,31; 31,36 to 25,36; 20,31 to 20,25; 25,20 to 31,20\n",
    }

    expect io.list_names("cuts") == ["tile.cut"]
  })
}

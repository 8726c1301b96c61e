// lattice DESIGN [--out FOLDER]
import cli
import error
import file_trees
import io
import system
import ./bridges
import ./design
import ./job { MachineFile }

// Orders a design's cuts, places its bridges, and writes a machine file for each panel.
data Options {
  design: cli.File,
  out: cli.File?,  // a new folder for the files; without it, the cuts are only listed
}

Options is cli.Cli { design as "DESIGN", out as "-o --out FOLDER" }

// Nothing is written unless the whole design was prepared, and every piece in it got its bridges.
claim before file_trees.save_tree_with(_, _, _) {
  job.prepare returned _ and bridges.place never failed
}

// What's passed on to be saved is what was checked.
claim before save(_, files) {
  any job.prepare(_) returned prepared { prepared == files }
}

claim never uses files except [
  io.read_text,
  file_trees.save_tree_with,
  file_trees.TreeWriter.add_file,
]

// The folder appears whole or not at all, and never replaces one that has files, so files from
// two versions of a design can't get mixed.
fn save(folder: Path, files: [MachineFile]) {
  options = system.TreeOptions {
    max_total_bytes: files.sum(file => file.bytes.size),
    max_entries: files.size,
    mode: 0o666,
    allow_empty_target: true,
  }

  file_trees.save_tree_with(folder, options, (edit tree) => {
    for file in files { tree.add_file(file.name, fill: add => add(file.bytes)) }
  })
}

// The error's subject is the folder, by its path or its last name, or else the file at fault.
fn describe_failed_save(folder: Str, e: error.Error) -> Text {
  names_folder =
    e.subject == folder or folder.split('/').filter(name => name != "").last() == e.subject[..]
  "couldn't make the new folder {folder}: {if names_folder { "" } else { "{e.subject}: " }}{e}"
}

fn run(options: Options) {
  files = job.prepare(design.read(io.read_text(options.design.path())))
  if options.out is some(folder) { save(folder.path(), files) }
  for file in files { Console.print(file.listing.trim_end()) }
}

fn report(exit_code: u8, message: Str) -> u8 {
  io.report(exit_code, "lattice: {system.unquoted_line(message)}")
}

fn main() -> u8 {
  options = cli.read<Options>("lattice") catch e { return cli.report(e) }
  run(options) catch failure {
    return match failure {
      design.Mistake(e) => report(1, "{options.design.text()}:{e.line}: {e.message}")
      job.Refused(e) => {
        for problem in e.problems { _ = report(1, problem) }
        report(1, "no file was written")
      }
      io.Error(e) => report(2, "{e}")
      error.Error(e) =>
        report(3, describe_failed_save(options.out?.text() else panic("only a save fails so"), e))
      job.FailedCheck(e) => report(4, "a bug: the file for {e.panel} failed its check: {e.reason}")
    }
  }

  0
}

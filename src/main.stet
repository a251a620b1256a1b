// faultslip MODEL OUT
//
// Reads the model, solves it, and only then writes the results.
import cli
import io
import system
import ./study { Limits, ResultFile }

type PatchLimit = Int where it >= 1
type MapLimit = Int where it >= 2

// Solves which patches of neighboring faults stick or slide after an imposed slip.
data Options {
  model: cli.File,  // the faults, the background stress and the imposed slip, as JSON
  out: cli.File,  // the folder for the results, which is made if it's missing
  max_patches: PatchLimit = 20_000,  // refuse more, in case the patch length is a typo
  max_map_points: MapLimit = 2001,  // refuse a larger map.points, in case it's a typo
}

Options is cli.Cli { model as "MODEL", out as "OUT" }

table Exit  | code: u8 {
  refused   | 1
  misused   | 2
  unwritten | 3
  unsolved  | 4
}

data Stop { exit: Exit, message: Text }

// Nothing is written for a model that's refused or has no answer, by these calls or by any other.
claim before io.save(_, _) { study.run returned _ }
claim before io.make_folders(_, _) { study.run returned _ }
claim never uses files except [files.read, io.save, io.make_folders]

fn path_of(file: ResultFile, folder: Path) -> Path { "{folder}/{file.name}" }

spec fn is_saved(file: ResultFile, folder: Path) -> Bool {
  any io.save(path, contents, _) returned _ {
    path == path_of(file, folder) and contents == file.contents
  }
}

fn save(files: [ResultFile], folder: Path, model_path: Path) {
  claim if succeeds {
    every file in files { is_saved(file, folder) }
  }

  // No result is saved over the model.
  claim before io.save(path, _, _) { io.is_same_file(path, model_path) returned false }

  io.make_folders(folder)
  for file in files {
    if io.is_same_file(path_of(file, folder), model_path) {
      fail Stop { exit: :misused, message: "the model would be overwritten by {file.name}" }
    }
  }

  for file in files { io.save(path_of(file, folder), file.contents) }
}

fn run(options: Options) {
  claim before study.run(source, _) {
    any io.read(path, _) returned contents { path == options.model.path() and contents == source }
  }

  claim before study.run(_, given) { given.map_points == options.max_map_points }

  // What's saved is one of the results, under its own name, and a run that succeeds saves them all.
  claim before io.save(path, contents, _) {
    any study.run(_, _) returned results {
      any file in results.files {
        path == path_of(file, options.out.path()) and contents == file.contents
      }
    }
  }

  claim if succeeds {
    last study.run returned results
      and every file in results.files { is_saved(file, options.out.path()) }
  }

  source = io.read(options.model.path()) catch e { fail Stop { exit: :misused, message: "{e}" } }
  limits = Limits { patches: options.max_patches, map_points: options.max_map_points }
  results = study.run(source, limits) catch failure {
    fail match failure {
      :refused(message) => Stop { exit: :refused, message }
      :unsolved(message) => Stop { exit: :unsolved, message }
    }
  }

  save(results.files, options.out.path(), options.model.path()) catch io.Error(e) {
    fail Stop { exit: :unwritten, message: "the results are incomplete: {e}" }
  }

  for warning in results.warnings { io.print_error("faultslip: warning: {warning}") }
  Console.print(results.summary.trim_end())
}

fn main() -> u8 {
  options = cli.read<Options>("faultslip") catch e { return cli.report(e) }
  run(options) catch stop {
    return io.report(stop.exit.code, "faultslip: {system.unquoted_line(stop.message)}")
  }

  0
}

// The command line, and the only module that touches files.
import cli
import io
import system
import ./encoding
import ./layouts { Layouts }
import ./listing
import ./survey

// Salvages a damaged saved game.
data Options { command: Command }

type Command =
  | pack(layouts: cli.File, listing: cli.File, Output)  // make a save from a listing
  | show(layouts: cli.File, save: cli.File)             // print an undamaged save as a listing

data Output {
  out: cli.File,  // what to create, which mustn't exist yet
}

Options is cli.Cli { command as "COMMAND" }
Output is cli.Cli { out as "-o --out PATH" }

// Each case holds the message for the user.
type Failure = bad_input(Text) | write_failed(Text)

fn read_layouts(file: cli.File) -> Layouts {
  source = io.read_text(file.path()) catch e { fail Failure.bad_input("{e}") }
  layouts.parse(source) catch e { fail Failure.bad_input("{file.text()}: {e}") }
}

fn pack(types: Layouts, file: cli.File, out: Path) -> u8 {
  source = io.read_text(file.path()) catch e { fail Failure.bad_input("{e}") }
  objects = listing.parse(source, types) catch e { fail Failure.bad_input("{file.text()}: {e}") }
  save = encoding.encode(objects, types) catch e { fail Failure.bad_input("{file.text()}: {e}") }
  io.save_new(out, save) catch e { fail Failure.write_failed("{e}") }
  0
}

fn read_save(file: cli.File) -> List<u8> {
  io.read(file.path()) catch e { fail Failure.bad_input("{e}") }
}

fn print(text: Str) {
  io.with_stdout(add => add(text)) catch e { fail Failure.write_failed("{e}") }
}

fn show(types: Layouts, file: cli.File) -> u8 {
  save = read_save(file)
  objects = survey.load(save, types) catch e { fail Failure.bad_input("{file.text()}: {e}") }
  print(listing.print(objects, types))
  0
}

fn run(command: Command) -> u8 {
  match command {
    :pack(types, file, output) => pack(read_layouts(types), file, output.out.path())
    :show(types, file) => show(read_layouts(types), file)
  }
}

fn main() -> u8 {
  options = cli.read<Options>("salvage") catch e { return cli.report(e) }
  run(options.command) catch failure {
    match failure {
      :bad_input(message) => io.report(2, "salvage: {system.unquoted_line(message)}")
      :write_failed(message) => io.report(3, "salvage: {system.unquoted_line(message)}")
    }
  }
}

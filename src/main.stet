// The command line, and the only module that touches files.
import cli
import file_trees
import io
import system
import ./amending { Decided }
import ./encoding
import ./layouts { Layouts }
import ./listing
import ./placing
import ./report { Account }
import ./review
import ./salvage { Salvage }
import ./sectors { Image, OtherSave }
import ./survey

// Files are only read or newly made, so the damaged save is never changed.
claim never uses files except [
  io.read,
  io.read_text,
  io.save_new,
  file_trees.save_tree_with,
  file_trees.TreeWriter.add_file,
]

claim before file_trees.save_tree_with(_, options, _) { not options.replace_target }

// Salvages a damaged saved game. repair exits with 1 if it found damage and worked around it.
data Options { command: Command }

type Command =
  | repair(layouts: cli.File, save: cli.File, Output, Choice)  // salvage a save into a new folder
  | pack(layouts: cli.File, listing: cli.File, Output)  // make a save from a listing
  | show(layouts: cli.File, save: cli.File)  // print an undamaged save as a listing

data Output {
  out: cli.File,  // what to create, which mustn't exist yet
}

data Choice {
  stamp: cli.AnyText?,  // salvage the save with this stamp, from an "other save" line
  decide: cli.File?,    // then place or drop doubtful objects as this file says
}

Options is cli.Cli { command as "COMMAND" }
Output is cli.Cli { out as "-o --out PATH" }
Choice is cli.Cli { stamp as "--stamp HEX", decide as "--decide FILE" }

// Each case holds the message for the user.
type Failure = bad_input(Text) | refused_save(Text, others: List<OtherSave>) | write_failed(Text)

fn read_layouts(file: cli.File) -> Layouts {
  source = io.read_text(file.path()) catch e { fail Failure.bad_input("{e}") }
  layouts.parse(source) catch e { fail Failure.bad_input("{file.text()}: {e}") }
}

fn pack(types: Layouts, file: cli.File, out: Path) -> u8 {
  source = io.read_text(file.path()) catch e { fail Failure.bad_input("{e}") }
  objects = listing.parse(source, types) catch e { fail Failure.bad_input("{file.text()}: {e}") }
  save = encoding.encode(objects, types) catch e { fail Failure.bad_input("{file.text()}: {e}") }
  io.save_new(out, save) catch e { fail Failure.write_failed("{e}") }
  0
}

fn read_save(file: cli.File) -> List<u8> {
  io.read(file.path()) catch e { fail Failure.bad_input("{e}") }
}

fn print(text: Str) {
  io.with_stdout(add => add(text)) catch e { fail Failure.write_failed("{e}") }
}

fn show(types: Layouts, file: cli.File) -> u8 {
  save = read_save(file)
  objects = survey.load(save, types) catch e { fail Failure.bad_input("{file.text()}: {e}") }
  print(listing.print(objects, types))
  0
}

// `given` is how the user wrote it.
data Stamp { value: u32, given: Text }

fn read_stamp(choice: Choice) -> Stamp? {
  given = (try choice.stamp).text()
  if given.size == 8 and given.parse_digits(16) is some(value) {
    return Stamp { value: u32(value), given }
  }

  fail Failure.bad_input("--stamp takes eight hex digits, and not \"{given}\"")
}

fn plain_run(types: Layouts, file: cli.File, stamp: Stamp?) -> Salvage {
  save = read_save(file)
  salvage.run(save, types, stamp?.value) catch e {
    if e is survey.Unreadable(:no_such_save) and stamp is some(wanted) {
      fail Failure.bad_input("{file.text()}: {e}: {wanted.given}")
    }

    message = "{file.text()}: {e}"
    chosen = Image.open(save, stamp?.value) else fail Failure.bad_input(message)
    fail Failure.refused_save(message, chosen.other_saves)
  }
}

data Decisions { file_name: Text, source: Text }

// cli keeps only an option's last value. It can refuse repeats, but only for every option at once.
fn times_given(option: Str) -> Int {
  var count = 0
  for word in Env.args() {
    if word == "--" { break }
    if word.cut('=').0 == option { count += 1 }
  }

  count
}

fn read_decisions(choice: Choice) -> Decisions? {
  file = try choice.decide
  if times_given("--decide") > 1 {
    fail Failure.bad_input("--decide can only be given once, so put all the decisions in one file")
  }

  source = io.read_text(file.path()) catch e { fail Failure.bad_input("{e}") }
  Decisions { file_name: file.text(), source }
}

fn decide(take plain: Salvage, types: Layouts, decisions: Decisions) -> Decided {
  proved require plain.outcome.is_consistent()

  name = decisions.file_name
  plan = placing.plan(plain, types, decisions.source) catch e {
    fail Failure.bad_input("{name}: {e}")
  }

  amending.apply(plain, types, plan) catch e { fail Failure.bad_input("{name}: {e}") }
}

fn repair(types: Layouts, file: cli.File, stamp: Stamp?, decisions: Decisions?, out: Path) -> u8 {
  plain = plain_run(types, file, stamp)
  given = decisions else return deliver(Account.of_plain(plain), types, none, out)
  decided = decide(plain, types, given)
  deliver(Account.of_decided(decided), types, given.source, out)
}

// Writes the folder and prints the summary. Returns the exit code.
fn deliver(account: Account, types: Layouts, decisions: Str?, out: Path) -> u8 {
  Account { findings, outcome, .. } = account
  groups = review.groups(outcome, types)

  // The folder appears whole or not at all, so a save can't be taken without what it left out.
  options = system.TreeOptions { max_total_bytes: Size.largest(), mode: 0o666 }
  file_trees.save_tree_with(out, options, (edit folder) => {
    folder.add_file("salvaged.sav", fill: add => add(outcome.save))
    folder.add_file("report.txt", fill: add => add(report.text(account, types, groups)))
    folder.add_file("review.txt", fill: add => add(review.text(findings, outcome, types, groups)))
    if decisions is some(source) { folder.add_file("decisions.txt", fill: add => add(source)) }
  }) catch e {
    fail Failure.write_failed("{e.detail()}")
  }

  print(report.summary(account))
  if findings.is_clean { 0 } else { 1 }
}

fn run(command: Command) -> u8 {
  match command {
    :repair(types, file, output, choice) => {
      stamp = read_stamp(choice)
      repair(read_layouts(types), file, stamp, read_decisions(choice), output.out.path())
    }
    :pack(types, file, output) => pack(read_layouts(types), file, output.out.path())
    :show(types, file) => show(read_layouts(types), file)
  }
}

fn main() -> u8 {
  options = cli.read<Options>("salvage") catch e { return cli.report(e) }
  run(options.command) catch failure {
    match failure {
      :bad_input(message) => io.report(2, "salvage: {system.unquoted_line(message)}")
      :refused_save(message, others) => {
        Log.line("salvage: {system.unquoted_line(message)}")
        for other in others {
          Log.line(system.unquoted_line(report.other_save_line(other)))
        }

        2
      }
      :write_failed(message) => io.report(3, "salvage: {system.unquoted_line(message)}")
    }
  }
}

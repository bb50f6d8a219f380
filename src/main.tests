// These tests run the real main on a simulated machine.
import server/scenarios { CommandResult, read_file_bytes, run_command, write_file }
import ./samples

fn with_tool(scene: fn()) {
  files = [("types", samples.layouts_text), ("game.txt", samples.small_game)]
  scenarios.run(main, autostart: false, files: files.map(x => (x.0, x.1.bytes)), scene)
}

fn refusal(exit_code: Int, message: Str) -> CommandResult {
  CommandResult { exit_code, stderr: "salvage: {message}\n" }
}

test "pack makes a save, and never replaces a file" with scenarios {
  with_tool(() => {
    expect run_command("pack types game.txt -o game.sav") == CommandResult {}
    expect read_file_bytes("game.sav") == samples.save(samples.small_game)
    expect run_command("pack types game.txt -o game.txt")
      == refusal(3, "\"game.txt\": it already exists")
  })
}

test "a mistake in an input names its file" with scenarios {
  with_tool(() => {
    write_file("bad", "@a Hero\n@b Axe")
    expect run_command("pack types x -o out") == refusal(2, "\"x\": no such file or folder")
    expect run_command("pack bad game.txt -o out")
      == refusal(2, "bad: line 1: expected a type or a field")
    expect run_command("pack types bad -o out")
      == refusal(2, "bad: line 2: there's no type named Axe")
    expect read_file_bytes("out") is none
  })
}

test "show prints a save, unless it's damaged" with scenarios {
  with_tool(() => {
    save = samples.save(samples.small_game)
    write_file("good.sav", save)
    write_file("bad.sav", samples.ruin(save, [45]))
    expect run_command("show types good.sav") == CommandResult { stdout: samples.small_game }
    expect run_command("show types bad.sav")
      == refusal(2, "bad.sav: it's damaged, so repair it first")
  })
}

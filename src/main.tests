// These tests run the real main on a simulated machine. They cover each command, and the files that
// it reads and writes. The other main_*.tests files each take one subject, and share these helpers.
import server/scenarios {
  CommandResult, check_all_or_nothing, check_concurrent, read_file, read_file_bytes, run_command,
  write_file,
}
import ./samples { SavedGame }

pub fn with_tool(scene: fn()) {
  files = [("types", samples.layouts_text), ("game.txt", samples.small_game)]
  scenarios.run(main, autostart: false, files: files.map(x => (x.0, x.1.bytes)), scene)
}

pub fn refusal(exit_code: Int, message: Str) -> CommandResult {
  CommandResult { exit_code, stderr: "salvage: {message}\n" }
}

pub fn with_game(game: SavedGame, scene: fn()) {
  with_tool(() => {
    write_file("game.layouts", game.layouts_text)
    write_file("game.sav", game.save)
    scene()
  })
}

// The report starts with the same lines that are printed, and names no more saves.
pub fn expect_repair(options: Str, exit_code: Int, lines: [Str]) {
  stdout = lines.join("\n") + "\n"
  expect run_command("repair game.layouts game.sav -o out {options}")
    == CommandResult { exit_code, stdout }
  expect read_file("out/report.txt")?.strip_prefix(stdout)?.contains("other save") == false
}

pub fn expect_refusal(arguments: Str, message: Str) {
  expect run_command("repair {arguments} -o out") == refusal(2, message)
  expect read_file_bytes("out/report.txt") is none
}

pub fn expect_shown(lines: [Str]) {
  expect run_command("show game.layouts out/salvaged.sav")
    == CommandResult { stdout: lines.join("\n") + "\n" }
}

// The report's lines about orphans.
pub fn orphan_lines() -> List<Text> {
  report = read_file("out/report.txt") else panic("it should be written")
  report.lines().filter(line => line.cut(':').0 is "set aside" | "unplaced").map(line => Text(line))
}

test "pack makes a save, and never replaces a file" with scenarios {
  with_tool(() => {
    expect run_command("pack types game.txt -o game.sav") == CommandResult {}
    expect read_file_bytes("game.sav") == samples.save(samples.small_game)
    expect run_command("pack types game.txt -o game.txt")
      == refusal(3, "\"game.txt\": it already exists")
  })
}

test "a mistake in an input names its file" with scenarios {
  with_tool(() => {
    write_file("bad", "@a Hero\n@b Axe")
    expect run_command("pack types x -o out") == refusal(2, "\"x\": no such file or folder")
    expect run_command("pack bad game.txt -o out")
      == refusal(2, "bad: line 1: expected a type or a field")
    expect run_command("pack types bad -o out")
      == refusal(2, "bad: line 2: there's no type named Axe")
    expect read_file_bytes("out") is none
  })
}

test "every command says the same of an input that's missing" with scenarios {
  with_tool(() => {
    for command in [
      "repair types nope -o out",
      "repair nope game.txt -o out",
      "pack types nope -o out",
      "pack nope game.txt -o out",
      "show types nope",
      "show nope game.txt",
    ] {
      expect run_command(command) == refusal(2, "\"nope\": no such file or folder")
    }
  })
}

test "show prints a save, unless it's damaged" with scenarios {
  with_tool(() => {
    save = samples.save(samples.small_game)
    write_file("good.sav", save)
    write_file("bad.sav", samples.ruin(save, [45]))
    expect run_command("show types good.sav") == CommandResult { stdout: samples.small_game }
    expect run_command("show types bad.sav")
      == refusal(2, "bad.sav: it's damaged, so repair it first")
  })
}

const hero_layouts = """
  record Hero
    name: own Name
    bag: own Bag
    best: link Gem
    gold: int
    health: int = 100
  record Gem
    worth: int = 1
  list Bag of own Gem
  text Name
  """

const hero_listing = """
  # The first gem was sold.
  @ann Hero gold=-5 best=@opal bag=@bag name=@n
  @sold Gem of @bag worth=10
  @bag Bag none @opal
  @opal Gem of @ann
  @n Name "50%25 %22Ann%22"
  """

test "a packed save keeps its garbage, which repair only counts" with scenarios {
  with_tool(() => {
    write_file("game.layouts", hero_layouts)
    write_file("game.txt", hero_listing)
    expect run_command("pack game.layouts game.txt -o game.sav") == CommandResult {}
    stdout = """
      @0 Hero name=@4 bag=@2 best=@3 gold=-5 health=100
      @1 Gem of @2 worth=10
      @2 Bag of @0 none @3
      @3 Gem of @2 worth=1
      @4 Name of @0 "50%25 %22Ann%22"

      """

    expect run_command("show game.layouts game.sav") == CommandResult { stdout }
    expect_repair("", 0, [
      "undamaged: 4 kept, 0 set aside, 1 garbage, 0 destroyed; 0 orphans reattached",
    ])

    report = read_file("out/report.txt")
    expect run_command("repair game.layouts game.sav -o out")
      == refusal(3, "\"out\": it already exists")
    expect read_file("out/report.txt") == report
  })
}

test "pack writes nothing if a Gem is owned twice" with scenarios {
  with_tool(() => {
    write_file("game.layouts", hero_layouts)
    write_file("game.txt", hero_listing.replace("none @opal", "@opal @opal"))
    expect run_command("pack game.layouts game.txt -o game.sav")
      == refusal(2, "game.txt: line 4: @opal is already owned")
    expect read_file_bytes("game.sav") is none
  })
}

// The root is ruined, and two Swords name it as their owner.
fn damaged_save() -> List<u8> { samples.ruin(samples.save(samples.small_game), [15]) }

test "repair writes a save, a report and a review, and leaves its input alone" with scenarios {
  with_tool(() => {
    write_file("bad.sav", damaged_save())
    summary = "damaged: 5 kept, 3 set aside, 0 garbage, 0 destroyed; 2 orphans reattached\n"
    expect run_command("repair types bad.sav -o out")
      == CommandResult { exit_code: 1, stdout: summary }
    expect read_file_bytes("bad.sav") == damaged_save()
    expect read_file("out/report.txt")?.starts_with(summary) == true
    expect read_file("out/review.txt")?.contains("@old41 Gem of @old35 worth=50\n") == true
    expect run_command("repair types out/salvaged.sav -o again").exit_code == 0
    expect read_file_bytes("again/salvaged.sav") == read_file_bytes("out/salvaged.sav")
  })
}

test "a group that was set aside can be put back by hand" with scenarios {
  with_tool(() => {
    write_file("bad.sav", damaged_save())
    _ = run_command("repair types bad.sav -o out")
    kept = run_command("show types out/salvaged.sav").stdout
    write_file(
      "edited",
      kept.replace("weapon=none", "weapon=@old35") + (read_file("out/review.txt") else ""),
    )
    expect run_command("pack types edited -o edited.sav") == CommandResult {}
    expect run_command("repair types edited.sav -o final").stdout
      == "undamaged: 7 kept, 0 set aside, 1 garbage, 0 destroyed; 0 orphans reattached\n"
  })
}

test "a salvaged save can be packed again, though an abandoned Sword still has its Gem"
    with scenarios {
  with_tool(() => {
    game = "@hero Hero bag=@b\n@n Name \"\"\n@s Sword of @hero gem=@g\n@b Bag @g\n@g Gem"
    write_file("bad.sav", samples.ruin(samples.save(game), [15]))
    expect run_command("repair types bad.sav -o out").stdout
      == "damaged: 3 kept, 1 set aside, 0 garbage, 0 destroyed; 1 orphan reattached\n"
    expect read_file("out/review.txt")?.ends_with("\n@old30 Sword of @0 gem=@2 damage=1\n") == true
    write_file("shown", run_command("show types out/salvaged.sav").stdout)
    expect run_command("pack types shown -o again.sav") == CommandResult {}
    expect read_file_bytes("again.sav") == read_file_bytes("out/salvaged.sav")
  })
}

test "repair replaces nothing, and writes nothing for a file that it can't read" with scenarios {
  with_tool(() => {
    write_file("bad.sav", damaged_save())
    expect run_command("repair types bad.sav -o bad.sav")
      == refusal(3, "\"bad.sav\": it already exists")
    expect read_file_bytes("bad.sav") == damaged_save()
    expect run_command("repair types game.txt -o out")
      == refusal(2, "game.txt: it isn't a save, or too little of it is left to tell")
    expect read_file_bytes("out/report.txt") is none
  })
}

test "whatever fails, the folder is whole or isn't there" with scenarios {
  with_tool(() => {
    write_file("good.sav", samples.save(samples.small_game))
    check_all_or_nothing("repair types good.sav -o out")
  })
}

test "two repairs into one folder don't mix their files" with scenarios {
  with_tool(() => {
    write_file("good.sav", samples.save(samples.small_game))
    write_file("bad.sav", damaged_save())
    check_concurrent("repair types good.sav -o out", "repair types bad.sav -o out")
  })
}

// These tests run the real main on a simulated machine.
import server/scenarios {
  CommandResult, check_all_or_nothing, check_concurrent, read_file, read_file_bytes, run_command,
  write_file,
}
import ./recorded_saves
import ./decision_games
import ./overwritten_saves
import ./samples { SavedGame, labels_in }

fn with_tool(scene: fn()) {
  files = [("types", samples.layouts_text), ("game.txt", samples.small_game)]
  scenarios.run(main, autostart: false, files: files.map(x => (x.0, x.1.bytes)), scene)
}

fn refusal(exit_code: Int, message: Str) -> CommandResult {
  CommandResult { exit_code, stderr: "salvage: {message}\n" }
}

test "pack makes a save, and never replaces a file" with scenarios {
  with_tool(() => {
    expect run_command("pack types game.txt -o game.sav") == CommandResult {}
    expect read_file_bytes("game.sav") == samples.save(samples.small_game)
    expect run_command("pack types game.txt -o game.txt")
      == refusal(3, "\"game.txt\": it already exists")
  })
}

test "a mistake in an input names its file" with scenarios {
  with_tool(() => {
    write_file("bad", "@a Hero\n@b Axe")
    expect run_command("pack types x -o out") == refusal(2, "\"x\": no such file or folder")
    expect run_command("pack bad game.txt -o out")
      == refusal(2, "bad: line 1: expected a type or a field")
    expect run_command("pack types bad -o out")
      == refusal(2, "bad: line 2: there's no type named Axe")
    expect read_file_bytes("out") is none
  })
}

test "every command says the same of an input that's missing" with scenarios {
  with_tool(() => {
    for command in [
      "repair types nope -o out",
      "repair nope game.txt -o out",
      "pack types nope -o out",
      "pack nope game.txt -o out",
      "show types nope",
      "show nope game.txt",
    ] {
      expect run_command(command) == refusal(2, "\"nope\": no such file or folder")
    }
  })
}

test "show prints a save, unless it's damaged" with scenarios {
  with_tool(() => {
    save = samples.save(samples.small_game)
    write_file("good.sav", save)
    write_file("bad.sav", samples.ruin(save, [45]))
    expect run_command("show types good.sav") == CommandResult { stdout: samples.small_game }
    expect run_command("show types bad.sav")
      == refusal(2, "bad.sav: it's damaged, so repair it first")
  })
}

const hero_layouts = """
  record Hero
    name: own Name
    bag: own Bag
    best: link Gem
    gold: int
    health: int = 100
  record Gem
    worth: int = 1
  list Bag of own Gem
  text Name
  """

const hero_listing = """
  # The first gem was sold.
  @ann Hero gold=-5 best=@opal bag=@bag name=@n
  @sold Gem of @bag worth=10
  @bag Bag none @opal
  @opal Gem of @ann
  @n Name "50%25 %22Ann%22"
  """

test "a packed save keeps its garbage, which repair only counts" with scenarios {
  with_tool(() => {
    write_file("game.layouts", hero_layouts)
    write_file("game.txt", hero_listing)
    expect run_command("pack game.layouts game.txt -o game.sav") == CommandResult {}
    stdout = """
      @0 Hero name=@4 bag=@2 best=@3 gold=-5 health=100
      @1 Gem of @2 worth=10
      @2 Bag of @0 none @3
      @3 Gem of @2 worth=1
      @4 Name of @0 "50%25 %22Ann%22"

      """

    expect run_command("show game.layouts game.sav") == CommandResult { stdout }
    expect_repair("", 0, [
      "undamaged: 4 kept, 0 set aside, 1 garbage, 0 destroyed; 0 orphans reattached",
    ])

    report = read_file("out/report.txt")
    expect run_command("repair game.layouts game.sav -o out")
      == refusal(3, "\"out\": it already exists")
    expect read_file("out/report.txt") == report
  })
}

test "pack writes nothing if a Gem is owned twice" with scenarios {
  with_tool(() => {
    write_file("game.layouts", hero_layouts)
    write_file("game.txt", hero_listing.replace("none @opal", "@opal @opal"))
    expect run_command("pack game.layouts game.txt -o game.sav")
      == refusal(2, "game.txt: line 4: @opal is already owned")
    expect read_file_bytes("game.sav") is none
  })
}

test "a file that's cut short loses just the objects past its end" with scenarios {
  thief = recorded_saves.undamaged_thief()
  with_game(SavedGame { ..thief, save: copy thief.save[..200] }, () => {
    expect_repair("", 1, [
      "damaged: 3 kept, 0 set aside, 0 garbage, 1 destroyed; 0 orphans reattached",
    ])

    expect run_command("show game.layouts game.sav")
      == refusal(2, "game.sav: it's damaged, so repair it first")
    expect_shown([
      "@0 Thief home=@1 log=@2 amulet=none gold=55",
      "@1 Note of @0 \"Stonehaven\"",
      "@2 Note of @0 \"{".".repeat(44)}\"",
    ])
  })
}

// The root is ruined, and two Swords name it as their owner.
fn damaged_save() -> List<u8> { samples.ruin(samples.save(samples.small_game), [15]) }

test "repair writes a save, a report and a review, and leaves its input alone" with scenarios {
  with_tool(() => {
    write_file("bad.sav", damaged_save())
    summary = "damaged: 5 kept, 3 set aside, 0 garbage, 0 destroyed; 2 orphans reattached\n"
    expect run_command("repair types bad.sav -o out")
      == CommandResult { exit_code: 1, stdout: summary }
    expect read_file_bytes("bad.sav") == damaged_save()
    expect read_file("out/report.txt")?.starts_with(summary) == true
    expect read_file("out/review.txt")?.contains("@old41 Gem of @old35 worth=50\n") == true
    expect run_command("repair types out/salvaged.sav -o again").exit_code == 0
    expect read_file_bytes("again/salvaged.sav") == read_file_bytes("out/salvaged.sav")
  })
}

test "a group that was set aside can be put back by hand" with scenarios {
  with_tool(() => {
    write_file("bad.sav", damaged_save())
    _ = run_command("repair types bad.sav -o out")
    kept = run_command("show types out/salvaged.sav").stdout
    write_file(
      "edited",
      kept.replace("weapon=none", "weapon=@old35") + (read_file("out/review.txt") else ""),
    )
    expect run_command("pack types edited -o edited.sav") == CommandResult {}
    expect run_command("repair types edited.sav -o final").stdout
      == "undamaged: 7 kept, 0 set aside, 1 garbage, 0 destroyed; 0 orphans reattached\n"
  })
}

test "a salvaged save can be packed again, though an abandoned Sword still has its Gem"
    with scenarios {
  with_tool(() => {
    game = "@hero Hero bag=@b\n@n Name \"\"\n@s Sword of @hero gem=@g\n@b Bag @g\n@g Gem"
    write_file("bad.sav", samples.ruin(samples.save(game), [15]))
    expect run_command("repair types bad.sav -o out").stdout
      == "damaged: 3 kept, 1 set aside, 0 garbage, 0 destroyed; 1 orphan reattached\n"
    expect read_file("out/review.txt")?.ends_with("\n@old30 Sword of @0 gem=@2 damage=1\n") == true
    write_file("shown", run_command("show types out/salvaged.sav").stdout)
    expect run_command("pack types shown -o again.sav") == CommandResult {}
    expect read_file_bytes("again.sav") == read_file_bytes("out/salvaged.sav")
  })
}

test "repair replaces nothing, and writes nothing for a file that it can't read" with scenarios {
  with_tool(() => {
    write_file("bad.sav", damaged_save())
    expect run_command("repair types bad.sav -o bad.sav")
      == refusal(3, "\"bad.sav\": it already exists")
    expect read_file_bytes("bad.sav") == damaged_save()
    expect run_command("repair types game.txt -o out")
      == refusal(2, "game.txt: it isn't a save, or too little of it is left to tell")
    expect read_file_bytes("out/report.txt") is none
  })
}

fn with_game(game: SavedGame, scene: fn()) {
  with_tool(() => {
    write_file("game.layouts", game.layouts_text)
    write_file("game.sav", game.save)
    scene()
  })
}

// The report starts with the same lines that are printed, and names no more saves.
fn expect_repair(options: Str, exit_code: Int, lines: [Str]) {
  stdout = lines.join("\n") + "\n"
  expect run_command("repair game.layouts game.sav -o out {options}")
    == CommandResult { exit_code, stdout }
  expect read_file("out/report.txt")?.strip_prefix(stdout)?.contains("other save") == false
}

test "a save with a ruined header is kept, and the one under it is named" with scenarios {
  with_game(overwritten_saves.flipped_header(), () => {
    expect_repair("", 1, [
      "damaged: 3 kept, 0 set aside, 0 garbage, 0 destroyed; 0 orphans reattached",
      "other save: stamp 264e4c1b, 4 sectors in bytes 192 to 447",
    ])

    stdout = """
      @0 Quest rogue=@2 history=@1 keys=75
      @1 Diary of @0 "rooms 78 52 54 41 11 11 11 11 11 11 11 11 11 1"
      @2 Name of @0 "Anna"

      """

    expect run_command("show game.layouts out/salvaged.sav") == CommandResult { stdout }
  })
}

test "a write that stopped before halfway is kept, and the save under it is named" with scenarios {
  with_game(overwritten_saves.stopped_write(), () => {
    expect_repair("", 1, [
      "damaged: 2 kept, 0 set aside, 0 garbage, 1 destroyed; 0 orphans reattached",
      "other save: stamp 264e4c1b, 4 sectors in bytes 192 to 447",
    ])
  })
}

test "a sound header that's ahead beats the root's save, which is named" with scenarios {
  with_game(overwritten_saves.header_never_written(), () => {
    expect_repair("", 1, [
      "damaged: 2 kept, 0 set aside, 0 garbage, 0 destroyed; 1 orphan reattached",
      "other save: stamp 17375012, 2 sectors in bytes 64 to 191",
    ])
  })
}

test "the root's sector alone isn't a save, so it's neither chosen nor named" with scenarios {
  with_game(overwritten_saves.only_the_root_written(), () => {
    expect_repair("", 1, [
      "damaged: 2 kept, 0 set aside, 0 garbage, 0 destroyed; 1 orphan reattached",
    ])
  })
}

test "no other save is named after one that's undamaged" with scenarios {
  with_game(overwritten_saves.undamaged(), () => {
    expect_repair("", 0, [
      "undamaged: 3 kept, 0 set aside, 0 garbage, 0 destroyed; 0 orphans reattached",
    ])
  })
}

test "--stamp salvages the other save, and names the rule's choice" with scenarios {
  stamp = each("264e4c1b", "264E4C1B")
  with_game(overwritten_saves.flipped_header(), () => {
    expect_repair("--stamp {stamp}", 1, [
      "damaged: 2 kept, 0 set aside, 0 garbage, 0 destroyed; 1 orphan reattached",
      "other save: stamp 721d6a3b, 2 sectors in bytes 64 to 191",
    ])

    expect run_command("show game.layouts out/salvaged.sav").stdout
      == "@0 Quest rogue=@1 history=none keys=0\n@1 Name of @0 \"Annabel\"\n"
  })
}

test "--stamp overrules a sound header, which counts among its own save's sectors" with scenarios {
  with_game(overwritten_saves.header_never_written(), () => {
    expect_repair("--stamp 17375012", 1, [
      "damaged: 2 kept, 0 set aside, 0 garbage, 1 destroyed; 0 orphans reattached",
      "other save: stamp 264e4c1b, 5 sectors in bytes 0 to 447",
    ])
  })
}

test "a save that's asked for can be undamaged" with scenarios {
  with_game(overwritten_saves.undamaged(), () => {
    expect_repair("--stamp 721d6a3b", 0, [
      "undamaged: 3 kept, 0 set aside, 0 garbage, 0 destroyed; 0 orphans reattached",
    ])
  })
}

fn expect_refusal(arguments: Str, message: Str) {
  expect run_command("repair {arguments} -o out") == refusal(2, message)
  expect read_file_bytes("out/report.txt") is none
}

test "a stamp that no save in the file has is repeated as it was given" with scenarios {
  with_game(overwritten_saves.flipped_header(), () => {
    write_file("root.sav", overwritten_saves.only_the_root_written().save)
    for (file, stamp) in [
      ("game.sav", "1234abcd"),
      ("game.sav", "0000ABcd"),
      ("root.sav", "17375012"),  // It has one sector of that save.
      ("game.txt", "264e4c1b"),
    ] {
      expect_refusal(
        "game.layouts {file} --stamp {stamp}",
        "{file}: no save in it has that stamp: {stamp}",
      )
    }
  })
}

test "a stamp that isn't eight hex digits is repeated as it was given" with scenarios {
  with_game(overwritten_saves.flipped_header(), () => {
    for given in [
      "264e4c1", "0264e4c1b", "0x264e4c", "+264e4c1", "-abcdef0", "264e_c1b", "264e4c1g", "264e4cé",
    ] {
      expect_refusal(
        "game.layouts game.sav --stamp {given}",
        "--stamp takes eight hex digits, and not \"{given}\"",
      )
    }

    expect_refusal("game.layouts game.sav --stamp=", "--stamp takes eight hex digits, and not \"\"")
  })
}

test "a refused save's message is followed by the other saves, even if it's undamaged"
    with scenarios {
  with_game(each(overwritten_saves.stopped_write(), overwritten_saves.undamaged()), () => {
    write_file("later.layouts", "{overwritten_saves.layouts_text}\ntext Motto")
    message = "game.sav: it was saved with other layouts"
    expect_refusal(
      "later.layouts game.sav",
      "{message}\nother save: stamp 264e4c1b, 4 sectors in bytes 192 to 447",
    )

    expect run_command("show later.layouts game.sav") == refusal(2, message)
  })
}

test "a save that's asked for is refused like any other" with scenarios {
  with_game(overwritten_saves.stopped_write(), () => {
    expect_refusal(
      "types game.sav --stamp 17375012",
      """
        game.sav: it was saved with other layouts
        other save: stamp 264e4c1b, 4 sectors in bytes 192 to 447
        """,
    )

    expect_refusal(
      "types game.sav --stamp 264e4c1b",
      """
        game.sav: its header is ruined, and no object fits these layouts
        other save: stamp 17375012, 3 sectors in bytes 0 to 191
        """,
    )
  })
}

fn expect_shown(lines: [Str]) {
  expect run_command("show game.layouts out/salvaged.sav")
    == CommandResult { stdout: lines.join("\n") + "\n" }
}

test "ints that look like a header don't hide the objects after them" with scenarios {
  with_game(recorded_saves.world(), () => {
    expect_repair("", 1, [
      "damaged: 5 kept, 0 set aside, 0 garbage, 0 destroyed; 0 orphans reattached",
    ])

    expect_shown([
      "@0 World name=@1 hero=@4 village=@2 day=12",
      "@1 Name of @0 \"Ravenscroft\"",
      "@2 Village of @0 pet=@3 houses=9",
      "@3 Pet of @2 age=3",
      "@4 Hero of @0 chosen=@3 day=4 health=40 luck=11 arrows=1696204871",
    ])
  })
}

test "a text's bytes that look like a header don't hide the objects after them" with scenarios {
  with_game(recorded_saves.thief(), () => {
    expect_repair("", 1, [
      "damaged: 3 kept, 0 set aside, 0 garbage, 1 destroyed; 0 orphans reattached",
    ])

    expect_shown([
      "@0 Thief home=@1 log=none amulet=@2 gold=55",
      "@1 Note of @0 \"Stonehaven\"",
      "@2 Gem of @0 value=90",
    ])
  })
}

test "bytes that look like a header are no damage in themselves" with scenarios {
  with_game(recorded_saves.undamaged_thief(), () => {
    expect_repair("", 0, [
      "undamaged: 4 kept, 0 set aside, 0 garbage, 0 destroyed; 0 orphans reattached",
    ])
  })
}

fn expect_decided(source: Str, summary: Str, listing_lines: [Str]) {
  write_file("choices.txt", source)
  expect_repair("--decide choices.txt", 1, [summary])
  expect read_file("out/decisions.txt") == source
  expect_shown(listing_lines)
}

// The report's lines about orphans.
fn orphan_lines() -> List<Text> {
  report = read_file("out/report.txt") else panic("it should be written")
  report.lines().filter(line => line.cut(':').0 is "set aside" | "unplaced").map(line => Text(line))
}

test "a doubtful Gem that a link keeps is reported as unplaced" with scenarios {
  with_game(recorded_saves.rogue(), () => {
    expect_repair("", 1, [
      "damaged: 2 kept, 2 set aside, 0 garbage, 1 destroyed; 0 orphans reattached",
    ])

    expect orphan_lines() == [
      "set aside: Gem @old23 (1 object): it fits more than one broken field (owner link: @old28)",
      "set aside: Gem @old55 (1 object): it fits more than one broken field (owner link: @old28)",
      "unplaced: Gem @1 (owner link: @old28)",
    ]
  })
}

test "support makes a new Bag, and puts the old one's Gems in it" with scenarios {
  (start, line_end) = each(("", "\n"), ("\u{feff}", "\r\n"))
  source = "# The bag was destroyed.\nnew @bag Bag in @0.pack\n\nput all of @old28 in @bag\n"
  with_game(recorded_saves.rogue(), () => {
    expect_decided(
      start + source.replace("\n", line_end),
      "damaged: 5 kept, 0 set aside, 0 garbage, 1 destroyed; 0 orphans reattached; 4 placed by support",
      [
        "@0 Rogue pack=@4 amulet=none prized=@1 money=55",
        "@1 Gem of @4 carats=20",
        "@2 Gem of @4 carats=10",
        "@3 Gem of @4 carats=30",
        "@4 Bag of @0 @2 @1 @3",
      ],
    )
  })
}

test "support fills slots, a new record and a link, and the rest stays in review" with scenarios {
  with_game(recorded_saves.druid(), () => {
    expect_decided(
      """
        new @chest Chest in @0.coffer
        put all of @1 in @1
        put @old35 in @chest.right
        put @old62 in @0.marked
        """,
      "damaged: 6 kept, 1 set aside, 0 garbage, 0 destroyed; 1 orphan reattached; 5 placed by support",
      [
        "@0 Druid loot=@1 coffer=@5 marked=@3 points=0",
        "@1 Bag of @0 none @3 @4",
        "@2 Gem of @5 carats=20",
        "@3 Gem of @1 carats=30",
        "@4 Gem of @1 carats=40",
        "@5 Chest of @0 left=none right=@2 lock=7",
      ],
    )

    listed = read_file("out/review.txt") else ""
    expect listed.contains("--decide") and listed.ends_with("\n@old30 Gem carats=10\n")
  })
}

fn expect_refused_decisions(source: [u8], message: Str) {
  write_file("choices.txt", source)
  expect_refusal("game.layouts game.sav --decide choices.txt", "choices.txt: {message}")
}

test "a field that was empty before the damage can't be filled" with scenarios {
  with_game(recorded_saves.rogue(), () => {
    expect_refused_decisions(
      "# This field was empty before the damage.\nput @old23 in @0.amulet\n",
      "line 2: @0.amulet isn't open, as the report doesn't say that it's now none",
    )
  })
}

test "a list can't be overfilled, nor a Gem given two owners" with scenarios {
  with_game(recorded_saves.druid(), () => {
    expect_refused_decisions("put @old30 in @1[2]\nput all of @1 in @1\n", "line 2: @1 is full")
    expect_refused_decisions(
      "put @old30 in @1[1]\nnew @chest Chest in @0.coffer\nput @old30 in @chest.left\n",
      "line 3: @old30 isn't loose, so @chest.left can't own it",
    )
  })
}

test "decisions that are wrong only in the end are refused too" with scenarios {
  game = decision_games.saved_game("@0 Hero box=? ring=@g\n@old26 Box of @0 inner=? gem=@g\n@g Gem")
  with_game(game, () => {
    expect_refused_decisions("put @old26 in @0.box", "@1 would be owned twice")
    expect_refused_decisions(
      "new @a Box in @old26.inner",
      "@old26.inner is filled, but the root can't reach it",
    )
  })
}

test "support drops a Gem that was sold, and put all passes over it" with scenarios {
  with_game(recorded_saves.rogue(), () => {
    expect_decided(
      "# This gem was sold.\ndrop @old23\nnew @bag Bag in @0.pack\nput all of @old28 in @bag\n",
      "damaged: 4 kept, 0 set aside, 0 garbage, 1 destroyed; 0 orphans reattached; 3 placed by support; 1 dropped by support",
      [
        "@0 Rogue pack=@3 amulet=none prized=@1 money=55",
        "@1 Gem of @3 carats=20",
        "@2 Gem of @3 carats=30",
        "@3 Bag of @0 @1 @2",
      ],
    )
  })
}

test "a second file of decisions is refused, and doesn't replace the first" with scenarios {
  with_game(recorded_saves.rogue(), () => {
    write_file("first.txt", "drop @old23\n")
    write_file("second.txt", "new @bag Bag in @0.pack\nput all of @old28 in @bag\n")
    for arguments in [
      "game.layouts game.sav --decide first.txt --decide second.txt",
      "--decide=first.txt game.layouts game.sav --decide=first.txt",
    ] {
      expect_refusal(
        arguments,
        "--decide can only be given once, so put all the decisions in one file",
      )
    }

    // After --, it's a file's name.
    write_file("--decide", recorded_saves.rogue().save)
    expect run_command("repair --decide first.txt -o out -- game.layouts --decide").exit_code == 1
  })
}

test "a CR alone ends a comment" with scenarios {
  with_game(recorded_saves.rogue(), () => {
    write_file(
      "choices.txt",
      "# This gem was sold.\rdrop @old23\rnew @bag Bag in @0.pack\rput all of @old28 in @bag\r",
    )

    expect_repair("--decide choices.txt", 1, [
      "damaged: 4 kept, 0 set aside, 0 garbage, 1 destroyed; 0 orphans reattached; 3 placed by support; 1 dropped by support",
    ])

    expect orphan_lines().is_empty()
    expect read_file_bytes("out/decisions.txt") == read_file_bytes("choices.txt")
  })
}

type Remark = comment | blank
type Ending = lf | cr | cr_lf

// A line that decides nothing, and the ends of that line and of the decision after it.
data Spacing { remark: Remark?, after_remark: Ending, after_decision: Ending }

fn Ending.text(self) -> Str {
  match self {
    :lf => "\n"
    :cr => "\r"
    :cr_lf => "\r\n"
  }
}

test "however decisions are laid out, each is followed, or the run is refused" (
  spacings: [Spacing; 3],
  second_file_at: u8,
  has_mistake: Bool,
) with scenarios {
  last = if has_mistake { "drop @old23" } else { "put all of @old28 in @bag" }
  var sources: List<Text> = [""], line_count = 0
  for at, decision in ["drop @old23", "new @bag Bag in @0.pack", last] {
    if at > 0 and at == second_file_at % 8 { sources.push("") }
    Spacing { remark, after_remark, after_decision } = spacings[at]
    edit source = sources[sources.size - 1]
    if remark is some(kind) {
      source.add("{if kind is :comment { "# Why." } else { " " }}{after_remark.text()}")
      line_count += 1
    }

    source.add("{decision}{after_decision.text()}")
    line_count += 1
  }

  with_game(recorded_saves.rogue(), () => {
    var options = ""
    for at, source in sources {
      write_file("{at}.txt", source)
      options.add(" --decide {at}.txt")
    }

    result = run_command("repair game.layouts game.sav -o out{options}")
    if sources.size > 1 {
      expect result.exit_code == 2 and result.stderr.contains("--decide")
    } else if has_mistake {
      expect result == refusal(2, "0.txt: line {line_count}: @old23 was dropped by an earlier line")
    } else {
      expect result.stdout.ends_with("; 3 placed by support; 1 dropped by support\n")
    }

    expect read_file("out/decisions.txt") == if result.exit_code == 2 { none } else { sources[0] }
  })
}

test "a Chest is dropped with all that it holds" with scenarios {
  with_game(recorded_saves.player(), () => {
    expect_decided(
      "put @old30 in @0.box\ndrop @old42\n",
      "damaged: 2 kept, 0 set aside, 0 garbage, 0 destroyed; 0 orphans reattached; 1 placed by support; 3 dropped by support",
      ["@0 Player crate=none box=@1 level=0", "@1 Chest of @0 left=none right=none health=4"],
    )

    expect read_file("out/review.txt").map(labels_in) == []
  })
}

test "the groups that aren't dropped stay in review" with scenarios {
  with_game(recorded_saves.player(), () => {
    expect_decided(
      "drop @old30\n",
      "damaged: 1 kept, 3 set aside, 0 garbage, 0 destroyed; 0 orphans reattached; 0 placed by support; 1 dropped by support",
      ["@0 Player crate=none box=none level=0"],
    )

    expect read_file("out/review.txt").map(labels_in) == ["@old42", "@old37", "@old49"]
  })
}

test "what has been placed, or was kept, can't be dropped" with scenarios {
  with_game(recorded_saves.rogue(), () => {
    expect_refused_decisions(
      "new @bag Bag in @0.pack\nput all of @old28 in @bag\ndrop @old23\n",
      "line 3: @old23 isn't loose, so it can't be dropped",
    )

    expect_refused_decisions(
      "# This gem is loose, but it was kept.\ndrop @1\n",
      "line 2: @1 isn't the head of a review group",
    )
  })
}

test "part of a group can't be dropped, nor a dropped one put back" with scenarios {
  with_game(recorded_saves.player(), () => {
    expect_refused_decisions(
      "drop @old30\ndrop @old37\n",
      "line 2: @old37 isn't the head of a review group",
    )

    expect_refused_decisions(
      "drop @old42\nput @old30 in @0.box\nput @old42 in @0.crate\n",
      "line 3: @old42 was dropped by an earlier line",
    )
  })
}

test "a drop that would leave a reference dangling is refused by its line" with scenarios {
  game = decision_games.saved_game("@0 Hero\n@old26 Wishes ? @old32\n@old32 Gem")
  with_game(game, () => {
    expect_refused_decisions(
      "# This gem was sold.\ndrop @old32",
      "line 2: @old32 can't be dropped, as @old26[1] refers to it",
    )
  })
}

test "decisions have to be readable, and a plain run has no copy of any" with scenarios {
  with_game(recorded_saves.rogue(), () => {
    expect_refusal("game.layouts game.sav --decide nope", "\"nope\": no such file or folder")
    expect run_command("repair game.layouts game.sav -o out").exit_code == 1
    expect read_file("out/decisions.txt") is none
  })
}

test "decisions apply to the save that --stamp asks for" with scenarios {
  with_game(overwritten_saves.flipped_header(), () => {
    write_file("choices.txt", "new @diary Diary in @0.history")
    expect_repair("--stamp 264e4c1b --decide choices.txt", 1, [
      "damaged: 3 kept, 0 set aside, 0 garbage, 0 destroyed; 1 orphan reattached; 1 placed by support",
      "other save: stamp 721d6a3b, 2 sectors in bytes 64 to 191",
    ])
  })
}

test "whatever fails, a decided save comes with its decisions" with scenarios {
  with_tool(() => {
    write_file("good.sav", samples.save(samples.small_game))
    write_file("choices.txt", "# Nothing to do.")
    check_all_or_nothing("repair types good.sav --decide choices.txt -o out")
  })
}

test "whatever fails, the folder is whole or isn't there" with scenarios {
  with_tool(() => {
    write_file("good.sav", samples.save(samples.small_game))
    check_all_or_nothing("repair types good.sav -o out")
  })
}

test "two repairs into one folder don't mix their files" with scenarios {
  with_tool(() => {
    write_file("good.sav", samples.save(samples.small_game))
    write_file("bad.sav", damaged_save())
    check_concurrent("repair types good.sav -o out", "repair types bad.sav -o out")
  })
}

// Runs the command on files that have parts of several saves.
import server/scenarios { CommandResult, run_command, write_file }
import ./main { expect_refusal, expect_repair, refusal, with_game }
import ./overwritten_saves

test "a save with a ruined header is kept, and the one under it is named" with scenarios {
  with_game(overwritten_saves.flipped_header(), () => {
    expect_repair("", 1, [
      "damaged: 3 kept, 0 set aside, 0 garbage, 0 destroyed; 0 orphans reattached",
      "other save: stamp 264e4c1b, 4 sectors in bytes 192 to 447",
    ])

    stdout = """
      @0 Quest rogue=@2 history=@1 keys=75
      @1 Diary of @0 "rooms 78 52 54 41 11 11 11 11 11 11 11 11 11 1"
      @2 Name of @0 "Anna"

      """

    expect run_command("show game.layouts out/salvaged.sav") == CommandResult { stdout }
  })
}

test "a write that stopped before halfway is kept, and the save under it is named" with scenarios {
  with_game(overwritten_saves.stopped_write(), () => {
    expect_repair("", 1, [
      "damaged: 2 kept, 0 set aside, 0 garbage, 1 destroyed; 0 orphans reattached",
      "other save: stamp 264e4c1b, 4 sectors in bytes 192 to 447",
    ])
  })
}

test "a sound header that's ahead beats the root's save, which is named" with scenarios {
  with_game(overwritten_saves.header_never_written(), () => {
    expect_repair("", 1, [
      "damaged: 2 kept, 0 set aside, 0 garbage, 0 destroyed; 1 orphan reattached",
      "other save: stamp 17375012, 2 sectors in bytes 64 to 191",
    ])
  })
}

test "the root's sector alone isn't a save, so it's neither chosen nor named" with scenarios {
  with_game(overwritten_saves.only_the_root_written(), () => {
    expect_repair("", 1, [
      "damaged: 2 kept, 0 set aside, 0 garbage, 0 destroyed; 1 orphan reattached",
    ])
  })
}

test "no other save is named after one that's undamaged" with scenarios {
  with_game(overwritten_saves.undamaged(), () => {
    expect_repair("", 0, [
      "undamaged: 3 kept, 0 set aside, 0 garbage, 0 destroyed; 0 orphans reattached",
    ])
  })
}

test "--stamp salvages the other save, and names the rule's choice" with scenarios {
  stamp = each("264e4c1b", "264E4C1B")
  with_game(overwritten_saves.flipped_header(), () => {
    expect_repair("--stamp {stamp}", 1, [
      "damaged: 2 kept, 0 set aside, 0 garbage, 0 destroyed; 1 orphan reattached",
      "other save: stamp 721d6a3b, 2 sectors in bytes 64 to 191",
    ])

    expect run_command("show game.layouts out/salvaged.sav").stdout
      == "@0 Quest rogue=@1 history=none keys=0\n@1 Name of @0 \"Annabel\"\n"
  })
}

test "--stamp overrules a sound header, which counts among its own save's sectors" with scenarios {
  with_game(overwritten_saves.header_never_written(), () => {
    expect_repair("--stamp 17375012", 1, [
      "damaged: 2 kept, 0 set aside, 0 garbage, 1 destroyed; 0 orphans reattached",
      "other save: stamp 264e4c1b, 5 sectors in bytes 0 to 447",
    ])
  })
}

test "a save that's asked for can be undamaged" with scenarios {
  with_game(overwritten_saves.undamaged(), () => {
    expect_repair("--stamp 721d6a3b", 0, [
      "undamaged: 3 kept, 0 set aside, 0 garbage, 0 destroyed; 0 orphans reattached",
    ])
  })
}

test "a stamp that no save in the file has is repeated as it was given" with scenarios {
  with_game(overwritten_saves.flipped_header(), () => {
    write_file("root.sav", overwritten_saves.only_the_root_written().save)
    for (file, stamp) in [
      ("game.sav", "1234abcd"),
      ("game.sav", "0000ABcd"),
      ("root.sav", "17375012"),  // It has one sector of that save.
      ("game.txt", "264e4c1b"),
    ] {
      expect_refusal(
        "game.layouts {file} --stamp {stamp}",
        "{file}: no save in it has that stamp: {stamp}",
      )
    }
  })
}

test "a stamp that isn't eight hex digits is repeated as it was given" with scenarios {
  with_game(overwritten_saves.flipped_header(), () => {
    for given in [
      "264e4c1", "0264e4c1b", "0x264e4c", "+264e4c1", "-abcdef0", "264e_c1b", "264e4c1g", "264e4cé",
    ] {
      expect_refusal(
        "game.layouts game.sav --stamp {given}",
        "--stamp takes eight hex digits, and not \"{given}\"",
      )
    }

    expect_refusal("game.layouts game.sav --stamp=", "--stamp takes eight hex digits, and not \"\"")
  })
}

test "a refused save's message is followed by the other saves, even if it's undamaged"
    with scenarios {
  with_game(each(overwritten_saves.stopped_write(), overwritten_saves.undamaged()), () => {
    write_file("later.layouts", "{overwritten_saves.layouts_text}\ntext Motto")
    message = "game.sav: it was saved with other layouts"
    expect_refusal(
      "later.layouts game.sav",
      "{message}\nother save: stamp 264e4c1b, 4 sectors in bytes 192 to 447",
    )

    expect run_command("show later.layouts game.sav") == refusal(2, message)
  })
}

test "a save that's asked for is refused like any other" with scenarios {
  with_game(overwritten_saves.stopped_write(), () => {
    expect_refusal(
      "types game.sav --stamp 17375012",
      """
        game.sav: it was saved with other layouts
        other save: stamp 264e4c1b, 4 sectors in bytes 192 to 447
        """,
    )

    expect_refusal(
      "types game.sav --stamp 264e4c1b",
      """
        game.sav: its header is ruined, and no object fits these layouts
        other save: stamp 17375012, 3 sectors in bytes 0 to 191
        """,
    )
  })
}

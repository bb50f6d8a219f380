// Runs the command on recorded saves that have look-alikes or doubtful orphans, or are cut short.
import server/scenarios { run_command }
import ./main { expect_repair, expect_shown, orphan_lines, refusal, with_game }
import ./recorded_saves
import ./samples { SavedGame }

test "ints that look like a header don't hide the objects after them" with scenarios {
  with_game(recorded_saves.world(), () => {
    expect_repair("", 1, [
      "damaged: 5 kept, 0 set aside, 0 garbage, 0 destroyed; 0 orphans reattached",
    ])

    expect_shown([
      "@0 World name=@1 hero=@4 village=@2 day=12",
      "@1 Name of @0 \"Ravenscroft\"",
      "@2 Village of @0 pet=@3 houses=9",
      "@3 Pet of @2 age=3",
      "@4 Hero of @0 chosen=@3 day=4 health=40 luck=11 arrows=1696204871",
    ])
  })
}

test "a text's bytes that look like a header don't hide the objects after them" with scenarios {
  with_game(recorded_saves.thief(), () => {
    expect_repair("", 1, [
      "damaged: 3 kept, 0 set aside, 0 garbage, 1 destroyed; 0 orphans reattached",
    ])

    expect_shown([
      "@0 Thief home=@1 log=none amulet=@2 gold=55",
      "@1 Note of @0 \"Stonehaven\"",
      "@2 Gem of @0 value=90",
    ])
  })
}

test "bytes that look like a header are no damage in themselves" with scenarios {
  with_game(recorded_saves.undamaged_thief(), () => {
    expect_repair("", 0, [
      "undamaged: 4 kept, 0 set aside, 0 garbage, 0 destroyed; 0 orphans reattached",
    ])
  })
}

test "a doubtful Gem that a link keeps is reported as unplaced" with scenarios {
  with_game(recorded_saves.rogue(), () => {
    expect_repair("", 1, [
      "damaged: 2 kept, 2 set aside, 0 garbage, 1 destroyed; 0 orphans reattached",
    ])

    expect orphan_lines() == [
      "set aside: Gem @old23 (1 object): it fits more than one broken field (owner link: @old28)",
      "set aside: Gem @old55 (1 object): it fits more than one broken field (owner link: @old28)",
      "unplaced: Gem @1 (owner link: @old28)",
    ]
  })
}

test "a file that's cut short loses just the objects past its end" with scenarios {
  thief = recorded_saves.undamaged_thief()
  with_game(SavedGame { ..thief, save: copy thief.save[..200] }, () => {
    expect_repair("", 1, [
      "damaged: 3 kept, 0 set aside, 0 garbage, 1 destroyed; 0 orphans reattached",
    ])

    expect run_command("show game.layouts game.sav")
      == refusal(2, "game.sav: it's damaged, so repair it first")
    expect_shown([
      "@0 Thief home=@1 log=@2 amulet=none gold=55",
      "@1 Note of @0 \"Stonehaven\"",
      "@2 Note of @0 \"{".".repeat(44)}\"",
    ])
  })
}

// Runs the command with support's decisions.
import server/scenarios {
  check_all_or_nothing, read_file, read_file_bytes, run_command, write_file,
}
import ./decision_games
import ./main {
  expect_refusal, expect_repair, expect_shown, orphan_lines, refusal, with_game, with_tool,
}
import ./overwritten_saves
import ./recorded_saves
import ./samples { labels_in }

fn expect_decided(source: Str, summary: Str, listing_lines: [Str]) {
  write_file("choices.txt", source)
  expect_repair("--decide choices.txt", 1, [summary])
  expect read_file("out/decisions.txt") == source
  expect_shown(listing_lines)
}

test "support makes a new Bag, and puts the old one's Gems in it" with scenarios {
  (start, line_end) = each(("", "\n"), ("\u{feff}", "\r\n"))
  source = "# The bag was destroyed.\nnew @bag Bag in @0.pack\n\nput all of @old28 in @bag\n"
  with_game(recorded_saves.rogue(), () => {
    expect_decided(
      start + source.replace("\n", line_end),
      "damaged: 5 kept, 0 set aside, 0 garbage, 1 destroyed; 0 orphans reattached; 4 placed by support",
      [
        "@0 Rogue pack=@4 amulet=none prized=@1 money=55",
        "@1 Gem of @4 carats=20",
        "@2 Gem of @4 carats=10",
        "@3 Gem of @4 carats=30",
        "@4 Bag of @0 @2 @1 @3",
      ],
    )
  })
}

test "support fills slots, a new record and a link, and the rest stays in review" with scenarios {
  with_game(recorded_saves.druid(), () => {
    expect_decided(
      """
        new @chest Chest in @0.coffer
        put all of @1 in @1
        put @old35 in @chest.right
        put @old62 in @0.marked
        """,
      "damaged: 6 kept, 1 set aside, 0 garbage, 0 destroyed; 1 orphan reattached; 5 placed by support",
      [
        "@0 Druid loot=@1 coffer=@5 marked=@3 points=0",
        "@1 Bag of @0 none @3 @4",
        "@2 Gem of @5 carats=20",
        "@3 Gem of @1 carats=30",
        "@4 Gem of @1 carats=40",
        "@5 Chest of @0 left=none right=@2 lock=7",
      ],
    )

    listed = read_file("out/review.txt") else ""
    expect listed.contains("--decide") and listed.ends_with("\n@old30 Gem carats=10\n")
  })
}

fn expect_refused_decisions(source: [u8], message: Str) {
  write_file("choices.txt", source)
  expect_refusal("game.layouts game.sav --decide choices.txt", "choices.txt: {message}")
}

test "a field that was empty before the damage can't be filled" with scenarios {
  with_game(recorded_saves.rogue(), () => {
    expect_refused_decisions(
      "# This field was empty before the damage.\nput @old23 in @0.amulet\n",
      "line 2: @0.amulet isn't open, as the report doesn't say that it's now none",
    )
  })
}

test "a list can't be overfilled, nor a Gem given two owners" with scenarios {
  with_game(recorded_saves.druid(), () => {
    expect_refused_decisions("put @old30 in @1[2]\nput all of @1 in @1\n", "line 2: @1 is full")
    expect_refused_decisions(
      "put @old30 in @1[1]\nnew @chest Chest in @0.coffer\nput @old30 in @chest.left\n",
      "line 3: @old30 isn't loose, so @chest.left can't own it",
    )
  })
}

test "decisions that are wrong only in the end are refused too" with scenarios {
  game = decision_games.saved_game("@0 Hero box=? ring=@g\n@old26 Box of @0 inner=? gem=@g\n@g Gem")
  with_game(game, () => {
    expect_refused_decisions("put @old26 in @0.box", "@1 would be owned twice")
    expect_refused_decisions(
      "new @a Box in @old26.inner",
      "@old26.inner is filled, but the root can't reach it",
    )
  })
}

test "support drops a Gem that was sold, and put all passes over it" with scenarios {
  with_game(recorded_saves.rogue(), () => {
    expect_decided(
      "# This gem was sold.\ndrop @old23\nnew @bag Bag in @0.pack\nput all of @old28 in @bag\n",
      "damaged: 4 kept, 0 set aside, 0 garbage, 1 destroyed; 0 orphans reattached; 3 placed by support; 1 dropped by support",
      [
        "@0 Rogue pack=@3 amulet=none prized=@1 money=55",
        "@1 Gem of @3 carats=20",
        "@2 Gem of @3 carats=30",
        "@3 Bag of @0 @1 @2",
      ],
    )
  })
}

test "a second file of decisions is refused, and doesn't replace the first" with scenarios {
  with_game(recorded_saves.rogue(), () => {
    write_file("first.txt", "drop @old23\n")
    write_file("second.txt", "new @bag Bag in @0.pack\nput all of @old28 in @bag\n")
    for arguments in [
      "game.layouts game.sav --decide first.txt --decide second.txt",
      "--decide=first.txt game.layouts game.sav --decide=first.txt",
    ] {
      expect_refusal(
        arguments,
        "--decide can only be given once, so put all the decisions in one file",
      )
    }

    // After --, it's a file's name.
    write_file("--decide", recorded_saves.rogue().save)
    expect run_command("repair --decide first.txt -o out -- game.layouts --decide").exit_code == 1
  })
}

test "a CR alone ends a comment" with scenarios {
  with_game(recorded_saves.rogue(), () => {
    write_file(
      "choices.txt",
      "# This gem was sold.\rdrop @old23\rnew @bag Bag in @0.pack\rput all of @old28 in @bag\r",
    )

    expect_repair("--decide choices.txt", 1, [
      "damaged: 4 kept, 0 set aside, 0 garbage, 1 destroyed; 0 orphans reattached; 3 placed by support; 1 dropped by support",
    ])

    expect orphan_lines().is_empty()
    expect read_file_bytes("out/decisions.txt") == read_file_bytes("choices.txt")
  })
}

type Remark = comment | blank
type Ending = lf | cr | cr_lf

// A line that decides nothing, and the ends of that line and of the decision after it.
data Spacing { remark: Remark?, after_remark: Ending, after_decision: Ending }

fn Ending.text(self) -> Str {
  match self {
    :lf => "\n"
    :cr => "\r"
    :cr_lf => "\r\n"
  }
}

test "however decisions are laid out, each is followed, or the run is refused" (
  spacings: [Spacing; 3],
  second_file_at: u8,
  has_mistake: Bool,
) with scenarios {
  last = if has_mistake { "drop @old23" } else { "put all of @old28 in @bag" }
  var sources: List<Text> = [""], line_count = 0
  for at, decision in ["drop @old23", "new @bag Bag in @0.pack", last] {
    if at > 0 and at == second_file_at % 8 { sources.push("") }
    Spacing { remark, after_remark, after_decision } = spacings[at]
    edit source = sources[sources.size - 1]
    if remark is some(kind) {
      source.add("{if kind is :comment { "# Why." } else { " " }}{after_remark.text()}")
      line_count += 1
    }

    source.add("{decision}{after_decision.text()}")
    line_count += 1
  }

  with_game(recorded_saves.rogue(), () => {
    var options = ""
    for at, source in sources {
      write_file("{at}.txt", source)
      options.add(" --decide {at}.txt")
    }

    result = run_command("repair game.layouts game.sav -o out{options}")
    if sources.size > 1 {
      expect result.exit_code == 2 and result.stderr.contains("--decide")
    } else if has_mistake {
      expect result == refusal(2, "0.txt: line {line_count}: @old23 was dropped by an earlier line")
    } else {
      expect result.stdout.ends_with("; 3 placed by support; 1 dropped by support\n")
    }

    expect read_file("out/decisions.txt") == if result.exit_code == 2 { none } else { sources[0] }
  })
}

test "a Chest is dropped with all that it holds" with scenarios {
  with_game(recorded_saves.player(), () => {
    expect_decided(
      "put @old30 in @0.box\ndrop @old42\n",
      "damaged: 2 kept, 0 set aside, 0 garbage, 0 destroyed; 0 orphans reattached; 1 placed by support; 3 dropped by support",
      ["@0 Player crate=none box=@1 level=0", "@1 Chest of @0 left=none right=none health=4"],
    )

    expect read_file("out/review.txt").map(labels_in) == []
  })
}

test "the groups that aren't dropped stay in review" with scenarios {
  with_game(recorded_saves.player(), () => {
    expect_decided(
      "drop @old30\n",
      "damaged: 1 kept, 3 set aside, 0 garbage, 0 destroyed; 0 orphans reattached; 0 placed by support; 1 dropped by support",
      ["@0 Player crate=none box=none level=0"],
    )

    expect read_file("out/review.txt").map(labels_in) == ["@old42", "@old37", "@old49"]
  })
}

test "what has been placed, or was kept, can't be dropped" with scenarios {
  with_game(recorded_saves.rogue(), () => {
    expect_refused_decisions(
      "new @bag Bag in @0.pack\nput all of @old28 in @bag\ndrop @old23\n",
      "line 3: @old23 isn't loose, so it can't be dropped",
    )

    expect_refused_decisions(
      "# This gem is loose, but it was kept.\ndrop @1\n",
      "line 2: @1 isn't the head of a review group",
    )
  })
}

test "part of a group can't be dropped, nor a dropped one put back" with scenarios {
  with_game(recorded_saves.player(), () => {
    expect_refused_decisions(
      "drop @old30\ndrop @old37\n",
      "line 2: @old37 isn't the head of a review group",
    )

    expect_refused_decisions(
      "drop @old42\nput @old30 in @0.box\nput @old42 in @0.crate\n",
      "line 3: @old42 was dropped by an earlier line",
    )
  })
}

test "a drop that would leave a reference dangling is refused by its line" with scenarios {
  game = decision_games.saved_game("@0 Hero\n@old26 Wishes ? @old32\n@old32 Gem")
  with_game(game, () => {
    expect_refused_decisions(
      "# This gem was sold.\ndrop @old32",
      "line 2: @old32 can't be dropped, as @old26[1] refers to it",
    )
  })
}

test "decisions have to be readable, and a plain run has no copy of any" with scenarios {
  with_game(recorded_saves.rogue(), () => {
    expect_refusal("game.layouts game.sav --decide nope", "\"nope\": no such file or folder")
    expect run_command("repair game.layouts game.sav -o out").exit_code == 1
    expect read_file("out/decisions.txt") is none
  })
}

test "decisions apply to the save that --stamp asks for" with scenarios {
  with_game(overwritten_saves.flipped_header(), () => {
    write_file("choices.txt", "new @diary Diary in @0.history")
    expect_repair("--stamp 264e4c1b --decide choices.txt", 1, [
      "damaged: 3 kept, 0 set aside, 0 garbage, 0 destroyed; 1 orphan reattached; 1 placed by support",
      "other save: stamp 721d6a3b, 2 sectors in bytes 64 to 191",
    ])
  })
}

test "whatever fails, a decided save comes with its decisions" with scenarios {
  with_tool(() => {
    write_file("good.sav", samples.save(samples.small_game))
    write_file("choices.txt", "# Nothing to do.")
    check_all_or_nothing("repair types good.sav --decide choices.txt -o out")
  })
}

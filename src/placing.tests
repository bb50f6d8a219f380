import ./decision_games { save, types }
import ./samples { salvaged }

// Each placement as "holder.position=target", by ids, or else the refusal.
fn planned(file: [u8], source: Str) -> Text {
  made = plan(salvaged(file, types()), types(), source) catch e { return "{e}" }
  made.placements.map(each => "{each.holder}.{each.position}={each.target}").join(" ")
}

// The objects have the plain run's labels. The last is garbage.
fn game() -> List<u8> {
  save("""
    @0 Hero bag=@1 box=? prized=@2 seen=? wishes=?
    @1 Bag ? none ? ? @3
    @2 Gem of @1
    @3 Gem
    @old45 Gem of @1
    @old50 Box of @0 inner=? gem=@old57
    @old57 Gem
    @old62 Box of @0
    @old69 Box of @old76
    @old76 Bag
    """)
}

fn outcome(source: Str) -> Text { planned(game(), source) }

test "a place has to be open" {
  expect outcome("put @old50 in @0.box\nput @old62 in @old50.inner") == "0.1=5 5.0=7"
  for place in ["@0.ring", "@1[1]", "@1[4]", "@1[5]", "@old62.gem"] {
    expect outcome("put @old45 in {place}")
      == "line 1: {place} isn't open, as the report doesn't say that it's now none"
  }

  expect outcome("put @old45 in @1\n\n# Again.\nput @2 in @1[0]")
    == "line 4: @1[0] isn't open, as it has been filled already"
}

test "a field that was repaired isn't open" {
  expect planned(save("@0 Hero ring=?\n@1 Gem of @0"), "new @a Gem in @0.ring")
    == "line 1: @0.ring isn't open, as the report doesn't say that it's now none"
}

test "a place has to exist, and have the right type" {
  expect outcome("put @old45 in @old50.lock") == "line 1: @old50 has no reference field named lock"
  expect outcome("put @old45 in @1.gem") == "line 1: @1 has no reference field named gem"
  expect outcome("put @old45 in {each("@0", "@0[1]")}") == "line 1: @0 isn't a list"
  expect outcome("put @2 in @0.seen") == "line 1: @0.seen takes type Box, but @2 is of type Gem"
  expect outcome("new @a Box in @1") == "line 1: @1 takes type Gem, but @a is of type Box"
  expect outcome("new @a Axe in @1") == "line 1: there's no type named Axe"
}

test "a label is the plain run's, or an earlier new object's" {
  for label in ["@4", "@02", "@old045", "@old35", "@old76", "@a", "none"] {
    refusal = "line 1: no object that's kept, set aside or new has the label {label}"
    expect outcome("put {label} in @1") == refusal
    expect outcome("new @a Box in {label}.inner") == refusal
  }

  expect outcome("new @a Gem in @1\nnew @a Gem in @1") == "line 2: the label @a is used twice"
}

test "a list's label means its first open slot, until it's full" {
  source = "put @2 in @1[2]\nput @old45 in @1\nnew @a Gem in @1"
  expect outcome(source) == "1.2=2 1.0=4 1.3=10"
  expect outcome("{source}\nnew @b Gem in @1") == "line 4: @1 is full"
}

test "a list grows if it's new or was cut short, but only by its label alone" {
  expect outcome("new @w Wishes in @0.wishes\nput @3 in @w\nput @3 in @w") == "0.5=10 10.0=3 10.1=3"

  short = save("@0 Hero bag=@1\n@1 Bag none ? {"none ".repeat(20)}")[..192]
  expect planned(short, "new @a Gem in @1\nnew @b Gem in @1\nnew @c Gem in @1")
    == "1.1=2 1.15=3 1.16=4"
  expect planned(short, "new @a Gem in @1[15]").starts_with("line 1: @1[15] isn't open")
}

test "an own place takes only what's loose, and a link takes anything" {
  start = "new @w Wishes in @0.wishes\nnew @a Gem in @w\nput @2 in @1"
  for label in ["@2", "@3", "@old57", "@a"] {
    expect outcome("{start}\nput {label} in @w\nput {label} in @1")
      == "line 5: {label} isn't loose, so @1 can't own it"
  }

  expect outcome("put @old50 in @0.seen\nput @old50 in @0.box") == "0.4=5 0.1=5"
}

test "a kept object isn't loose if a doubtful one owns it, but is if only garbage does" {
  source = "new @a Bag in @0.bag\nput @1 in @a"
  rest = "\n@1 Gem of {each("@0", "@b")}\n@b Box gem=@1"
  expect planned(save("@0 Hero bag=? prized=@1{rest}"), source) == "0.0=3 3.0=1"
  expect planned(save("@0 Hero bag=? prized=@1 seen=?{rest}"), source)
    == "line 2: @1 isn't loose, so @a can't own it"
}

test "put all takes an owner's loose objects of the right type, by old address" {
  expect outcome("put all of @1 in @1") == "1.0=2 1.2=4"
  expect outcome("put @2 in @1\nput all of @1 in @1[3]") == "1.0=2 1.3=4"
  expect outcome("put all of @old76 in @0.box") == "0.1=8"
  expect outcome("put all of @0 in @0.box")
    == "line 1: @0.box isn't open, as it has been filled already"
}

test "put all needs at least one" {
  for owner in ["@1", "@0", "@old50", "@old999", "@a", "@b"] {
    expect outcome("put all of @1 in @1\nnew @a Box in @0.box\nput all of {owner} in @a.gem")
      == "line 3: no loose Gem had an owner with the label {owner}"
  }

  expect planned(save("@0 Hero seen=?\n@a Box"), "put all of @old0 in @0.seen")
    == "line 1: no loose Box had an owner with the label @old0"

  // The Bag was at this address, but it's kept.
  expect outcome("put all of @old26 in @1")
    == "line 1: no loose Gem had an owner with the label @old26"
}

test "only a group's head can be dropped" {
  for label in ["@0", "@2", "@3", "@old57", "@a"] {
    expect outcome("new @a Gem in @1\ndrop {label}")
      == "line 2: {label} isn't the head of a review group"
  }

  for label in ["@old76", "@old35", "@old045", "none"] {
    expect outcome("drop {label}")
      == "line 1: no object that's kept, set aside or new has the label {label}"
  }
}

test "no later line can name any of a dropped group, or fill a place in it" {
  for (line, label) in [
    ("drop @old50", "@old50"),
    ("drop @old57", "@old57"),
    ("put @old50 in @0.box", "@old50"),
    ("put @old50 in @0.seen", "@old50"),
    ("put @old57 in @w", "@old57"),
    ("put @old62 in @old50.inner", "@old50"),
    ("new @a Box in @old50.inner", "@old50"),
  ] {
    expect outcome("new @w Wishes in @0.wishes\ndrop @old50\n{line}")
      == "line 3: {label} was dropped by an earlier line"
  }
}

test "put all passes over what's dropped, and still needs one" {
  expect outcome("drop @old50\nput all of @0 in @0.box") == "0.1=7"
  expect outcome("drop @old69\nput all of @old76 in @0.box")
    == "line 2: no loose Box had an owner with the label @old76"
}

test "dropping its owner doesn't make a kept object loose" {
  file = save("@0 Hero bag=? prized=@1 seen=?\n@1 Gem\n@old31 Box gem=@1")
  expect planned(file, "drop @old31\nnew @a Bag in @0.bag\nput @1 in @a")
    == "line 3: @1 isn't loose, so @a can't own it"
}

test "the first line that's wrong is named, though a later one is malformed" {
  expect outcome("put @3 in @1\nnonsense").starts_with("line 1:")
}

// The first Box owns the second. The third owns the fourth, whose owner link doesn't agree. The
// last two own each other.
fn boxes(source: Str) -> Text {
  file = save("""
    @0 Hero box=? seen=?
    @old26 Box inner=@old33
    @old33 Box inner=?
    @old40 Box inner=@old47
    @old47 Box of @old26 inner=?
    @old54 Box inner=@old61 gem=?
    @old61 Box inner=@old54
    """)

  planned(file, source)
}

test "an object can't be made to own itself, directly or not" {
  expect boxes("put @old47 in @old47.inner") == "line 1: @old47 would own itself"
  expect boxes("put @old26 in @old33.inner") == "line 1: @old26 would own itself"
  expect boxes("put @old40 in @old47.inner") == "line 1: @old40 would own itself"
  expect boxes("new @a Box in @old33.inner\nput @old26 in @a.inner")
    == "line 2: @old26 would own itself"
}

test "the line that closes a circle is named, whatever follows it" {
  rest = each("", "nonsense", "new @a Box in @0.box\nnew @b Box in @a.inner")
  expect boxes("put @old40 in @old33.inner\nput @old26 in @old47.inner\n{rest}")
    == "line 2: @old26 would own itself"
}

test "a circle that the game left is no line's fault" {
  expect boxes("put @old54 in @0.seen\nnew @a Gem in @old54.gem") == "0.4=5 5.1=7"
}

import ./random_games { Accident, Recipe }
import ./encoding
import ./decision_games
import ./model { Expected }
import ./survey
import ./samples { ruin, salvaged, save, scribble, small_game, types }

fn reported(file: [u8]) -> List<Text> {
  result = salvaged(file)
  text(Account.of_plain(result), types(), review.groups(result.outcome, types()))
    .lines()
    .map(line => Text(line))
}

test "an undamaged save" {
  expect reported(save(small_game)) == [
    "undamaged: 8 kept, 0 set aside, 1 garbage, 0 destroyed; 0 orphans reattached",
    "garbage: 1 of type Sword",
  ]
}

test "a ruined root" {
  expect reported(ruin(save(small_game), [15])) == [
    "damaged: 5 kept, 3 set aside, 0 garbage, 0 destroyed; 2 orphans reattached",
    "damage: bytes 64 to 127 are ruined",
    "damage: no object header can be read from byte 64 to 147",
    "rebuilt: Hero @0, whose header was ruined",
    "reattached: Bag @1 to Hero @0.bag",
    "reattached: Pet @3 to Hero @0.pet",
    "lost: Hero @0.name was ruined, and is now none",
    "lost: Hero @0.weapon was ruined, and is now none",
    "lost: Hero @0.friend was ruined, and is now none",
    "lost: Hero @0.gold was ruined, and is now 0",
    "lost: Hero @0.health was ruined, and is now 100",
    "set aside: Sword @old35 (2 objects): another orphan fits the same broken field",
    "set aside: Sword @old68 (1 object): another orphan fits the same broken field",
  ]
}

test "a ruined text and destroyed objects" {
  expect reported(ruin(save(small_game), [30])) == [
    "damaged: 6 kept, 1 set aside, 0 garbage, 1 destroyed; 0 orphans reattached",
    "damage: bytes 128 to 191 are ruined",
    "damage: no object header can be read from byte 148 to 195",
    "lost: Name @1 has ? in place of 18 ruined bytes",
    "lost: Sword @old35 was destroyed",
    "lost: Hero @0.weapon pointed to @old35, and is now none",
    "set aside: Sword @old68 (1 object): its owner's field may have been pointed elsewhere",
  ]
}

test "a wild reference and a lost owner" {
  expect reported(scribble(save("@0 Hero bag=@1\n@1 Bag @2\n@2 Gem"), 26, 99)) == [
    "damaged: 1 kept, 1 set aside, 0 garbage, 0 destroyed; 0 orphans reattached",
    "damage: no object header can be read from byte 108 to 131",
    "lost: Hero @0.bag pointed to nothing that fits, and is now none",
    "lost: the owner of Gem @old31 can't be found",
    "set aside: Gem @old31 (1 object): its owner can't be found (owner link: @old26)",
  ]
}

test "a wrong owner link, and a second owner" {
  expect reported(samples.misowned(4))[..2] == [
    "damaged: 8 kept, 0 set aside, 1 garbage, 0 destroyed; 0 orphans reattached",
    "relinked: Gem @3, whose owner link didn't name its owner",
  ]

  expect reported(scribble(save(small_game), 50, 41))[1..] == [
    "lost: Bag @4[0] pointed to something that's already owned, and is now none",
    "garbage: 1 of type Sword",
  ]
}

// The small game, in which the owner link of the Sword's Gem is this word.
fn with_owner_link(owner: u32) -> List<u8> {
  seal = encoding.Header { kind: 3, length: 0, owner }.seal(41, types())
  scribble(scribble(save(small_game), 43, owner), 44, seal)
}

test "an owner link that led nowhere isn't called a loss once it's mended" {
  expect not reported(with_owner_link(99)).any(line => line.starts_with("lost:"))
}

test "wherever a wrong owner link led, the report has its repair and no loss" {
  owner = u32(each(0..80))
  if owner == 35 { return }  // That's the Sword.
  expect reported(with_owner_link(owner))[1..]
    == ["relinked: Gem @3, whose owner link didn't name its owner", "garbage: 1 of type Sword"]
}

test "a file that's cut short, with and without its header" {
  file = save("@0 Hero bag=@1\n@1 Bag {"none ".repeat(20)}")[..200]
  expect reported(file)[1..]
    == ["damage: bytes 192 to 255 are missing", "lost: Bag @1 was cut from a length of 20 to 15"]

  expect reported(ruin(file, [0]))[1..] == [
    "damage: the header is ruined, so the file may also have been cut short",
    "damage: bytes 0 to 63 are ruined",
    "damage: no object header can be read from byte 212 on",
    "lost: Bag @1 was cut from a length of 20 to 15",
  ]
}

fn reported_after(file: [u8], decisions: Str) -> List<Text> {
  result = decision_games.decided(file, decisions)
  groups = review.groups(result.outcome, decision_games.types())
  text(Account.of_decided(result), decision_games.types(), groups).lines().map(line => Text(line))
}

test "each filled place gets a line with the new labels, in place of its loss" {
  file = decision_games.save("""
    @0 Hero bag=? box=? ring=?
    @old26 Box of @0 inner=? gem=?
    @old33 Box of @0
    @ring Gem of @0
    """)

  source =
    "new @bag Bag in @0.bag\nnew @a Gem in @old26.gem\nput @old26 in @0.box\nnew @b Gem in @bag"
  expect reported_after(file, source) == [
    "damaged: 6 kept, 1 set aside, 0 garbage, 0 destroyed; 1 orphan reattached; 4 placed by support",
    "reattached: Gem @1 to Hero @0.ring",
    "decided: new Bag @3 put in Hero @0.bag",
    "decided: new Gem @4 put in Box @2.gem",
    "decided: Box @2 put in Hero @0.box",
    "decided: new Gem @5 put in Bag @3[0]",
    "lost: Box @2.inner pointed to nothing that fits, and is now none",
    "set aside: Box @old33 (1 object): another orphan fits the same broken field",
  ]
}

test "each drop gets a line after the placements, and its group's other lines stay" {
  file = decision_games.save("""
    @0 Hero bag=? box=?
    @old26 Box of @0 inner=? gem=?
    @old33 Box of @0
    @old40 Gem of @old26
    @old45 Box of @0
    """)

  expect reported_after(file, "drop @old45\nnew @bag Bag in @0.bag\ndrop @old26") == [
    "damaged: 2 kept, 1 set aside, 0 garbage, 0 destroyed; 1 orphan reattached; 1 placed by support; 3 dropped by support",
    "reattached: Gem @old40 to Box @old26.gem",
    "decided: new Bag @1 put in Hero @0.bag",
    "dropped: Box @old45 (1 object)",
    "dropped: Box @old26 (2 objects)",
    "lost: Hero @0.box pointed to nothing that fits, and is now none",
    "lost: Box @old26.inner pointed to nothing that fits, and is now none",
    "set aside: Box @old33 (1 object): another orphan fits the same broken field",
  ]
}

fn unplaced_after(file: [u8], decisions: Str) -> List<Text> {
  reported_after(file, decisions).filter(line => line.starts_with("unplaced:"))
}

test "a kept orphan is unplaced until support gives it an owner" {
  file = decision_games.save("@0 Hero bag=@1 prized=@2 wishes=?\n@1 Bag ? ?\n@2 Gem of @1")
  for source in ["", "new @w Wishes in @0.wishes\nput @2 in @w"] {
    expect unplaced_after(file, source) == ["unplaced: Gem @2 (owner link: @1)"]
  }

  expect unplaced_after(file, "put @2 in @1") == []
}

test "an unplaced orphan's owner has the label that the rest of that report gives it" {
  file = decision_games.save("@0 Hero bag=? prized=@1\n@old26 Bag ? ?\n@1 Gem of @old26")
  expect unplaced_after(file, each("", "drop @old26")) == ["unplaced: Gem @1 (owner link: @old26)"]
  expect unplaced_after(file, "put @old26 in @0.bag") == ["unplaced: Gem @1 (owner link: @2)"]
}

test "an orphan that leaves review is unplaced, unless support put it somewhere" {
  file = decision_games.save("""
    @0 Hero bag=@1 prized=? wishes=?
    @1 Bag ? ?
    @old32 Gem of @1
    @old37 Wishes ? @old32
    """)

  expect unplaced_after(file, "put @old37 in @0.wishes") == ["unplaced: Gem @2 (owner link: @1)"]
  expect unplaced_after(file, "put @old32 in @0.prized") == []
}

test "the summary counts support's placements, even if there are none" {
  expect reported_after(decision_games.save("@0 Hero"), "# Nothing to do.") == [
    "undamaged: 1 kept, 0 set aside, 0 garbage, 0 destroyed; 0 orphans reattached; 0 placed by support",
  ]
}

test "a list that grows is still reported as the damage cut it" {
  file = decision_games.save("@0 Hero bag=@1\n@1 Bag {"none ".repeat(20)}")[..192]
  expect reported_after(file, "new @a Gem in @1")[2..]
    == ["decided: new Gem @2 put in Bag @1[15]", "lost: Bag @1 was cut from a length of 20 to 15"]
}

test "another save's count has commas, and its stamp keeps its leading zeros" {
  file = ruin(save(small_game), [0])
  earlier = save("@0 Hero gold=15\n@1 Name \"{"x".repeat(90_000)}\"")
  expect reported(file + earlier[file.size..])[1]
    == "other save: stamp 028d4df2, 1,497 sectors in bytes 320 to 96127"
}

test "a save whose only damage is a wrong owner link has the next one named too" {
  file = samples.misowned(4)
  earlier = save("@0 Hero\n@1 Name \"{"x".repeat(300)}\"")
  expect reported(file + earlier[file.size..])[1..3] == [
    "other save: stamp 62dc8112, 2 sectors in bytes 320 to 447",
    "relinked: Gem @3, whose owner link didn't name its owner",
  ]
}

// Three saves, of 3, 7 and 20 sectors.
fn gem_saves() -> List<List<u8>> {
  [3, 15, 54].map(count => {
    save("@hero Hero\n" + List.filled_by(count, at => "@{at} Gem worth={count}").join("\n"))
  })
}

// Which of them a sector is from. It's noise if there's no such save, or no such sector.
type Source = Int where 0 <= it <= 3

// Returns how many other saves the report had to name.
fn check_other_saves(saves: [List<u8>], sources: [Source]) -> Int {
  var file = List<u8>(), sectors_of = Map<u32, List<Int>>()
  for sector, source in sources {
    bytes = saves.get(source)?.slice(sector * 64, sector * 64 + 64) else {
      file.grow_by(64, 0xee)
      continue
    }

    file.extend(bytes)
    sectors_of.get_or_insert(saves[source].load_le32(12), []).push(sector)
  }

  chosen = (sectors.Image.open(file) else return 0).stamp
  is_damaged = not saves.any(each => file.starts_with(each))
  var owed = List<Text>()
  for stamp, found in sectors_of {
    if is_damaged and stamp != chosen and found.any(sector => found.has(sector + 1)) {
      bytes = "{found[0] * 64} to {found[found.size - 1] * 64 + 63}"
      owed.push("other save: stamp {Int(stamp).hex(8)}, {found.size} sectors in bytes {bytes}")
    }
  }

  lines = reported(file)
  expect lines[1..].starts_with(owed)
  expect lines.count(line => line.starts_with("other save")) == owed.size
  owed.size
}

test "a damaged save's report names each other save in the file, in order" (sources: List<Source>) {
  _ = check_other_saves(gem_saves(), sources)
}

test "the report names each other save, for every file of seven sectors" {
  set_time_limit(120s)
  saves = gem_saves()
  var counts = Set<Int>()
  for digits in 0..4.pow(7) {
    counts.add(check_other_saves(saves, List.filled_by(7, at => Source(digits / 4.pow(at) % 4))))
  }

  expect counts == Set.of([0, 1, 2])
}

// Works out what the report owes its reader, from what the game was and which sectors were hit.
type Auditor { accident: read Accident, expected: read Expected, kept: List<Int> }

fn Auditor.label(self, index: Int) -> Text {
  if @kept.find(index) is some(place) {
    "@{place}"
  } else {
    "@old{@accident.things[index].address}"
  }
}

fn Auditor.name(self, index: Int) -> Text { "{@accident.things[index].plan.name} {@label(index)}" }

fn Auditor.about_header(self, index: Int) -> Text? {
  if not @accident.has_header(index) { return "rebuilt: {@name(index)}, whose header was ruined" }
  if @expected.known.has(try @accident.things[index].owner) { return none }
  "lost: the owner of {@name(index)} can't be found"
}

fn Auditor.about_refs(self, index: Int) -> List<Text> {
  thing = @accident.things[index]
  refs = @expected.refs[index]
  var lines = List<Text>()
  for at, ref in refs {
    field = @name(index)
      + if thing.plan.form is :list { "[{at}]" } else { ".{thing.pointer(at).name}" }
    if @accident.is_sound(thing.address + 4 + at) {
      if ref is none and thing.refs[at] is some(target) {
        lines.push("lost: {field} pointed to {@label(target)}, and is now none")
      }
    } else if ref is some(orphan) {
      lines.push("reattached: {@name(orphan)} to {field}")
    } else {
      lines.push("lost: {field} was ruined, and is now none")
    }
  }

  if refs.size < thing.refs.size { lines.push(@shortened(index, refs.size)) }
  lines
}

fn Auditor.about_values(self, index: Int) -> List<Text> {
  thing = @accident.things[index]
  start = thing.address + 4 + thing.refs.size
  var lines = List<Text>()
  for at, number in thing.plan.numbers {
    if not @accident.is_sound(start + at) {
      lines.push("lost: {@name(index)}.{number.name} was ruined, and is now {number.fallback}")
    }
  }

  if thing.plan.form is not :text { return lines }
  left =
    List.filled_by(thing.length, byte => start + byte / 4).filter(at => @accident.is_present(at))
  if left.size < thing.length { lines.push(@shortened(index, left.size)) }
  ruined = left.count(at => not @accident.is_sound(at))
  if ruined > 0 {
    noun = if ruined == 1 { "byte" } else { "bytes" }
    lines.push("lost: {@name(index)} has ? in place of {ruined} ruined {noun}")
  }

  lines
}

fn Auditor.shortened(self, index: Int, length: Int) -> Text {
  "lost: {@name(index)} was cut from a length of {@accident.things[index].length} to {length}"
}

// Each orphan that fits a broken field is reattached, set aside or reported as unplaced.
fn Auditor.about_orphans(self, aside: [Int]) -> List<Text> {
  reattached = @expected.repairs.map(((holder, position)) => @expected.refs[holder][position])
  var lines = List<Text>()
  for index in @kept + @expected.known.keys().filter(each => not @kept.has(each)) {
    owner = model.fitted_owner(@accident, @expected.known, index) else continue
    if reattached.has(index) or aside.has(index) { continue }
    lines.push("unplaced: {@name(index)} (owner link: {@label(owner)})")
  }

  lines
}

// Returns the lines about repairs, losses and unplaced orphans.
fn check_report(accident: Accident) -> List<Text> {
  expected = model.salvage(accident) else return []
  result = salvage.run(accident.damaged, accident.types)
  var kept = List<Int>(), aside = List<Int>()
  for id, index in accident.origins(result.findings.sites) {
    if result.outcome.fates[id] is :kept { kept.push(index) }
    if result.outcome.fates[id] is :set_aside { aside.push(index) }
  }

  auditor = Auditor { accident, expected, kept }
  var owed = expected.destroyed.map(index => "lost: {auditor.name(index)} was destroyed")
  for index in kept + aside {
    if auditor.about_header(index) is some(line) { owed.push(line) }
    owed += auditor.about_refs(index) + auditor.about_values(index)
  }

  report =
    text(Account.of_plain(result), accident.types, review.groups(result.outcome, accident.types))
  given = report.lines().filter(line => line.cut(':').0 is "lost" | "rebuilt" | "reattached")
  expect given.map(line => Text(line)).sorted() == owed.sorted()

  unplaced = auditor.about_orphans(aside)
  lines = report.lines().filter(line => not line.starts_with("garbage:")).map(line => Text(line))
  expect lines.count(line => line.starts_with("unplaced:")) == unplaced.size
  expect lines.ends_with(unplaced)
  owed + unplaced
}

test "the report names each reset, repair and unplaced orphan, and no other" (recipe: Recipe) {
  _ = check_report(random_games.accident(recipe))
}

test "the report names just what it should, on a fixed run that has every kind of loss" {
  set_time_limit(120s)
  var lines = List<Text>()
  for seed in 0..1800 {
    lines += check_report(random_games.accident(Recipe.numbered(seed)))
  }

  for phrase in [
    "] was ruined", "is now -", "has ?", "was cut", "pointed to", "destroyed", "owner of",
    "unplaced",
  ] {
    expect lines.count(line => line.contains(phrase)) >= 10
  }
}

type Word = Int where 15 <= it < 70

// Changes that get past the checksums, as a bug in the game or a forger could make.
type Tampering =
  | write(Word, u32)
  | point(Word, Word)
  | forge(at: Word, kind: u8, length: u32, owner: Word)

fn tampered(file: [u8], step: Tampering) -> List<u8> {
  match step {
    :write(at, word) => scribble(file, at, word)
    :point(at, target) => scribble(file, at, u32(target))
    :forge(at, kind, length, owner) => {
      header = encoding.Header { kind: kind % 6, length, owner: u32(owner) }
      var forged = copy file
      for index, word in [header.kind, length, header.owner, header.seal(at, types())] {
        forged = scribble(forged, at + index, word)
      }

      forged
    }
  }
}

test "a save that was tampered with is refused, or gives one that loads" (
  steps: List<Tampering>,
  ruined: [u8?; 2],
  cut: u8,
) {
  var file = save(small_game)
  for step in steps { file = tampered(file, step) }
  file = ruin(file, ruined.filter_map(address => address.map(each => Int(each) % 74)))
  result = salvage.run(file[..file.size - cut], types()) catch survey.Unreadable(_) { return }
  groups = review.groups(result.outcome, types())
  expect text(Account.of_plain(result), types(), groups)
    .starts_with(summary(Account.of_plain(result)))
  expect review.text(result.findings, result.outcome, types(), groups).count("\n@")
    == result.outcome.fates.count(fate => fate is :set_aside)
  expect survey.load(result.outcome.save, types()).objects.size
    == result.outcome.fates.count(fate => fate is :kept)
}

import ./random_games { Accident, Recipe, Thing }
import ./listing
import ./model
import ./samples { ruin, salvaged, save, scribble, small_game, types }

fn saved_lines(result: Salvage) -> List<Text> {
  loaded = survey.load(result.outcome.save, types()) catch e { panic("{e}") }
  listing.print(loaded, types()).lines().map(line => Text(line))
}

// A quoted text of this many bytes, to move the objects after it to a sector's edge.
fn padding(bytes: Size) -> Text { "\"{"x".repeat(bytes)}\"" }

test "an undamaged save loses just its garbage" {
  result = salvaged(save(small_game))
  expect result.outcome.save == save(small_game.lines()[..8].join("\n"))
  expect result.outcome.fates == List.filled(8, Fate.kept) + [Fate.garbage]
}

test "all that's behind a broken link comes back" {
  file = save(small_game.lines()[..8].join("\n"))  // Without the stale Sword, which is a rival.
  expect salvaged(scribble(file, each(19..23), 1)).outcome.save == file
}

test "a destroyed record is rebuilt if it carries an orphan" {
  game = "@0 Hero weapon=@1\n@2 Name \"\"\n@1 Sword gem=@3 damage=9\n@4 Name {padding(20)}\n@3 Gem worth=4"
  result = salvaged(ruin(save(game), [30]))
  expect saved_lines(result)[1..] == ["@1 Gem of @2 worth=4", "@2 Sword of @0 gem=@1 damage=1"]
}

test "a destroyed record that carries nothing isn't made up" {
  result = salvaged(ruin(save("@0 Hero weapon=@1\n@2 Name \"\"\n@1 Sword damage=9"), [30]))
  expect saved_lines(result)
    == ["@0 Hero name=none weapon=none bag=none pet=none friend=none gold=0 health=100"]
  expect result.outcome.fates == [:kept, :garbage, :destroyed]
  expect result.findings.cuts == [Cut { holder: 0, position: 1, target: 2 }]
}

test "rivals are set aside with all that they hold, and other garbage isn't" {
  game = "@0 Hero weapon=@1\n@1 Sword gem=@2\n@2 Gem\n@3 Sword of @0\n@4 Sword\n@5 Pet of @0"
  result = salvaged(scribble(save(game), 20, 1))
  expect result.outcome.fates == [:kept, :set_aside, :set_aside, :set_aside, :garbage, :garbage]
  expect result.findings.doubts[1..] == [Doubt.rivals, none, Doubt.rivals, none, none]
}

test "what only a lost link reached is set aside" {
  result =
    salvaged(scribble(save("@0 Hero friend=@1\n@1 Pet name=@2\n@2 Name \"\"\n@3 Gem"), 23, 1))
  expect result.outcome.fates == [:kept, :set_aside, :set_aside, :garbage]
}

test "what an unknown object may have linked to is set aside" {
  game = "@0 Hero pet=@1\n@2 Name \"\"\n@1 Pet friend=@4\n@3 Name {padding(16)}\n@4 Pet\n@5 Gem"
  result = salvaged(ruin(scribble(save(game), 22, 1), [30]))
  expect result.outcome.fates == [:kept, :garbage, :set_aside, :garbage]
  expect result.findings.doubts[2] == Doubt.lost_link
}

test "an orphan whose owner can't be found is set aside" {
  result = salvaged(scribble(save("@0 Hero weapon=@1\n@1 Sword gem=@2\n@2 Gem"), 26, 99))
  expect result.outcome.fates == [:kept, :set_aside]
    and result.findings.doubts[1] == Doubt.lost_owner
}

test "a stand-in's owner is the holder that's kept, and not garbage that once held it" {
  // The Gem at 56 loses its header and keeps its worth.
  game = "@0 Hero bag=@b\n@old Sword gem=@g\n@b Bag @g\n@n Name {padding(60)}\n@g Gem worth=4"
  expect saved_lines(salvaged(ruin(save(game), [56])))[1..]
    == ["@1 Bag of @0 @2", "@2 Gem of @1 worth=4"]
}

test "a wrong owner link is mended, and the owner link says which of two owners is right" {
  mended = salvaged(save(small_game)).outcome.save
  expect salvaged(samples.misowned(none)).outcome.save == mended
  expect salvaged(samples.misowned(Id(each(0..9)))).outcome.save == mended
  expect salvaged(scribble(save(small_game), 50, 41)).outcome.save == mended
}

test "a field that was pointed at another's object gets its own back" {
  (address, word) = each((39, u32(52)), (51, 41))
  expect salvaged(scribble(save(small_game), address, word)).outcome.save
    == salvaged(save(small_game)).outcome.save
}

test "what only a second owner reached is set aside" {
  chain = layouts.parse("record Node\nnext: own Node")
  var objects = listing.parse("@0 Node\n@1 Node next=@2\n@2 Node next=@1", chain)
  objects.refs_of(0)[0] = 1
  expect run(encoding.encode(objects, chain), chain).outcome.fates
    == [:kept, :set_aside, :set_aside]
}

test "an abandoned object isn't reattached if what it owned has moved" {
  game = "@0 Hero bag=@b\n@n Name \"\"\n@old Sword of @0 gem=@g\n@b Bag @g\n@g Gem worth=4"
  result = salvaged(ruin(save(game), [15]))
  expect saved_lines(result)[1..] == ["@1 Bag of @0 @2", "@2 Gem of @1 worth=4"]
  expect result.outcome.fates == [:kept, :set_aside, :kept, :kept]
    and result.findings.doubts[1] == Doubt.stale
}

test "neither holder is reattached if the owner link that would tell is ruined" {
  // The Gem at 56 loses its header and keeps its worth.
  game = "@0 Hero bag=@b\n@m Name \"\"\n@old Sword of @0 gem=@g\n@b Bag @g\n@n Name {padding(44)}\n@g Gem"
  result = salvaged(ruin(save(game), [15, 56]))
  expect result.outcome.fates == [:kept, :set_aside, :set_aside, :set_aside, :set_aside]
  expect result.findings.doubts[1..3] == [Doubt.stale, Doubt.stale]
}

test "an abandoned holder is believed if it's the only one left, and the owner link is ruined" {
  game = "@0 Hero bag=@b\n@b Bag @g\n@old Sword of @0 gem=@g\n@n Name {padding(60)}\n@g Gem worth=4"
  expect saved_lines(salvaged(ruin(save(game), [15, 56])))[1..]
    == ["@1 Sword of @0 gem=@2 damage=1", "@2 Gem of @1 worth=4"]
}

test "a badly damaged save isn't given up for the end of a longer, earlier one" {
  file = ruin(save("@0 Hero gold=1450\n@1 Name {padding(120)}"), [30, 45])
  earlier = save("@0 Hero\n@1 Name {padding(600)}\n@2 Gem")
  expect saved_lines(salvaged(file + earlier[file.size..]))
    == ["@0 Hero name=none weapon=none bag=none pet=none friend=none gold=1450 health=100"]
}

test "a whole save with a ruined header is kept, though more of an earlier one follows it" {
  whole = save(small_game)
  earlier = save("@0 Hero\n@1 Name {padding(900)}\n@2 Gem")
  var file = whole + earlier[whole.size..]
  file[0] ^= 1
  expect salvaged(file).outcome.save == salvaged(whole).outcome.save
}

test "a write that stopped before halfway keeps what it wrote" {
  game = "@0 Hero name=@1 gold=1450\n@1 Name \"Ann\""
  stopped = save("{game}\n@2 Name {padding(900)}")[..3 * 64]
  earlier = save("@0 Hero\n@1 Name {padding(900)}\n@2 Gem")
  expect salvaged(stopped + earlier[stopped.size..]).outcome.save == save(game)
}

test "a text survives if the damage ends just after its type" {
  // The Name is at 44, the last word of a sector.
  game = "@0 Hero name=@1\n@2 Name {padding(56)}\n@1 Name \"Ann\""
  expect saved_lines(salvaged(ruin(save(game), [44])))[1..] == ["@1 Name of @0 \"Ann\""]
}

test "a record is reattached if the damage that broke its field ends before its owner link" {
  // The Sword is at 43 or 44.
  game = "@0 Hero weapon=@1\n@2 Name {padding(each(52, 56))}\n@1 Sword damage=9"
  expect saved_lines(salvaged(ruin(save(game), [15, 30])))[1..]
    == ["@1 Sword of @0 gem=none damage=9"]
}

test "an object is set aside if its field was pointed into the damage, or at garbage" {
  // The second Sword is at 37, and the heap ends at 77.
  game = "@0 Hero weapon=@1\n@1 Sword gem=@2\n@2 Gem\n@3 Sword\n@4 Name {padding(120)}"
  (target, ruined) = each((u32(1000), 0), (37, 60))
  result = salvaged(ruin(scribble(save(game), 20, target), [ruined]))
  expect result.outcome.fates[1..3] == [:set_aside, :set_aside]
}

test "an object is set aside if its ruined owner was taken for another type" {
  // The Sword is at 30, and the Hero's link to a Pet is pointed at it.
  game = "@0 Hero\n@n Name \"\"\n@s Sword gem=@g\n@m Name {padding(20)}\n@g Gem"
  expect salvaged(ruin(save(game), [30])).outcome.fates[2] is :set_aside
  expect salvaged(ruin(scribble(save(game), 23, 30), [30])).outcome.fates[2] is :set_aside
}

fn check_against_model(accident: Accident, stamp: u32? = none) {
  expected = model.salvage(accident) else {
    expect run(accident.damaged, accident.types, stamp) fails survey.Unreadable(_)
    return
  }

  result = run(accident.damaged, accident.types, stamp)
  origin = accident.origins(result.findings.sites)
  expect Set.of(
    result.findings.repairs.map(repair => (origin[repair.holder], Int(repair.position)))
  ) == expected.repairs

  var kept = List<Int>()
  for id, fate in result.outcome.fates {
    if fate is :kept { kept.push(origin[id]) }
  }

  loaded = model.load(result.outcome.save, accident.plans)
  expect Set.of(kept) == expected.kept and loaded.size == kept.size and kept[0] == 0
  original_at = Map.of_pairs(List.filled_by(kept.size, at => (loaded[at].address, kept[at])))
  for at, thing in loaded {
    before = accident.things[kept[at]]
    expect thing.kind == before.kind and thing.words == expected.words[kept[at]]
    expect thing.refs.map(ref => ref.map(address => original_at[address]))
      == expected.refs[kept[at]]
    if accident.is_present(before.address + 3 + before.refs.size + before.words.size) {
      expect thing.length == before.length
    }

    check_owner(accident, kept, kept[at], thing.owner.map(owner => original_at[owner]))

    // Whatever is owned names its holder.
    for position, ref in thing.refs {
      if ref is some(address) and not thing.pointer(position).is_link {
        expect loaded.first_where(other => other.address == address)?.owner == thing.address
      }
    }
  }
}

// An owner link that survived is kept if its owner is. One that's ruined may go to an abandoned
// object that still held it, since nothing in the save says otherwise.
fn check_owner(accident: Accident, kept: [Int], index: Int, owner: Int?) {
  before = accident.things[index].owner
  if accident.has_header(index) {
    expect owner == if before is some(was) and kept.has(was) { before } else { none }
  } else if owner is some(holder) and owner != before {
    expect accident.things[holder].refs.has(index) and not accident.live().has(holder)
  }
}

test "the salvaged save is the one that the plain model makes" (recipe: Recipe) {
  check_against_model(random_games.accident(recipe))
}

// These rules don't depend on the model, or on how the program decides.
fn check_for_harm(accident: Accident, is_tidy: Bool) {
  result = run(accident.damaged, accident.types) catch survey.Unreadable(_) { return }
  origin = accident.origins(result.findings.sites)
  was_live = accident.live()
  for index in 0..accident.things.size {
    if accident.has_header(index) { expect origin.has(index) }
  }

  for id, fate in result.outcome.fates {
    if was_live.has(origin[id]) { expect fate is not :garbage }
    if accident.has_header(origin[id]) { expect fate is not :destroyed }
    if accident.damaged == accident.original { expect fate is :kept | :garbage }
    if is_tidy and fate is :kept { expect was_live.has(origin[id]) }

    // Only a ruined owner link can get a live object taken for an abandoned one.
    if result.findings.doubts[id] == Doubt.stale and was_live.has(origin[id]) {
      behind = random_games.reachable(accident.things.map(thing => thing.refs), [origin[id]])
      expect behind.any(index => not accident.has_header(index))
    }
  }

  if is_tidy {
    for repair in result.findings.repairs {
      expect accident.things[origin[repair.holder]].refs[repair.position] == origin[repair.orphan]
    }
  }
}

test "nothing live is called garbage, and true owner links give true repairs" (recipe: Recipe) {
  check_for_harm(random_games.accident(recipe), recipe.habit is :tidy)
}

test "the save is the model's and nothing live is garbage, on a fixed run that has every outcome" {
  set_time_limit(120s)
  var fates = Set<Fate>(), seen = Set<Doubt>(), repairs = 0
  for seed in 0..1800 {
    recipe = Recipe.numbered(seed)
    accident = random_games.accident(recipe)
    check_against_model(accident)
    check_for_harm(accident, recipe.habit is :tidy)
    result = run(accident.damaged, accident.types) catch survey.Unreadable(_) { continue }
    fates.extend(result.outcome.fates)
    seen.extend(result.findings.doubts.filter_map(doubt => doubt))
    repairs += result.findings.repairs.size
  }

  expect fates == Set.of([Fate.kept, :set_aside, :garbage, :destroyed])
  expect seen.size == Doubt.all.size and repairs > 200
}

test "an accident that once had two damaged checks outvote the sound sectors" {
  recipe = Recipe { seed: 26050, habit: :tidy, has_drawn_layouts: false }
  check_against_model(random_games.accident(recipe))
}

// The model takes the earlier save's sectors for ruined ones, so none of their words may get
// through. Returns whether the earlier save has most of the file.
fn check_written_over(recipe: Recipe, seed: Int) -> Bool {
  under = random_games.accident(Recipe { ..recipe, seed })
  earlier = under.original
  accident = random_games.accident(recipe).written_over(earlier, seed) else return false
  check_against_model(accident)
  check_for_harm(accident, recipe.habit is :tidy)

  // What's left of the earlier save is salvaged just as well, if it's asked for.
  for other in run(accident.damaged, accident.types).findings.other_saves {
    check_against_model(Accident { ..under, damaged: accident.damaged }, other.stamp)
  }

  sectors = accident.damaged.chunks(64).list()
  2 * sectors.count(sector => earlier.contains(sector)) > sectors.size
}

test "a save with an intact root comes back, whatever it was written over" (
  recipe: Recipe,
  seed: Int,
) {
  _ = check_written_over(recipe, seed)
}

test "a save with an intact root comes back, on a fixed run where it's often outnumbered" {
  set_time_limit(120s)
  var outnumbered = 0
  for seed in 0..1800 {
    if check_written_over(Recipe.numbered(seed), seed + 1) { outnumbered += 1 }
  }

  expect outnumbered > 200
}

// Whatever the root reaches by sound references, even by way of rebuilt records, has to come back.
// Returns those objects, if their headers can be read.
fn check_reached_come_back(accident: Accident) -> List<Int> {
  expected = model.salvage(accident) else return []
  result = run(accident.damaged, accident.types)
  loaded = model.load(result.outcome.save, accident.plans)
  var copies = Map<Int, Thing>()  // By their old addresses.
  for id, site in result.findings.sites {
    if result.outcome.new_ids[id] is some(place) { copies[site.address] = loaded[place] }
  }

  refs = List.filled_by(accident.things.size, index => model.readable_refs(accident, index))
  reached = random_games.reachable(refs).keys().filter(index => accident.has_header(index))
  for index in reached {
    thing = accident.things[index]
    expect copies.get(thing.address)?.kind == thing.kind
    expect copies[thing.address].words == expected.words[index]
    for position, ref in refs[index] {
      if ref is some(target) and accident.has_header(target) {
        expect copies[thing.address].refs[position]
          == copies.get(accident.things[target].address)?.address
      }
    }
  }

  reached
}

// Returns whether each look-alike overlaps the root or an object that it reaches. If so, they have
// to make no difference at all.
fn check_look_alikes(recipe: Recipe, seed: Int) -> Bool {
  (accident, planted) = random_games.accident(recipe).with_look_alikes(seed)
  reached = check_reached_come_back(accident)
  real = (reached + [0]).map(index => accident.things[index].extent())
  if not planted.all(look_alike => real.any(each => each.overlaps(look_alike))) { return false }
  check_against_model(accident)
  check_for_harm(accident, recipe.habit is :tidy)
  true
}

test "what the root reaches comes back, whatever the ints and texts hold" (
  recipe: Recipe,
  seed: Int,
) {
  _ = check_look_alikes(recipe, seed)
}

test "what the root reaches comes back, on a fixed run of look-alikes that can often be told" {
  set_time_limit(120s)
  var told = 0
  for seed in 0..1800 {
    if check_look_alikes(Recipe.numbered(seed), seed) { told += 1 }
  }

  expect 300 < told < 1500
}

// Returns whether the accident could be salvaged.
fn check_wild_reference(recipe: Recipe, seed: Int) -> Bool {
  accident = random_games.accident(recipe).with_wild_reference(seed) else return false
  result = run(accident.damaged, accident.types) catch survey.Unreadable(_) { return false }
  for index, thing in accident.things {
    if accident.has_header(index) {
      expect result.findings.sites.any(site => site.address == thing.address)
    }
  }

  live_addresses = accident.live().map(index => accident.things[index].address)
  for id, site in result.findings.sites {
    if live_addresses.has(site.address) { expect result.outcome.fates[id] is not :garbage }
  }

  true
}

test "wherever an own reference is pointed, nothing live is called garbage" (
  recipe: Recipe,
  seed: Int,
) {
  _ = check_wild_reference(recipe, seed)
}

test "nothing live is called garbage, on a fixed run of wild references" {
  set_time_limit(120s)
  var salvaged_count = 0
  for seed in 0..1800 {
    if check_wild_reference(Recipe.numbered(seed), seed) { salvaged_count += 1 }
  }

  expect salvaged_count > 900
}

// Returns whether the game had broken the rule for owners.
fn check_owners_are_mended(accident: Accident) -> Bool {
  result = run(accident.damaged, accident.types) catch survey.Unreadable(_) { return false }
  loaded = model.load(result.outcome.save, accident.plans)
  var owned = Set<Int>()
  for thing in loaded {
    for position, ref in thing.refs {
      if ref is some(address) and not thing.pointer(position).is_link {
        expect not owned.has(address)
        expect loaded.first_where(other => other.address == address)?.owner == thing.address
        owned.add(address)
      }
    }
  }

  shown = listing.print(survey.load(result.outcome.save, accident.types), accident.types)
  expect encoding.encode(listing.parse(shown, accident.types), accident.types)
    == result.outcome.save
  expect run(result.outcome.save, accident.types).outcome.save == result.outcome.save

  // Behind a ruined field, an object with the wrong owner link looks just like garbage. But
  // whatever sound references reach has to survive the mending.
  refs = List.filled_by(accident.things.size, index => model.readable_refs(accident, index))
  reached = random_games.reachable(refs)
  for id, index in accident.origins(result.findings.sites) {
    if reached.has(index) { expect result.outcome.fates[id] is not :garbage }
  }

  result.findings.faults.any(fault => fault.flaw is :wrong_owner | :owned_twice)
}

test "whatever a game did with its references, each object ends with one owner at most" (
  recipe: Recipe,
  seed: Int,
) {
  accident = random_games.accident(recipe)
  expect not check_owners_are_mended(accident)
  _ = check_owners_are_mended(accident.with_bugs(seed))
}

test "each object ends with one owner at most, on a fixed run of games that often break the rule" {
  set_time_limit(120s)
  var mended = 0
  for seed in 0..1800 {
    if check_owners_are_mended(random_games.accident(Recipe.numbered(seed)).with_bugs(seed)) {
      mended += 1
    }
  }

  expect mended > 500
}

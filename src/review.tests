import ./random_games { Accident, Recipe }
import ./encoding
import ./decision_games
import ./model
import ./salvage { Salvage }
import ./samples { salvaged, save, scribble, types }
import ./survey

fn reviewed(file: [u8]) -> List<Text> {
  result = salvaged(file)
  text(result.findings, result.outcome, types(), groups(result.outcome, types()))
    .lines()[2..]
    .map(line => Text(line))
}

test "nothing is set aside from an undamaged save" {
  expect reviewed(save(samples.small_game)).is_empty()
}

test "a group starts with its head, and has all its values" {
  game = """
    @0 Hero pet=@pet
    @name Name "Rex"
    @pet Pet name=@name friend=@stray age=3
    @stale Pet of @0 age=9
    @stray Pet of @sword
    @sword Sword
    """

  expect reviewed(scribble(save(game), 22, 1)) == [
    "",
    "# @old31: another orphan fits the same broken field",
    "@old31 Pet of @0 name=@old26 friend=@old45 age=3",
    "@old26 Name of @old31 \"Rex\"",
    "",
    "# @old38: another orphan fits the same broken field",
    "@old38 Pet of @0 name=none friend=none age=9",
    "",
    "# @old45: another group refers to it (owner link: @old52)",
    "@old45 Pet name=none friend=none age=0",
  ]
}

test "objects that own each other in a circle are still listed" {
  ring = layouts.parse("record Node\nnext: own Node\nseen: link Node")
  objects = listing.parse("@0 Node seen=@a\n@a Node next=@b\n@b Node next=@a", ring)
  file = encoding.encode(objects, ring)
  result = salvage.run(file, ring)
  doubtful = Outcome { ..result.outcome, fates: [:kept, :set_aside, :set_aside] }
  expect groups(doubtful, ring).map(group => group.members) == [[1, 2]]
}

test "a group that's set aside for one of its members says which" {
  homes = layouts.parse(
    "record R\nn: int\nrecord Home\npet: own Pet\nrecord Pet\nhome: link Home\nage: int"
  )
  file = encoding.encode(listing.parse("@r R\n@h Home pet=@p\n@p Pet home=@h", homes), homes)
  result = salvage.run(samples.ruin(file, [30]), homes)
  expect groups(result.outcome, homes).map(group => group.reason(result.findings, result.outcome))
    == ["it holds @old25: it's damaged, and nothing that's kept refers to it"]
}

test "an owner that support dropped is named in the reason, and not in the listing" {
  file = decision_games.save("@0 Hero\n@old26 Bag ? ?\n@old32 Gem of @old26")
  result = decision_games.decided(file, "drop @old26")
  expect text(
    result.findings,
    result.outcome,
    decision_games.types(),
    groups(result.outcome, decision_games.types()),
  ).lines()[3..]
    == ["# @old32: it fits more than one broken field (owner link: @old26)", "@old32 Gem worth=0"]
}

// A reason is a doubt about one of the members, or else a reference from outside the group.
fn check_reason(group: Group, result: Salvage, listed: [Id]) {
  reason = group.reason(result.findings, result.outcome)
  known = group.members.filter_map(id => result.findings.doubts[id])
  if known.is_empty() {
    expect reason.starts_with("another group refers to it")
    outside = listed.filter(id => not group.members.has(id))
    expect outside.any(
      id => group.members.any(member => result.outcome.objects.refs_of(id).has(member))
    )
  } else {
    expect known.any(doubt => reason.contains(doubt.message))
  }
}

// Reads the new save's listing and the review file as one, as support would, and compares each
// object with the game's. Returns how many references the review file has.
fn check_review(accident: Accident) -> Int {
  expected = model.salvage(accident) else return 0
  result = salvage.run(accident.damaged, accident.types)
  all_groups = groups(result.outcome, accident.types)
  listed = all_groups.flat_map(group => group.members)
  expect listed.size == result.outcome.fates.count(fate => fate is :set_aside)
  expect Set.of(listed).size == listed.size
    and listed.all(id => result.outcome.fates[id] is :set_aside)
  for group in all_groups { check_reason(group, result, listed) }

  // The parser refuses a label that's missing or repeated.
  shown = listing.print(survey.load(result.outcome.save, accident.types), accident.types)
  both = listing.parse(
    shown + text(result.findings, result.outcome, accident.types, all_groups),
    accident.types,
  )

  origin = accident.origins(result.findings.sites)
  kept = List.filled_by(origin.size, id => Id(id)).filter(id => result.outcome.fates[id] is :kept)
  originals = (kept + listed).map(id => origin[id])
  expect both.objects.size == originals.size
  for line, index in originals {
    expect both.objects[line].kind == accident.things[index].kind
    expect both.values_of(Id(line)) == expected.words[index]
    expect both.refs_of(Id(line)).map(ref => ref.map(target => originals[target]))
      == expected.refs[index]
  }

  listed.sum(id => expected.refs[origin[id]].count(ref => ref is not none))
}

test "every doubtful object is listed once, with its values and references" (recipe: Recipe) {
  _ = check_review(random_games.accident(recipe))
}

test "every doubtful object is listed, on a fixed run whose review files have many references" {
  set_time_limit(120s)
  var references = 0
  for seed in 0..1800 {
    references += check_review(random_games.accident(Recipe.numbered(seed)))
  }

  expect references > 1000
}

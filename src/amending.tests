import random
import ./random_games { Accident, Recipe }
import ./clerk { Clerk }
import ./listing
import ./decision_games { decided, save, types }
import ./report { Account }
import ./samples { ruin, salvaged }
import ./survey

// The new save's lines, without the fields that are none.
fn shown(file: [u8], source: Str) -> List<Text> {
  loaded = survey.load(decided(file, source).outcome.save, types())
  listing.print(loaded, types()).lines().map(line => {
    line.words().filter(word => not word.ends_with("=none")).join(" ")
  })
}

test "no decisions give the plain run's save" {
  file = save("@0 Hero ring=? prized=@1\n@1 Gem of @0\n@2 Gem of @0")
  expect decided(file, "").outcome.save == salvaged(file, types()).outcome.save
}

test "kept objects come first, then those brought back, and then the new ones" {
  file = save("""
    @hero Hero bag=? box=? prized=@c name=?
    @a Gem of @gone worth=1
    @b Gem of @gone worth=2
    @c Gem of @gone worth=3
    @gone Wishes ?
    """)

  source = """
    new @name Name in @0.name
    new @box Box in @0.box
    new @bag Bag in @0.bag
    put @old31 in @box.gem
    put all of @old41 in @bag
    """

  expect shown(file, source) == [
    "@0 Hero bag=@6 box=@5 prized=@1 name=@4",
    "@1 Gem of @6 worth=3",
    "@2 Gem of @6 worth=1",
    "@3 Gem of @5 worth=2",
    "@4 Name of @0 \"\"",
    "@5 Box of @0 gem=@3 lock=7",
    "@6 Bag of @0 @2 @1",
  ]
}

test "a rebuilt object that's brought back takes its turn by old address" {
  // The first Box, at 41, loses its header and keeps its fields.
  game = "@0 Hero seen=?\n@n Name \"{"x".repeat(44)}\"\n@a Box lock=1\n@b Box inner=@a lock=2"
  expect shown(ruin(save(game), [41]), "put @old48 in @0.seen")
    == ["@0 Hero seen=@2", "@1 Box of @2 lock=1", "@2 Box inner=@1 lock=2"]
}

test "a link brings back an object without its owner, and gives a new one none" {
  file = save("@0 Hero prized=? seen=?\n@box Box gem=@gem\n@gem Gem worth=5")
  expect shown(file, "put @old33 in @0.prized\nnew @a Box in @0.seen")
    == ["@0 Hero prized=@1 seen=@2", "@1 Gem worth=5", "@2 Box lock=7"]
}

test "a filled place has to be reached in the end, and not before" {
  file = save("@0 Hero seen=?\n@old26 Box inner=?\n@old33 Bag none ?")
  source = "new @a Box in @old26.inner\nnew @b Gem in @a.gem"
  expect decided(file, source) fails Refusal(:out_of_reach("@old26.inner"))
  expect decided(file, "new @a Gem in @old33") fails Refusal(:out_of_reach("@old33[1]"))
  expect shown(file, "{source}\nput @old26 in @0.seen").size == 4
}

test "a stale holder gets what it holds, unless another in the save owns that too" {
  file = save("@0 Hero box=? seen=?\n@old26 Box gem=@g\n@old33 Box gem=@g\n@g Gem")
  expect shown(file, "put @old33 in @0.box")
    == ["@0 Hero box=@1", "@1 Box of @0 gem=@2 lock=7", "@2 Gem of @1 worth=0"]
  expect decided(file, "put @old33 in @0.box\nput @old26 in @0.seen") fails Refusal(
    :owned_twice("@old40")
  )
}

test "a kept object is never taken from its owner" {
  file = save("@0 Hero box=? ring=@g\n@old26 Box of @0 gem=@g\n@g Gem")
  expect decided(file, "put @old26 in @0.box") fails Refusal(:owned_twice("@1"))
}

test "a group can't be dropped while a link that support filled leads into it" {
  file = save("@0 Hero prized=? seen=?\n@old26 Box gem=@old33\n@old33 Gem")
  expect decided(file, "put @old26 in @0.seen\ndrop @old26") fails Refusal(
    :would_dangle(2, "@old26", "@0.seen")
  )

  expect decided(file, "put @old33 in @0.prized\ndrop @old26") fails Refusal(
    :would_dangle(2, "@old33", "@0.prized")
  )
}

test "a group can't be dropped while another refers to it, unless that's dropped too" {
  file =
    save("@0 Hero wishes=? prized=?\n@old26 Wishes of @0 @old31\n@old31 Gem\n@old36 Wishes of @0")
  put_back = each("", "put @old26 in @0.wishes")
  expect decided(file, "drop @old36\ndrop @old31\n{put_back}") fails Refusal(
    :would_dangle(2, "@old31", "@old26[0]")
  )

  for source in ["drop @old31\ndrop @old26", "drop @old26\ndrop @old31"] {
    expect decided(file, source).outcome.fates == [:kept, :dropped, :dropped, :set_aside]
  }
}

test "a dropped group takes nothing that it only refers to, or that was put in it" {
  file = save("""
    @0 Hero prized=@1 seen=?
    @1 Gem
    @old31 Box inner=? gem=@1
    @old38 Box
    @old45 Wishes ? @old51
    @old51 Gem
    """)

  source = "drop @old31\ndrop @old45"
  expect decided(file, source).outcome.fates
    == [:kept, :kept, :dropped, :set_aside, :dropped, :set_aside]
  expect shown(file, source) == ["@0 Hero prized=@1", "@1 Gem worth=0"]
  expect decided(file, "put @old38 in @old31.inner\n{source}") fails Refusal(
    :out_of_reach("@old31.inner")
  )
}

// Rewrites the labels in a line of the plain run's report.
fn relabeled(line: Str, labels: Map<Text, Text>) -> Text {
  line.split(' ')
    .map(word => {
      label = word.cut('.').0.cut('[').0.cut(',').0.cut(')').0
      "{labels.get(label) else label}{word[label.size..]}"
    })
    .join(" ")
}

// The new save and the review file have just the model's objects. Returns their new labels.
fn check_objects(model: Clerk, after: clerk.Papers, loaded: Heap) -> List<Text> {
  (kept, holds) = (model.kept(), model.holds())
  labels = List.filled_by(model.things.size, index => {
    if kept.find(index) is some(place) { "@{place}" } else { model.labels[index] }
  })

  dropped = model.droppings.flat_map(each => each.members).map(index => labels[index])
  expect after.kept_count == kept.size and (after.labels + dropped).sorted() == labels.sorted()
  expect labels[..model.plain.kept_count] == model.labels[..model.plain.kept_count]
  for index, thing in model.things {
    if model.is_dropped(index) { continue }
    given = after.things[after.labels.find(labels[index]) else panic("it vanished")]
    expect (given.kind, given.length, given.words) == (thing.kind, thing.length, thing.words)
    expect given.refs.map(ref => ref.map(target => after.labels[target]))
      == thing.refs.map(ref => ref.map(target => labels[target]))
  }

  for place, index in kept {
    holder = kept.find_where(each => holds[each].has(index)) else continue
    expect loaded.objects[place].owner == Id(holder)
  }

  labels
}

fn check_report(model: Clerk, report: [Text], labels: [Text], loaded: Heap) {
  var repairs = List<Text>(), losses = List<Text>()
  for line in model.plain.report {
    if line.cut(':').0 is "damage" | "rebuilt" | "relinked" | "reattached" { repairs.push(line) }
    if line.starts_with("lost:") { losses.push(line) }
  }

  for each in model.fillings {
    place = "{model.type_name(each.holder)} {model.place(each.holder, each.position)}"
    repairs.push(
      "decided: {if each.is_new { "new " } else { "" }}{model.name(each.target)} put in {place}"
    )
    losses.retain(line => not line.starts_with("lost: {place} "))
  }

  for each in model.droppings {
    size = if each.members.size == 1 { "1 object" } else { "{each.members.size} objects" }
    repairs.push("dropped: {model.name(each.members[0])} ({size})")
  }

  for place, index in model.kept() {
    if loaded.objects[place].owner is not none {
      losses.retain(line => line != "lost: the owner of {model.name(index)} can't be found")
    }
  }

  changes = Map.of_pairs(List.filled_by(labels.size, index => (model.labels[index], labels[index])))
  garbage = model.plain.report.filter(line => line.starts_with("garbage:"))
  unplaced = model.unplaced().map(index => {
    "unplaced: {model.name(index)} (owner link: {model.old_owners[index]})"
  })

  expect report[1..].filter(line => not line.starts_with("set aside:"))
    == (repairs + losses + unplaced + garbage).map(line => relabeled(line, changes))

  (verdict, some(rest)) = model.plain.report[0].cut(':') else panic("it has a summary")
  dropped = model.droppings.sum(each => each.members.size)
  counts = "{loaded.objects.size} kept, {labels.size - loaded.objects.size - dropped} set aside"
  ending = if dropped > 0 { "; {dropped} dropped by support" } else { "" }
  expect report[0]
    == "{verdict}: {counts}{rest.cut_text("set aside").1 else ""}; {model.fillings.size} placed by support{ending}"
}

// Draws decisions, and tries each one that the model refuses as the file's last line. Returns a
// word or two for each thing that happened.
fn check_decisions(accident: Accident, seed: Int, may_drop: Bool) -> List<Text> {
  plain = salvage.run(accident.damaged, accident.types) catch survey.Unreadable(_) { return [] }
  var model = Clerk.new(plain, accident), rng = random.new(seed)
  var lines = List<Text>(), seen = List<Text>()
  for _ in 0..rng.below(30) {
    request = model.draw(edit rng, may_drop) else continue
    var next = copy model
    if next.attempt(request) is some(reason) {
      message = refusal(plain, accident.types, (lines + [model.line(request)]).join("\n")) else ""
      expect message.starts_with("line {lines.size + 1}: ") and message.contains(reason)
      seen.push(reason)
    } else {
      lines.push(model.line(request))
      if next.fillings.size > model.fillings.size + 1 { seen.push("several at once") }
      model = next
    }
  }

  plan = placing.plan(plain, accident.types, lines.join("\n"))
  result = apply(plain, accident.types, plan) catch e {
    expect model.objections().has("{e}")
    if e is Refusal(:would_dangle(_, _, _)) { return seen + ["would dangle"] }
    return seen + [Text("{e}".cut(' ').1 else "")]
  }

  expect model.objections().is_empty()
  after = clerk.papers(Account.of_decided(result), accident)
  expect after.report.count(line => line.starts_with("set aside:")) == after.groups.size
  loaded = survey.load(result.outcome.save, accident.types)
  check_report(model, after.report, check_objects(model, after, loaded), loaded)
  if after.kept_count > model.plain.kept_count + plan.made.size { seen.push("brought back") }
  if model.droppings.any(each => each.members.size > 1) { seen.push("dropped several") }
  seen
}

fn refusal(plain: Salvage, layouts: Layouts, source: Str) -> Text? {
  _ = placing.plan(plain, layouts, source) catch e { return "{e}" }
  none
}

test "decisions are refused or followed just as the plain model says" (
  recipe: Recipe,
  seed: Int,
  has_bugs: Bool,
  may_drop: Bool,
) {
  accident = random_games.accident(recipe)
  _ = check_decisions(if has_bugs { accident.with_bugs(seed) } else { accident }, seed, may_drop)
}

test "decisions match the plain model on a fixed run of accidents that has every outcome" {
  set_time_limit(120s)
  (may_drop, outcome_count) = each((false, 10), (true, 15))
  var seen = Map<Text, Int>()
  for seed in 0..1800 {
    accident = random_games.accident(Recipe.numbered(seed))
    for outcome in check_decisions(
      if seed % 4 == 0 { accident.with_bugs(seed) } else { accident },
      seed,
      may_drop,
    ) {
      seen.increment(outcome)
    }
  }

  expect seen.size == outcome_count and seen.all((_, count) => count >= 20)
}

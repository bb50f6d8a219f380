import ./listing
import ./ownership { Hold }
import ./samples { ruin, save, scribble, small_game, types }

// The addresses in small_game are 15, 26, 35, 41, 46, 52, 57, 64 and 68.
fn lines(found: Survey) -> List<Text> {
  listing.print(found.objects, types()).lines().map(line => Text(line))
}

test "an undamaged save loads as it was" {
  expect load(save(small_game), types()) == samples.objects(small_game)
}

test "a save with any byte changed, or cut short anywhere, doesn't load" {
  file = save(small_game)
  for at in 0..file.size {
    var changed = copy file
    changed[at] ^= 1
    expect load(changed, types()) fails Unreadable(_)
    expect load(file[..at], types()) fails Unreadable(_)
  }
}

test "ruined fields are noted, and the rest of their object is kept" {
  found = examine(ruin(save("@0 Hero\n@1 Sword gem=@2 damage=9\n@2 Gem"), [30]), types())
  expect lines(found)[1] == "@1 Sword gem=none damage=1"
  expect found.faults
    == [Fault { id: 1, flaw: :ruined_ref(0) }, Fault { id: 1, flaw: :ruined_int(0) }]
}

test "the ruined bytes of a text become question marks" {
  found = examine(ruin(save("@0 Hero\n@1 Name \"{"x".repeat(62)}\""), [45]), types())
  expect lines(found)[1] == "@1 Name \"{"x".repeat(60)}??\""
  expect found.objects.values_of(1).last() == 0x3f3f
  expect found.faults == [Fault { id: 1, flaw: :ruined_text(2) }]
}

test "a sound reference that leads nowhere, or to the wrong type, is broken" {
  found = examine(scribble(save(small_game), 20, each(1, 26, 36, 74, 0xffff_ffff)), types())
  expect found.objects.refs_of(0)[1] is none
  expect found.faults == [Fault { id: 0, flaw: :wild_ref(1) }]
}

test "a list or a text is cut where the file ends" {
  bag = examine(save("@0 Hero\n@1 Bag {"none ".repeat(40)}")[..3 * 64], types())
  expect bag.objects.objects[1].length == 15
    and bag.faults == [Fault { id: 1, flaw: :cut_short(40, 15) }]
  name = examine(save("@0 Hero\n@1 Name \"{"x".repeat(99)}\"")[..3 * 64], types())
  expect lines(name)[1] == "@1 Name \"{"x".repeat(60)}\""
}

test "an owner link to an object that wasn't found is noted" {
  found = examine(scribble(save(small_game), 35, 99), types())
  expect found.faults == [Fault { id: 0, flaw: :wild_ref(1) }, Fault { id: 2, flaw: :lost_owner }]
}

test "what can't be read at all is refused" {
  file = save(small_game)
  other = layouts.parse("record Hero")
  expect examine("hello", types()) fails :not_a_save
  expect examine(file, other) fails :other_layouts
  expect examine(ruin(file, [0]), other) fails :no_objects
  expect examine(scribble(file, 15, 1), types()) fails :no_root
}

test "a record whose header is ruined keeps the fields beyond the damage" {
  // The Sword is at 41, so its header ends one sector and its fields start the next.
  game = "@0 Hero weapon=@2\n@1 Name \"{"x".repeat(44)}\"\n@2 Sword gem=@3 damage=9\n@3 Gem worth=4"
  found = examine(ruin(save(game), [41]), types())
  expect lines(found)[2..] == ["@2 Gem of @3 worth=4", "@3 Sword of @0 gem=@2 damage=9"]
  expect found.faults.last() == Fault { id: 3, flaw: :lost_header }
  expect found.disputes.map(each => each.standing) == [:settled]
}

test "a stand-in has no owner yet if its holder can't be reached" {
  game = "@0 Hero\n@1 Sword gem=@3\n@2 Name \"{"x".repeat(80)}\"\n@3 Gem worth=4"
  found = examine(ruin(save(game), [56]), types())
  expect lines(found)[3] == "@3 Gem worth=4"
  expect found.disputes
    == [Dispute { hold: Hold { holder: 1, position: 0, target: 3 }, standing: :ownerless }]
}

test "a save doesn't load if a reachable object breaks the rule for owners" {
  expect load(samples.misowned(4), types()) fails :damaged

  // The Bag's empty slot is at 50.
  expect load(scribble(save(small_game), 50, each(41, 52)), types()) fails :damaged
}

test "the root always gets a stand-in" {
  found = examine(ruin(save(small_game), [15]), types())
  expect lines(found)[0]
    == "@0 Hero name=none weapon=none bag=none pet=none friend=none gold=0 health=100"
  expect lines(found)[1] == "@1 Sword of @0 gem=@2 damage=12"
  expect found.faults[0] == Fault { id: 0, flaw: :destroyed }
}

test "objects past the end of the file are destroyed, and two references share one stand-in" {
  found = examine(save(small_game)[..3 * 64], types())
  destroyed = found.faults.filter(fault => fault.flaw is :destroyed)
  expect destroyed.map(fault => found.sites[fault.id].address) == [46, 57]
  expect found.objects.refs_of(0)[3] == 5 and found.objects.refs_of(0)[4] == 5
}

test "no stand-in is made where the image shows that there wasn't one" {
  // The damage leaves a gap from 35 to 46. A Sword at 42 would run into the Bag.
  overlapping = examine(ruin(scribble(save(small_game), 20, 42), [30]), types())
  expect overlapping.faults.has(Fault { id: 0, flaw: :wild_ref(1) })

  // The first word at 57 is sound, and says that it's a Pet.
  mistyped = examine(ruin(scribble(save(small_game), 20, 57), [60]), types())
  expect mistyped.faults.has(Fault { id: 0, flaw: :wild_ref(1) })
}

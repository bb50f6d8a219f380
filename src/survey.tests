import ./listing
import ./samples { ruin, save, scribble, small_game, types }

// The addresses in small_game are 15, 26, 35, 41, 46, 52, 57, 64 and 68.
fn lines(found: Survey) -> List<Text> {
  listing.print(found.objects, types()).lines().map(line => Text(line))
}

test "an undamaged save loads as it was" {
  expect load(save(small_game), types()) == samples.objects(small_game)
}

test "a save with any byte changed, or cut short anywhere, doesn't load" {
  file = save(small_game)
  for at in 0..file.size {
    var changed = copy file
    changed[at] ^= 1
    expect load(changed, types()) fails Unreadable(_)
    expect load(file[..at], types()) fails Unreadable(_)
  }
}

test "ruined fields are noted, and the rest of their object is kept" {
  found = examine(ruin(save("@0 Hero\n@1 Sword gem=@2 damage=9\n@2 Gem"), [30]), types())
  expect lines(found)[1] == "@1 Sword gem=none damage=1"
  expect found.faults
    == [Fault { id: 1, flaw: :ruined_ref(0) }, Fault { id: 1, flaw: :ruined_int(0) }]
}

test "the ruined bytes of a text become question marks" {
  found = examine(ruin(save("@0 Hero\n@1 Name \"{"x".repeat(62)}\""), [45]), types())
  expect lines(found)[1] == "@1 Name \"{"x".repeat(60)}??\""
  expect found.objects.values_of(1).last() == 0x3f3f
  expect found.faults == [Fault { id: 1, flaw: :ruined_text(2) }]
}

test "a sound reference that leads nowhere, or to the wrong type, is broken" {
  found = examine(scribble(save(small_game), 20, each(1, 26, 36, 74, 0xffff_ffff)), types())
  expect found.objects.refs_of(0)[1] is none
  expect found.faults == [Fault { id: 0, flaw: :wild_ref(1) }]
}

test "a list or a text is cut where the file ends" {
  bag = examine(save("@0 Hero\n@1 Bag {"none ".repeat(40)}")[..3 * 64], types())
  expect bag.objects.objects[1].length == 15
    and bag.faults == [Fault { id: 1, flaw: :cut_short(40) }]
  name = examine(save("@0 Hero\n@1 Name \"{"x".repeat(99)}\"")[..3 * 64], types())
  expect lines(name)[1] == "@1 Name \"{"x".repeat(60)}\""
}

test "an owner link to an object that wasn't found is noted" {
  found = examine(scribble(save(small_game), 35, 99), types())
  expect found.faults == [Fault { id: 0, flaw: :wild_ref(1) }, Fault { id: 2, flaw: :lost_owner }]
}

test "what can't be read at all is refused" {
  file = save(small_game)
  other = layouts.parse("record Hero")
  expect examine("hello", types()) fails :not_a_save
  expect examine(file, other) fails :other_layouts
  expect examine(ruin(file, [0]), other) fails :no_objects
  expect examine(scribble(file, 15, 1), types()) fails :no_root
}

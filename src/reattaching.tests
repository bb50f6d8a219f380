import ./samples { ruin, save, scribble, types }

// Returns each repair as (holder, position, orphan), and then the contested orphans.
fn outcome(file: [u8]) -> Text {
  var found = survey.examine(file, types()) catch e { panic("{e}") }
  broken = broken_fields(found, types())
  result = reattach(edit found, types(), broken)
  for repair in result.repairs {
    expect found.objects.refs_of(repair.holder)[repair.position] == repair.orphan
  }

  repairs = result.repairs.map(repair => (repair.holder, repair.position, repair.orphan))
  "{repairs} {result.contested.map((id, verdict) => (id, verdict))}"
}

// The root's fields start at 19: name, weapon, bag, pet and friend.
fn with_broken(address: Int, source: Str) -> List<u8> { scribble(save(source), address, 1) }

test "a sole match is reattached, and an orphan of another type or owner isn't" {
  game = "@0 Hero weapon=@1\n@1 Sword\n@2 Pet of @0\n@3 Sword\n@4 Sword of @2"
  expect outcome(with_broken(20, game)) == "[(0, 1, 1)] []"
}

test "two orphans for one field are both left, even if a link reaches one" {
  game = "@0 Hero pet=@1 friend={each("none", "@1", "@2")}\n@1 Pet\n@2 Pet of @0"
  expect outcome(with_broken(22, game)) == "[] [(1, has_rivals), (2, has_rivals)]"
}

test "a broken link isn't repaired" {
  expect outcome(with_broken(23, "@0 Hero friend=@1\n@1 Pet of @0")) == "[] []"
}

// The Bag is at 26, and its slots start at 30.
const full_bag = "@0 Hero bag=@1\n@1 Bag @2 @3\n@2 Gem\n@3 Gem"

test "an object that its owner still holds is no rival" {
  expect outcome(with_broken(31, full_bag)) == "[(1, 1, 3)] []"
}

test "an orphan that fits two slots is left" {
  file = scribble(with_broken(30, "@0 Hero bag=@1\n@1 Bag @2 none\n@2 Gem"), 31, 1)
  expect outcome(file) == "[] [(2, fits_several_fields)]"
}

test "a stale reference from garbage doesn't count as holding" {
  game = "@0 Hero bag=@1\n@1 Bag @2\n@2 Gem\n@3 Sword gem=@2"
  expect outcome(with_broken(30, game)) == "[(1, 0, 2)] []"
}

test "the fields of a destroyed record are repaired" {
  game = "@0 Hero weapon=@1 pet=@3\n@1 Sword\n@2 Gem\n@3 Pet"
  expect outcome(ruin(save(game), [15])) == "[(0, 3, 2)] []"
}

test "nothing is put in the part of a list that's gone" {
  file = save("@0 Hero bag=@2\n@1 Gem\n@2 Bag {"none ".repeat(10)}@1")
  expect outcome(file[..3 * 64]) == "[] [(1, fits_several_fields)]"
}

import ./listing
import ./mishaps { decided, save, types }
import ./samples { ruin }
import ./survey

// The new save's lines, without the fields that are none.
fn shown(file: [u8], source: Str) -> List<Text> {
  loaded = survey.load(decided(file, source).save, types())
  listing.print(loaded, types()).lines().map(line => {
    line.words().filter(word => not word.ends_with("=none")).join(" ")
  })
}

test "no decisions give the plain run's save" {
  file = save("@0 Hero ring=? prized=@1\n@1 Gem of @0\n@2 Gem of @0")
  expect decided(file, "").save == mishaps.plain_run(file).save
}

test "kept objects come first, then those brought back, and then the new ones" {
  file = save("""
    @hero Hero bag=? box=? prized=@c name=?
    @a Gem of @gone worth=1
    @b Gem of @gone worth=2
    @c Gem of @gone worth=3
    @gone Wishes ?
    """)

  source = """
    new @name Name in @0.name
    new @box Box in @0.box
    new @bag Bag in @0.bag
    put @old31 in @box.gem
    put all of @old41 in @bag
    """

  expect shown(file, source) == [
    "@0 Hero bag=@6 box=@5 prized=@1 name=@4",
    "@1 Gem of @6 worth=3",
    "@2 Gem of @6 worth=1",
    "@3 Gem of @5 worth=2",
    "@4 Name of @0 \"\"",
    "@5 Box of @0 gem=@3 lock=7",
    "@6 Bag of @0 @2 @1",
  ]
}

test "a rebuilt object that's brought back takes its turn by old address" {
  // The first Box, at 41, loses its header and keeps its fields.
  game = "@0 Hero seen=?\n@n Name \"{"x".repeat(44)}\"\n@a Box lock=1\n@b Box inner=@a lock=2"
  expect shown(ruin(save(game), [41]), "put @old48 in @0.seen")
    == ["@0 Hero seen=@2", "@1 Box of @2 lock=1", "@2 Box inner=@1 lock=2"]
}

test "a link brings back an object without its owner, and gives a new one none" {
  file = save("@0 Hero prized=? seen=?\n@box Box gem=@gem\n@gem Gem worth=5")
  expect shown(file, "put @old33 in @0.prized\nnew @a Box in @0.seen")
    == ["@0 Hero prized=@1 seen=@2", "@1 Gem worth=5", "@2 Box lock=7"]
}

test "a filled place has to be reached in the end, and not before" {
  file = save("@0 Hero seen=?\n@old26 Box inner=?\n@old33 Bag none ?")
  source = "new @a Box in @old26.inner\nnew @b Gem in @a.gem"
  expect decided(file, source) fails Refusal(:out_of_reach("@old26.inner"))
  expect decided(file, "new @a Gem in @old33") fails Refusal(:out_of_reach("@old33[1]"))
  expect shown(file, "{source}\nput @old26 in @0.seen").size == 4
}

test "a stale holder gets what it holds, unless another in the save owns that too" {
  file = save("@0 Hero box=? seen=?\n@old26 Box gem=@g\n@old33 Box gem=@g\n@g Gem")
  expect shown(file, "put @old33 in @0.box")
    == ["@0 Hero box=@1", "@1 Box of @0 gem=@2 lock=7", "@2 Gem of @1 worth=0"]
  expect decided(file, "put @old33 in @0.box\nput @old26 in @0.seen") fails Refusal(
    :owned_twice("@old40")
  )
}

test "a kept object is never taken from its owner" {
  file = save("@0 Hero box=? ring=@g\n@old26 Box of @0 gem=@g\n@g Gem")
  expect decided(file, "put @old26 in @0.box") fails Refusal(:owned_twice("@1"))
}

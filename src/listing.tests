import ./samples

fn tidied(source: Str) -> Text {
  print(parse(source, samples.types()) catch e { return "{e}" }, samples.types())
}

test "a listing reads back as it was printed" {
  expect tidied(samples.small_game) == samples.small_game
}

test "any bytes survive as a text" (bytes: List<u8>) {
  once = tidied("@0 Hero\n@1 Name \"{bytes.percent_encode()}\"")
  expect once.split('"').get(1)?.bytes.percent_decode() == bytes
  expect tidied(once) == once
}

test "fields and owners can be left out, and a reachable holder overrules an of" {
  source = """
    # A comment
    @hero Hero weapon=@new

    @old Sword of @hero gem=@ruby
    @new Sword of @old
    @ruby Gem
    """

  expect tidied(source).lines() == [
    "@0 Hero name=none weapon=@2 bag=none pet=none friend=none gold=0 health=100",
    "@1 Sword of @0 gem=@3 damage=1",
    "@2 Sword of @0 gem=none damage=1",
    "@3 Gem of @1 worth=0",
  ]
}

test "a mistake is reported with its line" {
  expect tidied("") == "line 1: the first object is the root, and its type is Hero"
  expect tidied("\n@a Gem") == "line 2: the first object is the root, and its type is Hero"
  expect tidied("@a") == "line 1: expected a label and a type"
  expect tidied("a Hero") == "line 1: a label is an @ and then letters, digits or underscores"
  expect tidied("@a Hero\n@a Gem") == "line 2: the label @a is used twice"
  expect tidied("@a Hero\n@b Axe") == "line 2: there's no type named Axe"
  expect tidied("@a Hero gold") == "line 1: expected FIELD=VALUE, but found gold"
  expect tidied("@a Hero mana=1") == "line 1: Hero has no field named mana"
  expect tidied("@a Hero gold=1 gold=2") == "line 1: the field gold is given twice"
  expect tidied("@a Hero gold=2147483648") == "line 1: 2147483648 isn't a 32-bit integer"
  expect tidied("@a Hero pet=@b") == "line 1: no object has the label @b"
  expect tidied("@a Hero pet=@a") == "line 1: @a isn't of type Pet"
  expect tidied("@a Hero \"x\"") == "line 1: only a text is quoted"
  expect tidied("@a Hero\n@b Name \"x") == "line 2: expected a text in quotation marks"
  expect tidied("@a Hero\n@b Name \"%\"") == "line 2: a % has to be followed by two hex digits"
  expect tidied("@a Hero bag=@b\n@b Bag @c @c\n@c Gem") == "line 2: @c is already owned"
}

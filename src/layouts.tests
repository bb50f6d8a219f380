const sample = """
  record Player  # the root
    gold: int
    bag: own Bag
    health: int = 100
    rival: link Player

  list Bag of own Name
  text Name
  """

test "types and fields are read in order" {
  bag = RefField { name: "bag", slot: Slot { mode: :own, target: 1 } }
  rival = RefField { name: "rival", slot: Slot { mode: :link, target: 0 } }
  gold = IntField { name: "gold", fallback: 0 }
  health = IntField { name: "health", fallback: 100 }
  expect parse(sample).types == [
    Layout { name: "Player", shape: :record([bag, rival], [gold, health]) },
    Layout { name: "Bag", shape: :list(Slot { mode: :own, target: 2 }) },
    Layout { name: "Name", shape: :text },
  ]
}

test "an object's size follows from its type and length" {
  types = parse(sample).types
  expect types.map(layout => layout.ref_count(5)) == [2, 5, 0]
  expect types.map(layout => layout.value_count(5)) == [2, 0, 2]
}

test "the fingerprint covers names and shapes, but not fallbacks or comments" {
  outline = "record Player bag:own:1 rival:link:0 gold:int health:int\nlist Bag own:2\ntext Name\n"
  expect parse(sample).fingerprint == xxh.xxh32(outline)
}

fn mistake(source: Str) -> Text {
  _ = parse(source) catch e { return "{e}" }
  "accepted"
}

test "a mistake is reported with its line" {
  expect mistake("") == "line 1: the first type is the root's, and has to be a record"
  expect mistake("\ntext A") == "line 2: the first type is the root's, and has to be a record"
  expect mistake("record A\ntext A") == "line 2: the type A is declared twice"
  expect mistake("record A\nx: int\nx: own A") == "line 3: the field x is declared twice"
  expect mistake("record A\nx: own B") == "line 2: there's no type named B"
  expect mistake("record A\nx: ref A") == "line 2: expected own or link, but found ref"
  expect mistake("record A\nx: int = 2147483648") == "line 2: 2147483648 isn't a 32-bit integer"
  expect mistake("record A\nx:") == "line 2: expected int, int = NUMBER, own TYPE or link TYPE"
  expect mistake("record A\ntext B\nx: int") == "line 3: a field has to be in a record"
  expect mistake("x: int") == "line 1: a field has to be in a record"
  expect mistake("record A\nlist B") == "line 2: expected a type or a field"
  expect mistake("record A-B") == "line 1: a name can only have letters, digits and underscores"
}

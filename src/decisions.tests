test "each kind of decision, and each kind of place" {
  expect parse("new @bag Bag in @2.bag")
    == Decision.put(:new("@bag", "Bag"), Place { label: "@2", within: :field("bag") })
  expect parse("put all of @old73 in @bag")
    == Decision.put(:all_of("@old73"), Place { label: "@bag", within: :next_slot })
  expect parse("  put\t@old91  in @7[3] ")
    == Decision.put(:one("@old91"), Place { label: "@7", within: :slot(3) })
  expect parse("drop @old119") == Decision.drop("@old119")
}

test "a line ends with LF, CR LF or a CR alone" {
  expect lines("a\nb\r\nc\rd\r\r\ne\n\rf") == ["a", "b", "c", "d", "", "e", "", "f"]
}

test "blank lines and comments are skipped" {
  expect parse(each("", " \t", "#", "# put @1 in @2", "  #put")) is none
}

fn mistake(line: Str) -> Text? {
  _ = parse(line) catch e { return e.message }
  none
}

test "a line has to have just its words" {
  for line in [
    "put", "put @1 in", "put @1 @2", "Put @1 in @2", "put @1 in @2 # why", "put all @1 in @2",
    "new @a in @2", "new @a Gem", "move @1 in @2", "drop", "drop @old1 @old2", "drop all of @old1",
    "drop @old1 in @2",
  ] {
    expect mistake(line) == usage
  }

  expect usage.contains("drop LABEL")
}

test "a slot is digits in brackets" {
  place = each("@7[", "@7[]", "@7[3", "@7[-1]", "@7[+1]", "@7[1][2]", "@7[99999999999999999999]")
  expect mistake("put @1 in {place}") == "expected a slot such as @7[3], but found {place}"
}

test "a new label is any listing label that the plain run could never give" {
  for label in ["@a", "@old", "@older", "@old7x", "@oldold7", "@7_", "@Old7", "@none"] {
    expect mistake("new {label} Gem in @1") is none
  }

  for label in ["@7", "@007", "@old7", "@old99999999999999999999"] {
    expect mistake("new {label} Gem in @1")
      == "a new object's label can't be a number, with or without old"
  }

  for label in ["a", "@", "@@a", "@a.b", "@a[0]", "@é"] {
    expect mistake("new {label} Gem in @1")
      == "a label is an @ and then letters, digits or underscores"
  }
}

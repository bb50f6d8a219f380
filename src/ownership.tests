import ./samples

fn outline(game: Str) -> Text {
  holds = unconfirmed(samples.objects(game), samples.types())
  "{holds.map(hold => (hold.holder, hold.position, hold.target))}"
}

test "links, and owner links that are stale, break no rule" {
  expect outline(samples.small_game) == "[]"
}

test "a hold on another's object is unconfirmed, and so is a second hold on one's own" {
  expect outline("@0 Hero bag=@2\n@1 Sword gem=@3\n@2 Bag @3\n@3 Gem") == "[(1, 0, 3)]"
  expect outline("@0 Hero\n@1 Bag @2 none @2\n@2 Gem") == "[(1, 2, 2)]"
}

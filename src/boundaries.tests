import ./random_games { Accident, Recipe }
import ./samples { open, ruin, save, small_game }

fn outline(file: [u8]) -> Text {
  found = find(open(file), samples.types())
  "{found.sites.map(site => site.address)} {found.gaps.map(gap => (gap.start, gap.end))}"
}

test "an undamaged heap has no gaps" {
  expect outline(save(small_game)) == "[15, 26, 35, 41, 46, 52, 57, 64, 68] []"
}

test "objects are found again after each damaged span" {
  expect outline(ruin(save(small_game), [30])) == "[15, 26, 46, 52, 57, 64, 68] [(35, 46)]"
  expect outline(ruin(save(small_game), [15, 60])) == "[35, 41, 46, 52] [(15, 35), (57, 74)]"
}

test "a long object is stepped over, whatever is ruined inside it" {
  file = save("@0 Hero\n@1 Name \"{"x".repeat(400)}\"\n@2 Gem")
  expect outline(ruin(file, [45, 90])) == "[15, 26, 130] []"
}

test "a copy of a header in a text isn't taken for an object" {
  copied = save(small_game)[sectors.byte_offset(41)..][..16].percent_encode()
  file = save("@0 Hero\n@1 Name \"{copied.repeat(5)}\"\n@2 Gem")
  expect outline(ruin(file, [15])) == "[50] [(15, 50)]"
}

test "a header that the game scribbled on is skipped" {
  file = samples.scribble(save(small_game), each(46..50), 1)
  expect outline(file) == "[15, 26, 35, 41, 52, 57, 64, 68] [(46, 52)]"
}

test "the last gap runs to the heap's end, even past the file's" {
  expect outline(save(small_game)[..3 * 64]) == "[15, 26, 35, 41] [(46, 74)]"
  expect outline(ruin(save(small_game), [0])).ends_with("68] [(74, 4294967295)]")
}

fn check_headers(accident: Accident) {
  image = Image.open(accident.damaged) else return
  var expected = List<Site>()
  for index, thing in accident.things {
    if not accident.has_header(index) { continue }
    owner = thing.owner.map(each => accident.things[each].address) else 0
    header = Header { kind: u32(thing.kind), length: u32(thing.length), owner: u32(owner) }
    expected.push(Site { address: u32(thing.address), header })
  }

  expect find(image, accident.types).sites == expected
}

test "each header that can be known is found as it was written, and no other" (recipe: Recipe) {
  check_headers(random_games.accident(recipe))
}

// In the last three, the made-up record's references hold together, and only its end gives it away.
test "a record that a wild reference makes up doesn't hide a real object" {
  set_time_limit(120s)
  for seed in List.filled_by(1800, each => each) + [3068, 20396, 40293] {
    recipe = Recipe { seed, habit: :careless, has_drawn_layouts: seed % 3 > 0 }
    check_headers(
      random_games.accident(recipe).with_references_into_damage(seed + 77) else continue
    )
  }
}

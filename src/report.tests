import ./encoding
import ./survey
import ./samples { ruin, save, scribble, small_game, types }

fn reported(file: [u8]) -> List<Text> {
  result = salvage.run(file, types()) catch _ { panic("it should be salvaged") }
  text(result, types(), review.groups(result, types())).lines().map(line => Text(line))
}

test "an undamaged save" {
  expect reported(save(small_game)) == [
    "undamaged: 8 kept, 0 set aside, 1 garbage, 0 destroyed; 0 orphans reattached",
    "garbage: 1 of type Sword",
  ]
}

test "a ruined root" {
  expect reported(ruin(save(small_game), [15])) == [
    "damaged: 5 kept, 3 set aside, 0 garbage, 0 destroyed; 2 orphans reattached",
    "damage: bytes 64 to 127 are ruined",
    "damage: no object header can be read from byte 64 to 147",
    "rebuilt: Hero @0, whose header was ruined",
    "reattached: Bag @1 to Hero @0.bag",
    "reattached: Pet @3 to Hero @0.pet",
    "lost: Hero @0.name was ruined, and is now none",
    "lost: Hero @0.weapon was ruined, and is now none",
    "lost: Hero @0.friend was ruined, and is now none",
    "lost: Hero @0.gold was ruined, and is now 0",
    "lost: Hero @0.health was ruined, and is now 100",
    "set aside: Sword @old35 (2 objects): another orphan fits the same broken field",
    "set aside: Sword @old68 (1 object): another orphan fits the same broken field",
  ]
}

test "a ruined text and destroyed objects" {
  expect reported(ruin(save(small_game), [30])) == [
    "damaged: 6 kept, 0 set aside, 1 garbage, 1 destroyed; 0 orphans reattached",
    "damage: bytes 128 to 191 are ruined",
    "damage: no object header can be read from byte 148 to 195",
    "lost: Name @1 has ? in place of 18 ruined bytes",
    "lost: Sword @old35 was destroyed",
    "lost: Hero @0.weapon pointed to @old35, and is now none",
    "garbage: 1 of type Sword",
  ]
}

test "a wild reference and a lost owner" {
  expect reported(scribble(save("@0 Hero bag=@1\n@1 Bag @2\n@2 Gem"), 26, 99)) == [
    "damaged: 1 kept, 1 set aside, 0 garbage, 0 destroyed; 0 orphans reattached",
    "damage: no object header can be read from byte 108 to 131",
    "lost: Hero @0.bag pointed to nothing that fits, and is now none",
    "lost: the owner of Gem @old31 can't be found",
    "set aside: Gem @old31 (1 object): its owner can't be found (owner link: @old26)",
  ]
}

test "a file that's cut short, with and without its header" {
  file = save("@0 Hero bag=@1\n@1 Bag {"none ".repeat(20)}")[..200]
  expect reported(file)[1..]
    == ["damage: bytes 192 to 255 are missing", "lost: Bag @1 was cut from a length of 20 to 15"]

  expect reported(ruin(file, [0]))[1..] == [
    "damage: the header is ruined, so the file may also have been cut short",
    "damage: bytes 0 to 63 are ruined",
    "damage: no object header can be read from byte 212 on",
    "lost: Bag @1 was cut from a length of 20 to 15",
  ]
}

type Word = Int where 15 <= it < 70

// Changes that get past the checksums, as a bug in the game or a forger could make.
type Tampering =
  | write(Word, u32)
  | point(Word, Word)
  | forge(at: Word, kind: u8, length: u32, owner: Word)

fn tampered(file: [u8], step: Tampering) -> List<u8> {
  match step {
    :write(at, word) => scribble(file, at, word)
    :point(at, target) => scribble(file, at, u32(target))
    :forge(at, kind, length, owner) => {
      header = encoding.Header { kind: kind % 6, length, owner: u32(owner) }
      var forged = copy file
      for index, word in [header.kind, length, header.owner, header.seal(at, types())] {
        forged = scribble(forged, at + index, word)
      }

      forged
    }
  }
}

test "a save that was tampered with is refused, or gives one that loads" (
  steps: List<Tampering>,
  ruined: [u8?; 2],
  cut: u8,
) {
  var file = save(small_game)
  for step in steps { file = tampered(file, step) }
  file = ruin(file, ruined.filter_map(address => address.map(each => Int(each) % 74)))
  result = salvage.run(file[..file.size - cut], types()) catch survey.Unreadable(_) { return }
  groups = review.groups(result, types())
  expect text(result, types(), groups).starts_with(summary(result))
  expect review.text(result, types(), groups).count("\n@")
    == result.fates.count(fate => fate is :set_aside)
  expect survey.load(result.save, types()).objects.size == result.fates.count(fate => fate is :kept)
}

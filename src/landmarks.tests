import ./encoding { Header }
import ./listing
import ./salvage
import ./samples { ruin, scribble }

// The World ends at 41. A Room there has its header in one sector, and its fields in the next.
fn types() -> Layouts {
  source = """
    record World
      room: own Room
      prize: link Gem
      {List.filled_by(20, at => "n{at}: int").join("\n")}
    record Room
      gem: link Gem
      next: own Room
      {List.filled_by(5, at => "n{at}: int").join("\n")}
    record Gem
      worth: int
    text Note
    """

  layouts.parse(source) catch e { panic("{e}") }
}

const room: Kind = 1
const gem: Kind = 2
const note: Kind = 3

// Saves a game whose data at this address looks like a header.
fn save(game: Str, at: Address, kind: Kind, length: u32 = 0) -> List<u8> {
  var file = encoding.encode(listing.parse(game, types()), types())
  header = Header { kind, length, owner: 0 }
  for index, word in [kind, length, 0, header.seal(at, types())] {
    file = scribble(file, at + index, word)
  }

  file
}

// The old address and the fate of each object.
fn outcome(file: [u8]) -> Text {
  result = salvage.run(file, types())
  List
    .filled_by(
      result.outcome.fates.size,
      id => "{result.findings.sites[id].address} {result.outcome.fates[id].words}",
    )
    .join(", ")
}

test "a look-alike in the root's stand-in is no object" {
  expect outcome(ruin(save("@0 World", 33, note), [15])) == "15 kept"
}

test "a look-alike in a stand-in that's the only way to an object is no object" {
  file = save("@0 World room=@1\n@1 Room gem=@2\n@2 Gem", 47, note)
  expect outcome(ruin(file, [41])) == "15 kept, 52 kept, 41 kept"
}

test "a look-alike's reference doesn't give a trusted stand-in another type" {
  game = """
    @0 World room=@2
    @1 Note "{"%00".repeat(120)}"
    @2 Room next=@4
    @3 Note "{"x".repeat(44)}"
    @4 Room gem=@5
    @5 Gem
    """

  // The look-alike's link to a Gem is at 49, and the second Room is at 101.
  file = scribble(save(game, 45, room), 49, 101)
  expect outcome(ruin(file, [41, 101]))
    == "15 kept, 45 set aside, 75 kept, 86 set aside, 112 kept, 101 kept"
}

test "a look-alike in an untrusted stand-in is believed, since the reference to that may be wild" {
  file = save("@0 World room=@1 prize=@2\n@1 Room gem=@2\n@2 Gem", 47, note)
  expect outcome(ruin(file, [41])) == "15 kept, 47 garbage, 52 kept"
}

test "a look-alike is believed over an object that the root doesn't reach" {
  file = save("@0 World\n@1 Room\n@2 Gem", 47, note, 24)
  expect outcome(ruin(file, [41])) == "15 kept, 47 garbage"
}

test "a wild reference doesn't make a look-alike real, inside an object that follows a real one" {
  // The second Room is at 52, and the Note's bytes start at 67.
  game = "@0 World room=@2\n@1 Room\n@2 Room\n@3 Note \"{"x".repeat(24)}\""
  file = scribble(save(game, 67, gem), 20, 67)
  expect outcome(file) == "15 kept, 41 garbage, 52 kept, 63 garbage"
  expect outcome(ruin(file, [41])) == "15 kept, 52 kept, 63 garbage"
}

// What several modules' tests share.
import codec
import ./encoding
import ./heap { Heap, Id }
import ./layouts { Layouts }
import ./listing
import ./salvage { Salvage }
import ./sectors { Address, Image }

pub const layouts_text = """
  record Hero
    name: own Name
    weapon: own Sword
    bag: own Bag
    pet: own Pet
    friend: link Pet
    gold: int
    health: int = 100

  record Sword
    gem: own Gem
    damage: int = 1

  record Pet
    name: own Name
    friend: link Pet
    age: int

  record Gem
    worth: int

  list Bag of own Gem
  text Name
  """

pub fn types() -> Layouts {
  layouts.parse(layouts_text) catch e { panic("{e}") }
}

pub fn objects(source: Str) -> Heap {
  listing.parse(source, types()) catch e { panic("{e}") }
}

// It has every shape, a cycle, and garbage whose owner link is stale.
pub const small_game = """
  @0 Hero name=@1 weapon=@2 bag=@4 pet=@6 friend=@6 gold=-2147483648 health=7
  @1 Name of @0 "Zo%C3%AB %22the 100%25%22 #1"
  @2 Sword of @0 gem=@3 damage=12
  @3 Gem of @2 worth=50
  @4 Bag of @0 none @5
  @5 Gem of @4 worth=5
  @6 Pet of @0 name=@7 friend=@6 age=3
  @7 Name of @6 ""
  @8 Sword of @0 gem=none damage=2

  """

pub fn save(source: Str) -> List<u8> {
  encoding.encode(objects(source), types()) catch e { panic("{e}") }
}

// The small game, saved with the wrong owner link in the Sword's Gem.
pub fn misowned(owner: Id?) -> List<u8> {
  var game = objects(small_game)
  game.objects[3].owner = owner
  encoding.encode(game, types()) catch e { panic("{e}") }
}

// Spoils the sector that holds each of these addresses.
pub fn ruin(take file: List<u8>, addresses: [Address]) -> List<u8> {
  var ruined = file
  for address in addresses { ruined[address / 15 * 64..][..64].fill(0xee) }
  ruined
}

// Changes one word and leaves every check right, as a bug in the game would.
pub fn scribble(file: [u8], address: Address, word: u32) -> List<u8> {
  image = open(file)
  var writer = sectors.Writer.new(image.present_end())
  for at in sectors.heap_start..image.present_end() {
    writer.put(if at == address { word } else { image.word(at) else panic("it should be sound") })
  }

  writer.finish(image.header?.fingerprint else panic("it should have a header"))
}

pub fn open(file: [u8]) -> Image { Image.open(file) else panic("it should open") }

pub fn salvaged(file: [u8], game_types: Layouts = types()) -> Salvage {
  salvage.run(file, game_types) catch _ { panic("it should be salvaged") }
}

// The label of each object in a listing or a review file.
pub fn labels_in(text: Str) -> List<Text> {
  text.lines().filter(line => line.starts_with("@")).map(line => Text(line.cut(' ').0))
}

// The two files that support is given.
pub data SavedGame { layouts_text: Text, save: List<u8> }

// Line ends are skipped.
pub fn from_hex(hex: Str) -> List<u8> {
  codec.from_hex(hex.replace("\n", "")) else panic("it's hex")
}

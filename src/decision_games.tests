// Makes small damaged games from listings, for support to decide about.
import ./amending { Decided }
import ./encoding
import ./layouts { Layouts }
import ./listing
import ./placing
import ./samples { SavedGame }

const layouts_text = """
  record Hero
    bag: own Bag
    box: own Box
    ring: own Gem
    prized: link Gem
    seen: link Box
    wishes: own Wishes
    name: own Name
  record Box
    inner: own Box
    gem: own Gem
    lock: int = 7
  record Gem
    worth: int
  list Bag of own Gem
  list Wishes of link Gem
  text Name
  """

pub fn types() -> Layouts {
  layouts.parse(layouts_text) catch e { panic("{e}") }
}

// Saves a listing in which each ? is a reference that leads nowhere.
pub fn save(listing_text: Str) -> List<u8> {
  objects = listing.parse(listing_text.replace("?", "none"), types()) catch e { panic("{e}") }
  var file = encoding.encode(objects, types()) catch e { panic("{e}") }
  var address = 15
  for id, line in listing_text.lines() {
    object = objects.objects[id]
    layout = types().types[object.kind]
    words = line.words().list()
    for at, item in words[if words.has("of") { 4 } else { 2 }..] {
      position = match layout.shape {
        :record(refs, _) => refs.find_where(field => item == "{field.name}=?")
        else => if item == "?" { at } else { none }
      }

      if position is some(wild) { file = samples.scribble(file, address + 4 + wild, 1) }
    }

    address += encoding.size_in_words(layout, object.length)
  }

  file
}

pub fn saved_game(listing_text: Str) -> SavedGame {
  SavedGame { layouts_text, save: save(listing_text) }
}

pub fn decided(file: [u8], source: Str) -> Decided {
  plain = samples.salvaged(file, types())
  amending.apply(plain, types(), placing.plan(plain, types(), source))
}

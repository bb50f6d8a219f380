// Saves that were recorded as sectors in hex, with their layouts. Most have ruined sectors.
import ./samples { SavedGame, from_hex }

// The Bag is destroyed. A link still reaches one of its three Gems.
pub fn rogue() -> SavedGame {
  SavedGame { layouts_text: rogue_layouts, save: from_hex(rogue_save) }
}

// The root and the Chest are destroyed, and two of the Bag's slots are ruined.
pub fn druid() -> SavedGame {
  SavedGame { layouts_text: druid_layouts, save: from_hex(druid_save) }
}

// The root is destroyed. Two Chests fit its fields, and the second has two Gems.
pub fn player() -> SavedGame {
  SavedGame { layouts_text: player_layouts, save: from_hex(player_save) }
}

// The Hero's header is ruined, and his ints look like a Name that covers the Village and the Pet.
pub fn world() -> SavedGame {
  SavedGame { layouts_text: world_layouts, save: from_hex(world_save) }
}

// A Note's header is ruined, and its bytes look like another Note that covers the Gem.
pub fn thief() -> SavedGame {
  SavedGame { layouts_text: thief_layouts, save: from_hex(thief_save) }
}

// The Thief's save, before the damage.
pub fn undamaged_thief() -> SavedGame {
  SavedGame { layouts_text: thief_layouts, save: from_hex(undamaged_thief_save) }
}

const rogue_layouts = """
  record Rogue
    pack: own Bag
    amulet: own Gem
    prized: link Gem
    money: int = 0
  record Gem
    carats: int = 0
  list Bag of own Gem
  text Note
  """

const rogue_save = """
  485356315750317c3c0000000639120700000000000000000000000000000000
  000000000000000000000000000000000000000000000000000000002a627746
  0000000000000000000000005a4c7b181c000000000000003200000037000000
  01000000000000001c0000005c4e5b3b0a00000002000000030000006d0d721f
  7878787878787878787878787878787878787878787878787878787878787878
  7878787878787878787878787878787878787878787878787878787878787878
  2e2e2e2e2e2e2e2e2e2e2e2e2e2e2e2e2e2e2e2e01000000000000001c000000
  1a2827381400000001000000000000001c0000002b5707461e0000005f621c55
  """

const druid_layouts = """
  record Druid
    loot: own Bag
    coffer: own Chest
    marked: link Gem
    points: int = 0
  record Gem
    carats: int = 0
  list Bag of own Gem
  text Note
  record Chest
    left: own Gem
    right: own Gem
    lock: int = 7
  """

const druid_save = """
  485356313e4130264800000036472a4800000000000000000000000000000000
  0000000000000000000000000000000000000000000000000000000039083938
  7878787878787878787878787878787878787878787878787878787878787878
  7878787878787878787878787878787878787878787878787878787878787878
  01000000000000001700000079747f270a000000010000000000000017000000
  6314624d1400000002000000030000000f0000001a22350f000000000c2c573d
  7878787878787878787878787878787878787878787878787878787878787878
  7878787878787878787878787878787878787878787878787878787878787878
  2e2e2e2e2e2e2e2e010000000000000028000000347b313b1e00000001000000
  00000000280000001270390b280000000000000000000000000000002a74102c
  """

const player_layouts = """
  record Player
    crate: own Chest
    box: own Chest
    level: int = 0
  record Gem
    value: int = 0
  record Chest
    left: own Gem
    right: own Gem
    health: int = 7
  text Note
  """

const player_save = """
  485356315b7a484036000000763b370500000000000000000000000000000000
  0000000000000000000000000000000000000000000000000000000050043547
  7878787878787878787878787878787878787878787878787878787878787878
  7878787878787878787878787878787878787878787878787878787878787878
  02000000000000000f000000721e6c6100000000000000000400000001000000
  000000002a000000614e5c0f0a00000002000000000000000f000000603f4c18
  6f1d2f4a25000000310000000300000001000000000000002a00000018764567
  140000000000000000000000000000000000000000000000000000004e5f7542
  """

const world_layouts = """
  record World
    name: own Name
    hero: own Hero
    village: own Village
    day: int = 1
  record Hero
    chosen: link Pet
    day: int = 0
    health: int = 0
    luck: int = 0
    arrows: int = 0
  record Village
    pet: own Pet
    houses: int = 0
  record Pet
    age: int = 0
  text Name
  """

const world_save = """
  485356313b083f593d00000035415a4400000000000000000000000000000000
  00000000000000000000000000000000000000000000000000000000366b7d78
  000000000000000000000000696745061700000029000000320000000c000000
  040000000b0000000f0000002f474e7b526176656e7363726f667400645e2b28
  7878787878787878787878787878787878787878787878787878787878787878
  7878787878787878787878787878787878787878787878787878787878787878
  3800000004000000280000000b00000047081a6502000000000000000f000000
  537408243800000009000000030000000000000032000000097d12412b2e6a33
  0300000000000000000000000000000000000000000000000000000000000000
  000000000000000000000000000000000000000000000000000000007a5c2324
  """

const thief_layouts = """
  record Thief
    home: own Note
    log: own Note
    amulet: own Gem
    gold: int = 0
  record Gem
    value: int = 0
  text Note
  """

const thief_save = """
  48535631307c3b7c390000007763185c00000000000000000000000000000000
  000000000000000000000000000000000000000000000000000000002d0c714a
  0000000000000000000000002e6e1d79170000001e0000003400000037000000
  020000000a0000000f000000545b027953746f6e65686176656e000000083e43
  7878787878787878787878787878787878787878787878787878787878787878
  7878787878787878787878787878787878787878787878787878787878787878
  02000000200000002a000000114c667f2e2e2e2e2e2e2e2e2e2e000001000000
  000000000f0000002e2f2a305a00000000000000000000000000000053426376
  """

const undamaged_thief_save = """
  48535631307c3b7c390000007763185c00000000000000000000000000000000
  000000000000000000000000000000000000000000000000000000002d0c714a
  0000000000000000000000002e6e1d79170000001e0000003400000037000000
  020000000a0000000f000000545b027953746f6e65686176656e000000083e43
  02000000460000000f0000006b773a492e2e2e2e2e2e2e2e2e2e2e2e2e2e2e2e
  2e2e2e2e2e2e2e2e2e2e2e2e2e2e2e2e2e2e2e2e2e2e2e2e2e2e2e2e6f01497a
  02000000200000002a000000114c667f2e2e2e2e2e2e2e2e2e2e000001000000
  000000000f0000002e2f2a305a00000000000000000000000000000053426376
  """

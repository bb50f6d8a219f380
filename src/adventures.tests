// Three damaged saves, as sectors in hex, with their layouts.
import ./overwrites { decoded }

pub data Adventure { layouts_text: Text, save: List<u8> }

// The Bag is destroyed. A link still reaches one of its three Gems.
pub fn rogue() -> Adventure {
  Adventure { layouts_text: rogue_layouts, save: decoded(rogue_save) }
}

// The root and the Chest are destroyed, and two of the Bag's slots are ruined.
pub fn druid() -> Adventure {
  Adventure { layouts_text: druid_layouts, save: decoded(druid_save) }
}

// The root is destroyed. Two Chests fit its fields, and the second has two Gems.
pub fn player() -> Adventure {
  Adventure { layouts_text: player_layouts, save: decoded(player_save) }
}

const rogue_layouts = """
  record Rogue
    pack: own Bag
    amulet: own Gem
    prized: link Gem
    money: int = 0
  record Gem
    carats: int = 0
  list Bag of own Gem
  text Note
  """

const rogue_save = """
  485356315750317c3c0000000639120700000000000000000000000000000000
  000000000000000000000000000000000000000000000000000000002a627746
  0000000000000000000000005a4c7b181c000000000000003200000037000000
  01000000000000001c0000005c4e5b3b0a00000002000000030000006d0d721f
  7878787878787878787878787878787878787878787878787878787878787878
  7878787878787878787878787878787878787878787878787878787878787878
  2e2e2e2e2e2e2e2e2e2e2e2e2e2e2e2e2e2e2e2e01000000000000001c000000
  1a2827381400000001000000000000001c0000002b5707461e0000005f621c55
  """

const druid_layouts = """
  record Druid
    loot: own Bag
    coffer: own Chest
    marked: link Gem
    points: int = 0
  record Gem
    carats: int = 0
  list Bag of own Gem
  text Note
  record Chest
    left: own Gem
    right: own Gem
    lock: int = 7
  """

const druid_save = """
  485356313e4130264800000036472a4800000000000000000000000000000000
  0000000000000000000000000000000000000000000000000000000039083938
  7878787878787878787878787878787878787878787878787878787878787878
  7878787878787878787878787878787878787878787878787878787878787878
  01000000000000001700000079747f270a000000010000000000000017000000
  6314624d1400000002000000030000000f0000001a22350f000000000c2c573d
  7878787878787878787878787878787878787878787878787878787878787878
  7878787878787878787878787878787878787878787878787878787878787878
  2e2e2e2e2e2e2e2e010000000000000028000000347b313b1e00000001000000
  00000000280000001270390b280000000000000000000000000000002a74102c
  """

const player_layouts = """
  record Player
    crate: own Chest
    box: own Chest
    level: int = 0
  record Gem
    value: int = 0
  record Chest
    left: own Gem
    right: own Gem
    health: int = 7
  text Note
  """

const player_save = """
  485356315b7a484036000000763b370500000000000000000000000000000000
  0000000000000000000000000000000000000000000000000000000050043547
  7878787878787878787878787878787878787878787878787878787878787878
  7878787878787878787878787878787878787878787878787878787878787878
  02000000000000000f000000721e6c6100000000000000000400000001000000
  000000002a000000614e5c0f0a00000002000000000000000f000000603f4c18
  6f1d2f4a25000000310000000300000001000000000000002a00000018764567
  140000000000000000000000000000000000000000000000000000004e5f7542
  """

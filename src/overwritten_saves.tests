// Three saves of one small game, as sectors in hex, and the files that are left if one is written
// over another.
import ./samples { SavedGame, from_hex }

pub const layouts_text = """
  record Quest
    rogue: own Name
    history: own Diary
    keys: int = 0
  text Name
  text Diary
  """

// All three sectors of the save with stamp 721d6a3b.
const short_save = """
  485356313a58611d2b0000003b6a1d7200000000000000000000000000000000
  0000000000000000000000000000000000000000000000000000000064636a2c
  0000000000000000000000007200513626000000160000004b00000002000000
  2e0000000f0000001d020332726f6f6d73203738203532203534203437681657
  3120313120313120313120313120313120313120313120313120313120310000
  01000000040000000f0000007633084c416e6e61000000000000000061623216
  """

// The first three of the seven sectors of the save with stamp 17375012.
const stopped_save = """
  485356313a58611d660000001250371700000000000000000000000000000000
  00000000000000000000000000000000000000000000000000000000390e262f
  0000000000000000000000007200513660000000160000005a00000002000000
  160100000f00000017366d64726f6f6d73203039203036203932203163215566
  3420313220373820383120343920393220373820323420383220333520383420
  313120373120373320363020303020373920303020383720303020353f1f5522
  """

// The header of the save that those were written over, whose stamp is 264e4c1b.
const earlier_header = """
  485356313a58611d660000001b4c4e2600000000000000000000000000000000
  000000000000000000000000000000000000000000000000000000006a3a452a
  """

// Its sectors 2 to 6.
const earlier_rest = """
  3520393220383320393020333720353220363520363920373120343020383420
  383520333320333320363520343020373820323620373120383420311014336f
  3720373220313820353120383220323220323520343120383920343220333220
  383020353920383320323420363820323020333420313720363820341b572a08
  3220313620363020373920323820363720333820303620303620393120333020
  3731203439203035203031203130203934203534203138203739203521125c45
  3420393020333320343620343820303920343320383820383220333120333720
  323020363420303220313020393620373220333920373120363320316d2c0808
  3720363520363120313520393720313420333920383700000100000007000000
  0f0000004741197f416e6e6162656c000000000000000000000000007f0c442a
  """

// The layouts, and the file that has these bytes.
fn game(take save: List<u8>) -> SavedGame { SavedGame { layouts_text, save } }

fn with_ruined_header(take file: List<u8>) -> List<u8> {
  var flipped = file
  flipped[0] ^= 1
  flipped
}

pub fn undamaged() -> SavedGame { game(from_hex(short_save) + from_hex(earlier_rest)[64..]) }
pub fn flipped_header() -> SavedGame { game(with_ruined_header(undamaged().save)) }
pub fn stopped_write() -> SavedGame { game(from_hex(stopped_save) + from_hex(earlier_rest)[64..]) }

pub fn header_never_written() -> SavedGame {
  game(from_hex(earlier_header) + stopped_write().save[64..])
}

pub fn only_the_root_written() -> SavedGame {
  game(with_ruined_header(header_never_written().save[..128] + from_hex(earlier_rest)))
}

// The lowest layer of a save: 32-bit words in checksummed sectors. It tells which words can be
// trusted, and knows nothing about objects.
import xxh

pub const sector_bytes = 64
pub const sector_words = 15
const payload_bytes = sector_words * 4
const magic: u32 = 0x3156_5348  // "HSV1"

// The header fills the first sector, and the heap starts after it.
pub const heap_start = sector_words
const root_sector = 1
pub const max_address = 0xffff_ffff

// The position of a word, counting from the start of the file and leaving out the checksums.
pub type Address = Int where 0 <= it <= max_address

pub data Header { fingerprint: u32, end: Address, stamp: u32 }

// The bytes of a file from `start` up to, but not including, `end`.
pub data ByteRange { start: Size, end: Size }

// `bytes` runs from its first sector to its last, and may take in some that aren't its own.
pub data OtherSave { stamp: u32, sectors: Size, bytes: ByteRange }

// One save in a file, which may have parts of others.
pub type Image {
  file: [u8],
  pub readonly stamp: u32,
  is_sound: List<Bool>,
  pub readonly header: Header?,
  pub readonly other_saves: List<OtherSave>,
} where is_sound.size <= sectors_in(file)
  // It never mixes two saves.
  claim every sector, is_sound in @is_sound { is_sound == (stamp_of(@file, sector) == @stamp) }
  claim if @header is some(header) { header.stamp == @stamp }

pub fn byte_offset(address: Address) -> Size {
  address / sector_words * sector_bytes + address % sector_words * 4
}

// Opens the save with the `wanted` stamp, or else chooses one. Returns none if there's no such
// save.
pub fn Image.open(file: [u8], wanted: u32? = none) -> Image? {
  claim never panics

  // A save with its root's sector and the next is only given up for a header that's ahead.
  claim if wanted is none
      and file.size >= 3 * sector_bytes
      and stamp_of(file, 1) == stamp_of(file, 2) {
    is_claimed = read_header(file) is some(header)
      and header.stamp != stamp_of(file, 1)
      and header.is_ahead(stamps_of(file))
    is_claimed or result?.stamp == stamp_of(file, 1)
  }

  // Each other save in the file is listed, and nothing else is.
  claim if result is some(image) {
    every stamp: u32 {
      image.other_saves.any(other => other.stamp == stamp)
        == (stamp != image.stamp and is_in_file(file, stamp))
    }
  }

  // Any save in the file can be asked for, and no other is given in its place.
  claim if wanted is some(stamp) {
    result?.stamp == if is_in_file(file, stamp) { wanted } else { none }
  }

  stamps = stamps_of(file)
  if wanted is some(stamp) and not has_save(stamps, stamp) { return none }
  found = read_header(file)
  stamp = wanted else try choose(stamps, found)
  header = if found?.stamp == stamp { found } else { none }
  described = stamps.first_items(sectors_below(header?.end else max_address))
  is_sound = described.map(each => each == stamp)
  Image { file, stamp, is_sound, header, other_saves: saves_besides(stamp, stamps) }
}

// A save is in the file if two sectors in a row imply its stamp.
spec fn is_in_file(file: [u8], stamp: u32) -> Bool {
  any sector in 1..sectors_in(file) {
    stamp_of(file, sector - 1) == stamp and stamp_of(file, sector) == stamp
  }
}

// Picks the save to read. Nothing tells which is newer, so this may not be the one that's wanted.
fn choose(stamps: [u32], header: Header?) -> u32? {
  claim if stamps.size >= 3 and stamps[1] == stamps[2] {
    result == if header is some(found) and found.is_ahead(stamps) { found.stamp } else { stamps[1] }
  }

  if header is some(found) and found.is_ahead(stamps) { return found.stamp }
  if stamps.get(root_sector) is some(stamp) and has_save(stamps, stamp) { return stamp }

  // Any 64 bytes yield some stamp, so a single vote shows nothing, unless it's a sound header's.
  (winner, votes) = try most_common(stamps)
  if votes >= 2 or header?.stamp == winner { winner } else { none }
}

fn has_save(stamps: [u32], stamp: u32) -> Bool {
  claim result == has_pair(stamps, stamp, stamps.size)

  for sector in 1..stamps.size {
    if stamps[sector - 1] == stamp and stamps[sector] == stamp { return true }
  }

  false
}

// They're in order of their first sectors.
fn saves_besides(chosen: u32, stamps: [u32]) -> List<OtherSave> {
  require stamps.size <= sectors_below(max_address)
  claim every stamp: u32 {
    result.any(other => other.stamp == stamp)
      == (stamp != chosen and has_pair(stamps, stamp, stamps.size))
  }

  var others = Set<u32>(), saves = Map<u32, OtherSave>()
  for sector in 1..stamps.size {
    invariant every each: u32 {
      others.has(each) == (each != chosen and has_pair(stamps, each, sector))
    }

    stamp = stamps[sector]
    if stamp != chosen and stamp == stamps[sector - 1] { others.add(stamp) }
  }

  for sector, stamp in stamps {
    invariant every key, save in saves {
      save.stamp == key and others.has(key) and save.sectors <= sector
    }

    invariant every done in 0..sector {
      if others.has(stamps[done]) { saves.has(stamps[done]) }
    }

    if not others.has(stamp) { continue }
    bytes = ByteRange { start: sector * sector_bytes, end: (sector + 1) * sector_bytes }
    edit save = saves.get_or_insert(stamp, OtherSave { stamp, sectors: 0, bytes })
    save.sectors += 1
    save.bytes.end = bytes.end
  }

  saves.values()
}

// Whether two sectors in a row have this stamp, before `end`.
spec fn has_pair(stamps: [u32], stamp: u32, end: Int) -> Bool {
  any sector in 1..min(end, stamps.size) { stamps[sector - 1] == stamp and stamps[sector] == stamp }
}

fn sectors_below(end: Address) -> Size { end.ceil_div(sector_words) }

fn sectors_in(file: [u8]) -> Size { min(file.size / sector_bytes, sectors_below(max_address)) }

fn checksum(file: [u8], sector: Size) -> u32 {
  start = sector * sector_bytes
  xxh.xxh32(file[start..start + payload_bytes], u32(sector))
}

// The stamp of the save that this sector would have to belong to, for its checksum to be right.
fn stamp_of(file: [u8], sector: Size) -> u32 {
  require sector < sectors_in(file)
  claim never panics
  claim terminates

  checksum(file, sector) ^ unscramble(file.load_le32(sector * sector_bytes + payload_bytes))
}

fn stamps_of(file: [u8]) -> List<u32> {
  List.filled_by(sectors_in(file), sector => stamp_of(file, sector))
}

// Without this, two checks that were damaged alike would agree on a wrong stamp, and vote for it.
fn scramble(word: u32) -> u32 { mix(word, 0x045d_9f3b) }
fn unscramble(word: u32) -> u32 { mix(word, 0x119d_e1f3) }

fn mix(word: u32, factor: u32) -> u32 {
  once = (word ^ (word >> 16)) *% factor
  twice = (once ^ (once >> 16)) *% factor
  twice ^ (twice >> 16)
}

fn read_header(file: [u8]) -> Header? {
  if file.size < sector_bytes or file.load_le32(0) != magic { return none }
  header = Header {
    fingerprint: file.load_le32(4),
    end: file.load_le32(8),
    stamp: file.load_le32(12),
  }

  if header.stamp == stamp_of(file, 0) and header.end >= heap_start { header } else { none }
}

// Whether its stamp has more votes than any other, among the sectors that it describes.
fn Header.is_ahead(self, stamps: [u32]) -> Bool {
  described = stamps.first_items(sectors_below(@end))
  others = described.filter(each => each != @stamp)
  described.size - others.size > (most_common(others)?.1 else 0)
}

// Returns the winner and its votes. A tie goes to the one that comes first in the file.
fn most_common(stamps: [u32]) -> (u32, Int)? {
  var votes = Map<u32, Int>(), best: (u32, Int)? = none
  for stamp in stamps { votes.increment(stamp) }
  for stamp, count in votes {
    if count > (best?.1 else 0) { best = (stamp, count) }
  }

  best
}

// Returns none if the word is ruined, or is past the end of the file.
pub fn Image.word(self, address: Address) -> u32? {
  claim if result is not none { stamp_of(@file, address / sector_words) == @stamp }

  sector = address / sector_words
  if sector >= @is_sound.size or not @is_sound[sector] { return none }
  @file.load_le32(byte_offset(address))
}

// No object goes past this. Without a header, the heap may have been of any size.
pub fn Image.heap_end(self) -> Address { @header?.end else max_address }

// Where the heap ends, or the file does if that's sooner.
pub fn Image.present_end(self) -> Address { min(@heap_end(), @is_sound.size * sector_words) }

// The stretches whose checksums are wrong, in order.
pub fn Image.ruined_spans(self) -> List<ByteRange> {
  var spans = List<ByteRange>()
  for sector, is_sound in @is_sound {
    if is_sound { continue }
    start = sector * sector_bytes
    if edit spans.last() is some(last) and last.end == start {
      last.end += sector_bytes
    } else {
      spans.push(ByteRange { start, end: start + sector_bytes })
    }
  }

  spans
}

// The sectors that the header promises and the file doesn't have whole.
pub fn Image.missing_tail(self) -> ByteRange? {
  promised = sectors_below((try @header).end)
  if promised <= @is_sound.size { return none }
  ByteRange { start: @is_sound.size * sector_bytes, end: promised * sector_bytes }
}

// Lays out words in sectors, from the start of the heap.
pub type Writer { file: List<u8>, pub readonly next: Address }

pub fn Writer.new(end: Address) -> Writer {
  require end >= heap_start

  Writer { file: List.filled(sectors_below(end) * sector_bytes, u8(0)), next: heap_start }
}

pub fn Writer.put(edit self, word: u32) {
  @file.store_le32(byte_offset(@next), word)
  @next += 1
}

pub fn Writer.finish(take self, fingerprint: u32) -> List<u8> {
  Writer { file: written, next: end } = take self
  var file = written
  stamp = xxh.xxh32(file[sector_bytes..], fingerprint)
  for index, word in [magic, fingerprint, u32(end), stamp] { file.store_le32(index * 4, word) }
  for sector in 0..file.size / sector_bytes {
    file.store_le32(sector * sector_bytes + payload_bytes, scramble(checksum(file, sector) ^ stamp))
  }

  file
}

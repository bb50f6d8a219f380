// A save whose heap fills this many sectors, in which each word is its address plus `base`.
fn counting(sectors: Int, base: Int = 0) -> List<u8> {
  end = heap_start + sectors * sector_words
  var writer = Writer.new(end)
  for address in heap_start..end { writer.put(u32(address + base)) }
  writer.finish(7)
}

fn open(file: [u8]) -> Image { Image.open(file) else panic("it should open") }
fn range(start: Size, end: Size) -> ByteRange { ByteRange { start, end } }

test "words read back as they were written" (words: List<u32>, fingerprint: u32) {
  var writer = Writer.new(heap_start + words.size)
  for word in words { writer.put(word) }
  file = writer.finish(fingerprint)
  image = open(file)
  expect image.header?.fingerprint == fingerprint
  expect image.heap_end() == heap_start + words.size and image.present_end() == image.heap_end()
  expect image.ruined_spans().is_empty() and image.missing_tail() is none
  for index, word in words { expect image.word(heap_start + index) == word }
}

test "a flipped bit anywhere ruins its own sector, and no other" {
  for bit in 0..4 * sector_bytes * 8 {
    var file = counting(3)
    file[bit / 8] ^= u8(1) << (bit % 8)
    image = open(file)
    sector = bit / 8 / 64
    expect image.ruined_spans() == [range(sector * 64, sector * 64 + 64)]
    expect (image.header is none) == (sector == 0)
    for address in 15..60 {
      expect image.word(address) == if address / 15 == sector { none } else { u32(address) }
    }
  }
}

test "a sector in the wrong place, or from another save, is ruined" {
  var file = counting(6)
  file[64..128].copy_from(counting(6)[128..192])
  file[256..384].copy_from(counting(6, base: 1)[256..384])
  expect open(file).ruined_spans() == [range(64, 128), range(256, 384)]
}

test "a header that's left from an earlier save is outvoted" {
  var file = counting(4)
  file[..64].copy_from(counting(4, base: 1)[..64])
  image = open(file)
  expect image.header is none and image.ruined_spans() == [range(0, 64)]
}

test "an earlier save's header isn't outvoted if that save has the root's sector too" {
  var file = counting(4)
  file[..128].copy_from(counting(4, base: 1)[..128])
  image = open(file)
  expect image.header is not none and image.ruined_spans() == [range(128, 320)]
}

test "damage that's the same in most sectors doesn't win the vote" {
  var file = counting(9)
  (keep, flip) = each((u8(0), u8(0)), (0, 0xff), (0xff, 0xff))  // Zeros, ones or inverted.
  for edit byte in file[..8 * 64] { byte = (byte & keep) ^ flip }
  expect open(file).ruined_spans() == [range(0, 8 * 64)]
}

test "the same flipped bit in most checks doesn't win the vote" {
  for bit in 0..32 {
    var file = counting(9)
    for sector in 0..8 { file[sector * 64 + 60 + bit / 8] ^= u8(1) << (bit % 8) }
    expect open(file).ruined_spans() == [range(0, 8 * 64)]
  }
}

test "scrambling can be undone" (word: u32) { expect unscramble(scramble(word)) == word }

test "the end of a longer, earlier save is ignored" {
  file = counting(1) + counting(9, base: 1)[128..]
  image = open(file)
  expect image.heap_end() == 30 and image.ruined_spans().is_empty() and image.word(30) is none
}

// Which of three saves a sector is from. 0 is for noise.
type Source = Int where 0 <= it <= 3

// A file with parts of several saves. If its header is sound, `described` says how many sectors
// that describes, itself included.
data Mix { sources: List<Source>, described: Size? }

fn Mix.stamps(self) -> List<u32> {
  List.filled_by(@sources.size, at => u32(if @sources[at] == 0 { 100 + at } else { @sources[at] }))
}

// Each word of the heap is the stamp of the save that it's from.
fn Mix.file(self) -> List<u8> {
  var file = List<u8>()
  for sector, stamp in @stamps() {
    var words = [stamp; sector_words]
    if sector == 0 and @described is some(size) {
      words[..3].copy_from([magic, 7, u32(size * sector_words)])
    }

    for word in words { file.put_le32(word) }
    file.put_le32(scramble(checksum(file, sector) ^ stamp))
  }

  file
}

fn Mix.has_save(self, stamp: u32) -> Bool {
  stamps = @stamps()
  List.filled_by(stamps.size, at => stamps.slice(at, at + 2) == [stamp, stamp]).has(true)
}

fn votes(stamps: [u32], stamp: u32) -> Int { stamps.count(each => each == stamp) }

// The stamp of the save that should be read, by FORMAT.md's rule.
fn Mix.choice(self) -> u32? {
  stamps = @stamps()
  first = try stamps.first()
  if @described is some(size) {
    heap = stamps.first_items(size)
    if heap.all(each => each == first or votes(heap, each) < votes(heap, first)) { return first }
  }

  if stamps.get(1) is some(root) and @has_save(root) { return root }
  winner = try stamps.first_where(stamp => {
    stamps.all(each => votes(stamps, each) <= votes(stamps, stamp))
  })

  if votes(stamps, winner) >= 2 or (@described is not none and winner == first) {
    winner
  } else {
    none
  }
}

// All of that save can be read, as far as its header allows, and nothing of any other.
fn Mix.expect_only(self, stamp: u32, image: Image) {
  stamps = @stamps()
  described = if stamps[0] == stamp { @described } else { none }
  expect image.header.map(header => header.end / sector_words) == described
  for sector in 1..stamps.size {
    is_read = stamps[sector] == stamp and sector < (described else stamps.size)
    expect image.word(sector * sector_words) == if is_read { stamp } else { none }
  }
}

fn check_choice(mix: Mix) {
  file = mix.file()
  if mix.choice() is some(stamp) {
    mix.expect_only(stamp, open(file))
  } else {
    expect Image.open(file) is none
  }

  for stamp in [u32(1), 2, 3, 100] {
    image = Image.open(file, stamp)
    expect (image is not none) == mix.has_save(stamp)
    if image is some(asked_for) { mix.expect_only(stamp, asked_for) }
  }
}

// Tries every file of six sectors, with a ruined header and with each sound one.
fn each_small_mix(check: fn(Mix)) {
  for digits in 0..4.pow(6) {
    sources = List.filled_by(6, at => Source(digits / 4.pow(at) % 4))
    check(Mix { sources, described: none })
    for size in 1..=7 { check(Mix { sources, described: size }) }
  }
}

fn drawn_mix(sources: [Source], heap_sectors: u8?) -> Mix {
  Mix { sources, described: heap_sectors.map(count => Int(count) + 1) }
}

test "the save that's read is the one asked for, a leading header's, the root's or the largest" (
  sources: List<Source>,
  heap_sectors: u8?,
) {
  check_choice(drawn_mix(sources, heap_sectors))
}

test "the save that's read is the one that FORMAT.md's rule chooses, for every small file" {
  each_small_mix(check_choice)
}

test "a file that's cut short loses its last, partial sector" {
  file = counting(3)
  image = open(file[..150])
  expect image.missing_tail() == range(128, 256)
  expect image.present_end() == 30 and image.word(29) == 29 and image.word(30) is none
}

test "other files aren't saves" {
  expect Image.open([]) is none
  expect Image.open("hello".repeat(100)) is none
  expect Image.open(List.filled(640, u8(0))) is none
}

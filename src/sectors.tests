// A save whose heap fills this many sectors, in which each word is its address plus `base`.
fn counting(sectors: Int, base: Int = 0) -> List<u8> {
  end = heap_start + sectors * sector_words
  var writer = Writer.new(end)
  for address in heap_start..end { writer.put(u32(address + base)) }
  writer.finish(7)
}

fn open(file: [u8]) -> Image { Image.open(file) else panic("it should open") }
fn range(start: Size, end: Size) -> ByteRange { ByteRange { start, end } }

test "words read back as they were written" (words: List<u32>, fingerprint: u32) {
  var writer = Writer.new(heap_start + words.size)
  for word in words { writer.put(word) }
  file = writer.finish(fingerprint)
  image = open(file)
  expect image.header?.fingerprint == fingerprint
  expect image.heap_end() == heap_start + words.size and image.present_end() == image.heap_end()
  expect image.ruined_spans().is_empty() and image.missing_tail() is none
  for index, word in words { expect image.word(heap_start + index) == word }
}

test "a flipped bit anywhere ruins its own sector, and no other" {
  for bit in 0..4 * sector_bytes * 8 {
    var file = counting(3)
    file[bit / 8] ^= u8(1) << (bit % 8)
    image = open(file)
    sector = bit / 8 / 64
    expect image.ruined_spans() == [range(sector * 64, sector * 64 + 64)]
    expect (image.header is none) == (sector == 0)
    for address in 15..60 {
      expect image.word(address) == if address / 15 == sector { none } else { u32(address) }
    }
  }
}

test "a sector in the wrong place, or from another save, is ruined" {
  var file = counting(6)
  file[64..128].copy_from(counting(6)[128..192])
  file[256..384].copy_from(counting(6, base: 1)[256..384])
  expect open(file).ruined_spans() == [range(64, 128), range(256, 384)]
}

test "a header that's left from an earlier save is outvoted" {
  var file = counting(4)
  file[..128].copy_from(counting(4, base: 1)[..128])
  image = open(file)
  expect image.header is none and image.ruined_spans() == [range(0, 128)]
}

test "damage that's the same in most sectors doesn't win the vote" {
  var file = counting(9)
  (keep, flip) = each((u8(0), u8(0)), (0, 0xff), (0xff, 0xff))  // Zeros, ones or inverted.
  for edit byte in file[..8 * 64] { byte = (byte & keep) ^ flip }
  expect open(file).ruined_spans() == [range(0, 8 * 64)]
}

test "nor does the same flipped bit in most checks" {
  for bit in 0..32 {
    var file = counting(9)
    for sector in 0..8 { file[sector * 64 + 60 + bit / 8] ^= u8(1) << (bit % 8) }
    expect open(file).ruined_spans() == [range(0, 8 * 64)]
  }
}

test "scrambling can be undone" (word: u32) { expect unscramble(scramble(word)) == word }

test "the end of a longer, earlier save is ignored" {
  file = counting(1) + counting(9, base: 1)[128..]
  image = open(file)
  expect image.heap_end() == 30 and image.ruined_spans().is_empty() and image.word(30) is none
}

// What's in one of the sectors that a header describes.
type Content = its_own | another_save | noise

test "of two saves in a header's heap, the one with more sectors is read, whatever follows" (
  heap: List<Content>,
  leftovers: u8,
) {
  contents = [Content.its_own] + heap
  own = counting(heap.size)
  var file = counting(heap.size + leftovers, base: 1000)
  for sector, content in contents {
    if content is :its_own {
      file[sector * 64..][..64].copy_from(own[sector * 64..][..64])
    }

    if content is :noise { file[sector * 64..][..64].fill(0xee) }
  }

  // A tie, or a single sector, shows nothing.
  ours = contents.count(content => content is :its_own)
  theirs = contents.count(content => content is :another_save)
  if ours == theirs or max(ours, theirs) < 2 { return }

  (winner, base) = if ours > theirs { (Content.its_own, 0) } else { (Content.another_save, 1000) }
  image = open(file)
  expect (image.header is not none) == (ours > theirs)
  for sector in 1..contents.size {
    expect image.word(sector * 15)
      == if contents[sector] == winner { u32(sector * 15 + base) } else { none }
  }
}

test "a file that's cut short loses its last, partial sector" {
  file = counting(3)
  image = open(file[..150])
  expect image.missing_tail() == range(128, 256)
  expect image.present_end() == 30 and image.word(29) == 29 and image.word(30) is none
}

test "other files aren't saves" {
  expect Image.open([]) is none
  expect Image.open("hello".repeat(100)) is none
  expect Image.open(List.filled(640, u8(0))) is none
}

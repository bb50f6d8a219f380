// How objects are laid out in a save's words. FORMAT.md describes it.
import xxh
import ./heap { Heap, Id }
import ./layouts { Kind, Layout, Layouts }
import ./sectors { Address }

pub const header_words = 4

// `owner` is an address, or 0.
pub data Header { kind: Kind, length: u32, owner: u32 }

pub data TooLarge {}

TooLarge is Shown {
  fn text(self) -> Text { "the objects don't fit in 32-bit addresses" }
}

// The last word of a header. It covers the address, so that a copy of a header inside some
// object's data isn't taken for an object.
pub fn Header.seal(self, address: Address, types: Layouts) -> u32 {
  var bytes = [u8(0); 16]
  for index, word in [u32(address), @kind, @length, @owner] { bytes.store_le32(index * 4, word) }
  xxh.xxh32(bytes, types.fingerprint)
}

pub fn size_in_words(layout: Layout, length: u32) -> Int {
  header_words + layout.ref_count(length) + layout.value_count(length)
}

// Returns the bytes of a save that has these objects, in order and with no gaps.
pub fn encode(objects: Heap, types: Layouts) -> List<u8> fails TooLarge {
  var addresses = List<u32>(), end: Address = sectors.heap_start
  for object in objects.objects {
    addresses.push(u32(end))
    size = size_in_words(types.types[object.kind], object.length)
    end = Address.of(end + size) else fail TooLarge {}
  }

  var writer = sectors.Writer.new(end)
  for id, object in objects.objects {
    owner = address_of(object.owner, addresses)
    header = Header { kind: object.kind, length: object.length, owner }
    for word in [header.kind, header.length, owner, header.seal(addresses[id], types)] {
      writer.put(word)
    }

    for ref in objects.refs_of(Id(id)) { writer.put(address_of(ref, addresses)) }
    for value in objects.values_of(Id(id)) { writer.put(value) }
  }

  writer.finish(types.fingerprint)
}

fn address_of(ref: Id?, addresses: [u32]) -> u32 {
  if ref is some(id) { addresses[id] } else { 0 }
}

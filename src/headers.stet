// Reads the header of the object at one address, or tells that it's ruined.
//
// An object whose header is ruined is only known from a sound reference, which gives its address
// and type. What's made from those is a *stand-in*. The report and README.md call a stand-in
// "rebuilt" if it's a record that can be used, and otherwise "destroyed".
import ./encoding { Header, header_words }
import ./layouts { Kind, Layout, Layouts }
import ./sectors { Address, Image }

// Returns the object's header, and the address after its last word.
pub fn object_at(image: Image, at: Address, types: Layouts) -> (Header, Address)? {
  require at + header_words <= sectors.max_address

  if image.word(at) is some(kind) { return object_of_kind(image, at, kind, types) }
  if image.word(at + 2) is none { return none }

  // A damaged span ends inside this header, if it is one. Only its true type gives its seal.
  for kind in 0..types.types.size {
    if object_of_kind(image, at, try Kind.of(kind), types) is some(found) { return found }
  }

  none
}

pub fn object_of_kind(image: Image, at: Address, kind: Kind, types: Layouts) -> (Header, Address)? {
  if at + header_words > image.heap_end() { return none }
  layout = try types.types.get(kind)
  if has_ruined_header(image, at, layout) { return none }
  header = Header { kind, length: image.word(at + 1) else 0, owner: try image.word(at + 2) }
  if layout.shape is :record(_, _) and header.length != 0 { return none }
  if image.word(at + 3) != header.seal(at, types) { return none }
  end = at + encoding.size_in_words(layout, header.length)
  if end > image.heap_end() { none } else { (header, end) }
}

// Where a stand-in of this type would end, if such an object may have been here and lost its
// header. Its length is lost too, so it has none.
pub fn stand_in_end(image: Image, at: Address, kind: Kind, types: Layouts) -> Address? {
  layout = try types.types.get(kind)
  end = at + encoding.size_in_words(layout, 0)
  if end > image.heap_end() or not has_ruined_header(image, at, layout) { return none }
  if image.word(at) is some(written) and written != kind { none } else { end }
}

// Whether too little is left to tell if such an object is here. That takes its seal, its owner link
// and its length, which for a record is always 0.
pub fn has_ruined_header(image: Image, at: Address, layout: Layout) -> Bool {
  require at + header_words <= sectors.max_address

  first_needed = if layout.shape is :record(_, _) { at + 2 } else { at + 1 }
  image.word(first_needed) is none or image.word(at + 3) is none
}

// Whether an object could end here: the heap does too, or the next header is here or is ruined.
pub fn may_end_at(image: Image, at: Address, types: Layouts) -> Bool {
  if at + header_words > image.heap_end() { return at == image.heap_end() }
  words = [image.word(at), image.word(at + 1), image.word(at + 2), image.word(at + 3)]
  is_padding = image.header is none and words.all(word => word == 0)
  is_padding or words.has(none) or object_at(image, at, types) is not none
}

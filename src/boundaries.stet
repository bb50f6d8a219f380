// Finds where the objects start in an image that may be damaged.
import ./encoding { Header, header_words }
import ./landmarks { Landmarks }
import ./layouts { Kind, Layout, Layouts }
import ./sectors { Address, Image }

pub data Site { address: u32, header: Header }

// A stretch of the heap that belongs to no object whose header can be read.
pub data Gap { start: Address, end: Address }

// The sites and gaps are in address order, and together they cover the heap. `records` has the
// types of those in the gaps that are known for sure.
pub data Boundaries { sites: List<Site>, gaps: List<Gap>, records: Map<Address, Kind> }

// Steps from each object to the next by its size, even over ruined words, so an object's data is
// never taken for a header. Where there's no header, it tries each word until it finds one.
// That may be a look-alike in a ruined object's data, so until the steps lead from a landmark, they
// may not cross one.
pub fn find(image: Image, types: Layouts) -> Boundaries {
  claim never panics
  claim terminates

  var sites = List<Site>(), gaps = List<Gap>()
  var at: Address = sectors.heap_start, covered: Address = sectors.heap_start
  var known: Landmarks? = none, is_sure = true, limit: Size = 0
  last_start = image.present_end() - header_words
  while at <= last_start {
    if not is_sure and known is some(marks) {
      if limit < at { limit = marks.next(at) else sectors.max_address }
      is_sure = marks.is_start(at)
    }

    if object_at(image, at, types) is some((header, end)) and (is_sure or end <= limit) {
      if covered < at { gaps.push(Gap { start: covered, end: at }) }
      sites.push(Site { address: u32(at), header })
      at = end
      covered = end
    } else {
      if known is none { known = landmarks.find(image, types) }
      is_sure = false
      at += 1
    }
  }

  if covered < image.heap_end() { gaps.push(Gap { start: covered, end: image.heap_end() }) }
  Boundaries { sites, gaps, records: known?.records else Map() }
}

// Whether an object could end here: the heap does too, or the next header is here or is ruined.
pub fn may_end_at(image: Image, at: Address, types: Layouts) -> Bool {
  if at + header_words > image.heap_end() { return at == image.heap_end() }
  words = [image.word(at), image.word(at + 1), image.word(at + 2), image.word(at + 3)]
  is_padding = image.header is none and words.all(word => word == 0)
  is_padding or words.has(none) or object_at(image, at, types) is not none
}

// Returns the object's header, and the address after its last word.
fn object_at(image: Image, at: Address, types: Layouts) -> (Header, Address)? {
  require at + header_words <= sectors.max_address

  if image.word(at) is some(kind) { return object_of_kind(image, at, kind, types) }
  if image.word(at + 2) is none { return none }

  // A damaged span ends inside this header, if it is one. Only its true type gives its seal.
  for kind in 0..types.types.size {
    if object_of_kind(image, at, try Kind.of(kind), types) is some(found) { return found }
  }

  none
}

pub fn object_of_kind(image: Image, at: Address, kind: Kind, types: Layouts) -> (Header, Address)? {
  if at + header_words > image.heap_end() { return none }
  layout = try types.types.get(kind)
  if has_ruined_header(image, at, layout) { return none }
  header = Header { kind, length: image.word(at + 1) else 0, owner: try image.word(at + 2) }
  if layout.shape is :record(_, _) and header.length != 0 { return none }
  if image.word(at + 3) != header.seal(at, types) { return none }
  end = at + encoding.size_in_words(layout, header.length)
  if end > image.heap_end() { none } else { (header, end) }
}

// If such an object may have been here and lost its header, returns where it ends with no length.
pub fn ruined_object(image: Image, at: Address, kind: Kind, types: Layouts) -> Address? {
  layout = try types.types.get(kind)
  end = at + encoding.size_in_words(layout, 0)
  if end > image.heap_end() or not has_ruined_header(image, at, layout) { return none }
  if image.word(at) is some(written) and written != kind { none } else { end }
}

// Whether too little is left to tell if such an object is here. That takes its seal, its owner link
// and its length, which for a record is always 0.
pub fn has_ruined_header(image: Image, at: Address, layout: Layout) -> Bool {
  require at + header_words <= sectors.max_address

  first_needed = if layout.shape is :record(_, _) { at + 2 } else { at + 1 }
  image.word(first_needed) is none or image.word(at + 3) is none
}

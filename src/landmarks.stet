// Follows the sound references from the root, to learn where objects really are. A seal alone can't
// say, since a game's ints and texts can hold a header with the right one.
//
// A *landmark* is the start of an object that those references reach, if its header can be read, or
// any word of a trusted stand-in. Only a record's stand-in has references to follow.
import ./encoding { header_words }
import ./headers { may_end_at, object_of_kind, stand_in_end }
import ./layouts { Kind, Layouts }
import ./sectors { Address, Image }

type Mark =
  | unknown
  | stand_in  // A reference leads to a record here, whose header is ruined.
  | start     // A reference leads to an object here, whose header can be read.
  | trusted   // It's a word of a trusted stand-in.

// A stand-in is trusted over a header that overlaps it if it's the root's, or if it's needed to
// reach an object and holds together. Any other may be a wild reference's invention.
pub type Landmarks { marks: List<Mark>, pub readonly trusted_stand_ins: Map<Address, Kind> = Map() }

pub fn Landmarks.is_start(self, address: Address) -> Bool { @marks.get(address) == Mark.start }

// The first landmark from `address` on.
pub fn Landmarks.next(self, address: Address) -> Size? {
  for at in address..@marks.size {
    if @marks[at] is :start | :trusted { return at }
  }

  none
}

pub fn find(image: Image, types: Layouts) -> Landmarks {
  claim never panics
  claim terminates

  var walk = Walk { image, types, marks: List.filled(image.present_end(), Mark.unknown) }
  walk.visit(sectors.heap_start, layouts.root_kind, none)

  // Stand-ins wait until nothing else is left, so one only gets credit for what needs it.
  var next: Size = 0
  loop {
    invariant next <= walk.stand_ins.size
    decreases walk.work() - next

    if walk.pending.pop() is some(object) {
      walk.follow(object, none)
    } else {
      stand_in = walk.stand_ins.get(next) else break
      walk.follow(stand_in.object, next)
      next += 1
    }
  }

  walk.finish()
}

type Object { address: Address, end: Address, kind: Kind, length: u32 }

// `behind` is the stand-in that first led to this one, if no other object did.
type StandIn { object: Object, behind: Size?, is_needed: Bool = false }

type Walk {
  image: read Image,
  types: read Layouts,
  marks: List<Mark>,
  pending: List<Object> = [],
  stand_ins: List<StandIn> = [],
}

spec fn Walk.work(self) -> Int {
  @marks.count(mark => mark is :unknown) + @pending.size + @stand_ins.size
}

fn Walk.follow(edit self, object: Object, behind: Size?) {
  claim @work() <= (old self).work() and @stand_ins.size >= (old @stand_ins).size

  each_ref(@image, @types, object, (target, slot) => @visit(target, slot.target, behind))
}

// Calls `visit` with each of an object's references that's sound, and isn't null.
inline fn each_ref(image: Image, types: Layouts, object: Object, visit: fn(Address, layouts.Slot)) {
  layout = types.types.get(object.kind) else return
  body = object.address + header_words
  for position in 0..min(layout.ref_count(object.length), image.present_end() - body) {
    if image.word(body + position) is some(target) and target != 0 {
      visit(target, layout.slot(position))
    }
  }
}

fn Walk.visit(edit self, address: Address, kind: Kind, behind: Size?) {
  claim @work() <= (old self).work() and @stand_ins.size >= (old @stand_ins).size

  if @marks.get(address) != Mark.unknown or address < sectors.heap_start { return }
  if object_of_kind(@image, address, kind, @types) is some((header, end)) {
    @marks[address] = :start
    @pending.push(Object { address, end, kind, length: header.length })
    if behind is some(at) and edit @stand_ins.get(at) is some(lead) { lead.is_needed = true }
  } else if stand_in_end(@image, address, kind, @types) is some(end)
      and @types.types[kind].shape is :record(_, _) {
    @marks[address] = :stand_in
    @stand_ins.push(StandIn { object: Object { address, end, kind, length: 0 }, behind })
  }
}

fn Walk.finish(take self) -> Landmarks {
  Walk { image, types, marks, stand_ins: met, .. } = take self
  var found = Landmarks { marks }, stand_ins = met
  for at in reverse 0..stand_ins.size {
    StandIn { object, behind, is_needed } = stand_ins[at]
    is_root = object.address == sectors.heap_start
    if not is_root and not (is_needed and holds_together(image, types, object)) { continue }
    if behind is some(earlier) and edit stand_ins.get(earlier) is some(lead) {
      lead.is_needed = true
    }

    found.trusted_stand_ins[object.address] = object.kind
    for word in object.address..min(object.end, found.marks.size) {
      if found.marks[word] is not :start { found.marks[word] = :trusted }
    }
  }

  found
}

// Whether its references are those of a real record, and not some other object's words.
fn holds_together(image: Image, types: Layouts, record: Object) -> Bool {
  var is_whole = may_end_at(image, record.end, types)
  each_ref(image, types, record, (target, slot) => {
    if object_of_kind(image, target, slot.target, types) is some((header, _)) {
      if slot.mode is :own and header.owner != record.address { is_whole = false }
    } else if stand_in_end(image, target, slot.target, types) is none {
      is_whole = false
    }
  })

  is_whole
}

// Reads every object of an image into a Heap, and notes each field that can't be trusted. A broken
// reference is left null, and a ruined value is replaced.
import ./boundaries { Gap, Site }
import ./encoding { header_words }
import ./heap { Heap, Id }
import ./layouts { Layout, Layouts, Slot }
import ./sectors { Address, ByteRange, Image }

pub type Flaw =
  | ruined_ref(position: Size)
  | wild_ref(position: Size)  // Its word is sound, but leads to no object of the right type.
  | ruined_int(position: Size)
  | ruined_text(bytes: Size)
  | cut_short(full_length: u32)  // The file ends inside this list or text.
  | lost_owner                   // Its owner link leads to no object.

pub data Fault { id: Id, flaw: Flaw }

// What's wrong with the file, apart from any one object.
pub data Damage { has_header: Bool, ruined: List<ByteRange>, missing: ByteRange?, gaps: List<Gap> }

// `sites` says where each of the objects was.
pub data Survey { objects: Heap, sites: List<Site>, faults: List<Fault>, damage: Damage }

pub table Unreadable | message: Str {
  not_a_save         | "it isn't a save, or too little of it is left to tell"
  other_layouts      | "it was saved with other layouts"
  no_objects         | "its header is ruined, and no object fits these layouts"
  no_root            | "its first object isn't a root"
  damaged            | "it's damaged, so repair it first"
}

Unreadable is Shown {
  fn text(self) -> Text { @message }
}

// Reads a save as the game would, refusing one that has anything wrong with it.
pub fn load(file: [u8], types: Layouts) -> Heap fails Unreadable {
  found = examine(file, types)
  if not found.is_clean() { fail Unreadable.damaged }
  take found.objects
}

pub fn Survey.is_clean(self) -> Bool {
  @faults.is_empty()
    and @damage.ruined.is_empty()
    and @damage.missing is none
    and @damage.gaps.is_empty()
}

pub fn examine(file: [u8], types: Layouts) -> Survey fails Unreadable {
  image = Image.open(file) else fail Unreadable.not_a_save
  if image.header is some(header) and header.fingerprint != types.fingerprint {
    fail Unreadable.other_layouts
  }

  boundaries.Boundaries { sites, gaps } = boundaries.find(image, types)
  if image.header is none and sites.is_empty() { fail Unreadable.no_objects }
  var directory = Directory.new(image, sites)
  if directory.find(sectors.heap_start) is none
      or directory.sites[heap.root].header.kind != layouts.root_kind {
    fail Unreadable.no_root
  }

  var reader = Reader { image, types, directory, objects: Heap {}, faults: [] }
  for id in 0..reader.directory.sites.size { reader.read_object(Id(id)) }
  reader.link_owners()
  damage = Damage {
    has_header: image.header is not none,
    ruined: image.ruined_spans(),
    missing: image.missing_tail(),
    gaps,
  }

  Reader { directory: finished, objects, faults, .. } = take reader
  Survey { objects, sites: take finished.sites, faults, damage }
}

// Finds an object by its address. No two objects start less than a header apart, so `ids` needs
// only one entry for each header's worth of words.
type Directory { sites: List<Site>, ids: List<Id> }

fn Directory.new(image: Image, take sites: List<Site>) -> Directory {
  var ids = List.filled(image.present_end() / header_words + 1, heap.root)
  for id, site in sites { ids[site.address / header_words] = Id(id) }
  Directory { sites, ids }
}

fn Directory.find(self, address: Address) -> Id? {
  id = try @ids.get(address / header_words)
  if @sites.get(id)?.address == u32(address) { id } else { none }
}

type Reader {
  image: read Image,
  types: read Layouts,
  directory: Directory,
  objects: Heap,
  faults: List<Fault>,
}

fn Reader.note(edit self, id: Id, flaw: Flaw) { @faults.push(Fault { id, flaw }) }

fn Reader.read_object(edit self, id: Id) {
  site = @directory.sites[id]
  layout = @types.types[site.header.kind]
  body = Int(site.address) + header_words
  length = length_within(layout, site.header.length, @image.present_end() - body)
  if length < site.header.length { @note(id, :cut_short(site.header.length)) }

  _ = @objects.add(site.header.kind, layout, length)
  ref_count = layout.ref_count(length)
  for position in 0..ref_count {
    target = @read_ref(id, position, body + position, layout.slot(position))
    @objects.refs_of(id)[position] = target
  }

  match layout.shape {
    :record(_, ints) => @read_ints(id, body + ref_count, ints)
    :text => @read_text(id, body, length)
    :list(_) => {}
  }
}

// Cuts a length down to what the file has, so that a header can't call for more memory than that.
fn length_within(layout: Layout, length: u32, words_left: Int) -> u32 {
  match layout.shape {
    :record(_, _) => length
    :list(_) => u32(min(Int(length), words_left))
    :text => u32(min(Int(length), words_left * 4))
  }
}

fn Reader.read_ref(edit self, id: Id, position: Size, at: Address, slot: Slot) -> Id? {
  address = @image.word(at) else {
    @note(id, :ruined_ref(position))
    return none
  }

  if address == 0 { return none }
  if @directory.find(address) is some(target)
      and @directory.sites[target].header.kind == slot.target {
    return target
  }

  @note(id, :wild_ref(position))
  none
}

fn Reader.read_ints(edit self, id: Id, start: Address, fields: [layouts.IntField]) {
  for position, field in fields {
    word = @image.word(start + position)
    if word is none { @note(id, :ruined_int(position)) }
    @objects.values_of(id)[position] = word else u32.wrap(field.fallback)
  }
}

const question_marks: u32 = 0x3f3f_3f3f

fn Reader.read_text(edit self, id: Id, start: Address, length: u32) {
  var ruined_bytes: Size = 0
  for position, edit value in @objects.values_of(id) {
    if @image.word(start + position) is some(word) {
      value = word
    } else {
      bytes = min(Int(length) - position * 4, 4)
      value = question_marks >> (8 * (4 - bytes))
      ruined_bytes += bytes
    }
  }

  if ruined_bytes > 0 { @note(id, :ruined_text(ruined_bytes)) }
}

fn Reader.link_owners(edit self) {
  for id in 0..@directory.sites.size {
    address = @directory.sites[id].header.owner
    if address == 0 { continue }
    owner = @directory.find(address)
    if owner is none { @note(Id(id), :lost_owner) }
    @objects.objects[id].owner = owner
  }
}

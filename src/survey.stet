// Reads every object of an image into a Heap, and notes each field that can't be trusted. A broken
// reference is left null, and a ruined value is replaced. Then the reachable objects are made to
// keep the rule for owners, which may change owner links and clear more references.
//
// An object whose header is ruined gets a stand-in, as headers.stet describes. That recovers the
// fields of a record that lie beyond the damage, and the report then calls the record "rebuilt".
import ./boundaries { Gap, Site }
import ./encoding { header_words }
import ./headers
import ./heap { Heap, Id }
import ./layouts { Kind, Layout, Layouts, Slot }
import ./relinking { Dispute, Mended }
import ./sectors { Address, ByteRange, Image, OtherSave }

pub type Flaw =
  | ruined_ref(position: Size)
  | wild_ref(position: Size)   // Its word is sound, but leads to no object of the right type.
  | taken_ref(position: Size)  // It would own an object that another reference owns.
  | ruined_int(position: Size)
  | ruined_text(bytes: Size)
  | cut_short(full_length: u32, length: u32)  // The file ends inside this list or text.
  | lost_owner  // Its owner link leads to no object.
  | wrong_owner  // Its owner link was changed to name the reachable object that owns it.
  | owned_twice  // A taken_ref led to it.
  | lost_header  // It's a stand-in, and some of its fields survived.
  | destroyed  // It's a stand-in, and nothing of it can be read.

pub data Fault { id: Id, flaw: Flaw }

// What's wrong with the file, apart from any one object.
pub data Damage { has_header: Bool, ruined: List<ByteRange>, missing: ByteRange?, gaps: List<Gap> }

pub data Survey {
  objects: Heap,
  sites: List<Site>,  // Where each of the objects was.
  faults: List<Fault>,
  disputes: List<Dispute>,
  damage: Damage,
  other_saves: List<OtherSave>,
}

pub table Unreadable | message: Str {
  not_a_save         | "it isn't a save, or too little of it is left to tell"
  no_such_save       | "no save in it has that stamp"
  other_layouts      | "it was saved with other layouts"
  no_objects         | "its header is ruined, and no object fits these layouts"
  no_root            | "its first object isn't a root"
  damaged            | "it's damaged, so repair it first"
}

Unreadable is Shown {
  fn text(self) -> Text { @message }
}

// Reads a save as the game would, refusing one that has anything wrong with it.
pub fn load(file: [u8], types: Layouts) -> Heap fails Unreadable {
  found = examine(file, types)
  if not found.is_clean() { fail Unreadable.damaged }
  take found.objects
}

pub fn Survey.is_clean(self) -> Bool {
  @faults.is_empty()
    and @damage.ruined.is_empty()
    and @damage.missing is none
    and @damage.gaps.is_empty()
}

pub spec fn Survey.was_destroyed(self, id: Int) -> Bool {
  any fault in @faults { fault.id == id and fault.flaw is :destroyed }
}

// Reads the save with this stamp, or without one, the save that FORMAT.md's rule chooses.
pub fn examine(file: [u8], types: Layouts, stamp: u32? = none) -> Survey fails Unreadable {
  claim if succeeds { result.objects.is_well_formed() }

  image = Image.open(file, stamp) else {
    fail if stamp is none { Unreadable.not_a_save } else { Unreadable.no_such_save }
  }

  if image.header is some(header) and header.fingerprint != types.fingerprint {
    fail Unreadable.other_layouts
  }

  boundaries.Boundaries { sites, gaps, trusted_stand_ins } = boundaries.find(image, types)
  if image.header is none and sites.is_empty() { fail Unreadable.no_objects }
  directory = Directory.new(image, with_root(image, types, sites, gaps))
  var reader = Reader { image, types, gaps, trusted_stand_ins, directory }

  // Reading an object may add stand-ins, which are read in their turn.
  while reader.objects.objects.size < reader.directory.sites.size { reader.read_next() }

  reader.read_owner_links()
  Reader { directory: finished, objects: as_read, faults: read_faults, .. } = take reader
  var objects = as_read, faults = read_faults
  mended = relinking.mend(edit objects, types, id => is_stand_in(image, types, finished.sites[id]))
  faults += faults_of(mended)
  damage = Damage {
    has_header: image.header is not none,
    ruined: image.ruined_spans(),
    missing: image.missing_tail(),
    gaps,
  }

  Survey {
    objects,
    sites: take finished.sites,
    faults,
    disputes: take mended.disputes,
    damage,
    other_saves: image.other_saves,
  }
}

fn faults_of(mended: Mended) -> List<Fault> {
  var faults = mended.corrected.map(id => Fault { id, flaw: :wrong_owner })
  for hold in mended.cleared {
    faults.push(Fault { id: hold.holder, flaw: :taken_ref(hold.position) })

    // That may have been the only way to the target. With a fault, it's never called garbage.
    faults.push(Fault { id: hold.target, flaw: :owned_twice })
  }

  faults
}

// Makes sure that the first site is the root's.
fn with_root(image: Image, types: Layouts, take found: List<Site>, gaps: [Gap]) -> List<Site> {
  var sites = found
  if stand_in(image, types, gaps, sectors.heap_start, layouts.root_kind) is some(root) {
    sites.insert(0, root)
  }

  first = sites.first() else fail Unreadable.no_root
  if first.address != sectors.heap_start or first.header.kind != layouts.root_kind {
    fail Unreadable.no_root
  }

  sites
}

// Returns a site for an object that wasn't found, unless the image shows that it wasn't there.
fn stand_in(image: Image, types: Layouts, gaps: [Gap], address: Address, kind: Kind) -> Site? {
  gap = try gaps.get(gaps.partition_point(each => each.end <= address))
  end = try headers.stand_in_end(image, address, kind, types)
  if address < gap.start or end > gap.end { return none }
  Site { address: u32(address), header: encoding.Header { kind, length: 0, owner: 0 } }
}

fn is_stand_in(image: Image, types: Layouts, site: Site) -> Bool {
  headers.has_ruined_header(image, site.address, types.types[site.header.kind])
}

// Finds an object by its address. No two objects start less than a header apart, so `ids` needs
// only one entry for each header's worth of words. Stand-ins may lie past the end of the file, so
// they go in a Map.
type Directory { sites: List<Site>, ids: List<Id>, stand_ins: Map<Address, Id> = Map() }

fn Directory.new(image: Image, take sites: List<Site>) -> Directory {
  var ids = List.filled(image.present_end() / header_words + 1, heap.root)
  for id, site in sites { ids[site.address / header_words] = Id(id) }
  Directory { sites, ids }
}

fn Directory.find(self, address: Address) -> Id? {
  if @ids.get(address / header_words) is some(id) and @sites[id].address == address { return id }
  @stand_ins.get(address)
}

fn Directory.add_stand_in(edit self, site: Site) -> Id {
  id = Id(@sites.size)
  @sites.push(site)
  @stand_ins[site.address] = id
  id
}

type Reader {
  image: read Image,
  types: read Layouts,
  gaps: [Gap],
  trusted_stand_ins: read Map<Address, Kind>,
  directory: Directory,
  objects: Heap = Heap {},
  faults: List<Fault> = [],
}

fn Reader.note(edit self, id: Id, flaw: Flaw) { @faults.push(Fault { id, flaw }) }

fn Reader.read_next(edit self) {
  claim if (old @objects).is_well_formed() { @objects.is_well_formed() }

  id = Id(@objects.objects.size)
  site = @directory.sites[id]
  layout = @types.types[site.header.kind]
  body = Int(site.address) + header_words
  length = length_within(layout, site.header.length, max(@image.present_end() - body, 0))
  if length < site.header.length { @note(id, :cut_short(site.header.length, length)) }

  if is_stand_in(@image, @types, site) {
    field_count = layout.ref_count(0) + layout.value_count(0)
    @note(id, if @is_any_sound(body, field_count) { :lost_header } else { :destroyed })
  }

  _ = @objects.add(site.header.kind, layout, length)
  ref_count = layout.ref_count(length)
  for position in 0..ref_count {
    target = @read_ref(id, position, body + position, layout.slot(position))
    @objects.refs_of(id)[position] = target
  }

  match layout.shape {
    :record(_, ints) => @read_ints(id, body + ref_count, ints)
    :text => @read_text(id, body, length)
    :list(_) => {}
  }
}

fn Reader.is_any_sound(self, start: Address, count: Size) -> Bool {
  for at in start..start + count {
    if @image.word(at) is not none { return true }
  }

  false
}

// Cuts a length down to what the file has, so that a header can't call for more memory than that.
fn length_within(layout: Layout, length: u32, words_left: Size) -> u32 {
  match layout.shape {
    :record(_, _) => length
    :list(_) => u32(min(Int(length), words_left))
    :text => u32(min(Int(length), words_left * 4))
  }
}

fn Reader.read_ref(edit self, id: Id, position: Size, at: Address, slot: Slot) -> Id? {
  address = @image.word(at) else {
    @note(id, :ruined_ref(position))
    return none
  }

  if address == 0 { return none }
  target = @resolve(address, slot.target) else {
    @note(id, :wild_ref(position))
    return none
  }

  target
}

fn Reader.resolve(edit self, address: Address, kind: Kind) -> Id? {
  // A look-alike's reference may be read first, and mustn't give a trusted stand-in another type.
  if @trusted_stand_ins.get(address) is some(known) and known != kind { return none }
  id = @directory.find(address)
    else @directory.add_stand_in(try stand_in(@image, @types, @gaps, address, kind))

  if @directory.sites[id].header.kind == kind { id } else { none }
}

fn Reader.read_ints(edit self, id: Id, start: Address, fields: [layouts.IntField]) {
  for position, field in fields {
    word = @image.word(start + position)
    if word is none { @note(id, :ruined_int(position)) }
    @objects.values_of(id)[position] = word else u32.wrap(field.fallback)
  }
}

const question_marks: u32 = 0x3f3f_3f3f

fn Reader.read_text(edit self, id: Id, start: Address, length: u32) {
  var ruined_bytes: Size = 0
  for position, edit value in @objects.values_of(id) {
    if @image.word(start + position) is some(word) {
      value = word
    } else {
      bytes = min(Int(length) - position * 4, 4)
      value = question_marks >> (8 * (4 - bytes))
      ruined_bytes += bytes
    }
  }

  if ruined_bytes > 0 { @note(id, :ruined_text(ruined_bytes)) }
}

fn Reader.read_owner_links(edit self) {
  claim if (old @objects).is_well_formed() { @objects.is_well_formed() }

  for id in 0..@directory.sites.size {
    address = @directory.sites[id].header.owner
    if address == 0 { continue }
    owner = @directory.find(address)
    if owner is none { @note(Id(id), :lost_owner) }
    @objects.objects[id].owner = owner
  }
}

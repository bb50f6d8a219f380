// Random games with random damage. A test knows what each game was before, which the program
// doesn't.
import random { Rng }
import ./encoding
import ./heap { Heap, Id }

import ./samples

// An object as the game had it. It refers to others by their positions, and `words` has its ints
// or its text.
pub data Thing {
  kind: Int,
  address: Int = 0,
  length: Int = 0,
  owner: Int? = none,
  refs: List<Int?> = [],
  words: List<u32> = [],
}

pub data Accident { things: List<Thing>, original: List<u8>, damaged: List<u8> }

pub const pet = 2
pub const bag = 4
pub const name = 5

// For each type in samples.layouts_text, the types of its references. The Pet is the only type
// that's linked to, by the last reference of a Hero or a Pet.
pub const targets: List<List<Int>> = [[5, 1, 4, 2, 2], [3], [5, 2], [], [], []]
pub const fallbacks: List<List<u32>> = [[0, 100], [1], [0], [0], [], []]

pub fn Thing.target(self, position: Int) -> Int {
  if @kind == bag { 3 } else { targets[@kind][position] }
}

pub fn Thing.is_link(self, position: Int) -> Bool { (@kind, position) is (0, 4) | (2, 1) }

// With `is_tidy`, the game clears the owner link of whatever it drops.
pub fn accident(seed: Int, is_tidy: Bool) -> Accident {
  var rng = random.new(seed), things = List<Thing>()
  _ = grow(edit things, edit rng, 0, none)
  for _ in 0..rng.below(8) {
    stale_owner = if is_tidy { none } else { rng.below(things.size) }
    _ = grow(edit things, edit rng, rng.below(6), stale_owner)
  }

  add_shared_references(edit things, edit rng)
  things = shuffled(things, edit rng)
  var address = 15
  for edit thing in things {
    thing.address = address
    address += 4 + thing.refs.size + thing.words.size
  }

  original = encode(things)
  Accident { things, damaged: damage(original, edit rng), original }
}

// Adds an object and a tree of those that it owns.
fn grow(edit things: List<Thing>, edit rng: Rng, kind: Int, owner: Int?) -> Int {
  length = if kind == bag { rng.below(20) } else if kind == name { rng.below(70) } else { 0 }
  var bytes = rng.bytes(if kind == name { length } else { 4 * fallbacks[kind].size })
  bytes.grow_to(bytes.size.round_up(4), 0)
  refs: List<Int?> = List.filled(if kind == bag { length } else { targets[kind].size }, none)
  index = things.size
  things.push(Thing { kind, length, owner, refs, words: bytes.load_le32s(word => word) })
  for position in 0..refs.size {
    if not things[index].is_link(position) and rng.chance(if kind == bag { 0.3 } else { 0.85 }) {
      child = grow(edit things, edit rng, things[index].target(position), index)
      things[index].refs[position] = child
    }
  }

  index
}

// Adds links, and has garbage hold objects that have since moved to another owner.
fn add_shared_references(edit things: List<Thing>, edit rng: Rng) {
  for index in 0..things.size {
    is_droppable = index > 0 and things[index].kind != pet and things[index].owner is none
    for position in 0..things[index].refs.size {
      if things[index].refs[position] is not none or rng.chance(0.4) { continue }
      if things[index].is_link(position) or is_droppable {
        kind = things[index].target(position)
        choices =
          List.filled_by(things.size, each => each).filter(each => things[each].kind == kind)
        things[index].refs[position] = rng.choice(choices)
      }
    }
  }
}

// The root stays first.
fn shuffled(things: [Thing], edit rng: Rng) -> List<Thing> {
  var places = List.filled_by(things.size, index => index), moved = copy things
  rng.shuffle(edit places[1..])
  for index, thing in things {
    refs = thing.refs.map(ref => ref.map(target => places[target]))
    moved[places[index]] = Thing { ..thing, refs, owner: thing.owner.map(owner => places[owner]) }
  }

  moved
}

fn encode(things: [Thing]) -> List<u8> {
  types = samples.types()
  var objects = Heap {}
  for thing in things {
    id = objects.add(u32(thing.kind), types.types[thing.kind], u32(thing.length))
    objects.objects[id].owner = thing.owner.map(owner => Id(owner))
    objects.values_of(id).copy_from(thing.words)
    for position, ref in thing.refs {
      objects.refs_of(id)[position] = ref.map(target => Id(target))
    }
  }

  encoding.encode(objects, types) catch e { panic("{e}") }
}

fn damage(original: [u8], edit rng: Rng) -> List<u8> {
  var file = copy original
  for _ in 0..rng.below(4) {
    start = rng.below(file.size)
    is_zeroed = rng.chance(0.5)
    for edit byte in file[start..].first_items(1 + rng.below(100)) {
      byte = if is_zeroed { 0 } else { u8(rng.below(256)) }
    }
  }

  if rng.chance(0.15) { file.truncate(rng.below(file.size)) }
  file
}

pub fn Accident.is_present(self, address: Int) -> Bool { address / 15 < @damaged.size / 64 }

pub fn Accident.is_sound(self, address: Int) -> Bool {
  start = address / 15 * 64
  @damaged.slice(start, start + 64) == @original[start..start + 64]
}

pub fn Accident.has_header(self, index: Int) -> Bool {
  @is_sound(@things[index].address) and @is_sound(@things[index].address + 3)
}

// The objects that can be reached from the first, by a slow search.
pub fn reachable(refs: [List<Int?>]) -> Set<Int> {
  var reached = Set.of([0])
  loop {
    before = reached.size
    for index in reached.keys() { reached.extend(refs[index].filter_map(ref => ref)) }
    if reached.size == before { return reached }
  }
}

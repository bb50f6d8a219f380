// Random games with random damage. A test knows what each game was before, which the program
// doesn't.
import random { Rng }
import ./boundaries { Site }
import ./encoding
import ./heap { Heap, Id }
import ./layouts { Layouts }
import ./plans { Plan, Pointer }
import ./samples

// An object as the game had it. It refers to others by their positions, and `words` has its ints
// or its text.
pub data Thing {
  kind: Int,
  plan: Frozen<Plan>,
  address: Int = 0,
  length: Int = 0,
  owner: Int? = none,
  refs: List<Int?> = [],
  words: List<u32> = [],
}

pub fn Thing.pointer(self, position: Int) -> read Pointer {
  @plan.pointers[if @plan.form is :list { 0 } else { position }]
}

// One game, and its save before and after the damage.
pub data Accident {
  plans: List<Frozen<Plan>>,
  types: Layouts,
  things: List<Thing>,
  original: List<u8>,
  damaged: List<u8>,
}

// What the game leaves in an object that it abandons.
pub type Habit =
  | tidy      // It clears the owner link, but may leave `own` references.
  | untidy    // It leaves a stale owner link.
  | careless  // It leaves both.

pub data Recipe { seed: Int, habit: Habit, has_drawn_layouts: Bool }

// A fixed series. Its first 900 games have the sample layouts.
pub fn Recipe.numbered(seed: Int) -> Recipe {
  Recipe { seed, habit: Habit.all[seed % 3], has_drawn_layouts: seed >= 900 }
}

pub fn accident(recipe: Recipe) -> Accident {
  var rng = random.new(recipe.seed)
  chosen = if recipe.has_drawn_layouts { plans.drawn(edit rng) } else { plans.sample() }
  var game = Game { plans: chosen.map(plan => Frozen.of(plan)), rng }
  _ = game.grow(0, none, 0, max_tree)
  for _ in 0..game.rng.below(8) {
    stale_owner = if recipe.habit is :tidy { none } else { game.rng.below(game.things.size) }
    kind = game.rng.below(chosen.size)
    room = if recipe.has_drawn_layouts { 4 } else { max_tree }
    _ = game.grow(kind, stale_owner, 0, game.things.size + room)
  }

  game.add_shared_references()
  if recipe.habit is :careless { game.add_stale_references() }
  var things = shuffled(game.things, edit game.rng), address = 15
  for edit thing in things {
    thing.address = address
    address += 4 + thing.refs.size + thing.words.size
  }

  types = plans.types(chosen)
  original = encode(things, types)
  damaged = damage(original, edit game.rng)
  Accident { plans: game.plans, types, things, original, damaged }
}

// These stop a type that owns its own type. The sample layouts never reach them.
const max_tree = 30
const max_depth = 4

type Game { plans: List<Frozen<Plan>>, rng: Rng, things: List<Thing> = [] }

// Adds an object and a tree of those that it owns, until the game has `limit` objects.
fn Game.grow(edit self, kind: Int, owner: Int?, depth: Int, limit: Int) -> Int {
  plan = @plans[kind]
  length = match plan.form {
    :record => 0
    :list => @rng.below(20)
    :text => @rng.below(70)
  }

  var bytes = @rng.bytes(if plan.form is :text { length } else { 4 * plan.numbers.size })
  bytes.grow_to(bytes.size.round_up(4), 0)
  refs: List<Int?> = List.filled(if plan.form is :list { length } else { plan.pointers.size }, none)
  index = @things.size
  thing = Thing { kind, plan, length, owner, refs, words: bytes.load_le32s(word => word) }
  @things.push(thing)
  for position in 0..refs.size {
    pointer = thing.pointer(position)
    if pointer.is_link or depth == max_depth or @things.size >= limit { continue }
    if @rng.chance(if plan.form is :list { 0.3 } else { 0.85 }) {
      child = @grow(pointer.target, index, depth + 1, limit)
      @things[index].refs[position] = child
    }
  }

  index
}

// Adds links, and has garbage hold objects that have since moved to another owner.
fn Game.add_shared_references(edit self) {
  for index, thing in copy @things {
    is_abandoned = index > 0 and thing.owner is none and not @is_linkable(thing.kind)
    for position, ref in thing.refs {
      if ref is not none or @rng.chance(0.4) { continue }
      if thing.pointer(position).is_link or is_abandoned { @point_anywhere(index, position) }
    }
  }
}

// Gives abandoned objects former owners that could have held them, and things that have since
// moved.
fn Game.add_stale_references(edit self) {
  live = reachable(@things.map(thing => thing.refs))
  for index, thing in copy @things {
    if live.has(index) { continue }
    if thing.owner is some(owner) and not @things[owner].refs.has(index) {
      @things[index].owner = @rng.choice(@possible_owners(thing.kind)) else owner
    }

    for position in 0..thing.refs.size {
      if not thing.pointer(position).is_link and @rng.chance(0.3) {
        @point_anywhere(index, position)
      }
    }
  }
}

fn Game.possible_owners(self, kind: Int) -> List<Int> {
  List.filled_by(@things.size, each => each).filter(each => {
    @things[each].plan.pointers.any(pointer => not pointer.is_link and pointer.target == kind)
  })
}

fn Game.is_linkable(self, kind: Int) -> Bool {
  @plans.any(plan => plan.pointers.any(pointer => pointer.is_link and pointer.target == kind))
}

fn Game.point_anywhere(edit self, index: Int, position: Int) {
  kind = @things[index].pointer(position).target
  choices = List.filled_by(@things.size, each => each).filter(each => @things[each].kind == kind)
  @things[index].refs[position] = @rng.choice(choices)
}

// The root stays first.
fn shuffled(things: [Thing], edit rng: Rng) -> List<Thing> {
  var places = List.filled_by(things.size, index => index), moved = copy things
  rng.shuffle(edit places[1..])
  for index, thing in things {
    refs = thing.refs.map(ref => ref.map(target => places[target]))
    moved[places[index]] = Thing { ..thing, refs, owner: thing.owner.map(owner => places[owner]) }
  }

  moved
}

fn encode(things: [Thing], types: Layouts) -> List<u8> {
  var objects = Heap {}
  for thing in things {
    id = objects.add(u32(thing.kind), types.types[thing.kind], u32(thing.length))
    objects.objects[id].owner = thing.owner.map(owner => Id(owner))
    objects.values_of(id).copy_from(thing.words)
    for position, ref in thing.refs {
      objects.refs_of(id)[position] = ref.map(target => Id(target))
    }
  }

  encoding.encode(objects, types) catch e { panic("{e}") }
}

// Points some references and owner links elsewhere before the save is written, as a bug in the game
// would. The model doesn't cover these.
pub fn Accident.with_bugs(self, seed: Int) -> Accident {
  var game = Game { plans: @plans, rng: random.new(seed), things: @things }
  for _ in 0..1 + game.rng.below(6) {
    index = game.rng.below(@things.size)
    position = game.rng.below(@things[index].refs.size + 1)
    if position < @things[index].refs.size {
      game.point_anywhere(index, position)
    } else {
      game.things[index].owner = if game.rng.chance(0.2) {
        none
      } else {
        game.rng.below(@things.size)
      }
    }
  }

  original = encode(game.things, @types)
  Accident { ..self, things: game.things, damaged: damage(original, edit game.rng), original }
}

// Points one `own` reference of a live object elsewhere, behind its sector's check. `things` still
// says where it should lead. Returns none unless the owner links tell the two targets apart.
pub fn Accident.with_wild_reference(self, seed: Int) -> Accident? {
  var rng = random.new(seed), holds = List<(Int, Int)>()
  for id in @live() {
    for at, ref in @things[id].refs {
      if ref is not none and not @things[id].pointer(at).is_link { holds.push((id, at)) }
    }
  }

  (index, position) = try rng.choice(holds)
  holder = @things[index]
  other = @things[rng.below(@things.size)]
  address = if rng.chance(0.5) { other.address } else { 1 + rng.below(@original.size / 3) }
  original = samples.scribble(@original, holder.address + 4 + position, u32(address))
  changed = Accident { ..self, damaged: damage(original, edit rng), original }
  is_vouched_for = @things.any(thing => thing.address == address and thing.owner == index)
  if is_vouched_for or not changed.has_header(try holder.refs[position]) { none } else { changed }
}

// Ruins one sector, and points some references of live objects at or near it.
pub fn Accident.with_references_into_damage(self, seed: Int) -> Accident? {
  if @original.size < 4 * 64 { return none }
  var rng = random.new(seed), original = copy @original
  ruined = 15 * (1 + rng.below(original.size / 64 - 1))
  for _ in 0..3 {
    holder = @things[try rng.choice(@live().keys())]
    if holder.refs.is_empty() { continue }
    field = holder.address + 4 + rng.below(holder.refs.size)
    original = samples.scribble(original, field, u32(ruined - 3 + rng.below(18)))
  }

  Accident { ..self, damaged: samples.ruin(original, [ruined]), original }
}

// The words that an object, or what looks like one, takes up.
pub data Extent { start: Int, end: Int }

pub fn Extent.overlaps(self, other: Extent) -> Bool { @start < other.end and other.start < @end }

pub fn Thing.extent(self) -> Extent {
  Extent { start: @address, end: @address + 4 + @refs.size + @words.size }
}

// Gives some objects ints or bytes that look like a header, and ruins those objects' own headers.
// The game breaks no rule. Also returns where the look-alikes are.
pub fn Accident.with_look_alikes(self, seed: Int) -> (Accident, List<Extent>) {
  var rng = random.new(seed), things = copy @things, planted = List<Extent>()
  var hosts = List.filled_by(things.size, index => index).filter(index => things[index].room() > 0)
  rng.shuffle(edit hosts)
  hosts.truncate(1 + rng.below(3))
  for index in hosts { planted.push(@plant(edit things[index], edit rng)) }
  original = encode(things, @types)
  ruined = samples.ruin(original, hosts.map(index => things[index].address + rng.below(4)))
  damaged = if rng.chance(0.3) { damage(ruined, edit rng) } else { ruined }
  (Accident { ..self, things, original, damaged }, planted)
}

// How many of its words can hold anything.
fn Thing.room(self) -> Int {
  if @plan.form is :text { @length / 4 } else { @words.size }
}

// The look-alike's seal is in the host's data. It may start earlier, with the words that are there.
// What follows it looks like references.
fn Accident.plant(self, edit host: Thing, edit rng: Rng) -> Extent {
  first = host.extent().end - host.words.size
  start = first + rng.below(host.room()) - 3
  kind = rng.below(@plans.size)
  length = if @plans[kind].form is :record { 0 } else { rng.below(1 << rng.below(8)) }
  var words: List<u32> = [u32(kind), u32(length), @any_address(edit rng)]
  for at in start..first {
    if at > start {
      words[at - start] = @original.load_le32(at / 15 * 64 + at % 15 * 4)
    }
  }

  header = encoding.Header { kind: words[0], length: words[1], owner: words[2] }
  words.push(header.seal(start, @types))
  for at in max(start, first)..first + host.room() {
    host.words[at - first] = words.get(at - start) else @any_address(edit rng)
  }

  Extent { start, end: start + encoding.size_in_words(@types.types[kind], header.length) }
}

fn Accident.any_address(self, edit rng: Rng) -> u32 {
  if rng.chance(0.2) { 0 } else { u32(@things[rng.below(@things.size)].address) }
}

// Writes the save over another file. The write may stop early, and any sector may be ruined, except
// for the root's and the next. Returns none if the save doesn't have those two.
pub fn Accident.written_over(self, earlier: [u8], seed: Int) -> Accident? {
  intact = try @original.slice(64, 3 * 64)
  var rng = random.new(seed), file = copy @original
  if rng.chance(0.5) { file.truncate(64 * (3 + rng.below(file.size / 64 - 2))) }
  file.extend(earlier[min(file.size, earlier.size)..])
  file = damage(file, edit rng)
  file.grow_to(3 * 64, 0)
  file[64..3 * 64].copy_from(intact)
  if rng.chance(0.5) { file[rng.below(64)] ^= 1 }
  Accident { ..self, damaged: file }
}

fn damage(original: [u8], edit rng: Rng) -> List<u8> {
  var file = copy original
  for _ in 0..rng.below(4) {
    start = rng.below(file.size)
    is_zeroed = rng.chance(0.5)
    for edit byte in file[start..].first_items(1 + rng.below(100)) {
      byte = if is_zeroed { 0 } else { u8(rng.below(256)) }
    }
  }

  if rng.chance(0.15) { file.truncate(rng.below(file.size)) }
  file
}

pub fn Accident.is_present(self, address: Int) -> Bool { address / 15 < @damaged.size / 64 }

pub fn Accident.is_sound(self, address: Int) -> Bool {
  start = address / 15 * 64
  @damaged.slice(start, start + 64) == @original[start..start + 64]
}

// Whether enough is left to know the header for sure. The seal tells the type, and a record has no
// length.
pub fn Accident.has_header(self, index: Int) -> Bool {
  thing = @things[index]
  (thing.plan.form is :record or @is_sound(thing.address + 1))
    and @is_sound(thing.address + 2)
    and @is_sound(thing.address + 3)
}

// The objects that the player could reach before the damage.
pub fn Accident.live(self) -> Set<Int> { reachable(@things.map(thing => thing.refs)) }

// The original position of each object that a salvage knows of. None is ever made up.
pub fn Accident.origins(self, sites: [Site]) -> List<Int> {
  sites.map(site => {
    @things.find_where(thing => thing.address == site.address) else panic("it was made up")
  })
}

// The objects that can be reached from these, by a slow search.
pub fn reachable(refs: [List<Int?>], starts: [Int] = [0]) -> Set<Int> {
  var reached = Set.of(starts)
  loop {
    before = reached.size
    for index in reached.keys() { reached.extend(refs[index].filter_map(ref => ref)) }
    if reached.size == before { return reached }
  }
}

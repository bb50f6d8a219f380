// Follows support's decisions in order, and works out what each one puts where, or drops. It
// changes nothing.
import graph
import ./decisions { Decision, Mistake, Place, Subject }
import ./heap { Id }
import ./labels { Labels }
import ./layouts { Kind, Layout, Layouts, LineError, Slot }
import ./openings { Openings }
import ./ownership { each_owned }
import ./review { Group }
import ./salvage { Salvage }

// `is_new` is set for the placement that made its target.
pub data Placement { line: Int, holder: Id, position: Size, target: Id, is_new: Bool }

pub data NewObject { label: Text, kind: Kind }

// A group that's thrown away, as the plain run lists it.
pub data Drop { line: Int, group: Group }

// The new objects' ids follow the plain run's.
pub data Plan {
  made: List<NewObject> = [],
  placements: List<Placement> = [],
  drops: List<Drop> = [],
}

pub fn plan(plain: Salvage, types: Layouts, source: Str) -> Plan fails LineError {
  var placer = Placer.new(plain, types)
  for index, text in decisions.lines(source) {
    placer.follow(index + 1, text) catch e {
      placer.check_circles()  // An earlier line may have closed one.
      fail LineError { line: index + 1, message: e.message }
    }
  }

  placer.check_circles()
  take placer.plan
}

// What the decisions call an object.
pub fn Plan.label(self, plain: Labels, id: Id) -> Text {
  if id < plain.new_ids.size { plain.of(id) } else { @made[id - plain.new_ids.size].label }
}

type Placer {
  plain: read Salvage,
  types: read Layouts,
  kept: List<Id> = [],              // By the numbers in their labels.
  set_aside: Map<Int, Id> = Map(),  // By their old addresses.
  new_labels: Map<Text, Id> = Map(),
  is_loose: List<Bool>,                  // For each object, the new ones included.
  orphans: Map<(Text, Kind), List<Id>>,  // Those that were loose at first, by owner and type.
  openings: Openings,
  groups: List<Group>,
  group_by_head: List<u32?>,  // For each of the plain run's objects, a position in `groups`.
  dropped: Set<Id> = Set(),
  plan: Plan = Plan {},
}

fn Placer.new(plain: Salvage, types: Layouts) -> Placer {
  groups = review.groups(plain.outcome, types)
  var group_by_head: List<u32?> = List.filled(plain.outcome.fates.size, none)
  for at, group in groups { group_by_head[group.head()] = u32(at) }

  loose = loose_objects(plain, types, groups)
  var is_loose = List.filled(plain.outcome.fates.size, false)
  for id in loose { is_loose[id] = true }

  orphans = by_old_owner(plain, loose)
  var placer = Placer {
    plain,
    types,
    is_loose,
    orphans,
    openings: openings_of(plain, types),
    groups,
    group_by_head,
  }

  for id, fate in plain.outcome.fates {
    if fate is :kept { placer.kept.push(Id(id)) }
    if fate is :set_aside { placer.set_aside[plain.findings.sites[id].address] = Id(id) }
  }

  placer
}

fn loose_objects(plain: Salvage, types: Layouts, groups: [Group]) -> List<Id> {
  var is_owned = List.filled(plain.outcome.fates.size, false)
  for id, fate in plain.outcome.fates {
    if fate.survives() {
      each_owned(plain.outcome.objects, types, Id(id), target => is_owned[target] = true)
    }
  }

  var loose = groups.map(group => group.head())
  for id, fate in plain.outcome.fates {
    if fate is :kept and id != heap.root and not is_owned[id] { loose.push(Id(id)) }
  }

  loose
}

// Groups objects by the label of the owner that the damaged save gave them, and by their type.
// Each group is in order of old address.
fn by_old_owner(plain: Salvage, ids: [Id]) -> Map<(Text, Kind), List<Id>> {
  sites = plain.findings.sites
  owned = ids.filter(id => sites[id].header.owner != 0).sorted_by(id => sites[id].address)
  labels = plain.outcome.labels(plain.findings).of_old_owners(owned)
  owned.group_by(id => (labels[sites[id].header.owner], sites[id].header.kind))
}

fn openings_of(plain: Salvage, types: Layouts) -> Openings {
  var found = Openings()
  for (id, position) in open_places(plain).sorted() { found.add(id, position) }
  for fault in plain.findings.faults {
    :cut_short(_, length) = fault.flaw else continue
    kind = plain.outcome.objects.objects[fault.id].kind
    if types.types[kind].shape is :list(_) { found.let_grow(fault.id, length) }
  }

  found
}

// The references that the report says are "now none".
fn open_places(plain: Salvage) -> List<(Id, Size)> {
  var places = plain.findings.cuts.map(cut => (cut.holder, cut.position))
  for fault in plain.findings.faults {
    if fault.flaw is :ruined_ref(position) | :wild_ref(position) | :taken_ref(position) {
      places.push((fault.id, position))
    }
  }

  places.filter(((id, position)) => {
    plain.outcome.fates[id].survives() and plain.outcome.objects.refs_of(id)[position] is none
  })
}

fn Placer.kind(self, id: Id) -> Kind {
  objects = @plain.outcome.objects.objects
  if id < objects.size { objects[id].kind } else { @plan.made[id - objects.size].kind }
}

fn Placer.layout(self, id: Id) -> read Layout { @types.types[@kind(id)] }

// The number in a label such as @7 or @old73, if it's written as the plain run would write it.
fn number_after(prefix: Str, label: Str) -> Int? {
  number = try label.strip_prefix(prefix)?.parse_digits(10)
  if label == "{prefix}{number}" { number } else { none }
}

fn Placer.find(self, label: Str) -> Id? {
  if number_after("@", label) is some(number) { return @kept.get(number) }
  if number_after("@old", label) is some(address) { return @set_aside.get(address) }
  @new_labels.get(label)
}

fn Placer.look_up(self, label: Str) -> Id {
  id = @find(label)
    else fail Mistake("no object that's kept, set aside or new has the label {label}")
  if @dropped.has(id) { fail Mistake("{label} was dropped by an earlier line") }
  id
}

// A place whose names have been looked up. `position` is none for a list's label alone.
type Spot { label: Text, holder: Id, position: Size?, slot: Slot }

fn Placer.spot(self, place: Place) -> Spot {
  holder = @look_up(place.label)
  layout = @layout(holder)
  if place.within is :field(name) {
    if @types.field_named(@kind(holder), name) is some(:ref(at)) {
      return Spot { label: "{place.label}.{name}", holder, position: at, slot: layout.slot(at) }
    }

    fail Mistake("{place.label} has no reference field named {name}")
  }

  :list(slot) = layout.shape else fail Mistake("{place.label} isn't a list")
  if place.within is :slot(position) {
    Spot { label: "{place.label}[{position}]", holder, position, slot }
  } else {
    Spot { label: place.label, holder, position: none, slot }
  }
}

fn Placer.follow(edit self, line: Int, text: Str) fails Mistake {
  decision = decisions.parse(text) else return
  match decision {
    :put(subject, place) => @put(line, subject, place)
    :drop(label) => @drop_group(line, label)
  }
}

fn Placer.drop_group(edit self, line: Int, label: Str) {
  head = @look_up(label)
  some(some(at)) =
    @group_by_head.get(head) else fail Mistake("{label} isn't the head of a review group")

  group = @groups[at]
  if not replace(edit @is_loose[head], false) {
    fail Mistake("{label} isn't loose, so it can't be dropped")
  }

  @dropped.extend(group.members)
  @plan.drops.push(Drop { line, group })
}

fn Placer.put(edit self, line: Int, subject: Subject, place: Place) {
  spot = @spot(place)
  targets: List<Id> = match subject {
    :one(label) => [@one(label, spot)]
    :all_of(owner) => @all_of(owner, spot.slot.target)
    :new(label, type_name) => [@make(label, type_name, spot)]
  }

  for target in targets {
    position = @take_position(spot)
    if spot.slot.mode is :own { @is_loose[target] = false }
    is_new = subject is :new(_, _)
    @plan.placements.push(Placement { line, holder: spot.holder, position, target, is_new })
  }
}

fn Placer.check_type(self, label: Str, kind: Kind, spot: Spot) {
  if kind != spot.slot.target {
    (wanted, given) = (@types.types[spot.slot.target].name, @types.types[kind].name)
    fail Mistake("{spot.label} takes type {wanted}, but {label} is of type {given}")
  }
}

fn Placer.one(self, label: Str, spot: Spot) -> Id {
  id = @look_up(label)
  @check_type(label, @kind(id), spot)
  if spot.slot.mode is :own and not @is_loose[id] {
    fail Mistake("{label} isn't loose, so {spot.label} can't own it")
  }

  id
}

fn Placer.all_of(self, owner: Str, kind: Kind) -> List<Id> {
  left = @orphans.get((owner, kind))?.filter(id => @is_loose[id]) else []
  if left.is_empty() {
    fail Mistake("no loose {@types.types[kind].name} had an owner with the label {owner}")
  }

  left
}

fn Placer.make(edit self, label: Str, type_name: Str, spot: Spot) -> Id {
  if @new_labels.has(label) { fail Mistake("the label {label} is used twice") }
  kind = @types.kind_named(type_name) else fail Mistake("there's no type named {type_name}")
  @check_type(label, kind, spot)
  id = Id(@plain.outcome.fates.size + @plan.made.size)
  @plan.made.push(NewObject { label, kind })
  @new_labels[label] = id
  @is_loose.push(false)
  match @types.types[kind].shape {
    :record(refs, _) => for position in 0..refs.size { @openings.add(id, position) }
    :list(_) => @openings.let_grow(id, 0)
    :text => {}
  }

  id
}

// Returns the position to fill, which is then no longer open.
fn Placer.take_position(edit self, spot: Spot) -> Size {
  position = spot.position else {
    return @openings.fill_next(spot.holder) else fail Mistake("{spot.label} is full")
  }

  if @openings.fill(spot.holder, position) { return position }
  if @plan.placements.any(each => each.holder == spot.holder and each.position == position) {
    fail Mistake("{spot.label} isn't open, as it has been filled already")
  }

  fail Mistake("{spot.label} isn't open, as the report doesn't say that it's now none")
}

// Fails at the first placement that makes an object own itself. A search after each one would be
// quadratic in a long chain, so they're checked together, and then bisected.
fn Placer.check_circles(self) fails LineError {
  owning = @plan.placements.filter(each => @layout(each.holder).slot(each.position).mode is :own)
  var holds = List<(Int, Int)>()
  for id, fate in @plain.outcome.fates {
    if fate.survives() {
      each_owned(@plain.outcome.objects, @types, Id(id), target => holds.push((id, target)))
    }
  }

  first = holds.size
  for each in owning { holds.push((each.holder, each.target)) }
  count = @plain.outcome.fates.size + @plan.made.size
  if not has_circle(count, holds, first) { return }
  at = owning.size.partition_point(last => not has_circle(count, holds[..first + last + 1], first))
  label = @plan.label(@plain.outcome.labels(@plain.findings), owning[at].target)
  fail LineError { line: owning[at].line, message: "{label} would own itself" }
}

// Whether a hold from `first` on is part of a circle. The game may have left others.
fn has_circle(object_count: Size, holds: [(Int, Int)], first: Size) -> Bool {
  owns = graph.Graph.from_edges(object_count, holds) else panic("a save's objects fit in a graph")
  components = owns.strongly_connected_components()
  holds[first..].any(((holder, target)) => components.labels[holder] == components.labels[target])
}

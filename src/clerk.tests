// A slow, plain model of decisions, written from FORMAT.md. Like support, it works from the plain
// run's listing, review file and report.
import random { Rng }
import ./random_games { Accident, Thing, reachable }
import ./listing
import ./plans { Plan }
import ./report { Account }
import ./review
import ./salvage { Salvage }
import ./samples { labels_in }
import ./survey

// What can be read in a run's folder. The kept objects come first. Owner links are left out.
pub data Papers {
  labels: List<Text>,
  things: List<Thing>,
  kept_count: Int,
  groups: List<List<Text>>,  // The labels in each of the review file's paragraphs.
  report: List<Text>,
}

pub fn papers(account: Account, accident: Accident) -> Papers {
  Account { findings, outcome, .. } = account
  types = accident.types
  groups = review.groups(outcome, types)
  shown = listing.print(survey.load(outcome.save, types), types)
  both = shown + review.text(findings, outcome, types, groups)
  objects = listing.parse(both, types)  // This refuses a label that's missing or repeated.
  things = List.filled_by(objects.objects.size, id => {
    object = objects.objects[id]
    refs = objects.refs_of(u32(id)).map(ref => ref.map(target => Int(target)))
    plan = accident.plans[object.kind]
    Thing {
      kind: object.kind,
      plan,
      length: object.length,
      refs,
      words: objects.values_of(u32(id)),
    }
  })

  Papers {
    labels: labels_in(both),
    things,
    kept_count: shown.lines().size,
    groups: both.split_text("\n\n").list()[1..].map(labels_in),
    report: report.text(account, types, groups).lines().map(line => Text(line)),
  }
}

pub data Filling { holder: Int, position: Int, target: Int, is_new: Bool }

pub data Dropping { line: Int, members: List<Int> }

// `things` starts as the plain run's, and the new ones are added to it.
pub data Clerk {
  plans: List<Frozen<Plan>>,
  plain: Frozen<Papers>,
  labels: List<Text>,
  things: List<Thing>,
  old_owners: List<Text> = [],
  loose: List<Int> = [],
  open: List<(Int, Int)> = [],
  fillings: List<Filling> = [],
  droppings: List<Dropping> = [],
  line_count: Int = 0,
}

pub fn Clerk.new(plain: Salvage, accident: Accident) -> Clerk {
  read_out = Frozen.of(papers(Account.of_plain(plain), accident))
  var clerk = Clerk {
    plans: accident.plans,
    plain: read_out,
    labels: read_out.labels,
    things: read_out.things,
  }

  label_at = Map.of_pairs(List.filled_by(plain.outcome.fates.size, id => {
    (Int(plain.findings.sites[id].address), plain.outcome.labels(plain.findings).of(u32(id)))
  }))

  old_labels = accident.things.map(thing => label_at.get(thing.address) else "@old{thing.address}")
  for index, label in read_out.labels {
    origin = old_labels.find(label) else panic("it was made up")
    owner = if accident.has_header(origin) { accident.things[origin].owner } else { none }
    clerk.things[index].address = accident.things[origin].address
    clerk.old_owners.push(owner.map(each => old_labels[each]) else "")
    if clerk.starts_loose(index) { clerk.loose.push(index) }
    for position, ref in read_out.things[index].refs {
      if ref is none
          and clerk.is_reported("lost: {clerk.type_name(index)} {clerk.place(index, position)} ") {
        clerk.open.push((index, position))
      }
    }
  }

  clerk
}

fn Clerk.all(self) -> List<Int> { List.filled_by(@things.size, index => index) }
pub fn Clerk.type_name(self, index: Int) -> Str { @things[index].plan.name }
pub fn Clerk.name(self, index: Int) -> Text { "{@type_name(index)} {@labels[index]}" }

fn Clerk.is_reported(self, start: Str) -> Bool {
  @plain.report.any(line => line.starts_with(start))
}

pub fn Clerk.place(self, holder: Int, position: Int?) -> Text {
  at = position else return @labels[holder]
  thing = @things[holder]
  @labels[holder] + if thing.plan.form is :list { "[{at}]" } else { ".{thing.pointer(at).name}" }
}

// Each object's `own` references.
pub fn Clerk.holds(self) -> List<List<Int?>> {
  @things.map(thing => {
    List.filled_by(thing.refs.size, at => if thing.pointer(at).is_link {
      none
    } else {
      thing.refs[at]
    })
  })
}

fn Clerk.starts_loose(self, index: Int) -> Bool {
  if index >= @plain.kept_count { return @is_reported("set aside: {@name(index)} ") }
  index != 0 and not @holds().any(held => held.has(index))
}

fn Clerk.can_grow(self, index: Int) -> Bool {
  @things[index].plan.form is :list
    and (index >= @plain.things.size or @is_reported("lost: {@name(index)} was cut "))
}

pub type Wish = one(Int) | all_of(owner: Text) | new(kind: Int)
pub data Order { wish: Wish, holder: Int, position: Int? }
pub type Request = fill(Order) | drop(Int)

// `reason` is a phrase that the program's message has to have.
data Refused { reason: Text }

pub fn Clerk.line(self, request: Request) -> Text {
  order = match request {
    :fill(given) => given
    :drop(index) => return "drop {@labels[index]}"
  }

  place = @place(order.holder, order.position)
  match order.wish {
    :one(index) => "put {@labels[index]} in {place}"
    :all_of(owner) => "put all of {owner} in {place}"
    :new(kind) => "new @n{@things.size} {@plans[kind].name} in {place}"
  }
}

pub fn Clerk.is_dropped(self, index: Int) -> Bool {
  @droppings.any(each => each.members.has(index))
}

fn Clerk.check_present(self, index: Int) fails Refused {
  if @is_dropped(index) { fail Refused { reason: "was dropped" } }
}

fn Clerk.drop_group(edit self, head: Int) fails Refused {
  @check_present(head)
  group = @plain.groups.first_where(labels => labels[0] == @labels[head])
    else fail Refused { reason: "isn't the head" }

  if not @loose.has(head) {
    fail Refused { reason: "isn't loose, so it can't be dropped" }
  }

  members = group.map(label => @labels.find(label) else panic("it's listed"))
  @loose.retain(index => not members.has(index))
  @droppings.push(Dropping { line: @line_count, members })
}

fn Clerk.follow(edit self, order: Order) fails Refused {
  @check_present(order.holder)
  match order.wish {
    :one(index) => @put(index, order)
    :all_of(owner) => {
      kind = @things[order.holder].pointer(order.position else 0).target
      found = @loose.filter(index => @things[index].kind == kind and @old_owners[index] == owner)
      if found.is_empty() { fail Refused { reason: "no loose" } }
      for index in found.sorted_by(each => @things[each].address) { @put(index, order) }
    }
    :new(kind) => {
      plan = @plans[kind]
      index = @things.size
      refs: List<Int?> =
        List.filled(if plan.form is :record { plan.pointers.size } else { 0 }, none)
      for position in 0..refs.size { @open.push((index, position)) }
      @things.push(Thing {
        kind,
        plan,
        refs,
        words: plan.numbers.map(each => u32.wrap(each.fallback)),
      })

      @labels.push("@n{index}")
      @put(index, order)
    }
  }
}

fn Clerk.put(edit self, target: Int, order: Order) fails Refused {
  @check_present(target)
  (holder, is_new) = (order.holder, order.wish is :new(_))
  pointer = copy @things[holder].pointer(order.position else 0)
  if @things[target].kind != pointer.target { fail Refused { reason: "takes type" } }
  if not pointer.is_link {
    if not is_new and not @loose.has(target) { fail Refused { reason: "isn't loose" } }
    @loose.retain(index => index != target)
  }

  chosen = order.position else @open.filter(each => each.0 == holder).map(each => each.1).min()
  if chosen is some(at) {
    if not @open.has((holder, at)) { fail Refused { reason: "isn't open" } }
    @open.retain(each => each != (holder, at))
  } else {
    if not @can_grow(holder) { fail Refused { reason: "is full" } }
    @things[holder].refs.push(none)
    @things[holder].length += 1
  }

  position = chosen else (@things[holder].refs.size - 1)
  @things[holder].refs[position] = target
  @fillings.push(Filling { holder, position, target, is_new })
  if not pointer.is_link and reachable(@holds(), [target]).has(holder) {
    fail Refused { reason: "would own itself" }
  }
}

// Follows a request, and returns why it's refused, if it is.
pub fn Clerk.attempt(edit self, request: Request) -> Text? {
  @line_count += 1
  match request {
    :fill(order) => @follow(order) catch e { return e.reason }
    :drop(head) => @drop_group(head) catch e { return e.reason }
  }

  none
}

// A request that's often one that can be followed.
pub fn Clerk.draw(self, edit rng: Rng, may_drop: Bool) -> Request? {
  if may_drop and rng.chance(0.1) {
    return :drop(try rng.choice(if rng.chance(0.6) { @loose } else { @all() }))
  }

  :fill(try @draw_order(edit rng))
}

fn Clerk.draw_order(self, edit rng: Rng) -> Order? {
  var holder = rng.below(@things.size)
  var position: Int? = rng.choice(List.filled_by(@things[holder].refs.size, at => at))
  if rng.chance(0.3) {
    holder = try rng.choice(@all().filter(index => @can_grow(index)))
    position = none
  } else if rng.chance(0.9) {
    place = try rng.choice(@open)
    holder = place.0
    position = place.1
  }

  if @things[holder].plan.form is :list {
    if rng.chance(0.5) { position = none }
  } else if position is none {
    return none
  }

  kind = if rng.chance(0.05) {
    rng.below(@plans.size)
  } else {
    @things[holder].pointer(position else 0).target
  }

  if rng.chance(0.2) { return Order { wish: :new(kind), holder, position } }
  among = if rng.chance(0.7) { @loose } else { @all() }
  index = try rng.choice(among.filter(each => @things[each].kind == kind))
  if rng.chance(0.4) and @old_owners.get(index) is some(owner) and not owner.is_empty() {
    return Order { wish: :all_of(owner), holder, position }
  }

  Order { wish: :one(index), holder, position }
}

// The objects of the new save, in order.
pub fn Clerk.kept(self) -> List<Int> {
  reachable(@things.map(thing => thing.refs)).keys().sorted_by(index => {
    if index < @plain.kept_count { return (0, index) }
    if index < @plain.things.size { (1, @things[index].address) } else { (2, index) }
  })
}

// Whether the plain run says that it fits a broken field, and support has left it to itself.
fn Clerk.awaits_a_place(self, index: Int) -> Bool {
  if @is_reported("unplaced: {@name(index)} ") { return true }
  if @fillings.any(each => each.target == index) { return false }
  line = @plain.report.first_where(each => each.starts_with("set aside: {@name(index)} "))
  reason = line?.cut_text("): ").1 else return false
  ["it fits", "another orphan fits", "it may have been dropped"].any(
    each => reason.starts_with(each)
  )
}

// The orphans in the new save that still have nothing to hold them, in order.
pub fn Clerk.unplaced(self) -> List<Int> {
  (kept, holds) = (@kept(), @holds())
  kept.filter(index => @awaits_a_place(index) and not kept.any(holder => holds[holder].has(index)))
}

// A message for each reference from an object that stays to one that's dropped.
fn Clerk.dangling(self) -> List<Text> {
  var messages = List<Text>()
  for holder in @all().filter(index => not @is_dropped(index)) {
    for position, ref in @things[holder].refs {
      target = ref else continue
      dropping = @droppings.first_where(each => each.members.has(target)) else continue
      place = @place(holder, position)
      messages.push(
        "line {dropping.line}: {@labels[target]} can't be dropped, as {place} refers to it"
      )
    }
  }

  messages
}

// Each message that would be a true reason to refuse the decisions in the end.
pub fn Clerk.objections(self) -> List<Text> {
  (kept, holds) = (@kept(), @holds())
  if @fillings.first_where(each => not kept.has(each.holder)) is some(stray) {
    return ["{@place(stray.holder, stray.position)} is filled, but the root can't reach it"]
  }

  if @dangling().size > 0 { return @dangling() }
  kept
    .filter(index => kept.sum(holder => holds[holder].count(held => held == index)) > 1)
    .map(index => "{@labels[index]} would be owned twice")
}

// Makes support's placements and drops in the plain run's objects, and builds the save again.
import ./boundaries { Site }
import ./encoding
import ./heap { Heap, Id }
import ./labels { Labels }
import ./layouts { Layouts }
import ./ownership
import ./placing { Drop, NewObject, Placement, Plan }
import ./relinking
import ./salvage { Fate, Findings, Outcome, Salvage }
import ./survey

// What's wrong with the decisions as a whole. Each case has a name that support would write.
pub type Refusal =
  | out_of_reach(place: Text)
  | owned_twice(label: Text)
  | would_dangle(line: Int, label: Text, place: Text)

Refusal is Shown {
  fn text(self) -> Text {
    match self {
      :out_of_reach(place) => "{place} is filled, but the root can't reach it"
      :owned_twice(label) => "{label} would be owned twice"
      :would_dangle(line, label, place) =>
        "line {line}: {label} can't be dropped, as {place} refers to it"
    }
  }
}

// A run with decisions. Its outcome has the plain run's objects, and then those that the plan made,
// which the findings know nothing of.
pub data Decided { findings: Findings, plan: Plan, outcome: Outcome }

pub fn apply(take plain: Salvage, types: Layouts, take plan: Plan) -> Decided
    fails Refusal | encoding.TooLarge {
  proved require plain.outcome.is_consistent()
  require plan.drops.all(
    drop => drop.group.members.all(id => plain.outcome.fates.get(id) == Fate.set_aside)
  )

  // The report is given the plain run's findings, and the plan that was carried out.
  claim if succeeds {
    result.findings == (old plain).findings and result.plan == old plan
  }

  // The new save loads, and keeps the rule for owners. That's checked on every run.
  claim if succeeds {
    ownership.keeps_rule(survey.load(result.outcome.save, types), types)
  }

  // No value changes, and no reference but those that are filled.
  claim if succeeds {
    has_values_of(result.outcome.objects, (old plain).outcome.objects, result.plan.placements)
      and is_filled(result.outcome.objects, (old plain).outcome.objects, result.plan.placements)
  }

  // What was kept stays, with its label, and what was set aside goes only if it's dropped.
  claim if succeeds {
    every id, fate in (old plain).outcome.fates {
      match fate {
        :kept => result.outcome.fates.get(id) == Fate.kept
          and result.outcome.new_ids.get(id) == (old plain).outcome.new_ids.get(id)
        :set_aside =>
          result.outcome.fates.get(id) is some(:kept | :set_aside) or is_in(result.plan.drops, id)
        :garbage | :destroyed | :dropped => true
      }
    }
  }

  // The objects that count as dropped are just those of the drops that the report is given.
  claim if succeeds {
    every id, fate in result.outcome.fates { (fate is :dropped) == is_in(result.plan.drops, id) }
  }

  // All that the root reaches is kept, the new save has a copy of each, and nothing dangles.
  claim if succeeds {
    salvage.keeps_all_reachable(result.outcome.objects, result.outcome.fates)
      and has_copies(result.outcome, survey.load(result.outcome.save, types))
      and salvage.has_nothing_dangling(result.outcome.objects, result.outcome.fates)
  }

  // The objects are changed in place, since there may be millions. The rest is only read.
  Salvage { findings, outcome: before } = take plain
  var objects = take before.objects
  labels = Labels { sites: findings.sites, new_ids: before.new_ids }
  add_objects(edit objects, types, plan.made)
  fill(edit objects, plan.placements)

  is_kept = objects.trace([heap.root])
  if plan.placements.first_where(each => not is_kept[each.holder]) is some(stray) {
    place =
      place_name(objects, types, stray.holder, stray.position, plan.label(labels, stray.holder))
    fail Refusal.out_of_reach(place)
  }

  var fates =
    List.filled_by(is_kept.size, id => if is_kept[id] { Fate.kept } else { before.fates[id] })
  discard(edit objects, edit fates, plan.drops) catch e {
    drop = plan.drops.first_where(each => each.group.members.has(e.target))
      else panic("only a drop discards it")

    place = place_name(objects, types, e.holder, e.position, plan.label(labels, e.holder))
    fail Refusal.would_dangle(drop.line, plan.label(labels, e.target), place)
  }

  relinked = relinking.relink(edit objects, types, ownership.unconfirmed(objects, types), is_kept)
  if relinked.surplus.first() is some(hold) {
    fail Refusal.owned_twice(plan.label(labels, hold.target))
  }

  heap.Compacted { objects: kept, new_ids } =
    objects.arrange(in_order(before.fates, before.new_ids, findings.sites, is_kept))
  save = salvage.encode_checked(kept, types)
  unplaced = still_unplaced(before.unplaced, before.fates, plan.placements, relinked.is_owned)
  Decided { findings, plan, outcome: Outcome { objects, fates, new_ids, unplaced, save } }
}

// What the decisions call a place, in the holder that has this label.
fn place_name(objects: Heap, types: Layouts, holder: Id, position: Size, label: Str) -> Text {
  "{label}{types.types[objects.objects[holder].kind].suffix(position)}"
}

fn add_objects(edit objects: Heap, types: Layouts, made: [NewObject]) {
  proved require objects.is_well_formed()
  claim extends(objects, old objects)

  for each in made {
    layout = types.types[each.kind]
    id = objects.add(each.kind, layout, 0)
    :record(_, ints) = layout.shape else continue
    for at, field in ints { objects.values_of(id)[at] = u32.wrap(field.fallback) }
  }
}

fn fill(edit objects: Heap, placements: [Placement]) {
  proved require objects.is_well_formed()
  claim has_values_of(objects, old objects, placements)
  claim is_filled(objects, old objects, placements)

  var extra = Map<Id, u32>()
  for each in placements {
    if each.position >= objects.refs_of(each.holder).size {
      extra.get_or_insert(each.holder, 0) += 1
    }
  }

  objects.lengthen(extra)
  for at, each in placements {
    invariant objects.is_well_formed() and is_filled(objects, old objects, placements[..at])

    if objects.refs_of(each.holder)[each.position] is not none { panic("the place isn't empty") }
    objects.set_ref(each.holder, each.position, each.target)
  }
}

type Dangling { holder: Id, position: Size, target: Id }

// Marks these groups as dropped, and fails if what stays refers to one. An owner link keeps nothing
// alive, so it's just cleared.
fn discard(edit objects: Heap, edit fates: [Fate], drops: [Drop]) fails Dangling {
  claim objects.has_values_of(old objects) and objects.refs == old objects.refs
  claim every id, fate in fates {
    fate == if is_in(drops, id) { Fate.dropped } else { (old fates)[id] }
  }

  claim if succeeds {
    every id, fate in fates {
      every position: Size {
        if fate is :kept | :set_aside and objects.ref_at(id, position) is some(target) {
          fates.get(target) != Fate.dropped
        }
      }
    }
  }

  for at, drop in drops {
    for done, member in drop.group.members {
      invariant every id, fate in fates {
        is_done = is_in(drops[..at], id) or any each in drop.group.members[..done] { each == id }
        fate == if is_done { Fate.dropped } else { (old fates)[id] }
      }

      fates[member] = :dropped
    }
  }

  for holder, fate in fates {
    if not fate.survives() { continue }
    for position, ref in objects.refs_of(Id(holder)) {
      if ref is some(target) and fates[target] is :dropped {
        fail Dangling { holder: Id(holder), position, target }
      }
    }

    if objects.objects[holder].owner is some(owner) and fates[owner] is :dropped {
      objects.objects[holder].owner = none
    }
  }
}

// An orphan is placed once it has an owner, or if support took it out of review for a link.
fn still_unplaced(
  unplaced: [Id],
  plain_fates: [Fate],
  placements: [Placement],
  is_owned: [Bool],
) -> List<Id> {
  var is_placed = copy is_owned
  for each in placements {
    if plain_fates.get(each.target) == Fate.set_aside { is_placed[each.target] = true }
  }

  unplaced.filter(id => not is_placed[id])
}

// The plain run's kept objects, then those brought back by old address, and then the new ones.
fn in_order(plain_fates: [Fate], plain_ids: [Id?], sites: [Site], is_kept: [Bool]) -> List<Id> {
  proved require heap.is_numbering(plain_ids, plain_fates.map(fate => fate is :kept))
  claim every place, id in result {
    if plain_fates.get(id) == Fate.kept { plain_ids[id] is some(was) and was == place }
  }

  claim every id, keep in is_kept {
    if keep or plain_fates.get(id) == Fate.kept {
      any each in result { each == id }
    }
  }

  spec was_kept = plain_fates.map(fate => fate is :kept)
  var first = List<Id>(), back = List<Id>(), made = List<Id>()
  for id, keep in is_kept {
    invariant first.size == was_kept[..min(id, was_kept.size)].count(each => each)
    invariant every each in back { plain_fates.get(each) != Fate.kept }
    invariant every each in made { plain_fates.get(each) is none }

    match plain_fates.get(id) {
      some(:kept) => first.push(Id(id))
      some(_) => if keep { back.push(Id(id)) }
      none => made.push(Id(id))
    }
  }

  back.sort_by_int(id => sites[id].address)
  first + back + made
}

// Each object has the type and values that it had, and its length too, unless it was filled.
pub spec fn has_values_of(after: Heap, before: Heap, placements: [Placement]) -> Bool {
  after.values.starts_with(before.values) and every id, was in before.objects {
    after.objects.get(id) is some(now)
      and now.kind == was.kind
      and now.values == was.values
      and (now.length == was.length or any each in placements { each.holder == id })
  }
}

// Each of these places was empty and now has its object. Every other reference is as it was.
pub spec fn is_filled(after: Heap, before: Heap, placements: [Placement]) -> Bool {
  (every each in placements {
    before.ref_at(each.holder, each.position) is none
      and after.ref_at(each.holder, each.position) == each.target
  })
    and every holder: Id {
      every position: Size {
        after.ref_at(holder, position) == before.ref_at(holder, position)
          or any each in placements { each.holder == holder and each.position == position }
      }
    }
}

pub spec fn is_in(drops: [Drop], id: Int) -> Bool {
  any drop in drops {
    any member in drop.group.members { member == id }
  }
}

// Each kept object has a copy of its own in `loaded`.
pub spec fn has_copies(amended: Outcome, loaded: Heap) -> Bool {
  every id, fate in amended.fates {
    if fate is :kept {
      amended.new_ids.get(id) is some(some(place))
        and heap.is_copy(amended.objects, id, loaded, place, amended.new_ids)
        and every other, new_id in amended.new_ids { new_id != place or other == id }
    }
  }
}

// It has the same objects, and then perhaps more, which refer to nothing.
spec fn extends(after: Heap, before: Heap) -> Bool {
  after.is_well_formed()
    and after.objects.starts_with(before.objects)
    and after.values.starts_with(before.values)
    and every id: Id {
      every at: Size { after.ref_at(id, at) == before.ref_at(id, at) }
    }
}

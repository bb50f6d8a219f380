// Makes support's placements in the plain run's objects, and builds the save again.
import ./encoding
import ./heap { Heap, Id }
import ./layouts { Layouts }
import ./ownership
import ./placing { NewObject, Placement, Plan }
import ./salvage { Fate, Salvage }

// What's wrong with the decisions as a whole. Each case has a name that support would write.
pub type Refusal = out_of_reach(place: Text) | owned_twice(label: Text)

Refusal is Shown {
  fn text(self) -> Text {
    match self {
      :out_of_reach(place) => "{place} is filled, but the root can't reach it"
      :owned_twice(label) => "{label} would be owned twice"
    }
  }
}

pub fn apply(take plain: Salvage, types: Layouts, plan: Plan) -> Salvage
    fails Refusal | encoding.TooLarge {
  var amended = plain
  edit objects = amended.found.objects
  add_objects(edit objects, types, plan.made)
  fill(edit objects, plan.placements)

  is_kept = objects.trace([heap.root])
  if plan.placements.first_where(each => not is_kept[each.holder]) is some(stray) {
    suffix = types.types[objects.objects[stray.holder].kind].suffix(stray.position)
    fail Refusal.out_of_reach("{plan.label(amended, stray.holder)}{suffix}")
  }

  link_owners(edit objects, types, is_kept) catch e {
    fail Refusal.owned_twice(plan.label(amended, e.id))
  }

  heap.Compacted { objects: kept, new_ids } =
    amended.found.objects.arrange(in_order(amended, is_kept))
  amended.save = salvage.encode_checked(kept, types)
  amended.new_ids = new_ids
  amended.fates =
    List.filled_by(is_kept.size, id => if is_kept[id] { Fate.kept } else { amended.fates[id] })
  amended.placements = plan.placements
  amended
}

fn add_objects(edit objects: Heap, types: Layouts, made: [NewObject]) {
  for each in made {
    layout = types.types[each.kind]
    id = objects.add(each.kind, layout, 0)
    :record(_, ints) = layout.shape else continue
    for at, field in ints { objects.values_of(id)[at] = u32.wrap(field.fallback) }
  }
}

fn fill(edit objects: Heap, placements: [Placement]) {
  var extra = Map<Id, u32>()
  for each in placements {
    if each.position >= objects.refs_of(each.holder).size {
      extra.get_or_insert(each.holder, 0) += 1
    }
  }

  objects.lengthen(extra)
  for each in placements { objects.set_ref(each.holder, each.position, each.target) }
}

type OwnedTwice { id: Id }

// Makes the owner link of all that a kept object owns name that object.
fn link_owners(edit objects: Heap, types: Layouts, is_kept: [Bool]) fails OwnedTwice {
  var is_owned = ownership.held_by(objects, types, is_kept)
  for hold in ownership.unconfirmed(objects, types) {
    if not is_kept[hold.holder] { continue }
    if replace(edit is_owned[hold.target], true) { fail OwnedTwice { id: hold.target } }
    objects.objects[hold.target].owner = hold.holder
  }
}

// The plain run's kept objects, then those brought back by old address, and then the new ones.
fn in_order(plain: Salvage, is_kept: [Bool]) -> List<Id> {
  var first = List<Id>(), back = List<Id>(), made = List<Id>()
  for id, keep in is_kept {
    match plain.fates.get(id) {
      some(:kept) => first.push(Id(id))
      some(_) => if keep { back.push(Id(id)) }
      none => made.push(Id(id))
    }
  }

  back.sort_by_int(id => plain.found.sites[id].address)
  first + back + made
}

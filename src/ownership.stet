// FORMAT.md's rule for owners: an object is owned through at most one reference, and its owner link
// names that reference's holder. Only the holders that can be reached have to keep it.
import ./heap { Heap, Id }
import ./layouts { Layouts, Slot }

// An `own` reference that isn't null.
pub data Hold { holder: Id, position: Size, target: Id }

pub spec fn slot_at(objects: Heap, types: Layouts, holder: Int, position: Int) -> Slot? {
  (try types.types.get((try objects.objects.get(holder)).kind)).slot_at(position)
}

// What a holder owns through one of its references.
pub spec fn owned_at(objects: Heap, types: Layouts, holder: Int, position: Int) -> Id? {
  slot = try slot_at(objects, types, holder, position)
  if slot.mode is :own { objects.ref_at(holder, position) } else { none }
}

pub spec fn is_holding(objects: Heap, types: Layouts, holder: Int, target: Int) -> Bool {
  any position: Size {
    owned_at(objects, types, holder, position) is some(id) and id == target
  }
}

// Whether the target's owner link names this holder, which doesn't own it twice.
pub spec fn is_confirmed(objects: Heap, types: Layouts, holder: Int, position: Int) -> Bool {
  target = owned_at(objects, types, holder, position) else return true
  objects.objects.get(target) is some(object)
    and object.owner is some(owner)
    and owner == holder
    and every earlier in 0..position { owned_at(objects, types, holder, earlier) != target }
}

pub spec fn keeps_rule(objects: Heap, types: Layouts) -> Bool {
  every holder in 0..objects.objects.size {
    every position: Size { is_confirmed(objects, types, holder, position) }
  }
}

// Calls `visit` with each object that this one owns, whatever its owner link says.
pub inline fn each_owned(objects: Heap, types: Layouts, holder: Id, visit: fn(Id)) {
  layout = types.types[objects.objects[holder].kind]
  for position, ref in objects.refs_of(holder) {
    if ref is some(target) and layout.slot(position).mode is :own { visit(target) }
  }
}

// Calls `visit` with each object that this one owns, and whose owner link agrees.
pub inline fn each_held(objects: Heap, types: Layouts, holder: Id, visit: fn(Id)) {
  each_owned(objects, types, holder, target => {
    if objects.objects[target].owner == holder { visit(target) }
  })
}

// Marks each object whose owner link names one of these holders, if that holder does own it.
pub fn held_by(objects: Heap, types: Layouts, is_holder: [Bool]) -> List<Bool> {
  claim result.size == objects.objects.size
  claim every id, object in objects.objects {
    if object.owner is some(owner) and is_holder.get(owner) == true {
      result[id] == is_holding(objects, types, owner, id)
    }
  }

  var is_held = List.filled(objects.objects.size, false)
  for holder, is_wanted in is_holder {
    invariant every id, object in objects.objects {
      if object.owner is some(owner) and is_holder.get(owner) == true {
        is_held[id] == (owner < holder and is_holding(objects, types, owner, id))
      }
    }

    if is_wanted { mark_held(edit is_held, objects, types, Id(holder)) }
  }

  is_held
}

fn mark_held(edit is_held: [Bool], objects: Heap, types: Layouts, holder: Id) {
  proved require is_held.size == objects.objects.size
  claim every id, object in objects.objects {
    is_held[id]
      == ((old is_held)[id] or (object.owner == holder and is_holding(objects, types, holder, id)))
  }

  layout = types.types[objects.objects[holder].kind]
  for position, ref in objects.refs_of(holder) {
    invariant every id, object in objects.objects {
      is_held[id]
        == ((old is_held)[id]
          or (object.owner == holder and any done in 0..position {
            owned_at(objects, types, holder, done) is some(held) and held == id
          }))
    }

    if ref is some(target) and layout.slot(position).mode is :own {
      if objects.objects[target].owner == holder { is_held[target] = true }
    }
  }
}

// The holds that no owner link vouches for. A link vouches only for its owner's first.
pub fn unconfirmed(objects: Heap, types: Layouts) -> List<Hold> {
  claim if result.is_empty() { keeps_rule(objects, types) }

  var holds = List<Hold>(), is_held = List.filled(objects.objects.size, false)
  for id, object in objects.objects {
    holder = Id(id)
    layout = types.types[object.kind]
    for position, ref in objects.refs_of(holder) {
      invariant if holds.is_empty() {
        every done in 0..position {
          is_confirmed(objects, types, holder, done)
            and if owned_at(objects, types, holder, done) is some(held) {
              is_held.get(held) == true
            }
        }
      }

      if ref is some(target) and layout.slot(position).mode is :own {
        if objects.objects[target].owner != holder or replace(edit is_held[target], true) {
          holds.push(Hold { holder, position, target })
        }
      }
    }
  }

  holds
}

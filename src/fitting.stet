// SPEC.md's terms for matching an orphan to a field, as claims use them. They're stated on a
// survey's objects and faults, and share no code with the search that they check.
import ./heap { Heap, Id }
import ./layouts { Layouts }
import ./ownership { is_holding, slot_at }
import ./survey { Fault, Survey }

// If a list's end is gone, so is every slot past those that are left.
pub spec fn breaks(objects: Heap, types: Layouts, fault: Fault, position: Int) -> Bool {
  object = objects.objects.get(fault.id) else return false
  layout = types.types.get(object.kind) else return false
  match fault.flaw {
    :ruined_ref(at) | :wild_ref(at) | :taken_ref(at) => at == position
    :cut_short(_) | :destroyed => layout.shape is :list(_) and position >= object.length
    else => false
  }
}

pub spec fn is_broken(found: Survey, types: Layouts, holder: Id, position: Int) -> Bool {
  any fault in found.faults {
    fault.id == holder and breaks(found.objects, types, fault, position)
  }
}

// Its owner link names this owner, which doesn't hold it.
pub spec fn is_orphan_of(objects: Heap, types: Layouts, id: Int, owner: Id) -> Bool {
  objects.objects.get(id) is some(object)
    and object.owner == owner
    and not is_holding(objects, types, owner, id)
}

pub spec fn fits(found: Survey, types: Layouts, orphan: Int, holder: Id, position: Size) -> Bool {
  is_orphan_of(found.objects, types, orphan, holder)
    and is_broken(found, types, holder, position)
    and slot_at(found.objects, types, holder, position) is some(slot)
    and slot.mode is :own
    and slot.target == found.objects.objects[orphan].kind
}

// No other orphan fits this field, and this orphan fits no other field.
pub spec fn is_sole_match(
  found: Survey,
  types: Layouts,
  orphan: Id,
  holder: Id,
  position: Size,
) -> Bool {
  fits(found, types, orphan, holder, position)
    and (every rival: Id {
      if fits(found, types, rival, holder, position) { rival == orphan }
    })
    and every other: Id {
      every at: Size {
        if fits(found, types, orphan, other, at) { other == holder and at == position }
      }
    }
}

pub spec fn fits_a_field(found: Survey, types: Layouts, orphan: Int) -> Bool {
  any holder: Id {
    any position: Size { fits(found, types, orphan, holder, position) }
  }
}

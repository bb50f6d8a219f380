// SPEC.md's terms for matching an orphan to a field, as claims use them. They're stated on a
// survey's objects and faults, and share no code with the search that they check.
import ./heap { Heap, Id }
import ./layouts { Kind, Layouts, Slot }
import ./ownership { is_holding, slot_at }
import ./survey { Fault, Survey }

// If a list's end is gone, so is every slot past those that are left.
pub spec fn breaks(objects: Heap, types: Layouts, fault: Fault, position: Int) -> Bool {
  object = objects.objects.get(fault.id) else return false
  layout = types.types.get(object.kind) else return false
  match fault.flaw {
    :ruined_ref(at) | :wild_ref(at) | :taken_ref(at) => at == position
    :cut_short(_, _) | :destroyed => layout.shape is :list(_) and position >= object.length
    else => false
  }
}

pub spec fn is_broken(found: Survey, types: Layouts, holder: Id, position: Int) -> Bool {
  any fault in found.faults {
    fault.id == holder and breaks(found.objects, types, fault, position)
  }
}

// Its owner link names this owner, which doesn't hold it.
pub spec fn is_orphan_of(objects: Heap, types: Layouts, id: Int, owner: Id) -> Bool {
  objects.objects.get(id) is some(object)
    and object.owner == owner
    and not is_holding(objects, types, owner, id)
}

pub spec fn fits(found: Survey, types: Layouts, orphan: Int, holder: Id, position: Size) -> Bool {
  is_orphan_of(found.objects, types, orphan, holder)
    and is_broken(found, types, holder, position)
    and slot_at(found.objects, types, holder, position) is some(slot)
    and slot.mode is :own
    and slot.target == found.objects.objects[orphan].kind
}

// No other orphan fits this field, and this orphan fits no other field.
pub spec fn is_sole_match(
  found: Survey,
  types: Layouts,
  orphan: Id,
  holder: Id,
  position: Size,
) -> Bool {
  fits(found, types, orphan, holder, position)
    and (every rival: Id {
      if fits(found, types, rival, holder, position) { rival == orphan }
    })
    and every other: Id {
      every at: Size {
        if fits(found, types, orphan, other, at) { other == holder and at == position }
      }
    }
}

pub spec fn fits_a_field(found: Survey, types: Layouts, orphan: Int) -> Bool {
  any holder: Id {
    any position: Size { fits(found, types, orphan, holder, position) }
  }
}

// Whether a link that's lost could have pointed to this type. That's a broken link, or if the heap
// has a gap, one in an unknown object that a broken field led to, perhaps by way of others.
pub spec fn fits_a_lost_link(found: Survey, types: Layouts, kind: Kind) -> Bool {
  any path: List<Slot> {
    is_way_to_link(path, types, kind)
      and (path.size == 1 or not found.damage.gaps.is_empty())
      and any holder: Id {
        any position: Size {
          is_broken(found, types, holder, position)
            and slot_at(found.objects, types, holder, position) == path[0]
        }
      }
  }
}

// Each slot belongs to the type that the one before it points to, and the last links to `kind`.
pub spec fn is_way_to_link(path: [Slot], types: Layouts, kind: Kind) -> Bool {
  path.last() == Slot { mode: :link, target: kind }
    and every at in 1..path.size { has_slot(types, path[at - 1].target, path[at]) }
}

pub spec fn has_slot(types: Layouts, kind: Int, slot: Slot) -> Bool {
  types.types.get(kind) is some(layout) and any position: Size { layout.slot_at(position) == slot }
}

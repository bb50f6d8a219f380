// Works out which objects the damage may have cut off.
//
// If an object could be reached before the damage and can't be now, some reference on the way to it
// is gone. The last such reference led to an object that has a doubt below, and the way on from
// there is sound. So whatever can't be reached from the root or from a doubt is true garbage.
import ./layouts { Layouts, Slot }
import ./reattaching { BrokenField, Outcome }
import ./survey { Survey }

pub table Doubt  | message: Str {
  several_fields | "it fits more than one broken field"
  rivals         | "another orphan fits the same broken field"
  stale          | "it may have been dropped, since something in it has another owner"
  lost_owner     | "its owner can't be found"
  damaged        | "it's damaged, and nothing that's kept refers to it"
  lost_link      | "a link that was lost may have pointed to it"
}

// Returns the most telling doubt about each object, if there is one.
pub fn find(
  found: Survey,
  types: Layouts,
  broken: [BrokenField],
  outcome: Outcome,
) -> List<Doubt?> {
  is_linkable = linkable_kinds(types, broken, not found.damage.gaps.is_empty())
  var doubts: List<Doubt?> = found.objects.objects.map(object => {
    if is_linkable[object.kind] { Doubt.lost_link } else { none }
  })

  // An object's lost owner is noted after its ruined fields, so that doubt wins.
  for fault in found.faults {
    doubts[fault.id] = if fault.flaw is :lost_owner { :lost_owner } else { :damaged }
  }

  for id, verdict in outcome.contested {
    doubts[id] = if verdict is :has_rivals { :rivals } else { :several_fields }
  }

  for repair in outcome.withheld { doubts[repair.orphan] = :stale }
  doubts
}

// The types that a lost link may have pointed to. If the heap has a gap, a broken field may have
// led to an object there that nobody knows of, and all of that one's references are lost too.
fn linkable_kinds(types: Layouts, broken: [BrokenField], has_gaps: Bool) -> List<Bool> {
  var is_linkable = List.filled(types.types.size, false)
  var is_opened = List.filled(types.types.size, false)
  var lost: List<Slot> = broken.map(field => field.slot)
  while lost.pop() is some(slot) {
    if slot.mode is :link { is_linkable[slot.target] = true }
    if has_gaps and not replace(edit is_opened[slot.target], true) {
      layout = types.types[slot.target]
      for position in 0..layout.ref_count(1) { lost.push(layout.slot(position)) }
    }
  }

  is_linkable
}

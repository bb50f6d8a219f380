// Works out which objects the damage may have cut off.
//
// If an object could be reached before the damage and can't be now, some reference on the way to it
// is gone, or was pointed elsewhere. The last such reference led to an object that has a doubt
// below, and the way on from there is sound. So whatever can't be reached from the root or from a
// doubt is true garbage. README.md's limits list the misdirections that this can't see.
import ./fitting { has_slot, is_way_to_link }
import ./heap { Id }
import ./layouts { Kind, Layouts, Slot }
import ./matching { Key }
import ./reattaching { BrokenField, Reattachment, orphans_of }
import ./survey { Survey }

// The message for `stale` says "dropped" for what the code calls abandoned by the game.
pub table Doubt  | message: Str {
  several_fields | "it fits more than one broken field"
  rivals         | "another orphan fits the same broken field"
  stale          | "it may have been dropped, since something in it has another owner"
  lost_owner     | "its owner can't be found"
  damaged        | "it's damaged, and nothing that's kept refers to it"
  displaced      | "its owner's field may have been pointed elsewhere"
  ruined_owner   | "its owner's header is ruined"
  lost_link      | "a link that was lost may have pointed to it"
}

// Returns the most telling doubt about each object, if there is one.
pub fn find(
  found: Survey,
  types: Layouts,
  broken: [BrokenField],
  reattachment: Reattachment,
) -> List<Doubt?> {
  claim result.size == found.objects.objects.size
  claim every fault in found.faults { is_doubted(result, fault.id) }
  claim every id, _ in reattachment.contested { is_doubted(result, id) }
  claim every repair in reattachment.withheld { is_doubted(result, repair.orphan) }
  claim every id, object in found.objects.objects {
    if may_link(types, broken, not found.damage.gaps.is_empty(), object.kind) {
      is_doubted(result, id)
    }
  }

  lost = lost_slots(types, broken, not found.damage.gaps.is_empty())
  is_linkable =
    List.filled_by(types.types.size, kind => lost.has(Slot { mode: :link, target: Kind(kind) }))
  var doubts: List<Doubt?> = found.objects.objects.map(object => {
    if is_linkable[object.kind] { Doubt.lost_link } else { none }
  })

  for id in orphans_of_stand_ins(found, types) { doubts[id] = :ruined_owner }
  for id in displaced(found, types) { doubts[id] = :displaced }

  // An object's lost owner is noted after its ruined fields, so that doubt wins.
  for fault in found.faults {
    doubts[fault.id] = if fault.flaw is :lost_owner { :lost_owner } else { :damaged }
  }

  for id, verdict in reattachment.contested {
    doubts[id] = if verdict is :has_rivals { :rivals } else { :several_fields }
  }

  for repair in reattachment.withheld { doubts[repair.orphan] = :stale }
  doubts
}

// A stand-in's type comes from a reference that may be wild, so it may have had any fields.
fn orphans_of_stand_ins(found: Survey, types: Layouts) -> List<Id> {
  stand_ins = found.faults
    .filter(fault => fault.flaw is :lost_header | :destroyed and fault.id != heap.root)
    .map(fault => fault.id)

  orphans_of(found.objects, types, stand_ins).map(((id, _)) => id)
}

// The orphans that fit a field whose target had no owner link to vouch for it, as the save was
// written. In an undamaged save only garbage has such fields.
fn displaced(found: Survey, types: Layouts) -> List<Id> {
  if found.is_clean() { return [] }
  var fields = Set<Key>()
  for each in found.disputes {
    if each.standing is :overruled { continue }
    fields.add(Key { owner: each.hold.holder, kind: found.objects.objects[each.hold.target].kind })
  }

  orphans_of(found.objects, types, fields.map(key => key.owner))
    .filter(((_, key)) => fields.has(key))
    .map(((id, _)) => id)
}

pub spec fn is_doubted(doubts: [Doubt?], id: Int) -> Bool { doubts.get(id) is some(some(_)) }

pub spec fn may_link(types: Layouts, broken: [BrokenField], has_gaps: Bool, kind: Kind) -> Bool {
  any path: List<Slot> {
    is_way_to_link(path, types, kind)
      and (path.size == 1 or has_gaps)
      and any field in broken { field.slot == path[0] }
  }
}

// What the lost references may have been. If the heap has a gap, a broken field may have led to an
// object there that nobody knows of, and all of that one's references are lost too.
fn lost_slots(types: Layouts, broken: [BrokenField], has_gaps: Bool) -> Set<Slot> {
  claim every kind: Kind {
    if may_link(types, broken, has_gaps, kind) { result.has(Slot { mode: :link, target: kind }) }
  }

  var lost = Set<Slot>(), pending: List<Slot> = broken.map(field => field.slot)
  while pending.pop() is some(slot) {
    invariant every field in broken { lost.has(field.slot) or pending.has(field.slot) }
    invariant if has_gaps { is_closed(lost, pending, types) }

    if lost.has(slot) { continue }
    lost.add(slot)
    if has_gaps { pending += slots_of(types, slot.target) }
  }

  prove every path: List<Slot> {
    every kind: Kind {
      if has_gaps and is_way_to_link(path, types, kind) and lost.has(path[0]) {
        lost.has(path[path.size - 1])
      }
    }
  } by {
    follow(path, path.size - 1, lost, types)
  }

  lost
}

fn slots_of(types: Layouts, kind: Kind) -> List<Slot> {
  claim every slot: Slot {
    if has_slot(types, kind, slot) { result.has(slot) }
  }

  match types.types[kind].shape {
    :record(refs, _) => refs.map(field => field.slot)
    :list(slot) => [slot]
    :text => []
  }
}

// The slots behind each lost one are lost too, or are waiting their turn.
spec fn is_closed(lost: Set<Slot>, pending: [Slot], types: Layouts) -> Bool {
  every slot: Slot {
    every next: Slot {
      if lost.has(slot) and has_slot(types, slot.target, next) {
        lost.has(next) or pending.has(next)
      }
    }
  }
}

proof fn follow(path: [Slot], end: Int, lost: Set<Slot>, types: Layouts) {
  decreases max(end, 0)
  claim every kind: Kind {
    if 0 <= end < path.size
        and is_closed(lost, [], types)
        and is_way_to_link(path, types, kind)
        and lost.has(path[0]) {
      lost.has(path[end])
    }
  }

  if end > 0 { follow(path, end - 1, lost, types) }
}

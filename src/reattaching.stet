// Gathers a survey's broken fields and orphans, and makes the repairs that the matching allows.
import ./heap { Heap, Id }
import ./layouts { Layouts, Slot }
import ./matching { Key, Verdict }
import ./ownership { each_held }
import ./staleness
import ./survey { Survey }

// `position` is none for a slot in the part of a list that's gone.
pub data BrokenField { holder: Id, slot: Slot, position: Size? }

pub data Repair { holder: Id, position: Size, orphan: Id }

// Each orphan that fits a broken field is in one of these.
pub data Outcome {
  repairs: List<Repair>,
  withheld: List<Repair>,  // Sole matches that may have been dropped before the damage.
  contested: Map<Id, Verdict>,
}

pub fn broken_fields(found: Survey, types: Layouts) -> List<BrokenField> {
  var fields = List<BrokenField>()
  for fault in found.faults {
    layout = types.types[found.objects.objects[fault.id].kind]
    match fault.flaw {
      :ruined_ref(position) | :wild_ref(position) | :taken_ref(position) => {
        fields.push(BrokenField { holder: fault.id, slot: layout.slot(position), position })
      }

      // Any number of a list's slots may be gone. Two stand for them all, since that's enough to
      // keep an orphan from being a sole match.
      :cut_short(_) | :destroyed => if layout.shape is :list(slot) {
        fields.grow_by(2, BrokenField { holder: fault.id, slot, position: none })
      }
      :ruined_int(_) | :ruined_text(_) | :lost_header => {}
      :lost_owner | :wrong_owner | :owned_twice => {}
    }
  }

  fields
}

pub fn reattach(edit found: Survey, types: Layouts, broken: [BrokenField]) -> Outcome {
  Matches { sole, contested } = find_matches(found.objects, types, broken)
  is_suspect = staleness.suspects(found, sole.map(repair => repair.orphan))
  repairs = sole.filter(repair => not is_suspect[repair.orphan])
  for repair in repairs {
    found.objects.refs_of(repair.holder)[repair.position] = repair.orphan
  }

  Outcome { repairs, withheld: sole.filter(repair => is_suspect[repair.orphan]), contested }
}

type Matches { sole: List<Repair>, contested: Map<Id, Verdict> }

// Only a field that owns its target can be repaired, as nothing says where a link pointed.
//
// An orphan here is an object that its owner doesn't hold, even if a link still reaches it. So one
// match never depends on another, and the order of the objects doesn't matter.
fn find_matches(objects: Heap, types: Layouts, broken: [BrokenField]) -> Matches {
  fields = broken.filter(field => field.slot.mode is :own)
  orphans = orphans_of(objects, types, fields.map(field => field.holder))
  verdicts = matching.judge(
    fields.map(field => Key { owner: field.holder, kind: field.slot.target }),
    orphans.map(((_, key)) => key),
  )

  var matches = Matches { sole: [], contested: Map() }
  for at, (orphan, _) in orphans {
    match verdicts[at] {
      :reattach(index) => {
        holder = fields[index].holder
        position = fields[index].position else panic("a slot that's gone is never a sole match")
        matches.sole.push(Repair { holder, position, orphan })
      }
      :fits_several_fields | :has_rivals => matches.contested[orphan] = verdicts[at]
      :fits_nothing => {}
    }
  }

  matches
}

// The objects that name one of these owners, but that it doesn't hold.
fn orphans_of(objects: Heap, types: Layouts, owners: [Id]) -> List<(Id, Key)> {
  var is_wanted = List.filled(objects.objects.size, false)
  var is_held = List.filled(objects.objects.size, false)
  for owner in owners {
    if not replace(edit is_wanted[owner], true) {
      each_held(objects, types, owner, target => is_held[target] = true)
    }
  }

  var orphans = List<(Id, Key)>()
  for id, object in objects.objects {
    if object.owner is some(owner) and is_wanted[owner] and not is_held[id] {
      orphans.push((Id(id), Key { owner, kind: object.kind }))
    }
  }

  orphans
}

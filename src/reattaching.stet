// Gathers a survey's broken fields and orphans, and makes the repairs that the matching allows.
import ./fitting { breaks, fits, fits_a_field, is_broken, is_orphan_of, is_sole_match }
import ./heap { Heap, Id }
import ./layouts { Layouts, Slot }
import ./matching { Key, Verdict }
import ./ownership { slot_at }
import ./staleness
import ./survey { Fault, Survey }

// `position` is none for a slot in the part of a list that's gone.
pub data BrokenField { holder: Id, slot: Slot, position: Size? }

pub data Repair { holder: Id, position: Size, orphan: Id }

// Each orphan that fits a broken field is in one of these.
pub data Reattachment {
  repairs: List<Repair>,
  withheld: List<Repair>,  // Sole matches that may have been abandoned before the damage.
  contested: Map<Id, Verdict>,
}

pub spec fn Reattachment.has_all_that_fit(self, found: Survey, types: Layouts) -> Bool {
  every id: Id {
    if fits_a_field(found, types, id) {
      has_orphan(@repairs, id) or has_orphan(@withheld, id) or @contested.has(id)
    }
  }
}

// The orphans that fit a broken field, but weren't reattached.
pub fn Reattachment.unplaced(self) -> List<Id> {
  claim every id: Id {
    result.has(id) == (has_orphan(@withheld, id) or @contested.has(id))
  }

  @withheld.map(repair => repair.orphan) + @contested.keys()
}

pub spec fn has_orphan(repairs: [Repair], id: Int) -> Bool {
  any repair in repairs { repair.orphan == id }
}

pub spec fn BrokenField.stands_for(
  self,
  objects: Heap,
  types: Layouts,
  holder: Id,
  position: Size,
) -> Bool {
  @holder == holder
    and slot_at(objects, types, holder, position) == @slot
    and (@position is none or @position == position)
}

// Whether these are all the survey's broken fields, and no others.
pub spec fn are_the_broken(fields: [BrokenField], found: Survey, types: Layouts) -> Bool {
  (every field in fields { is_really_broken(field, found, types) })
    and every fault in found.faults { is_listed(fault, fields, found.objects, types) }
}

pub spec fn is_really_broken(field: BrokenField, found: Survey, types: Layouts) -> Bool {
  position = field.position else return true
  is_broken(found, types, field.holder, position)
    and slot_at(found.objects, types, field.holder, position) == field.slot
}

pub spec fn is_listed(fault: Fault, fields: [BrokenField], objects: Heap, types: Layouts) -> Bool {
  every position: Size {
    if breaks(objects, types, fault, position) {
      any field in fields { field.stands_for(objects, types, fault.id, position) }
    }
  }
}

pub fn broken_fields(found: Survey, types: Layouts) -> List<BrokenField> {
  claim are_the_broken(result, found, types)

  var fields = List<BrokenField>()
  for at, fault in found.faults {
    invariant every done in 0..at { is_listed(found.faults[done], fields, found.objects, types) }

    layout = types.types[found.objects.objects[fault.id].kind]
    match fault.flaw {
      :ruined_ref(position) | :wild_ref(position) | :taken_ref(position) => {
        fields.push(BrokenField { holder: fault.id, slot: layout.slot(position), position })
      }

      // Any number of a list's slots may be gone. Two stand for them all, since that's enough to
      // keep an orphan from being a sole match.
      :cut_short(_, _) | :destroyed => if layout.shape is :list(slot) {
        fields.grow_by(2, BrokenField { holder: fault.id, slot, position: none })
      }
      :ruined_int(_) | :ruined_text(_) | :lost_header => {}
      :lost_owner | :wrong_owner | :owned_twice => {}
    }
  }

  fields
}

pub fn reattach(edit found: Survey, types: Layouts, broken: [BrokenField]) -> Reattachment {
  proved require are_the_broken(broken, found, types)
  proved require found.objects.is_well_formed()
  claim every repair in result.repairs {
    is_sole_match(old found, types, repair.orphan, repair.holder, repair.position)
  }

  claim result.has_all_that_fit(old found, types)

  // It makes those repairs, and changes nothing else.
  claim is_repaired(found.objects, old found.objects, result.repairs)

  Matches { sole, contested } = find_matches(found, types, broken)
  is_suspect = staleness.suspects(found, sole.map(repair => repair.orphan))
  repairs = sole.filter(repair => not is_suspect[repair.orphan])
  make_repairs(edit found.objects, repairs)
  Reattachment { repairs, withheld: sole.filter(repair => is_suspect[repair.orphan]), contested }
}

pub spec fn is_repaired(after: Heap, before: Heap, repairs: [Repair]) -> Bool {
  after.objects == before.objects
    and after.values == before.values
    and after.is_well_formed()
    and (every repair in repairs {
      after.ref_at(repair.holder, repair.position) == repair.orphan
    })
    and every holder: Id {
      every position: Size {
        after.ref_at(holder, position) == before.ref_at(holder, position)
          or any repair in repairs { repair.holder == holder and repair.position == position }
      }
    }
}

fn make_repairs(edit objects: Heap, repairs: [Repair]) {
  proved require objects.is_well_formed()
  proved require every one in repairs {
    every other in repairs {
      if one.holder == other.holder and one.position == other.position {
        one.orphan == other.orphan
      }
    }
  }

  claim is_repaired(objects, old objects, repairs)

  for repair in repairs {
    objects.set_ref(repair.holder, repair.position, repair.orphan)
  }
}

type Matches { sole: List<Repair>, contested: Map<Id, Verdict> }

// Only a field that owns its target can be repaired, as nothing says where a link pointed.
//
// An orphan here is an object that its owner doesn't hold, even if a link still reaches it. So one
// match never depends on another, and the order of the objects doesn't matter.
fn find_matches(found: Survey, types: Layouts, broken: [BrokenField]) -> Matches {
  proved require are_the_broken(broken, found, types)
  claim every repair in result.sole {
    is_sole_match(found, types, repair.orphan, repair.holder, repair.position)
  }

  claim every id: Id {
    if fits_a_field(found, types, id) { has_orphan(result.sole, id) or result.contested.has(id) }
  }

  fields = broken.filter(field => field.slot.mode is :own)
  orphans = orphans_of(found.objects, types, fields.map(field => field.holder))
  verdicts = matching.judge(
    fields.map(field => Key { owner: field.holder, kind: field.slot.target }),
    orphans.map(((_, key)) => key),
  )

  var matches = Matches { sole: [], contested: Map() }
  for at, (orphan, _) in orphans {
    invariant every repair in matches.sole {
      is_sole_match(found, types, repair.orphan, repair.holder, repair.position)
    }

    invariant every done in 0..at {
      verdicts[done] is :fits_nothing
        or has_orphan(matches.sole, orphans[done].0)
        or matches.contested.has(orphans[done].0)
    }

    match verdicts[at] {
      :reattach(index) => {
        holder = fields[index].holder
        position = fields[index].position else panic("a slot that's gone is never a sole match")
        matches.sole.push(Repair { holder, position, orphan })
      }
      :fits_several_fields | :has_rivals => matches.contested[orphan] = verdicts[at]
      :fits_nothing => {}
    }
  }

  matches
}

// The objects that name one of these owners, but that it doesn't hold.
pub fn orphans_of(objects: Heap, types: Layouts, owners: [Id]) -> List<(Id, Key)> {
  claim every entry in result {
    is_orphan_of(objects, types, entry.0, entry.1.owner)
      and objects.objects[entry.0].kind == entry.1.kind
  }

  claim every id, object in objects.objects {
    if object.owner is some(owner)
        and owners.has(owner)
        and is_orphan_of(objects, types, id, owner) {
      any entry in result { entry.0 == id }
    }
  }

  var is_wanted = List.filled(objects.objects.size, false)
  for at, owner in owners {
    invariant every done in 0..at { is_wanted.get(owners[done]) == true }

    is_wanted[owner] = true
  }

  is_held = ownership.held_by(objects, types, is_wanted)

  var orphans = List<(Id, Key)>()
  for id, object in objects.objects {
    if object.owner is some(owner) and is_wanted[owner] and not is_held[id] {
      orphans.push((Id(id), Key { owner, kind: object.kind }))
    }
  }

  orphans
}

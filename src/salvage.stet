// The collector itself: it repairs what it can, gives each object a fate, and builds the new save.
// That's the plain run. Support's decisions come after it, in amending.stet.
part promises

import ./boundaries { Site }
import ./doubts { Doubt, is_doubted }
import ./encoding
import ./fitting { fits_a_field, fits_a_lost_link, is_sole_match }
import ./heap { Heap, Id }
import ./labels { Labels }
import ./layouts { Layouts }
import ./ownership
import ./reattaching { Repair, has_orphan }
import ./sectors { OtherSave }
import ./survey { Damage, Fault, Survey }

pub table Fate | words: Str {
  kept         | "kept"
  set_aside    | "set aside"
  garbage      | "garbage"
  destroyed    | "destroyed"
  dropped      | "dropped by support"
}

// A sound reference that was cleared, because nothing is left of its target.
pub data Cut { holder: Id, position: Size, target: Id }

// What the plain run found in the damaged save, and did about it. Decisions change none of this.
// `sites` and `doubts` have an entry for each object that the survey found.
pub data Findings {
  is_clean: Bool,
  damage: Damage,
  other_saves: List<OtherSave>,
  sites: List<Site>,
  faults: List<Fault>,
  repairs: List<Repair>,
  cuts: List<Cut>,
  doubts: List<Doubt?>,
}

// What became of the objects. `fates` and `new_ids` have an entry for each of them.
pub data Outcome {
  objects: Heap,
  fates: List<Fate>,
  new_ids: List<Id?>,
  unplaced: List<Id>,  // The orphans that fit a broken field, and haven't been put anywhere.
  save: List<u8>,
}

pub fn Outcome.labels(self, findings: Findings) -> Labels {
  Labels { sites: findings.sites, new_ids: @new_ids }
}

// A plain run.
pub data Salvage { findings: Findings, outcome: Outcome }

pub fn run(file: [u8], types: Layouts, stamp: u32? = none) -> Salvage
    fails survey.Unreadable | encoding.TooLarge {
  // The new save loads, and keeps the rule for owners. That's checked on every run.
  claim if succeeds {
    ownership.keeps_rule(survey.load(result.outcome.save, types), types)
  }

  // An orphan is reattached only if it's the sole match for a broken field, and fits no other.
  claim if succeeds and survey.examine(file, types, stamp) returns before {
    every repair in result.findings.repairs {
      is_sole_match(before, types, repair.orphan, repair.holder, repair.position)
    }
  }

  // Every other orphan that fits a broken field is listed as unplaced.
  claim if succeeds and survey.examine(file, types, stamp) returns before {
    every id: Id {
      if fits_a_field(before, types, id) {
        has_orphan(result.findings.repairs, id) or result.outcome.unplaced.has(id)
      }
    }
  }

  // No value changes. A reference changes only by a repair, or if its target was destroyed.
  claim if succeeds and survey.examine(file, types, stamp) returns before {
    result.outcome.objects.has_values_of(before.objects)
      and has_refs_of(result.outcome.objects, before, result.findings.repairs)
  }

  // The root is kept, and so is all that a kept object refers to. The new save has a copy of each.
  claim if succeeds {
    keeps_all_reachable(result.outcome.objects, result.outcome.fates)
      and result.outcome.is_saved_as(survey.load(result.outcome.save, types))
  }

  // Nothing that's kept or set aside refers to an object that's discarded.
  claim if succeeds {
    has_nothing_dangling(result.outcome.objects, result.outcome.fates)
  }

  // An object is discarded only if none of it could be read, or no sign says that it was cut off.
  claim if succeeds and survey.examine(file, types, stamp) returns before {
    result.outcome.fates.size == before.objects.objects.size
      and every id, each in result.outcome.fates {
        match each {
          :kept | :set_aside => true
          :destroyed => before.was_destroyed(id)
          :garbage => not may_be_cut_off(before, types, id)
          :dropped => false
        }
      }
  }

  // Decisions can be applied to it.
  claim if succeeds { result.outcome.is_consistent() }

  var found = survey.examine(file, types, stamp)
  spec before = found
  broken = reattaching.broken_fields(found, types)
  reattachment = reattaching.reattach(edit found, types, broken)
  doubted = doubts.find(found, types, broken, reattachment)
  is_destroyed = destroyed_objects(found, reattachment.repairs)
  cuts = cut_references(edit found.objects, is_destroyed)
  fates = give_fates(found.objects, doubted, is_destroyed)

  // A repaired field's holder has a fault, so it survives, and its orphan survives with it.
  prove every repair in reattachment.repairs { fates.get(repair.orphan) != Fate.garbage } by {
    prove fates.get(repair.holder) is some(:kept | :set_aside)
  }

  prove every id, object in before.objects.objects {
    if fits_a_lost_link(before, types, object.kind) { is_doubted(doubted, id) }
  }

  settle_owners(edit found, fates)

  is_kept = fates.map(each => each is :kept)
  heap.Compacted { objects: kept, new_ids } = found.objects.compact(is_kept)
  save = encode_checked(kept, types)
  unplaced = reattachment.unplaced()
  is_clean = found.is_clean()
  Survey { objects, sites, faults, damage, other_saves, .. } = take found
  repairs = take reattachment.repairs
  Salvage {
    findings: Findings {
      is_clean,
      damage,
      other_saves,
      sites,
      faults,
      repairs,
      cuts,
      doubts: doubted,
    },
    outcome: Outcome { objects, fates, new_ids, unplaced, save },
  }
}

fn give_fates(objects: Heap, doubted: [Doubt?], is_destroyed: [Bool]) -> List<Fate> {
  proved require every id in 0..objects.objects.size {
    every position: Size {
      if objects.ref_at(id, position) is some(target) { is_destroyed.get(target) != true }
    }
  }

  claim result.size == objects.objects.size and keeps_all_reachable(objects, result)
  claim has_nothing_dangling(objects, result)
  claim every id, each in result {
    each is not :dropped
      and (if each is :destroyed { is_destroyed.get(id) == true })
      and (if each is :garbage { not is_doubted(doubted, id) })
  }

  is_kept = objects.trace([heap.root])
  is_doubtful = objects.trace(unkept_doubts(doubted, is_kept))
  List.filled_by(is_kept.size, id => fate(is_destroyed[id], is_kept[id], is_doubtful[id]))
}

table fate(is_destroyed: Bool, is_kept: Bool, is_doubtful: Bool) -> Fate {
  _    | true | _    => :kept
  true | _    | _    => :destroyed
  _    | _    | true => :set_aside
  _    | _    | _    => :garbage
}

// A stand-in with nothing in it would be pure invention, so only the root's is used.
fn destroyed_objects(found: Survey, repairs: [Repair]) -> List<Bool> {
  claim every id, is_gone in result {
    if is_gone { found.was_destroyed(id) }
  }

  claim every repair in repairs { result.get(repair.holder) == false }

  var is_destroyed = List.filled(found.objects.objects.size, false)
  for fault in found.faults {
    if fault.flaw is :destroyed and fault.id != heap.root { is_destroyed[fault.id] = true }
  }

  for repair in repairs { is_destroyed[repair.holder] = false }
  is_destroyed
}

fn cut_references(edit objects: Heap, is_destroyed: [Bool]) -> List<Cut> {
  proved require objects.is_well_formed()
  claim is_cut(objects, old objects, is_destroyed, objects.objects.size, 0)

  var cuts = List<Cut>()
  for holder in 0..objects.objects.size {
    for position in 0..objects.refs_of(Id(holder)).size {
      invariant is_cut(objects, old objects, is_destroyed, holder, position)

      if objects.refs_of(Id(holder))[position] is some(target) and is_destroyed[target] {
        cuts.push(Cut { holder: Id(holder), position, target })
        objects.set_ref(Id(holder), position, none)
      }
    }
  }

  cuts
}

// Whether the references to destroyed objects are cleared, up to this holder and position.
spec fn is_cut(
  after: Heap,
  before: Heap,
  is_destroyed: [Bool],
  holder: Int,
  position: Int,
) -> Bool {
  after.objects == before.objects
    and after.values == before.values
    and after.is_well_formed()
    and every id: Id {
      every at: Size {
        ref = before.ref_at(id, at)
        is_done = id < holder or (id == holder and at < position)
        is_gone = ref is some(target) and is_destroyed.get(target) == true
        after.ref_at(id, at) == if is_done and is_gone { none } else { ref }
      }
    }
}

fn unkept_doubts(doubted: [Doubt?], is_kept: [Bool]) -> List<Id> {
  claim every id in 0..doubted.size {
    if is_doubted(doubted, id) {
      is_kept.get(id) == true or any each in result { each == id }
    }
  }

  var ids = List<Id>()
  for id, doubt in doubted {
    if doubt is not none and not is_kept[id] { ids.push(Id(id)) }
  }

  ids
}

pub fn Fate.survives(self) -> Bool { self is :kept | :set_aside }

// Gives an owner link to each stand-in that the survey left ownerless, and clears the links that
// would dangle. Garbage may still hold what it once owned, so a holder that's kept comes first.
fn settle_owners(edit found: Survey, fates: [Fate]) {
  claim found.objects.has_values_of(old found.objects)

  for dispute in found.disputes {
    if dispute.standing is not :ownerless { continue }
    holder = dispute.hold.holder
    edit owner = found.objects.objects[dispute.hold.target].owner
    if fates[holder] is :kept or (owner is none and fates[holder].survives()) { owner = holder }
  }

  for edit object in found.objects.objects {
    if object.owner is some(owner) and not fates[owner].survives() { object.owner = none }
  }
}

// A player gets this file, so it's loaded once here, rather than trusted to be right.
pub fn encode_checked(objects: Heap, types: Layouts) -> List<u8> fails encoding.TooLarge {
  claim if succeeds {
    survey.load(result, types) == objects and ownership.keeps_rule(objects, types)
  }

  if not ownership.unconfirmed(objects, types).is_empty() {
    panic("the salvaged save breaks the rule for owners")
  }

  save = encoding.encode(objects, types)
  loaded = survey.load(save, types) catch e { panic("the salvaged save doesn't load: {e}") }
  if loaded != objects { panic("the salvaged save loads as other objects") }
  save
}

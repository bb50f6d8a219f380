// Mends owner links, so that the reachable objects keep the rule for owners in ownership.stet. The
// survey does that for a damaged save, and it's done again after support's decisions.
import ./heap { Heap, Id }
import ./layouts { Layouts }
import ./ownership { Hold }

pub data Relinked {
  is_owned: List<Bool>,  // For each object, whether a reachable one owns it.
  changed: List<Id>,     // The objects whose owner links were changed.
  surplus: List<Hold>,   // The holds that would give an object a second reachable owner.
}

// A reachable holder overrules an owner link, unless its target already has a reachable owner. The
// caller decides what to do about those that are left over.
pub fn relink(
  edit objects: Heap,
  types: Layouts,
  unconfirmed: [Hold],
  is_live: [Bool],
) -> Relinked {
  claim objects.has_values_of(old objects) and objects.refs == old objects.refs

  var is_owned = ownership.held_by(objects, types, is_live)
  var changed = List<Id>(), surplus = List<Hold>()
  for hold in unconfirmed {
    if not is_live[hold.holder] { continue }
    if replace(edit is_owned[hold.target], true) {
      surplus.push(hold)
    } else {
      objects.objects[hold.target].owner = hold.holder
      changed.push(hold.target)
    }
  }

  Relinked { is_owned, changed, surplus }
}

// A hold that its target's owner link didn't vouch for, before the mending or after it.
pub data Dispute { hold: Hold, standing: Standing }

// Only a reachable holder's dispute is settled. The rest are open, since garbage may hold anything.
pub type Standing =
  | settled       // The owner link now names its holder, or else its reference was cleared.
  | ownerless     // Its target is a stand-in that has no owner link, as nothing reachable owns it.
  | contradicted  // The owner link doesn't name its holder, or that holder owns the target twice.
  | overruled     // The owner link did vouch for it, until a reachable holder overruled that.

pub data Mended {
  corrected: List<Id> = [],  // The objects whose owner links were wrong, which a stand-in's isn't.
  cleared: List<Hold> = [],  // The references that would have owned an object a second time.
  disputes: List<Dispute> = [],
}

// Relinks a save's objects as they were read. A surplus hold is taken for a broken reference.
pub fn mend(edit objects: Heap, types: Layouts, is_stand_in: fn(Id) -> Bool) -> Mended {
  claim if (old objects).is_well_formed() { objects.is_well_formed() }

  holds = ownership.unconfirmed(objects, types)
  if holds.is_empty() { return Mended {} }
  is_live = objects.trace([heap.root])
  Relinked { is_owned, changed, surplus } = relink(edit objects, types, holds, is_live)
  for hold in surplus { objects.refs_of(hold.holder)[hold.position] = none }

  var disputes = holds.map(hold => {
    is_ownerless = not is_owned[hold.target] and is_stand_in(hold.target)
    Dispute { hold, standing: standing(is_live[hold.holder], is_ownerless) }
  })

  corrected = changed.filter(id => not is_stand_in(id))
  if not corrected.is_empty() {
    disputes += overruled(objects, types, holds.filter(hold => not is_live[hold.holder]))
  }

  Mended { corrected, cleared: surplus, disputes }
}

table standing(is_holder_live: Bool, is_target_ownerless: Bool) -> Standing {
  true | _    => :settled
  _    | true => :ownerless
  _    | _    => :contradicted
}

// The holds that are unconfirmed now, besides those that already were. Both come in the same order.
fn overruled(objects: Heap, types: Layouts, already: [Hold]) -> List<Dispute> {
  var disputes = List<Dispute>(), next = 0
  for hold in ownership.unconfirmed(objects, types) {
    if already.get(next) == hold {
      next += 1
    } else {
      disputes.push(Dispute { hold, standing: :overruled })
    }
  }

  disputes
}

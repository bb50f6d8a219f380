// Finds the orphans that show signs of having been *abandoned*: the game had let go of them before
// the damage. That has nothing to do with support's `drop`.
//
// The game keeps the rule for owners in all that it can reach. So if an orphan leads to a holder
// that breaks the rule, the game had abandoned it, and reattaching it would give something two
// owners.
import ./heap { Heap, Id }
import ./survey { Survey }

// Marks those of these orphans that mustn't be reattached. It may mark other objects too.
pub fn suspects(found: Survey, orphans: [Id]) -> List<Bool> {
  if found.disputes.all(each => each.standing is :settled) {
    return List.filled(found.objects.objects.size, false)
  }

  is_behind = found.objects.trace(orphans)
  stale = stale_holders(found, is_behind)
  if stale.is_empty() { return List.filled(is_behind.size, false) }
  leading_to(found.objects, stale, is_behind)
}

// A stand-in has no owner link to say which of its holders is right. One holder is believed, and
// several are all in doubt.
fn stale_holders(found: Survey, among: [Bool]) -> List<Id> {
  var holder_counts = Map<Id, Int>()
  for each in found.disputes {
    if each.standing is :ownerless and among[each.hold.holder] {
      holder_counts.increment(each.hold.target)
    }
  }

  found.disputes
    .filter(each => each.standing is not :settled and among[each.hold.holder])
    .filter(each => holder_counts.get(each.hold.target) != 1)
    .map(each => each.hold.holder)
}

type Arrow { holder: Id, target: Id }

// Traces backward from `ends`, through the objects that `among` marks.
fn leading_to(objects: Heap, ends: [Id], among: [Bool]) -> List<Bool> {
  var arrows = List<Arrow>()
  for holder, is_among in among {
    if not is_among { continue }
    for ref in objects.refs_of(Id(holder)) {
      if ref is some(target) { arrows.push(Arrow { holder: Id(holder), target }) }
    }
  }

  arrows.sort_by_int(arrow => arrow.target)
  var is_marked = List.filled(among.size, false), pending = copy ends
  while pending.pop() is some(id) {
    if replace(edit is_marked[id], true) { continue }
    for arrow in arrows[arrows.partition_point(each => each.target < id)..] {
      if arrow.target != id { break }
      pending.push(arrow.holder)
    }
  }

  is_marked
}

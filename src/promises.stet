// The terms that the claims on `run` use.
part of salvage

// Each reference has what a repair gave it, or else what it had, unless that was destroyed.
pub spec fn has_refs_of(after: Heap, before: Survey, repairs: [Repair]) -> Bool {
  (every repair in repairs {
    is_same_or_cut(after.ref_at(repair.holder, repair.position), repair.orphan, before)
  })
    and every holder: Id {
      every position: Size {
        was = before.objects.ref_at(holder, position)
        is_same_or_cut(after.ref_at(holder, position), was, before)
          or any repair in repairs { repair.holder == holder and repair.position == position }
      }
    }
}

pub spec fn is_same_or_cut(now: Id?, was: Id?, before: Survey) -> Bool {
  now == was or (now is none and was is some(target) and before.was_destroyed(target))
}

pub spec fn keeps_all_reachable(objects: Heap, fates: [Fate]) -> Bool {
  fates.get(heap.root) == Fate.kept and every id, each in fates {
    every position: Size {
      if each is :kept and objects.ref_at(id, position) is some(target) {
        fates.get(target) == Fate.kept
      }
    }
  }
}

pub spec fn has_nothing_dangling(objects: Heap, fates: [Fate]) -> Bool {
  every id, each in fates {
    every position: Size {
      if each is :kept | :set_aside and objects.ref_at(id, position) is some(target) {
        fates.get(target) is some(:kept | :set_aside)
      }
    }
  }
}

// An owner that can't be found is one of the faults.
pub spec fn may_be_cut_off(found: Survey, types: Layouts, id: Int) -> Bool {
  object = found.objects.objects.get(id) else return false
  (any fault in found.faults { fault.id == id })
    or fits_a_field(found, types, id)
    or fits_a_lost_link(found, types, object.kind)
}

// The kept objects, and no others, have copies in `loaded`, in the same order.
pub spec fn Outcome.is_saved_as(self, loaded: Heap) -> Bool {
  is_kept = @fates.map(fate => fate is :kept)
  heap.is_numbering(@new_ids, is_kept)
    and loaded.objects.size == is_kept.count(keep => keep)
    and every id, new_id in @new_ids {
      if new_id is some(place) { heap.is_copy(@objects, id, loaded, place, @new_ids) }
    }
}

// What decisions rely on in a plain run.
pub spec fn Outcome.is_consistent(self) -> Bool {
  @objects.is_well_formed()
    and @fates.size == @objects.objects.size
    and heap.is_numbering(@new_ids, @fates.map(fate => fate is :kept))
    and keeps_all_reachable(@objects, @fates)
    and has_nothing_dangling(@objects, @fates)
    and every fate in @fates { fate is not :dropped }
}

// FORMAT.md's rule for owners: an object is owned through at most one reference, and its owner link
// names that reference's holder. Only the holders that can be reached have to keep it.
import ./heap { Heap, Id }
import ./layouts { Layouts }

// An `own` reference that isn't null.
pub data Hold { holder: Id, position: Size, target: Id }

// Calls `visit` with each object that this one owns, and whose owner link agrees.
pub inline fn each_held(objects: Heap, types: Layouts, holder: Id, visit: fn(Id)) {
  layout = types.types[objects.objects[holder].kind]
  for position, ref in objects.refs_of(holder) {
    if ref is some(target) and layout.slot(position).mode is :own {
      if objects.objects[target].owner == holder { visit(target) }
    }
  }
}

// The holds that no owner link vouches for. A link vouches only for its owner's first.
pub fn unconfirmed(objects: Heap, types: Layouts) -> List<Hold> {
  var holds = List<Hold>(), is_held = List.filled(objects.objects.size, false)
  for id, object in objects.objects {
    holder = Id(id)
    layout = types.types[object.kind]
    for position, ref in objects.refs_of(holder) {
      if ref is some(target) and layout.slot(position).mode is :own {
        if objects.objects[target].owner != holder or replace(edit is_held[target], true) {
          holds.push(Hold { holder, position, target })
        }
      }
    }
  }

  holds
}

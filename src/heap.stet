// A game's objects in memory, apart from any file format, and the two halves of a collector:
// tracing what's reachable, and compacting it.
import ./layouts { Kind, Layout }

// The position of an object in a Heap.
pub type Id = u32

pub const root: Id = 0

pub data Span { start: Size, end: Size } where start <= end

// `refs` and `values` say where the object's fields are in the Heap's two lists.
pub data Object { kind: Kind, length: u32, owner: Id?, refs: Span, values: Span }

pub data Heap { objects: List<Object> = [], refs: List<Id?> = [], values: List<u32> = [] }

// Adds an object with no owner, whose references are null and whose values are zero.
pub fn Heap.add(edit self, kind: Kind, layout: Layout, length: u32) -> Id {
  refs = Span { start: @refs.size, end: @refs.size + layout.ref_count(length) }
  values = Span { start: @values.size, end: @values.size + layout.value_count(length) }
  @refs.grow_to(refs.end, none)
  @values.grow_to(values.end, 0)
  @objects.push(Object { kind, length, owner: none, refs, values })
  Id(@objects.size - 1)
}

pub fn Heap.refs_of(self, id: Id) -> edit [Id?] {
  span = @objects[id].refs
  @refs[span.start..span.end]
}

pub fn Heap.values_of(self, id: Id) -> edit [u32] {
  span = @objects[id].values
  @values[span.start..span.end]
}

// Marks the objects that can be reached from `starts`. Owner links aren't followed.
pub fn Heap.trace(self, starts: [Id]) -> List<Bool> {
  var is_marked = List.filled(@objects.size, false), pending = copy starts
  for id in starts { is_marked[id] = true }
  while pending.pop() is some(id) {
    for ref in @refs_of(id) {
      if ref is some(target) and not is_marked[target] {
        is_marked[target] = true
        pending.push(target)
      }
    }
  }

  is_marked
}

// Numbers the objects that are kept from 0, in their present order.
pub fn renumber(is_kept: [Bool]) -> List<Id?> {
  var new_ids = List<Id?>(), count: Id = 0
  for keep in is_kept {
    new_ids.push(if keep { count } else { none })
    if keep { count += 1 }
  }

  new_ids
}

// Copies the objects that have new ids. An owner link to one that doesn't is cleared.
pub fn Heap.compact(self, new_ids: [Id?]) -> Heap {
  var kept = Heap {}
  for id, object in @objects {
    if new_ids[id] is none { continue }
    (first_ref, first_value) = (kept.refs.size, kept.values.size)
    for ref in @refs_of(Id(id)) { kept.refs.push(forward(ref, new_ids)) }
    kept.values.extend(@values_of(Id(id)))
    kept.objects.push(Object {
      ..object,
      owner: forward(object.owner, new_ids),
      refs: Span { start: first_ref, end: kept.refs.size },
      values: Span { start: first_value, end: kept.values.size },
    })
  }

  kept
}

fn forward(ref: Id?, new_ids: [Id?]) -> Id? { new_ids[try ref] }

// A game's objects in memory, apart from any file format, and the two halves of a collector:
// tracing what's reachable, and compacting it.
import ./layouts { Kind, Layout }

// The position of an object in a Heap.
pub type Id = u32

pub const root: Id = 0

pub data Span { start: Size, end: Size } where start <= end

// `refs` and `values` say where the object's fields are in the Heap's two lists.
pub data Object { kind: Kind, length: u32, owner: Id?, refs: Span, values: Span }

pub data Heap { objects: List<Object> = [], refs: List<Id?> = [], values: List<u32> = [] }

// Each object has an Id, and no two share a place in `refs`, so a change to one leaves the others
// alone.
pub spec fn Heap.is_well_formed(self) -> Bool {
  @objects.size <= 1 << 32 and every id, object in @objects {
    object.refs.end <= @refs.size
      and every earlier in 0..id { @objects[earlier].refs.end <= object.refs.start }
  }
}

// Adds an object with no owner, whose references are null and whose values are zero.
pub fn Heap.add(edit self, kind: Kind, layout: Layout, length: u32) -> Id {
  claim if (old self).is_well_formed() { @is_well_formed() }

  refs = Span { start: @refs.size, end: @refs.size + layout.ref_count(length) }
  values = Span { start: @values.size, end: @values.size + layout.value_count(length) }
  @refs.grow_to(refs.end, none)
  @values.grow_to(values.end, 0)
  @objects.push(Object { kind, length, owner: none, refs, values })
  Id(@objects.size - 1)
}

pub fn Heap.refs_of(self, id: Id) -> edit [Id?] {
  span = @objects[id].refs
  @refs[span.start..span.end]
}

pub fn Heap.values_of(self, id: Id) -> edit [u32] {
  span = @objects[id].values
  @values[span.start..span.end]
}

// Returns none if the reference is null, or there's no such reference.
pub spec fn Heap.ref_at(self, holder: Int, position: Int) -> Id? {
  span = (try @objects.get(holder)).refs
  if 0 <= position < span.end - span.start { try @refs.get(span.start + position) } else { none }
}

pub fn Heap.set_ref(edit self, holder: Id, position: Size, target: Id?) {
  proved require @is_well_formed()
  claim @is_well_formed() and @objects == old @objects and @values == old @values
  claim every id: Id {
    every at: Size {
      @ref_at(id, at)
        == if id == holder and at == position { target } else { (old self).ref_at(id, at) }
    }
  }

  @refs_of(holder)[position] = target
}

// Adds this many null slots to the end of each of these lists.
pub fn Heap.lengthen(edit self, extra: Map<Id, u32>) {
  proved require @is_well_formed()
  claim @is_well_formed() and @values == old @values and @objects.size == (old @objects).size
  claim every id, object in @objects {
    was = (old @objects)[id]
    object.kind == was.kind
      and object.values == was.values
      and (object.length == was.length or extra.has(Id(id)))
  }

  claim every id: Id {
    every at: Size { @ref_at(id, at) == (old self).ref_at(id, at) }
  }

  var refs = List<Id?>()
  for id in 0..@objects.size {
    (start, added) = (refs.size, extra.get(Id(id)) else 0)
    refs.extend(@refs_of(Id(id)))
    refs.grow_by(added, none)
    @objects[id].refs = Span { start, end: refs.size }
    @objects[id].length += added
  }

  @refs = refs
}

// Whether these are the same objects with the same values. References and owners may differ.
pub spec fn Heap.has_values_of(self, other: Heap) -> Bool {
  @values == other.values and @objects.size == other.objects.size and every id, object in @objects {
    object == Object { ..other.objects[id], owner: object.owner }
  }
}

// Marks the objects that can be reached from `starts`. Owner links aren't followed.
pub fn Heap.trace(self, starts: [Id]) -> List<Bool> {
  claim result.size == @objects.size and every id in starts { result[id] }

  // Nothing that's marked refers to anything that isn't, so keeping those leaves nothing dangling.
  claim every id in 0..result.size {
    if result[id] { @has_marked_targets(id, result) }
  }

  var is_marked = List.filled(@objects.size, false), pending = copy starts
  for id in starts { is_marked[id] = true }

  while pending.pop() is some(id) {
    // A marked object is either waiting its turn, or has had its targets marked.
    invariant every other in 0..is_marked.size {
      if is_marked[other] {
        pending.any(each => each == other) or @has_marked_targets(other, is_marked)
      }
    }

    span = @objects[id].refs
    for at in span.start..span.end {
      invariant every start in starts { is_marked.get(start) == true }
      invariant every other in 0..is_marked.size {
        if is_marked[other] and other != id {
          pending.any(each => each == other) or @has_marked_targets(other, is_marked)
        }
      }

      invariant every done in span.start..at {
        if @refs.get(done) is some(some(target)) { is_marked.get(target) == true }
      }

      if @refs[at] is some(target) and not is_marked[target] {
        is_marked[target] = true
        pending.push(target)
      }
    }
  }

  is_marked
}

pub spec fn Heap.has_marked_targets(self, id: Int, is_marked: [Bool]) -> Bool {
  span = @objects[id].refs
  every at in span.start..span.end {
    if @refs.get(at) is some(some(target)) { is_marked.get(target) == true }
  }
}

// `new_ids` says what became of each of the old objects.
pub data Compacted { objects: Heap, new_ids: List<Id?> }

// Copies the objects that are kept, in order. An owner link to one that isn't is cleared.
pub fn Heap.compact(self, is_kept: [Bool]) -> Compacted {
  require is_kept.size == @objects.size
  claim is_numbering(result.new_ids, is_kept)
  claim result.objects.objects.size == is_kept.count(keep => keep)
  claim every id, new_id in result.new_ids {
    if new_id is some(place) { is_copy(self, id, result.objects, place, result.new_ids) }
  }

  new_ids = renumber(is_kept)
  var kept = Heap {}
  for id in 0..@objects.size {
    invariant kept.objects.size == is_kept[..id].count(keep => keep)

    if is_kept[id] { kept.add_copy(self, Id(id), new_ids) }
  }

  Compacted { objects: kept, new_ids }
}

// Like `compact`, but copies the objects in this order.
pub fn Heap.arrange(self, order: [Id]) -> Compacted {
  claim result.new_ids.size == @objects.size
  claim every id in order { result.new_ids.get(id) is some(some(_)) }
  claim every id, new_id in result.new_ids {
    if new_id is some(place) {
      order.get(place) is some(source)
        and source == id
        and is_copy(self, id, result.objects, place, result.new_ids)
    }
  }

  var new_ids: List<Id?> = List.filled(@objects.size, none), kept = Heap {}
  for place, id in order { new_ids[id] = Id(place) }
  for place, id in order {
    invariant kept.objects.size == place
    invariant every done in 0..place { is_copy(self, order[done], kept, done, new_ids) }

    kept.add_copy(self, id, new_ids)
  }

  Compacted { objects: kept, new_ids }
}

fn Heap.add_copy(edit self, from: Heap, id: Id, new_ids: [Id?]) {
  claim @objects.size == (old @objects).size + 1
  claim is_copy(from, id, self, (old @objects).size, new_ids)
  claim @objects.starts_with(old @objects)
  claim @refs.starts_with(old @refs) and @values.starts_with(old @values)

  object = from.objects[id]
  (first_ref, first_value) = (@refs.size, @values.size)
  for ref in from.refs_of(id) { @refs.push(forward(ref, new_ids)) }
  @values.extend(from.values_of(id))
  @objects.push(Object {
    ..object,
    owner: forward(object.owner, new_ids),
    refs: Span { start: first_ref, end: @refs.size },
    values: Span { start: first_value, end: @values.size },
  })
}

// Each object that's kept has the number of those before it, so no two share one.
pub spec fn is_numbering(new_ids: [Id?], is_kept: [Bool]) -> Bool {
  new_ids.size == is_kept.size and every id, new_id in new_ids {
    if new_id is some(place) {
      is_kept[id] and place == is_kept[..id].count(keep => keep)
    } else {
      not is_kept[id]
    }
  }
}

// The copy has the same type, length and values, and refers to the copies of the same objects.
pub spec fn is_copy(from: Heap, id: Int, to: Heap, place: Int, new_ids: [Id?]) -> Bool {
  before = from.objects.get(id) else return false
  after = to.objects.get(place) else return false
  before.kind == after.kind
    and before.length == after.length
    and after.values.end <= to.values.size
    and after.refs.end <= to.refs.size
    and after.values.end - after.values.start == before.values.end - before.values.start
    and after.refs.end - after.refs.start == before.refs.end - before.refs.start
    and (every at in 0..before.values.end - before.values.start {
      to.values.get(after.values.start + at) == from.values.get(before.values.start + at)
    })
    and (every at in 0..before.refs.end - before.refs.start {
      match from.refs.get(before.refs.start + at) {
        some(some(target)) => new_ids.get(target) == some(to.refs[after.refs.start + at])
        else => to.refs[after.refs.start + at] is none
      }
    })
}

fn renumber(is_kept: [Bool]) -> List<Id?> {
  claim is_numbering(result, is_kept)

  var new_ids = List<Id?>(), count: Id = 0
  for keep in is_kept {
    new_ids.push(if keep { count } else { none })
    if keep { count += 1 }
  }

  new_ids
}

fn forward(ref: Id?, new_ids: [Id?]) -> Id? { new_ids[try ref] }

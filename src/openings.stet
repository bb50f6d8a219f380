// The places that decisions can still fill.
import ./heap { Id }

pub type Openings {
  is_open: Map<(Id, Size), Bool> = Map(),  // In order of holder, and then of position.
  resume_at: Map<Id, Size> = Map(),        // The entry at which to look for each list's next slot.
  ends: Map<Id, Size> = Map(),             // The length of each list that can grow.
}

pub fn Openings.new() -> Openings { Openings {} }

// Places have to be added in order. A new object's always are, since it has the highest id.
pub fn Openings.add(edit self, holder: Id, position: Size) {
  require @is_open.is_empty() or @is_open.key_at(@is_open.size - 1) < (holder, position)

  @is_open[(holder, position)] = true
}

pub fn Openings.let_grow(edit self, list: Id, length: Size) { @ends[list] = length }

// Returns false if the place isn't open.
pub fn Openings.fill(edit self, holder: Id, position: Size) -> Bool {
  edit is_open = @is_open.get((holder, position)) else return false
  replace(edit is_open, false)
}

// Fills a list's first open slot, or else a new one at its end. Returns none if the list is full.
pub fn Openings.fill_next(edit self, list: Id) -> Size? {
  edit at = @resume_at.get_or_insert_by(list, () => first_entry(@is_open, list))
  while at < @is_open.size and @is_open.key_at(at).0 == list {
    at += 1
    if replace(edit @is_open.value_at(at - 1), false) { return @is_open.key_at(at - 1).1 }
  }

  edit end = @ends.get(list) else return none
  end += 1
  end - 1
}

// Where this holder's places start, or would.
fn first_entry(places: Map<(Id, Size), Bool>, holder: Id) -> Size {
  places.size.partition_point(at => places.key_at(at).0 < holder)
}

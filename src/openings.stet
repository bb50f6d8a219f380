// The places that decisions can still fill.
import ./heap { Id }

type Opening { holder: Id, position: Size, is_filled: Bool = false }

pub type Openings {
  places: List<Opening> = [],        // In order of holder, and then of position.
  resume_at: Map<Id, Size> = Map(),  // Where in `places` to look for each list's next open slot.
  ends: Map<Id, Size> = Map(),       // The length of each list that can grow.
}

pub fn Openings.new() -> Openings { Openings {} }

// Places have to be added in order. A new object's always are, since it has the highest id.
pub fn Openings.add(edit self, holder: Id, position: Size) {
  require if @places.last() is some(last) { (last.holder, last.position) < (holder, position) }

  @places.push(Opening { holder, position })
}

pub fn Openings.let_grow(edit self, list: Id, length: Size) { @ends[list] = length }

// Returns false if the place isn't open.
pub fn Openings.fill(edit self, holder: Id, position: Size) -> Bool {
  edit place = @places.get(first_from(@places, holder, position)) else return false
  place.holder == holder and place.position == position and not replace(edit place.is_filled, true)
}

// Fills a list's first open slot, or else a new one at its end. Returns none if the list is full.
pub fn Openings.fill_next(edit self, list: Id) -> Size? {
  edit at = @resume_at.get_or_insert_by(list, () => first_from(@places, list, 0))
  while edit @places.get(at) is some(place) and place.holder == list {
    at += 1
    if not replace(edit place.is_filled, true) { return place.position }
  }

  edit end = @ends.get(list) else return none
  end += 1
  end - 1
}

// Where this place is among the others, or would be.
fn first_from(places: [Opening], holder: Id, position: Size) -> Size {
  places.partition_point(each => (each.holder, each.position) < (holder, position))
}

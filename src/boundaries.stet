// Finds where the objects start in an image that may be damaged.
//
// The search steps from each object to the next by its size, even over ruined words. While those
// steps lead from the root or from a landmark, it's *on track*, and takes no data for a header.
// Where there's no header it loses track, and tries each word in turn. Then it may come on a
// *look-alike*: ints or text that have the form of a header, seal and all. So until it's back on
// track, it passes over any header whose object would cover a landmark. Any other look-alike is
// taken for an object.
import ./encoding { Header, header_words }
import ./headers
import ./landmarks { Landmarks }
import ./layouts { Kind, Layouts }
import ./sectors { Address, Image }

pub data Site { address: u32, header: Header }

// A stretch of the heap that belongs to no object whose header can be read.
pub data Gap { start: Address, end: Address }

// The sites and gaps are in address order, and together they cover the heap.
pub data Boundaries {
  sites: List<Site>,
  gaps: List<Gap>,
  trusted_stand_ins: Map<Address, Kind>,  // Those in the gaps that count as landmarks.
}

pub fn find(image: Image, types: Layouts) -> Boundaries {
  claim never panics
  claim terminates

  var sites = List<Site>(), gaps = List<Gap>(), bearings = Bearings {}
  var at: Address = sectors.heap_start, covered: Address = sectors.heap_start
  last_start = image.present_end() - header_words
  while at <= last_start {
    bearings.move_to(at)
    if headers.object_at(image, at, types) is some((header, end)) and bearings.allows(end) {
      if covered < at { gaps.push(Gap { start: covered, end: at }) }
      sites.push(Site { address: u32(at), header })
      at = end
      covered = end
    } else {
      bearings.lose_track(image, types)
      at += 1
    }
  }

  if covered < image.heap_end() { gaps.push(Gap { start: covered, end: image.heap_end() }) }
  Boundaries { sites, gaps, trusted_stand_ins: bearings.landmarks?.trusted_stand_ins else Map() }
}

// How far the search can believe a header where it is now.
type Bearings {
  is_on_track: Bool = true,
  landmarks: Landmarks? = none,  // They're only looked for once the search first loses track.
  next_landmark: Size = 0,       // While it's off track, the first from here on.
}

// The search is back on track once it comes to an object that's a landmark.
fn Bearings.move_to(edit self, at: Address) {
  if not @is_on_track and @landmarks is some(known) {
    if @next_landmark < at { @next_landmark = known.next(at) else sectors.max_address }
    @is_on_track = known.is_start(at)
  }
}

// Whether an object that starts here may run to `end`.
fn Bearings.allows(self, end: Address) -> Bool { @is_on_track or end <= @next_landmark }

fn Bearings.lose_track(edit self, image: Image, types: Layouts) {
  if @landmarks is none { @landmarks = landmarks.find(image, types) }
  @is_on_track = false
}

// The best few itineraries that a search has met so far.
import ./itinerary { Opening, Score, Stop }

// The stops are in order of time.
pub data Entry { score: Score, stops: List<Stop> }

// The best entry is first.
pub type Shortlist { room: Size, pub readonly entries: List<Entry> = [] }

pub fn Shortlist.new(room: Size) -> Shortlist { Shortlist { room } }

pub fn Shortlist.is_full(self) -> Bool { @entries.size >= @room }

// Whether an entry with this score would get in. A tie goes to the one that came first, which lets
// the search skip the many that can only tie.
pub fn Shortlist.wants(self, score: Score) -> Bool {
  not @is_full() or (@entries.last() is some(worst) and score < worst.score)
}

pub fn Shortlist.offer(edit self, take entry: Entry) {
  if @entries.any(known => is_same_schedule(known.stops, entry.stops)) { return }
  @entries.insert(@entries.partition_point(known => known.score <= entry.score), entry)
  @entries.truncate(@room)
}

// Two visits of one type can swap their openings, which doesn't give the person another choice.
fn is_same_schedule(a: [Stop], b: [Stop]) -> Bool {
  a.size == b.size and a.all(stop => b.any(other => looks_the_same(stop.opening, other.opening)))
}

// Two clinicians may each have an opening at the same time and place.
pub fn looks_the_same(a: Opening, b: Opening) -> Bool {
  a.start == b.start and a.end == b.end and a.building == b.building and a.service == b.service
}

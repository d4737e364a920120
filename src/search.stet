// Finds the best itineraries. Trying every combination of openings would take too long, so this
// splits the visits among days first, and only timetables the splits that could make the shortlist.
//
// It judges a split by its floor, which is a score that none of its timetables can beat. A floor
// that's too low only costs time. There are three tables of them:
// - `trip_floors` has the best single trip for each day and group of visits, ignoring the other
//   trips. It's filled before the search.
// - `rest_floors` has the best that a group can do in so many trips, from some day on. It's filled
//   before the search too, with sums of trip floors, which ignore the gaps between their trips.
//   `raise_rest_floors` later replaces some of those with higher ones that allow for the gaps.
// - `tied_floors` has the best that some trips can do together, if gaps tie their times. It's
//   filled as the search needs it.
import ./campus { Campus }
import ./itinerary { Itinerary, Opening, Score, checked, is_valid_for, no_trips }
import ./my_times { MyTimes }
import ./request { Request, Visit }
import ./shortlist { Entry, Shortlist, looks_the_same }
import ./timetable { Trip }
import ./windows { Window, narrow }

// Returns the `count` best itineraries, best first, or all of them if there are fewer.
// None of the openings may have started.
pub fn best_itineraries(
  asked: Request,
  map: Campus,
  times: MyTimes,
  openings: [Opening],
  count: Size,
) -> List<Itinerary> {
  claim every plan in result { is_valid_for(asked, map, times, plan) }
  claim every plan in result {
    every opening in plan.openings { openings.has(opening) }
  }

  offered = asked.visits.map(
    visit => choices(openings.filter(opening => suits_this_visit(visit, times, opening)))
  )
  var options = List<Window>()
  for list in offered { options.push(Window(list)) }
  if not narrow(edit options, asked.gaps) { return [] }

  var search = Search { asked, map, times, options, days: days_of(map, options) }
  search.find_floors()

  // If some of the visits can't be made together, the whole search would find that out again for
  // each way of placing the others. A group's parts come before it.
  for group in 1..search.everyone() {
    if search.shortlist_for(group, 1).is_empty() { return [] }
  }

  search.shortlist_for(search.everyone(), count)
    .map(entry => to_itinerary(asked, map, times, openings, entry))
}

// The survey keeps an opening if it suits some visit. It may still be too soon for another of its
// type that has a longer check-in.
fn suits_this_visit(visit: Visit, times: MyTimes, opening: Opening) -> Bool {
  opening.service == visit.service
    and (visit.check_in == 0m or times.allows_trip(visit.due_at(opening.start), opening.end))
}

// Sorts one service's openings by time, and keeps one of any that look the same.
fn choices(take openings: List<Opening>) -> List<Opening> {
  openings.sort_by(opening => (opening.start, opening.end, Int(opening.building)))
  var kept = List<Opening>()
  for opening in take openings {
    if not (kept.last() is some(last) and looks_the_same(last, opening)) { kept.push(opening) }
  }

  kept
}

fn to_itinerary(
  asked: Request,
  map: Campus,
  times: MyTimes,
  offered: [Opening],
  entry: Entry,
) -> Itinerary {
  claim is_valid_for(asked, map, times, result)
  claim every opening in result.openings { offered.has(opening) }

  openings = entry.stops.sorted_by(stop => stop.visit).map(stop => stop.opening)
  if not openings.all(opening => offered.has(opening)) {
    panic("the search only proposes openings that it was given")
  }

  checked(asked, map, times, openings) else panic("the search only proposes valid itineraries")
}

// ## Days and groups

// The first and last starts of the openings on one date.
data Day { first_start: Moment, last_start: Moment }

fn days_of(map: Campus, options: [Window]) -> List<Day> {
  starts = options.flat_map(window => window.openings.map(opening => opening.start)).sorted()
  starts
    .chunks_by(start => map.date_at(start))
    .map(day => Day { first_start: day[0], last_start: day[day.size - 1] })
}

fn Day.restrict(self, edit window: Window) {
  window.start_from(@first_start)
  window.start_by(@last_start)
  window = Window(window.openings)  // The day's own longest opening gives tighter bounds.
}

// A set of visits, with a bit for each.
type Group = Int where 0 <= it < 1 << request.max_visits

fn members(group: Group) -> List<Size> {
  var visits = List<Size>()
  for visit in 0..request.max_visits {
    if (group & (1 << visit)) != 0 { visits.push(visit) }
  }

  visits
}

fn is_within(part: Group, whole: Group) -> Bool { (part & whole) == part }

// ## The search

// A trip whose times haven't been chosen.
data Outing { day: Size, group: Group }

// Some visits that are still to be made, in exactly this many trips, on this day or later.
data Rest { group: Group, trip_count: Size, first_day: Size }

fn Rest.after_trip(self, group: Group, day: Size) -> Rest {
  Rest { group: @group & ~group, trip_count: @trip_count - 1, first_day: day + 1 }
}

// Where a table has no floor, the visits can't be made at all.
type Search {
  asked: read Request,
  map: read Campus,
  times: read MyTimes,
  options: [Window],
  days: List<Day>,
  trip_floors: Map<Outing, Score> = Map(),
  rest_floors: Map<Rest, Score> = Map(),
  raised: Set<(Group, Size)> = Set(),  // the groups and trip counts whose rest floors were raised
  tied_floors: Map<List<Outing>, Score?> = Map(),
}

fn Search.everyone(self) -> Group { (1 << @asked.visits.size) - 1 }

// Returns the best ways to make this group's visits. Any other visit only has to be left an
// opening.
fn Search.shortlist_for(edit self, group: Group, count: Size) -> List<Entry> {
  var best = Shortlist(count)
  for trip_count in 1..=members(group).size {
    if best.is_full() { break }
    @raise_rest_floors(group, trip_count - 1)
    @split(@options, Rest { group, trip_count, first_day: 0 }, [], edit best)
  }

  best.entries
}

// Tries each way of following the trips that are `planned` with one or more trips for the rest.
fn Search.split(edit self, options: [Window], rest: Rest, planned: [Outing], edit best: Shortlist) {
  var so_far = @planned_floor(planned, @tied_among(planned)) else return
  for window in options { so_far.finish = max(so_far.finish, window.first_end()) }

  visits = members(rest.group)
  for day in rest.first_day..@days.size {
    if visits.any(visit => options[visit].last_start() < @days[day].first_start) { break }
    from_here = Rest { ..rest, first_day: day }
    if not best.wants(so_far.plus(@rest_floor(from_here) else break)) { break }
    @split_at(options, from_here, planned, so_far, edit best)
  }
}

// Tries just the ways that have a trip on the rest's first day. `so_far` is a floor for the trips
// that are planned.
fn Search.split_at(
  edit self,
  options: [Window],
  rest: Rest,
  planned: [Outing],
  so_far: Score,
  edit best: Shortlist,
) {
  day = rest.first_day
  for group in 1..=rest.group {
    floor = @floor_with_trip(rest, group, day) else continue
    if not best.wants(so_far.plus(floor)) { continue }

    later = rest.after_trip(group, day)
    var narrowed = copy options
    for visit in members(group) { @days[day].restrict(edit narrowed[visit]) }
    for visit in members(later.group) { narrowed[visit].start_from(@days[day + 1].first_start) }
    if not narrow(edit narrowed, @asked.gaps) { continue }

    outings = planned + [Outing { day, group }]
    if later.trip_count == 0 {
      @finish_split(narrowed, outings, edit best)
    } else {
      @split(narrowed, later, outings, edit best)
    }
  }
}

// Timetables a split that has all of its trips, unless its floor rules it out.
fn Search.finish_split(edit self, options: [Window], planned: [Outing], edit best: Shortlist) {
  // If all of the trips are tied, finding their floor would only be timetabling them twice.
  tied = @tied_among(planned)
  if tied == planned or (@planned_floor(planned, tied) is some(floor) and best.wants(floor)) {
    @fill(options, planned, edit best)
  }
}

fn Search.fill(self, options: [Window], outings: [Outing], edit best: Shortlist) {
  // A trip has no floor while that's being worked out.
  trips = outings.map(outing => {
    Trip { visits: members(outing.group), floor: @trip_floors.get(outing) else no_trips }
  })

  timetable.fill(@map, @times, @asked, trips, options, edit best)
}

// ## Floors for one trip, and for the rest

// Each floor is worked out from those of smaller groups and later days.
fn Search.find_floors(edit self) {
  for day in reverse 0..@days.size {
    for group in 1..=@everyone() {
      outing = Outing { day, group }
      if @find_trip_floor(outing) is some(floor) { @trip_floors[outing] = floor }
      for trip_count in 1..=@asked.visits.size {
        rest = Rest { group, trip_count, first_day: day }
        if @find_rest_floor(rest) is some(floor) { @rest_floors[rest] = floor }
      }
    }
  }
}

fn Search.find_trip_floor(self, outing: Outing) -> Score? {
  // If some of the visits don't fit in the day, finding that out again with more would be slow.
  for part in 1..outing.group {
    if not is_within(part, outing.group) { continue }
    if not @trip_floors.has(Outing { ..outing, group: part }) { return none }
  }

  @timetabled_floor([outing])
}

// Returns the best score of just these trips, which is a floor for them in any split. Any other
// visit only has to be left an opening.
fn Search.timetabled_floor(self, outings: [Outing]) -> Score? {
  var narrowed = copy @options
  for outing in outings {
    for visit in members(outing.group) { @days[outing.day].restrict(edit narrowed[visit]) }
  }

  if not narrow(edit narrowed, @asked.gaps) { return none }
  var best = Shortlist(1)
  @fill(narrowed, outings, edit best)
  best.entries.first()?.score
}

// Either the first day has no trip, or it has one for some of the visits.
fn Search.find_rest_floor(self, rest: Rest) -> Score? {
  var best = @rest_floor(Rest { ..rest, first_day: rest.first_day + 1 })
  for group in 1..=rest.group {
    floor = @floor_with_trip(rest, group, rest.first_day) else continue
    best = min(floor, best else floor)
  }

  best
}

fn Search.rest_floor(self, rest: Rest) -> Score? {
  if rest.group == 0 and rest.trip_count == 0 { no_trips } else { @rest_floors.get(rest) }
}

// Returns the floor for `rest`, if its first trip is for this group on this day.
fn Search.floor_with_trip(self, rest: Rest, group: Group, day: Size) -> Score? {
  if not is_within(group, rest.group) { return none }
  (try @trip_floors.get(Outing { day, group })).plus(try @rest_floor(rest.after_trip(group, day)))
}

// At first a rest floor ignores the gaps between its trips, so it may promise what can't be had.
// The search would find that out again for each choice of days for the trips before them. This
// searches each part of `whole` that has a gap, in this many trips, and makes its best score the
// floor.
//
// It runs before a search for one trip more. Its own searches only read the floors for fewer trips,
// so no floor changes while a split is relying on it.
fn Search.raise_rest_floors(edit self, whole: Group, trip_count: Size) {
  // It takes two trips to have a gap between trips.
  if trip_count < 2 { return }

  for group in 1..whole {
    visits = members(group)
    has_gap = @asked.gaps.any(gap => visits.has(gap.first) and visits.has(gap.then))
    if not has_gap or not is_within(group, whole) or @raised.has((group, trip_count)) { continue }
    @raised.add((group, trip_count))

    var best = Shortlist(1)
    for day in reverse 0..@days.size {
      rest = Rest { group, trip_count, first_day: day }
      @split_at(@options, rest, [], no_trips, edit best)
      match best.entries.first() {
        some(entry) => @rest_floors[rest] = entry.score
        none => _ = @rest_floors.swap_remove(rest)
      }
    }
  }
}

// ## Floors for trips that are tied

// Returns the floor for the planned trips, given those of them that are tied.
fn Search.planned_floor(edit self, planned: [Outing], tied: [Outing]) -> Score? {
  var floor = try @tied_floor(tied)
  for outing in planned {
    if not tied.has(outing) { floor = floor.plus(@trip_floors[outing]) }
  }

  floor
}

fn Search.tied_among(self, planned: [Outing]) -> List<Outing> {
  planned.filter(outing => planned.any(other => @are_tied(outing, other)))
}

// Whether a gap between these trips may limit their times. Most choices of days leave it so much
// room that it can't.
fn Search.are_tied(self, a: Outing, b: Outing) -> Bool {
  (earlier, later) = if a.day < b.day { (a, b) } else { (b, a) }
  from = @days[earlier.day]
  to = @days[later.day]
  a != b and @asked.gaps.any(gap => {
    shortest = to.first_start - from.last_start - @options[gap.first].length_limit
    longest = to.last_start - from.first_start
    is_within(1 << gap.first, earlier.group)
      and is_within(1 << gap.then, later.group)
      and (shortest < gap.least or longest > (gap.most else longest))
  })
}

// Trips that are tied may have more waiting together than apart. Without this, they'd be timetabled
// again for each choice of days for the other trips.
fn Search.tied_floor(edit self, tied: [Outing]) -> Score? {
  if tied.is_empty() { return no_trips }
  if not @tied_floors.has(tied) { @tied_floors[copy tied] = @timetabled_floor(tied) }
  @tied_floors[tied]
}

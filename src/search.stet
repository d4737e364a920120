// Finds the best itineraries. Trying every combination of openings would take too long, so this
// first works out the best single trip for each day and each group of visits, ignoring the other
// trips. That gives a floor for every way of splitting the visits among days, and only the splits
// that could make the shortlist are timetabled.
import ./campus { Campus }
import ./itinerary { Itinerary, Opening, Score, checked, is_valid_for, no_trips }
import ./my_times { MyTimes }
import ./request { Request, Visit }
import ./shortlist { Entry, Shortlist, looks_the_same }
import ./timetable { Trip }
import ./windows { Window, narrow }

// Returns the `count` best itineraries, best first, or all of them if there are fewer.
// None of the openings may have started.
pub fn best_itineraries(
  asked: Request,
  map: Campus,
  times: MyTimes,
  openings: [Opening],
  count: Size,
) -> List<Itinerary> {
  claim every plan in result { is_valid_for(asked, map, times, plan) }
  claim every plan in result {
    every opening in plan.openings { openings.has(opening) }
  }

  offered =
    asked.visits.map(visit => choices(openings.filter(opening => suits(visit, times, opening))))
  var options = List<Window>()
  for list in offered { options.push(Window(list)) }
  if not narrow(edit options, asked.gaps) { return [] }

  var search = Search { asked, map, times, days: days_of(map, options) }
  search.find_floors(options)

  // If some of the visits can't be made together, the whole search would find that out again for
  // each way of placing the others. A group's parts come before it.
  for group in 1..search.everyone() {
    if search.best_for(options, group, 1).is_empty() { return [] }
  }

  search.best_for(options, search.everyone(), count)
    .map(entry => to_itinerary(asked, map, times, openings, entry))
}

// An opening may suit one visit, and be too soon for another of its type that has a longer
// check-in.
fn suits(visit: Visit, times: MyTimes, opening: Opening) -> Bool {
  opening.service == visit.service
    and (visit.check_in == 0m or times.allows_trip(visit.due_at(opening.start), opening.end))
}

// Sorts one service's openings by time, and keeps one of any that look the same.
fn choices(take openings: List<Opening>) -> List<Opening> {
  openings.sort_by(opening => (opening.start, opening.end, Int(opening.building)))
  var kept = List<Opening>()
  for opening in take openings {
    if not (kept.last() is some(last) and looks_the_same(last, opening)) { kept.push(opening) }
  }

  kept
}

fn to_itinerary(
  asked: Request,
  map: Campus,
  times: MyTimes,
  offered: [Opening],
  entry: Entry,
) -> Itinerary {
  claim is_valid_for(asked, map, times, result)
  claim every opening in result.openings { offered.has(opening) }

  openings = entry.stops.sorted_by(stop => stop.visit).map(stop => stop.opening)
  if not openings.all(opening => offered.has(opening)) {
    panic("the search only proposes openings that it was given")
  }

  checked(asked, map, times, openings) else panic("the search only proposes valid itineraries")
}

// ## Days and groups

// The first and last starts of the openings on one date.
data Day { first_start: Moment, last_start: Moment }

fn days_of(map: Campus, options: [Window]) -> List<Day> {
  starts = options.flat_map(window => window.openings.map(opening => opening.start)).sorted()
  starts
    .chunks_by(start => map.date_at(start))
    .map(day => Day { first_start: day[0], last_start: day[day.size - 1] })
}

fn Day.restrict(self, edit window: Window) {
  window.start_from(@first_start)
  window.start_by(@last_start)
  window = Window(window.openings)  // The day's own longest opening gives tighter bounds.
}

// A set of visits, with a bit for each.
type Group = Int where 0 <= it < 1 << request.max_visits

fn members(group: Group) -> List<Size> {
  var visits = List<Size>()
  for visit in 0..request.max_visits {
    if (group & (1 << visit)) != 0 { visits.push(visit) }
  }

  visits
}

fn is_within(part: Group, whole: Group) -> Bool { (part & whole) == part }

// ## The search

// Some visits that are still to be made, in exactly this many trips, on this day or later.
data Rest { group: Group, trip_count: Size, first_day: Size }

fn Rest.after_trip(self, group: Group, day: Size) -> Rest {
  Rest { group: @group & ~group, trip_count: @trip_count - 1, first_day: day + 1 }
}

// A floor is a score that can't be beaten. Where a table has none, the visits can't be made at all.
type Search {
  asked: read Request,
  map: read Campus,
  times: read MyTimes,
  days: List<Day>,
  trip_floors: Map<(Size, Group), Score> = Map(),  // by day
  rest_floors: Map<Rest, Score> = Map(),
  raised: Set<(Group, Size)> = Set(),  // by trip count
}

fn Search.everyone(self) -> Group { (1 << @asked.visits.size) - 1 }

// Each floor is worked out from those of smaller groups and later days.
fn Search.find_floors(edit self, options: [Window]) {
  for day in reverse 0..@days.size {
    for group in 1..=@everyone() {
      if @best_trip(options, day, group) is some(floor) { @trip_floors[(day, group)] = floor }
      for trip_count in 1..=@asked.visits.size {
        rest = Rest { group, trip_count, first_day: day }
        if @best_rest(rest) is some(floor) { @rest_floors[rest] = floor }
      }
    }
  }
}

fn Search.best_trip(self, options: [Window], day: Size, group: Group) -> Score? {
  // If some of the visits don't fit in the day, finding that out again with more would be slow.
  for part in 1..group {
    if is_within(part, group) and not @trip_floors.has((day, part)) { return none }
  }

  trip = Trip { visits: members(group), floor: no_trips }
  var narrowed = copy options
  for visit in trip.visits { @days[day].restrict(edit narrowed[visit]) }
  if not narrow(edit narrowed, @asked.gaps) { return none }

  var best = Shortlist(1)
  timetable.fill(@map, @times, @asked, [trip], narrowed, edit best)
  best.entries.first()?.score
}

// Either the first day has no trip, or it has one for some of the visits.
fn Search.best_rest(self, rest: Rest) -> Score? {
  var best = @rest_floor(Rest { ..rest, first_day: rest.first_day + 1 })
  for group in 1..=rest.group {
    floor = @floor_with_trip(rest, group, rest.first_day) else continue
    best = min(floor, best else floor)
  }

  best
}

fn Search.rest_floor(self, rest: Rest) -> Score? {
  if rest.group == 0 and rest.trip_count == 0 { no_trips } else { @rest_floors.get(rest) }
}

// Returns the floor for `rest`, if its first trip is for this group on this day.
fn Search.floor_with_trip(self, rest: Rest, group: Group, day: Size) -> Score? {
  if not is_within(group, rest.group) { return none }
  (try @trip_floors.get((day, group))).plus(try @rest_floor(rest.after_trip(group, day)))
}

// At first a floor ignores the gaps between its trips, so it may promise what can't be had. The
// search would find that out again for each choice of days for the trips before them, and short
// hours or long check-ins can call for many trips. This has the floors of the group's parts allow
// for those gaps.
fn Search.raise_floors(edit self, options: [Window], whole: Group, trip_count: Size) {
  for group in 1..whole {
    visits = members(group)
    has_gap = @asked.gaps.any(gap => visits.has(gap.first) and visits.has(gap.then))
    if not has_gap or not is_within(group, whole) or @raised.has((group, trip_count)) { continue }
    @raised.add((group, trip_count))

    var best = Shortlist(1)
    for day in reverse 0..@days.size {
      rest = Rest { group, trip_count, first_day: day }
      @split_at(options, rest, [], no_trips, edit best)
      match best.entries.first() {
        some(entry) => @rest_floors[rest] = entry.score
        none => _ = @rest_floors.swap_remove(rest)
      }
    }
  }
}

// Returns the best ways to make this group's visits. Any other visit only has to be left an
// opening.
fn Search.best_for(edit self, options: [Window], group: Group, count: Size) -> List<Entry> {
  var best = Shortlist(count)
  for trip_count in 1..=members(group).size {
    if best.is_full() { break }

    // This only pays if visits with no gap between them may need trips of their own.
    if trip_count >= 3 and (@times.limits_trips() or @asked.has_check_ins()) {
      @raise_floors(options, group, trip_count - 1)
    }

    @split(options, Rest { group, trip_count, first_day: 0 }, [], edit best)
  }

  best.entries
}

// Tries each way of following the trips that are `planned` with trips for the rest.
fn Search.split(self, options: [Window], rest: Rest, planned: [Trip], edit best: Shortlist) {
  if rest.trip_count == 0 {
    return timetable.fill(@map, @times, @asked, planned, options, edit best)
  }

  var so_far = no_trips
  for trip in planned { so_far = so_far.plus(trip.floor) }
  for window in options { so_far.finish = max(so_far.finish, window.first_end()) }

  visits = members(rest.group)
  for day in rest.first_day..@days.size {
    if visits.any(visit => options[visit].last_start() < @days[day].first_start) { break }
    from_here = Rest { ..rest, first_day: day }
    if not best.wants(so_far.plus(@rest_floor(from_here) else break)) { break }
    @split_at(options, from_here, planned, so_far, edit best)
  }
}

// Tries just the ways that have a trip on the rest's first day.
fn Search.split_at(
  self,
  options: [Window],
  rest: Rest,
  planned: [Trip],
  so_far: Score,
  edit best: Shortlist,
) {
  day = rest.first_day
  for group in 1..=rest.group {
    floor = @floor_with_trip(rest, group, day) else continue
    if not best.wants(so_far.plus(floor)) { continue }

    trip = Trip { visits: members(group), floor: @trip_floors[(day, group)] }
    later = rest.after_trip(group, day)
    var narrowed = copy options
    for visit in trip.visits { @days[day].restrict(edit narrowed[visit]) }
    for visit in members(later.group) { narrowed[visit].start_from(@days[day + 1].first_start) }
    if narrow(edit narrowed, @asked.gaps) { @split(narrowed, later, planned + [trip], edit best) }
  }
}

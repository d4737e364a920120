// Chooses the times, once it's settled which visits share each trip. It places the stops in order
// of time, and tries each visit and opening for the next one. Each choice begins a branch.
//
// Four shortcuts leave branches untried. Each has a section below, which says why it misses
// nothing.
// - Floors: a branch that can't score well enough for the shortlist is given up.
// - Making room: each stop narrows the other visits' windows, and may leave one of them nothing.
// - Stand-ins: an opening is skipped if one that's as good was a dead end.
// - Known dead ends: the later trips aren't tried twice with the same choices.
import ./campus { Building, Campus }
import ./itinerary { Opening, Score, Stop, can_reach, no_trips }
import ./my_times { MyTimes }
import ./request { Gap, Request }
import ./shortlist { Entry, Shortlist }
import ./windows { Extent, Window, narrow }

// Some visits on one day. No choice of their times scores better than `floor`.
pub data Trip { visits: List<Size>, floor: Score }

type Timetable {
  map: read Campus,
  times: read MyTimes,
  asked: read Request,
  trips: [Trip],
  deadlines: Deadlines,
  placed: List<Size> = [],  // in order of time. Each has a window of one opening.
  // The least waiting with which the later trips were a dead end, by the choices left for them.
  dead_ends: Map<Choices, Duration> = Map(),
}

// Where a branch has got to.
data Progress {
  trip: Size,
  earlier: Score,             // of the trips before this one
  last_end: Moment,           // of all the openings that this trip began with
  waiting: Duration = 0m,     // in this trip
  free_from: Moment? = none,  // when its latest stop ends, or none if it has no stop yet
  deadline: Moment? = none,   // when it has to be over, if that's worth keeping
}

// Returns the trip's waiting, if its next stop starts then.
fn Progress.waiting_until(self, start: Moment) -> Duration {
  @waiting + (start - (@free_from else start))
}

// A dead end is a branch with no timetable that's good enough for the shortlist. The shortlist only
// gets harder to join, so a dead end stays one.
type Branch = offered | dead_end

// Offers `best` the timetables for these trips. Each visit's window has to lie within its trip's
// day. A visit that's in none of the trips is "left out". It isn't placed, but has to be left an
// opening.
pub fn fill(
  map: Campus,
  times: MyTimes,
  asked: Request,
  trips: [Trip],
  options: [Window],
  edit best: Shortlist,
) {
  var timetable = Timetable { map, times, asked, trips, deadlines: deadlines_for(asked, times) }
  _ = timetable.begin_trip(0, no_trips, options, edit best)
}

// ## Placing the stops

// `earlier` is the score of the trips before this one.
fn Timetable.begin_trip(
  edit self,
  trip: Size,
  earlier: Score,
  options: [Window],
  edit best: Shortlist,
) -> Branch {
  visits = @trips[trip].visits
  var last_end = options[visits[0]].last_end()
  for visit in visits[1..] { last_end = max(last_end, options[visit].last_end()) }
  @extend(options, Progress { trip, earlier, last_end }, edit best)
}

// Tries each of the trip's visits as its next stop, or ends the trip if all of them are placed.
fn Timetable.extend(
  edit self,
  options: [Window],
  progress: Progress,
  edit best: Shortlist,
) -> Branch {
  visits = @trips[progress.trip].visits
  if progress.free_from is some(finish) and visits.all(visit => @placed.has(visit)) {
    earlier = progress.earlier.plus(Score { trips: 1, waiting: progress.waiting, finish })
    if progress.trip == @trips.size - 1 { return @offer(options, earlier, edit best) }
    return @begin_later_trip(progress.trip + 1, earlier, options, edit best)
  }

  var branch = Branch.dead_end
  for visit in visits {
    if @placed.has(visit) { continue }
    if @try_openings(visit, options, progress, edit best) is :offered { branch = :offered }
  }

  branch
}

fn Timetable.offer(self, options: [Window], score: Score, edit best: Shortlist) -> Branch {
  stops = @placed.map(visit => Stop { visit, opening: options[visit].openings[0] })
  best.offer(Entry { score, stops })
  :offered
}

// Tries each of this visit's openings as the next stop.
fn Timetable.try_openings(
  edit self,
  visit: Size,
  options: [Window],
  progress: Progress,
  edit best: Shortlist,
) -> Branch {
  check_ins = @check_ins_after(visit, progress)
  var branch = Branch.dead_end, stand_ins = List<read Opening>()
  for at, opening in options[visit].openings {
    if stand_ins.any(tried => is_as_good(tried, opening)) { continue }

    // Later openings only add to the waiting and the finish.
    least_waiting = progress.waiting_until(opening.start) + check_ins
    if not best.wants(@floor(progress, least_waiting, opening.start)) { break }

    next = @stop_at(visit, opening, options, progress) else continue
    match @place(visit, at, options, next, edit best) {
      :offered => branch = :offered
      :dead_end => if @can_stand_in(visit, opening, options, progress) { stand_ins.push(opening) }
    }
  }

  branch
}

// Returns the progress once this opening is the next stop, or none if I can't get there in time or
// can't stay to its end.
fn Timetable.stop_at(
  self,
  visit: Size,
  opening: Opening,
  options: [Window],
  progress: Progress,
) -> Progress? {
  if not @has_time_to_walk(visit, opening, options) { return none }
  deadline = if progress.free_from is none {
    @deadline_from(@asked.visits[visit].due_at(opening.start), progress.last_end)
  } else {
    progress.deadline
  }

  if deadline is some(latest) and opening.end > latest { return none }
  waiting = progress.waiting_until(opening.start)
  Progress { ..progress, waiting, free_from: opening.end, deadline }
}

// Whether there's time to walk to this opening from each stop that's placed.
fn Timetable.has_time_to_walk(self, visit: Size, opening: Opening, options: [Window]) -> Bool {
  @placed.all(stop => can_reach(@map, options[stop].openings[0], @asked.visits[visit], opening))
}

// Gives the visit the opening at this position in its window, and carries on from there. `progress`
// already counts that stop. It's inline because a call here makes the whole search slower.
inline fn Timetable.place(
  edit self,
  visit: Size,
  at: Size,
  options: [Window],
  progress: Progress,
  edit best: Shortlist,
) -> Branch {
  opening = options[visit].openings[at]
  var narrowed = copy options
  narrowed[visit].keep_only(at)

  @placed.push(visit)
  is_promising = @make_room(opening, progress, edit narrowed)
    and best.wants(@outlook(opening, narrowed, progress))
  branch = if is_promising { @extend(narrowed, progress, edit best) } else { Branch.dead_end }
  _ = @placed.pop()
  branch
}

// ## Deadlines
// A trip's first stop settles when it has to be over, by my times and my longest trip.

// When a deadline is worth keeping. One that all of the trip's openings meet enforces no rule.
type Deadlines = not_needed | if_one_misses_it | always

fn deadlines_for(asked: Request, times: MyTimes) -> Deadlines {
  // Check-ins can make a trip too long for the day's own openings, whatever my times. With a
  // deadline, `can_follow` finds that out early.
  if asked.has_check_ins() { return :always }
  if times.limits_trips() { :if_one_misses_it } else { :not_needed }
}

// Returns the deadline of a trip that I'm due at from `due`, if it's worth keeping.
fn Timetable.deadline_from(self, due: Moment, last_end: Moment) -> Moment? {
  if @deadlines is :not_needed { return none }
  deadline = @times.deadline(due, last_end)
  if @deadlines is :always or deadline < last_end { deadline } else { none }
}

// ## Floors
// A floor is a score that no timetable in a branch can beat. If the shortlist doesn't want the
// floor, it wants none of them.

// Returns the floor if the current trip has at least this much waiting, and the timetable finishes
// no sooner than this.
fn Timetable.floor(self, progress: Progress, waiting: Duration, finish: Moment) -> Score {
  current = max(@trips[progress.trip].floor, Score { trips: 1, waiting, finish: no_trips.finish })
  var total = progress.earlier.plus(current)
  for trip in @trips[progress.trip + 1..] { total = total.plus(trip.floor) }
  Score { ..total, finish: max(total.finish, finish) }
}

// Returns the floor for carrying on from `latest` with these options.
fn Timetable.outlook(self, latest: Opening, options: [Window], progress: Progress) -> Score {
  // Until a visit starts, it's all waiting but for the other visits. Its own length is in both
  // `last_end` and `busy`, and so makes no difference.
  var last_end = latest.end, busy = 0m, finish = latest.end
  for visit in @trips[progress.trip].visits {
    if @placed.has(visit) { continue }
    longest = options[visit].longest()
    last_end = max(last_end, options[visit].first_start() + longest)
    busy += longest
    finish = max(finish, options[visit].first_end())
  }

  if progress.trip < @trips.size - 1 {
    for visit in @trips[@trips.size - 1].visits { finish = max(finish, options[visit].first_end()) }
  }

  @floor(progress, progress.waiting + max(last_end - latest.end - busy, 0m), finish)
}

// Returns how long the trip's other visits that aren't placed take to check in. All of that is
// waiting.
fn Timetable.check_ins_after(self, visit: Size, progress: Progress) -> Duration {
  var total = 0m
  for other in @trips[progress.trip].visits {
    if other != visit and not @placed.has(other) { total += @asked.visits[other].check_in }
  }

  total
}

// ## Making room
// This only drops openings that would break a rule, given the stops so far: those that are too
// soon after the latest stop, that run past the deadline or that can't meet a gap.

// Leaves the visits that aren't placed only what can follow `latest`, or returns false.
fn Timetable.make_room(self, latest: Opening, progress: Progress, edit options: [Window]) -> Bool {
  for trip in @trips[progress.trip..] {
    for visit in trip.visits {
      if not @placed.has(visit) {
        options[visit].start_from(latest.end + @asked.visits[visit].check_in)
      }
    }
  }

  deadline = progress.deadline else return narrow(edit options, @asked.gaps)
  left = @trips[progress.trip].visits.filter(visit => not @placed.has(visit))
  for visit in left { options[visit].end_by(deadline) }
  narrow(edit options, @asked.gaps) and @can_follow(latest, left, options, deadline)
}

// Whether these visits could follow `latest` by the deadline, if there were no gaps. Without this,
// a trip that's a few minutes too long would be tried with every choice of its times.
fn Timetable.can_follow(
  self,
  latest: Opening,
  visits: [Size],
  options: [Window],
  deadline: Moment,
) -> Bool {
  if visits.is_empty() { return true }
  for visit in visits {
    others = visits.filter(other => other != visit)
    var window = options[visit], failed = List<(Building, Moment)>()
    wanted = @asked.visits[visit]
    window.start_from(latest.end + wanted.check_in)
    for opening in window.openings {
      // It's no use ending later in a building that has already been tried.
      if failed.any(((building, end)) => building == opening.building and end <= opening.end) {
        continue
      }

      if opening.end > deadline or not can_reach(@map, latest, wanted, opening) { continue }
      if @can_follow(opening, others, options, deadline) { return true }
      failed.push((opening.building, opening.end))
    }
  }

  false
}

// ## Stand-ins
// One opening stands in for a later one of its visit if it could take that one's place in any
// timetable, and break no rule and score no worse. If it's a dead end then so is the later one, and
// a long wait isn't filled in every way.

// Whether `tried` leaves as much time for whatever could follow `later`, and no more of it is spent
// waiting.
fn is_as_good(tried: Opening, later: Opening) -> Bool {
  tried.building == later.building
    and tried.end <= later.end
    and tried.end - tried.start >= later.end - later.start
}

// Whether it can do no harm to take this opening for the next stop, and not a later one that it's
// as good as. There are three ways in which being earlier could.
fn Timetable.can_stand_in(
  self,
  visit: Size,
  opening: Opening,
  options: [Window],
  progress: Progress,
) -> Bool {
  // An earlier first stop makes the wait for the second one longer.
  if progress.free_from is none and @trips[progress.trip].visits.size > 1 { return false }

  // A gap's upper limit may put the last openings of a visit that follows this one out of range.
  for gap in @asked.gaps {
    most = gap.most else continue
    if gap.first == visit and opening.end + most < options[gap.then].last_start() { return false }
  }

  not @may_pull_others_earlier(visit)
}

// A visit that's left out has no time yet, so an earlier opening can force it to be earlier too.
// Say that A is left out, this visit comes a day or more after A, and C at most two days after A.
// Then an earlier opening here needs an earlier A, which rules out C's later openings. There may be
// a chain of visits in A's place, so this counts an upper limit after any visit that's left out.
fn Timetable.may_pull_others_earlier(self, visit: Size) -> Bool {
  @asked.gaps.any(gap => gap.then == visit and @leaves_out(gap.first))
    and @asked.gaps.any(gap => gap.most is not none and @leaves_out(gap.first))
}

fn Timetable.leaves_out(self, visit: Size) -> Bool {
  not @trips.any(trip => trip.visits.has(visit))
}

// ## Known dead ends
// Many timetables for the earlier trips leave just the same choices for the later ones. If those
// were a dead end, they're one again after as much waiting or more, unless the earlier stops
// themselves were in the way.

// Carries on into a trip after the first, unless that's known to be a dead end.
fn Timetable.begin_later_trip(
  edit self,
  trip: Size,
  earlier: Score,
  options: [Window],
  edit best: Shortlist,
) -> Branch {
  choices = @choices_left(trip, options)
  if @dead_ends.get(choices) is some(least) and least <= earlier.waiting { return :dead_end }

  branch = @begin_trip(trip, earlier, options, edit best)
  if branch is :dead_end and @is_all_in_reach(trip, options) {
    @dead_ends[choices] = earlier.waiting
  }

  branch
}

// What the trips from `trip` on have to choose from. There's an extent for each visit, or none for
// one that's placed and makes no further difference.
//
// Equal extents only mean equal openings because every branch narrows the windows that `fill` was
// given. So never rebuild one here with `Window(…)`, which would count its extent from 0 again.
data Choices { trip: Size, extents: [Extent?; request.max_visits] }

fn Timetable.choices_left(self, trip: Size, options: [Window]) -> Choices {
  var choices = Choices { trip, extents: [none; request.max_visits] }
  for visit, window in options {
    if not @placed.has(visit) { choices.extents[visit] = window.extent() }
  }

  // Narrowing only trims a window's ends. So a visit that's left out may still have an opening in
  // the middle that breaks its gap to a placed stop, and then it matters just when that stop is.
  for gap in @asked.gaps {
    if not @placed.has(gap.then) { continue }
    stop = options[gap.then]
    if not all_meet(gap, options[gap.first], stop.first_start()) {
      choices.extents[gap.then] = stop.extent()
    }
  }

  choices
}

// Whether each of these openings meets the gap to a visit that starts at `start`.
fn all_meet(gap: Gap, before: Window, start: Moment) -> Bool {
  longest = start - before.first_end()
  start - before.last_end() >= gap.least and longest <= (gap.most else longest)
}

// Windows don't allow for walks. If one was in the way, the same choices could lead somewhere after
// other stops.
fn Timetable.is_all_in_reach(self, first_trip: Size, options: [Window]) -> Bool {
  @trips[first_trip..].all(trip => {
    trip.visits.all(visit => {
      options[visit].openings.all(opening => @has_time_to_walk(visit, opening, options))
    })
  })
}

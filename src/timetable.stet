// Chooses the times, once it's settled which visits share each trip. It tries the stops in order of
// time, and gives up on a branch as soon as the branch can't make the shortlist.
import ./campus { Building, Campus }
import ./itinerary { Opening, Score, Stop, can_reach, no_trips }
import ./my_times { MyTimes }
import ./request { Request }
import ./shortlist { Entry, Shortlist }
import ./windows { Extent, Window, narrow }

// Some visits on one day. No choice of their times scores better than `floor`.
pub data Trip { visits: List<Size>, floor: Score }

type Timetable {
  map: read Campus,
  times: read MyTimes,
  asked: read Request,
  trips: [Trip],
  placed: List<Size> = [],  // in order of time. Each has a window of one opening.
  // The least waiting with which the later trips have come to nothing, by what was left for them.
  dead_ends: Map<List<Extent>, Duration> = Map(),
}

// Where a branch has got to: its current trip, the waiting in that so far, and the trips before it.
data Progress {
  trip: Size = 0,
  waiting: Duration = 0m,
  earlier: Score = no_trips,
  deadline: Moment? = none,  // for the current trip, once it has begun, if that rules anything out
}

// Offers `best` the timetables for these trips. Each visit's window has to lie within its trip's
// day. A visit that's in none of the trips isn't placed, but has to be left an opening.
pub fn fill(
  map: Campus,
  times: MyTimes,
  asked: Request,
  trips: [Trip],
  options: [Window],
  edit best: Shortlist,
) {
  var timetable = Timetable { map, times, asked, trips }
  _ = timetable.extend(options, Progress {}, edit best)
}

// Returns false if the branch is a dead end, with no timetable that's good enough for `best`.
fn Timetable.extend(
  edit self,
  options: [Window],
  progress: Progress,
  edit best: Shortlist,
) -> Bool {
  visits = @trips[progress.trip].visits
  if visits.all(visit => @placed.has(visit)) {
    finish = options[@placed[@placed.size - 1]].first_end()
    earlier = progress.earlier.plus(Score { trips: 1, waiting: progress.waiting, finish })
    return @begin_trip(options, Progress { trip: progress.trip + 1, earlier }, edit best)
  }

  var has_offered = false
  for visit in visits {
    if @placed.has(visit) { continue }
    if @try_next(visit, options, progress, edit best) { has_offered = true }
  }

  has_offered
}

// Many timetables for the earlier trips leave just the same choices for the later ones.
fn Timetable.begin_trip(
  edit self,
  options: [Window],
  progress: Progress,
  edit best: Shortlist,
) -> Bool {
  if progress.trip == @trips.size {
    stops = @placed.map(visit => Stop { visit, opening: options[visit].openings[0] })
    best.offer(Entry { score: progress.earlier, stops })
    return true
  }

  var left = List<Extent>()
  for visit, window in options {
    if not @placed.has(visit) { left.push(window.extent()) }
  }

  waiting = progress.earlier.waiting
  if @dead_ends.get(left) is some(least) and least <= waiting { return false }
  if @extend(options, progress, edit best) { return true }

  // If a walk was in the way, the same choices could lead somewhere after other stops.
  is_all_in_reach = @trips[progress.trip..].all(trip => {
    trip.visits.all(
      visit => options[visit].openings.all(opening => @can_reach(options, visit, opening))
    )
  })

  if is_all_in_reach { @dead_ends[left] = waiting }
  false
}

// Whether there's time to walk to this opening from each stop that's placed.
fn Timetable.can_reach(self, options: [Window], visit: Size, opening: Opening) -> Bool {
  @placed.all(stop => can_reach(@map, options[stop].openings[0], @asked.visits[visit], opening))
}

// Tries each of this visit's openings as the next stop, and returns false if all are dead ends.
fn Timetable.try_next(
  edit self,
  visit: Size,
  options: [Window],
  progress: Progress,
  edit best: Shortlist,
) -> Bool {
  previous = @placed.last()
  is_same_trip = previous is some(last) and @trips[progress.trip].visits.has(last)
  free_from = if is_same_trip { previous.map(last => options[last].first_end()) } else { none }

  visits = @trips[progress.trip].visits
  needs_deadline = not is_same_trip and (@times.limits_trips() or @asked.has_check_ins())
  last_end = if needs_deadline {
    visits.map(other => options[other].last_end()).max()
  } else {
    none
  }

  wanted = @asked.visits[visit]
  check_ins = @check_ins_after(visit, visits)
  openings = options[visit].openings
  var has_offered = false, failed = List<read Opening>()
  for at, opening in openings {
    if failed.any(tried => is_as_good(tried, opening)) { continue }
    wait = opening.start - (free_from else opening.start)
    var next = Progress { ..progress, waiting: progress.waiting + wait }

    // Later openings only add to the waiting and the finish.
    if not best.wants(@floor(next, next.waiting + check_ins, opening.start)) { break }
    if not @can_reach(options, visit, opening) { continue }

    // A trip's first stop settles when it has to be over. Check-ins can make it too long for the
    // day's own openings, whatever my times.
    if last_end is some(limit) {
      deadline = @times.deadline(wanted.due_at(opening.start), limit)
      if deadline < limit or @asked.has_check_ins() { next.deadline = deadline }
    }

    if next.deadline is some(deadline) and opening.end > deadline { continue }

    var narrowed = copy options
    narrowed[visit] = Window(openings[at..at + 1])
    @placed.push(visit)
    leads_on = @make_room(opening, next, edit narrowed)
      and best.wants(@outlook(opening, narrowed, next))
      and @extend(narrowed, next, edit best)
    _ = @placed.pop()

    // A first stop can't stand in for a later one, which would cut the wait for the second.
    if leads_on {
      has_offered = true
    } else if (is_same_trip or visits.size == 1) and @can_stand_in(visit, opening, options) {
      failed.push(opening)
    }
  }

  has_offered
}

// Whether `tried` leaves as much time for whatever could follow `later`, and no more of it is spent
// waiting. If it's a dead end then so is `later`, and a long wait isn't filled in every way.
fn is_as_good(tried: Opening, later: Opening) -> Bool {
  tried.building == later.building
    and tried.end <= later.end
    and tried.end - tried.start >= later.end - later.start
}

// Whether this opening may take the place of the visit's later ones, as far as the gaps go. One
// with an upper limit may call for a later opening.
fn Timetable.can_stand_in(self, visit: Size, opening: Opening, options: [Window]) -> Bool {
  follows_left_out = @asked.gaps.any(gap => gap.then == visit and @leaves_out(gap.first))
  @asked.gaps.all(gap => {
    most = gap.most else return true
    if gap.first == visit { return opening.end + most >= options[gap.then].last_start() }

    // An early opening pulls forward the visits before it, and their upper limits pull others.
    not (follows_left_out and @leaves_out(gap.first))
  })
}

fn Timetable.leaves_out(self, visit: Size) -> Bool {
  not @trips.any(trip => trip.visits.has(visit))
}

// Returns how long the trip's other visits that aren't placed take to check in. All of that is
// waiting.
fn Timetable.check_ins_after(self, visit: Size, visits: [Size]) -> Duration {
  var total = 0m
  for other in visits {
    if other != visit and not @placed.has(other) { total += @asked.visits[other].check_in }
  }

  total
}

// Leaves the visits that aren't placed only what can follow `latest`, or returns false.
fn Timetable.make_room(self, latest: Opening, progress: Progress, edit options: [Window]) -> Bool {
  for trip in @trips {
    for visit in trip.visits {
      if not @placed.has(visit) {
        options[visit].start_from(latest.end + @asked.visits[visit].check_in)
      }
    }
  }

  deadline = progress.deadline else return narrow(edit options, @asked.gaps)
  left = @trips[progress.trip].visits.filter(visit => not @placed.has(visit))
  for visit in left { options[visit].end_by(deadline) }
  narrow(edit options, @asked.gaps) and @can_follow(latest, left, options, deadline)
}

// Whether these visits could follow `latest` by the deadline, if there were no gaps. Without this,
// a trip that's a few minutes too long would be tried with every choice of its times.
fn Timetable.can_follow(
  self,
  latest: Opening,
  visits: [Size],
  options: [Window],
  deadline: Moment,
) -> Bool {
  if visits.is_empty() { return true }
  for visit in visits {
    others = visits.filter(other => other != visit)
    var window = options[visit], failed = List<(Building, Moment)>()
    wanted = @asked.visits[visit]
    window.start_from(latest.end + wanted.check_in)
    for opening in window.openings {
      // It's no use ending later in a building that has already been tried.
      if failed.any(((building, end)) => building == opening.building and end <= opening.end) {
        continue
      }

      if opening.end > deadline or not can_reach(@map, latest, wanted, opening) { continue }
      if @can_follow(opening, others, options, deadline) { return true }
      failed.push((opening.building, opening.end))
    }
  }

  false
}

// Returns a score that no timetable can beat, if it carries on from `latest` with these options.
fn Timetable.outlook(self, latest: Opening, options: [Window], progress: Progress) -> Score {
  // Until a visit starts, it's all waiting but for the other visits. Its own length is in both
  // `last_end` and `busy`, and so makes no difference.
  var last_end = latest.end, busy = 0m, finish = latest.end
  for visit in @trips[progress.trip].visits {
    if @placed.has(visit) { continue }
    longest = options[visit].longest()
    last_end = max(last_end, options[visit].first_start() + longest)
    busy += longest
    finish = max(finish, options[visit].first_end())
  }

  for visit in @trips[@trips.size - 1].visits { finish = max(finish, options[visit].first_end()) }

  @floor(progress, progress.waiting + max(last_end - latest.end - busy, 0m), finish)
}

// Returns a score that no timetable can beat, if its current trip has at least this much waiting
// and it finishes no sooner than this.
fn Timetable.floor(self, progress: Progress, waiting: Duration, finish: Moment) -> Score {
  current = max(@trips[progress.trip].floor, Score { trips: 1, waiting, finish: no_trips.finish })
  var total = progress.earlier.plus(current)
  for trip in @trips[progress.trip + 1..] { total = total.plus(trip.floor) }
  Score { ..total, finish: max(total.finish, finish) }
}

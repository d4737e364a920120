// What makes a set of openings a valid itinerary, and what makes one better than another.
import ./campus { Building, Campus }
import ./my_times { MyTimes }
import ./request { Gap, Request, Service, Visit }

// A time at which a department can see someone.
pub data Opening { service: Service, id: Text, building: Building, start: Moment, end: Moment }
  where start < end

// `openings[i]` is for the request's visit i. Only `checked` makes one.
pub type Itinerary { pub readonly openings: List<Opening> }

// ## The rules

spec fn has_each_visit_once(asked: Request, openings: [Opening]) -> Bool {
  openings.size == asked.visits.size
    and every i in 0..openings.size { openings[i].service == asked.visits[i].service }
}

spec fn respects_gaps(asked: Request, openings: [Opening]) -> Bool {
  every gap in asked.gaps {
    gap.first < openings.size
      and gap.then < openings.size
      and gap.least <= openings[gap.then].start - openings[gap.first].end
      and if gap.most is some(most) { openings[gap.then].start - openings[gap.first].end <= most }
  }
}

// A walk has to be over by the check-in.
spec fn respects_walks(asked: Request, map: Campus, openings: [Opening]) -> Bool {
  every i in 0..openings.size {
    every j in 0..openings.size {
      if i != j and openings[i].start <= openings[j].start {
        map.can_walk(
          openings[i].building,
          openings[j].building,
          openings[j].start - openings[i].end - asked.visits[j].check_in,
        )
      }
    }
  }
}

// A trip runs from the first check-in to the last end of the visits that start on one day.
spec fn respects_times(asked: Request, map: Campus, times: MyTimes, openings: [Opening]) -> Bool {
  every i, first in openings {
    every last in openings {
      if first.start <= last.start and map.date_at(first.start) == map.date_at(last.start) {
        times.allows(first.start - asked.visits[i].check_in, last.end)
      }
    }
  }
}

spec fn is_busy(visit: Visit, opening: Opening, moment: Moment) -> Bool {
  opening.start - moment <= visit.check_in and moment < opening.end
}

// An Itinerary doesn't say what it was checked against, so its users claim this of it.
pub spec fn is_valid_for(asked: Request, map: Campus, times: MyTimes, plan: Itinerary) -> Bool {
  has_each_visit_once(asked, plan.openings)
    and respects_gaps(asked, plan.openings)
    and respects_walks(asked, map, plan.openings)
    and respects_times(asked, map, times, plan.openings)
}

// Returns the itinerary that these openings make, or none if they break a rule.
pub fn checked(asked: Request, map: Campus, times: MyTimes, openings: [Opening]) -> Itinerary? {
  claim (result is not none)
    == (has_each_visit_once(asked, openings)
      and respects_gaps(asked, openings)
      and respects_walks(asked, map, openings)
      and respects_times(asked, map, times, openings))
  claim if result is some(itinerary) { itinerary.openings == openings }

  // Nobody is due in two places at once, or has a visit before one that has to come first.
  claim if result is not none {
    every i in 0..openings.size {
      every j in 0..i {
        openings[i].end <= openings[j].start or openings[j].end <= openings[i].start
      }
    }
  }

  claim if result is not none {
    every gap in asked.gaps { openings[gap.first].end <= openings[gap.then].start }
  }

  // Nobody has to check in for one visit while they're busy with another.
  claim if result is not none {
    every i in 0..openings.size {
      every j in 0..i {
        every moment: Moment {
          not (is_busy(asked.visits[i], openings[i], moment)
            and is_busy(asked.visits[j], openings[j], moment))
        }
      }
    }
  }

  // Nobody is checking in, or in a visit, at a moment when they can't come.
  claim if result is not none {
    every i, opening in openings {
      every moment: Moment {
        if is_busy(asked.visits[i], opening, moment) { times.includes(moment) }
      }
    }
  }

  if openings.size != asked.visits.size { return none }
  for i, opening in openings {
    if opening.service != asked.visits[i].service { return none }
  }

  for gap in asked.gaps {
    if not allows(gap, openings[gap.then].start - openings[gap.first].end) { return none }
  }

  for i, from in openings {
    for j, to in openings {
      if i != j and from.start <= to.start and not can_reach(map, from, asked.visits[j], to) {
        return none
      }
    }
  }

  if not fits_times(asked, map, times, openings) { return none }
  Itinerary { openings: copy openings }
}

fn fits_times(asked: Request, map: Campus, times: MyTimes, openings: [Opening]) -> Bool {
  require openings.size == asked.visits.size
  claim result == respects_times(asked, map, times, openings)

  for i, first in openings {
    due = asked.visits[i].due_at(first.start)
    for last in openings {
      is_one_trip =
        first.start <= last.start and map.date_at(first.start) == map.date_at(last.start)
      if is_one_trip and not times.allows_trip(due, last.end) { return false }
    }
  }

  true
}

fn allows(gap: Gap, length: Duration) -> Bool { gap.least <= length <= (gap.most else length) }

// Whether someone who leaves `from` as it ends is on time to check in for this visit at `to`.
pub fn can_reach(map: Campus, from: Opening, visit: Visit, to: Opening) -> Bool {
  map.walk(from.building, to.building) <= to.start - from.end - visit.check_in
}

// ## Trips, and how itineraries compare

pub data Stop { visit: Size, opening: Opening }

// Whether these are the itinerary's visits, each once and with its own opening, in order of time.
pub spec fn are_stops_of(plan: Itinerary, stops: [Stop]) -> Bool {
  stops.size == plan.openings.size
    and (every visit, opening in plan.openings {
      any stop in stops { stop.visit == visit and stop.opening == opening }
    })
    and (every stop in stops { plan.openings.get(stop.visit) == stop.opening })
    and every i in 1..stops.size { stops[i - 1].opening.start <= stops[i].opening.start }
}

pub fn Itinerary.stops(self) -> List<Stop> {
  claim are_stops_of(self, result)

  var stops = List<Stop>()
  for visit, opening in @openings { stops.push(Stop { visit, opening }) }
  stops.sort_by(stop => stop.opening.start)
  stops
}

// Returns the stops of each day, in order of time.
pub fn Itinerary.trips(self, map: Campus) -> List<List<Stop>> {
  @stops().chunks_by(stop => map.date_at(stop.opening.start)).map(trip => copy trip)
}

// A lower score is better, and the fields count in this order.
pub data Score { trips: Int, waiting: Duration, finish: Moment }
pub Score is Ordered

pub const no_trips = Score { trips: 0, waiting: 0m, finish: Moment.epoch() }

// Returns the score of making both sets of trips.
pub fn Score.plus(self, other: Score) -> Score {
  Score {
    trips: @trips + other.trips,
    waiting: @waiting + other.waiting,
    finish: max(@finish, other.finish),
  }
}

pub fn Itinerary.score(self, map: Campus) -> Score {
  var score = no_trips
  for trip in @trips(map) {
    var waiting = 0m
    for i in 1..trip.size { waiting += trip[i].opening.start - trip[i - 1].opening.end }
    score = score.plus(Score { trips: 1, waiting, finish: trip[trip.size - 1].opening.end })
  }

  score
}

// Sifts the openings that were listed for those that the search can use, and notes what was left
// out.
import ./campus { Campus }
import ./departments { Departments, Listed }
import ./itinerary { Opening }
import ./my_times { MyTimes }
import ./request { Request, Service }
import ./weeks { Week, WeekResult, covers, listed_in, read_week, read_weeks }

pub data Survey {
  week_results: List<WeekResult>,
  openings: List<Opening> = [],
  // Openings in these buildings are left out, since nobody knows how long the walk is.
  unmapped_buildings: Set<Text> = Set(),
  // These have openings whose check-ins haven't begun, and none that suits me. They're in the
  // order of the results.
  services_outside_my_times: List<Service> = [],
  // My hours, time away or notice rule out all of these, so nothing is missed if they're unknown.
  weeks_outside_my_times: Set<Week> = Set(),
}

// Whether every opening in these weeks that could suit me was taken into account.
pub fn Survey.is_complete(self) -> Bool {
  @unmapped_buildings.is_empty()
    and @week_results.all(
      week_result => week_result.status is :open(_) | :fully_booked
        or @weeks_outside_my_times.has(week_result.week)
    )
}

// Reads each service's weeks, whatever my times. Openings that I'd be due at before `now` are left
// out, and so are those that couldn't be a trip by themselves.
pub fn survey(
  servers: Departments,
  asked: Request,
  map: Campus,
  times: MyTimes,
  weeks: [Week],
  now: Moment,
) -> Survey {
  claim covers(result.week_results, asked.services(), weeks)
  claim identical(result, gather(asked, map, times, result.week_results, now))

  // Each result has the status that was read for its own service and week.
  claim every week_result in result.week_results {
    any read_week(_, service, week) returned status {
      service == week_result.service and week == week_result.week and status == week_result.status
    }
  }

  gather(asked, map, times, read_weeks(servers, asked.services(), weeks), now)
}

fn gather(
  asked: Request,
  map: Campus,
  times: MyTimes,
  take week_results: List<WeekResult>,
  now: Moment,
) -> Survey {
  claim result.week_results == week_results

  // No listed opening is lost without a word, unless it has started or doesn't suit me.
  claim every week_result in week_results {
    every listed in listed_in(week_result.status) {
      not is_suitable(asked, times, week_result.service, listed, now)
        or result.unmapped_buildings.has(listed.building)
        or any opening in result.openings {
          is_same_opening(map, week_result.service.department, listed, opening)
        }
    }
  }

  // Only a building that isn't on the map is marked as missing from it.
  claim every name in result.unmapped_buildings {
    every building: campus.Building { not map.is_named(building, name) }
  }

  // A week is only let off if I can't come at any moment of it.
  claim every week_result in week_results {
    result.weeks_outside_my_times.has(week_result.week)
      == times.excludes(week_result.week.from, week_result.week.to)
  }

  claim every service: Service {
    result.services_outside_my_times.has(service)
      == is_outside(asked, times, week_results, now, service)
  }

  // None is made up, or has started.
  claim every opening in result.openings {
    opening.start >= now and any week_result in week_results {
      any listed in listed_in(week_result.status) {
        is_same_opening(map, week_result.service.department, listed, opening)
      }
    }
  }

  var openings = List<Opening>(), unmapped_buildings = Set<Text>()
  for week_result in week_results {
    listing = week_result.status.listed()
    for listed in listing {
      if not suits_some_visit(asked, times, week_result.service, listed, now) { continue }
      if to_opening(map, week_result.service.department, listed) is some(opening) {
        openings.push(opening)
      } else {
        unmapped_buildings.add(listed.building)
      }
    }
  }

  services_outside_my_times = services_outside(asked, times, week_results, now)
  weeks = week_results.map(week_result => week_result.week)
  weeks_outside_my_times = Set.of(weeks.filter(week => times.has_none_between(week.from, week.to)))
  Survey {
    week_results,
    openings,
    unmapped_buildings,
    services_outside_my_times,
    weeks_outside_my_times,
  }
}

// ## Which openings suit me

// Whether the opening could be a trip by itself, from its check-in on, for one of the visits that
// need this service. Their check-ins may differ.
spec fn is_suitable(
  asked: Request,
  times: MyTimes,
  service: Service,
  listed: Listed,
  now: Moment,
) -> Bool {
  opaque
  any visit in asked.visits {
    visit.service == service
      and listed.start - visit.check_in >= now
      and times.allows(listed.start - visit.check_in, listed.end)
  }
}

fn suits_some_visit(
  asked: Request,
  times: MyTimes,
  service: Service,
  listed: Listed,
  now: Moment,
) -> Bool {
  claim result == is_suitable(asked, times, service, listed, now)

  asked.visits.any(visit => {
    due = visit.due_at(listed.start)
    visit.service == service and due >= now and times.allows_trip(due, listed.end)
  })
}

// ## Services that are outside my times

// Whether the service has openings that are still to come, and none of them is suitable.
spec fn is_outside(
  asked: Request,
  times: MyTimes,
  week_results: [WeekResult],
  now: Moment,
  service: Service,
) -> Bool {
  (any week_result in week_results {
    week_result.service == service and lists_one_still_to_come(asked, week_result, now)
  })
    and not any week_result in week_results {
      week_result.service == service and lists_a_suitable_one(asked, times, week_result, now)
    }
}

// Whether it isn't too late to check in for one of the week's openings, whatever my times.
fn lists_one_still_to_come(asked: Request, week_result: WeekResult, now: Moment) -> Bool {
  week_result.status.listed().any(listed => {
    asked.visits.any(
      visit => visit.service == week_result.service and visit.due_at(listed.start) >= now
    )
  })
}

fn lists_a_suitable_one(
  asked: Request,
  times: MyTimes,
  week_result: WeekResult,
  now: Moment,
) -> Bool {
  claim result == any listed in listed_in(week_result.status) {
    is_suitable(asked, times, week_result.service, listed, now)
  }

  week_result.status.listed()
    .any(listed => suits_some_visit(asked, times, week_result.service, listed, now))
}

fn services_outside(
  asked: Request,
  times: MyTimes,
  week_results: [WeekResult],
  now: Moment,
) -> List<Service> {
  claim every service: Service {
    result.has(service) == is_outside(asked, times, week_results, now, service)
  }

  var services = List<Service>()
  for i, week_result in week_results {
    invariant every service: Service {
      services.has(service) == any seen in week_results[..i] {
        seen.service == service and lists_one_still_to_come(asked, seen, now)
      }
    }

    if lists_one_still_to_come(asked, week_result, now) {
      services.push_unique(week_result.service)
    }
  }

  services.filter(service => {
    not week_results.any(
      week_result => week_result.service == service
        and lists_a_suitable_one(asked, times, week_result, now)
    )
  })
}

// ## From a server's words to an opening

// Whether `opening` says just what this department's server said.
pub spec fn is_same_opening(
  map: Campus,
  department: request.Department,
  listed: Listed,
  opening: Opening,
) -> Bool {
  opening.service.department == department
    and opening.service.visit_type == listed.visit_type
    and opening.id == listed.id
    and map.is_named(opening.building, listed.building)
    and opening.start == listed.start
    and opening.end == listed.end
}

// Returns none if the opening's building isn't on the map.
pub fn to_opening(map: Campus, department: request.Department, listed: Listed) -> Opening? {
  claim if result is some(opening) { is_same_opening(map, department, listed, opening) }
  claim every opening: Opening {
    if is_same_opening(map, department, listed, opening) { result == opening }
  }

  Opening {
    service: Service { department, visit_type: listed.visit_type },
    id: listed.id,
    building: try map.building(listed.building),
    start: listed.start,
    end: listed.end,
  }
}

// Reads the departments' openings a week at a time, and keeps track of what couldn't be read.
import tasks
import time { Date }
import ./campus { Campus }
import ./departments { Departments, Sign }
import ./itinerary { Opening }
import ./my_times { MyTimes }
import ./request { Request, Service }

const max_calls_at_once = 8
const last_date = Date { year: 9999, month: 12, day: 31 }

// Seven of the hospital's days, which is an hour more or less when its clocks change.
pub data Week { first_day: Date, last_day: Date, from: Moment, to: Moment }

// Returns none if the weeks would run past the end of the calendar.
pub fn weeks_from(map: Campus, start: Date, count: Int) -> List<Week>? {
  claim if result is some(weeks) {
    weeks.size == max(count, 0) and every i, week in weeks {
      week.first_day.day_number() == start.day_number() + 7 * i
        and week.last_day.day_number() == start.day_number() + 7 * i + 6
        and week.from == map.clock.start_of_day(week.first_day)
    }
  }

  // No moment falls between two weeks, or is cut off the last one.
  claim if result is some(weeks) {
    every i in 1..weeks.size { weeks[i - 1].to == weeks[i].from }
  }

  claim if result is some(weeks) {
    every week in weeks {
      week.last_day.plus_days(1) is some(next) and week.to == map.clock.start_of_day(next)
    }
  }

  claim if result is none { start.day_number() + 7 * count > last_date.day_number() }

  var weeks = List<Week>(), first_day = start
  for _ in 0..count {
    next = try first_day.plus_days(7)
    weeks.push(Week {
      first_day,
      last_day: try first_day.plus_days(6),
      from: map.clock.start_of_day(first_day),
      to: map.clock.start_of_day(next),
    })

    first_day = next
  }

  weeks
}

// A week is unknown if it's `read_in_part` or `unread`.
pub type Status =
  | open(List<departments.Listed>)
  | fully_booked
  | read_in_part(List<departments.Listed>, Sign)
  | unread(reason: Text)

pub data Reading { service: Service, week: Week, status: Status }

fn read_week(servers: Departments, service: Service, week: Week) -> Status {
  claim (Departments.list failed _) == (result is :unread(_))
  claim result is :unread(_)
    or any Departments.list(_, asked, from, to) returned page {
      asked == service and from == week.from and to == week.to and says_just(result, page)
    }

  page = servers.list(service, week.from, week.to) catch e { return :unread(e.operator_message()) }

  if page.sign_of_more is some(sign) { return :read_in_part(page.openings, sign) }
  if page.openings.is_empty() { :fully_booked } else { :open(page.openings) }
}

// Whether the status has all of the page's openings, and only calls it the whole week if it is.
spec fn says_just(status: Status, page: departments.Page) -> Bool {
  match status {
    :open(openings) =>
      openings == page.openings and not openings.is_empty() and page.sign_of_more is none
    :fully_booked => page.openings.is_empty() and page.sign_of_more is none
    :read_in_part(openings, sign) => openings == page.openings and page.sign_of_more == sign
    :unread(_) => false
  }
}

pub data Survey {
  readings: List<Reading>,
  openings: List<Opening> = [],
  // Openings in these buildings are left out, since nobody knows how long the walk is.
  unmapped_buildings: Set<Text> = Set(),
  // These have openings whose check-ins haven't begun, and none that suits me. They're in the
  // readings' order.
  outside_my_times: List<Service> = [],
  // No moment of these is in my times, so nothing is missed if they're unknown.
  weeks_away: Set<Week> = Set(),
}

// Every week of every service has a reading, and there are no others.
pub spec fn covers(readings: [Reading], services: [Service], weeks: [Week]) -> Bool {
  readings.size == services.size * weeks.size and every service in services {
    every week in weeks {
      any reading in readings { reading.service == service and reading.week == week }
    }
  }
}

// Reads each service's weeks, whatever my times. Openings that I'd be due at before `now` are left
// out, and so are those that couldn't be a trip by themselves.
pub fn survey(
  servers: Departments,
  asked: Request,
  map: Campus,
  times: MyTimes,
  weeks: [Week],
  now: Moment,
) -> Survey {
  claim covers(result.readings, asked.services(), weeks)
  claim identical(result, gather(asked, map, times, result.readings, now))

  // Each reading has the status that was read for its own service and week.
  claim every reading in result.readings {
    any read_week(_, service, week) returned status {
      service == reading.service and week == reading.week and status == reading.status
    }
  }

  wanted = each_week_of(asked.services(), weeks)
  readings = tasks.map(wanted, max_tasks: max_calls_at_once, ((service, week)) => {
    Reading { service, week, status: read_week(servers, service, week) }
  })

  prove every i, pair in wanted { readings[i].service == pair.0 and readings[i].week == pair.1 }
  gather(asked, map, times, readings, now)
}

fn each_week_of(services: [Service], weeks: [Week]) -> List<(Service, Week)> {
  claim result.size == services.size * weeks.size
  claim every service in services {
    every week in weeks { result.has((service, week)) }
  }

  var pairs = List<(Service, Week)>()
  for service in services {
    for week in weeks { pairs.push((service, week)) }
  }

  pairs
}

fn gather(
  asked: Request,
  map: Campus,
  times: MyTimes,
  take readings: List<Reading>,
  now: Moment,
) -> Survey {
  claim result.readings == readings

  // No listed opening is lost without a word, unless it has started or doesn't suit me.
  claim every reading in readings {
    if reading.status is :open(listing) | :read_in_part(listing, _) {
      every listed in listing {
        not suits_a_visit(asked, times, reading.service, listed, now)
          or result.unmapped_buildings.has(listed.building)
          or any opening in result.openings {
            is_same_opening(map, reading.service.department, listed, opening)
          }
      }
    }
  }

  // Only a building that isn't on the map is marked as missing from it.
  claim every name in result.unmapped_buildings {
    every building: campus.Building { not map.is_named(building, name) }
  }

  // A week is only let off if I can't come at any moment of it.
  claim every reading in readings {
    result.weeks_away.has(reading.week) == times.excludes(reading.week.from, reading.week.to)
  }

  claim every service: Service {
    result.outside_my_times.has(service) == is_outside(asked, times, readings, now, service)
  }

  // None is made up, or has started.
  claim every opening in result.openings {
    opening.start >= now and any reading in readings {
      reading.status is :open(listing) | :read_in_part(listing, _) and any listed in listing {
        is_same_opening(map, reading.service.department, listed, opening)
      }
    }
  }

  var openings = List<Opening>(), unmapped_buildings = Set<Text>()
  for i, reading in readings {
    invariant every seen in readings[..i] {
      if seen.status is :open(offers) | :read_in_part(offers, _) {
        every offer in offers {
          not suits_a_visit(asked, times, seen.service, offer, now)
            or unmapped_buildings.has(offer.building)
            or any kept in openings { is_same_opening(map, seen.service.department, offer, kept) }
        }
      }
    }

    :open(listing) | :read_in_part(listing, _) = reading.status else continue
    spec had = openings
    spec missing = unmapped_buildings
    for j, listed in listing {
      invariant every kept in had { openings.has(kept) }
      invariant every name in missing { unmapped_buildings.has(name) }
      invariant every offer in listing[..j] {
        not suits_a_visit(asked, times, reading.service, offer, now)
          or unmapped_buildings.has(offer.building)
          or any kept in openings {
            is_same_opening(map, reading.service.department, offer, kept)
          }
      }

      if not can_take(asked, times, reading.service, listed, now) { continue }
      if to_opening(map, reading.service.department, listed) is some(opening) {
        openings.push(opening)
      } else {
        unmapped_buildings.add(listed.building)
      }
    }
  }

  outside_my_times = services_outside(asked, times, readings, now)
  weeks = readings.map(reading => reading.week)
  weeks_away = Set.of(weeks.filter(week => times.has_none_between(week.from, week.to)))
  Survey { readings, openings, unmapped_buildings, outside_my_times, weeks_away }
}

// Whether the opening could be a trip by itself, from its check-in on, for one of the visits that
// need this service. Their check-ins may differ.
spec fn suits_a_visit(
  asked: Request,
  times: MyTimes,
  service: Service,
  listed: departments.Listed,
  now: Moment,
) -> Bool {
  opaque
  any visit in asked.visits {
    visit.service == service
      and listed.start - visit.check_in >= now
      and times.allows(listed.start - visit.check_in, listed.end)
  }
}

fn can_take(
  asked: Request,
  times: MyTimes,
  service: Service,
  listed: departments.Listed,
  now: Moment,
) -> Bool {
  claim result == suits_a_visit(asked, times, service, listed, now)

  asked.visits.any(visit => {
    due = visit.due_at(listed.start)
    visit.service == service and due >= now and times.allows_trip(due, listed.end)
  })
}

// Whether the service has openings that haven't started, and none of them could be a trip.
spec fn is_outside(
  asked: Request,
  times: MyTimes,
  readings: [Reading],
  now: Moment,
  service: Service,
) -> Bool {
  (any reading in readings {
    reading.service == service and has_unstarted(asked, reading, now)
  })
    and not any reading in readings {
      reading.service == service and suits(asked, times, reading, now)
    }
}

// An opening has as good as started once it's too late to check in for it.
fn has_unstarted(asked: Request, reading: Reading, now: Moment) -> Bool {
  reading.status is :open(listing) | :read_in_part(listing, _) and listing.any(listed => {
    asked.visits.any(
      visit => visit.service == reading.service and visit.due_at(listed.start) >= now
    )
  })
}

fn suits(asked: Request, times: MyTimes, reading: Reading, now: Moment) -> Bool {
  claim result
    == (reading.status is :open(offers) | :read_in_part(offers, _)
      and any listed in offers { suits_a_visit(asked, times, reading.service, listed, now) })

  reading.status is :open(listing) | :read_in_part(listing, _)
    and listing.any(listed => can_take(asked, times, reading.service, listed, now))
}

fn services_outside(
  asked: Request,
  times: MyTimes,
  readings: [Reading],
  now: Moment,
) -> List<Service> {
  claim every service: Service {
    result.has(service) == is_outside(asked, times, readings, now, service)
  }

  var services = List<Service>()
  for i, reading in readings {
    invariant every service: Service {
      services.has(service)
        == any seen in readings[..i] { seen.service == service and has_unstarted(asked, seen, now) }
    }

    if has_unstarted(asked, reading, now) { services.push_unique(reading.service) }
  }

  services.filter(service => {
    not readings.any(reading => reading.service == service and suits(asked, times, reading, now))
  })
}

// Whether `opening` says just what this department's server said.
pub spec fn is_same_opening(
  map: Campus,
  department: request.Department,
  listed: departments.Listed,
  opening: Opening,
) -> Bool {
  opening.service.department == department
    and opening.service.visit_type == listed.visit_type
    and opening.id == listed.id
    and map.is_named(opening.building, listed.building)
    and opening.start == listed.start
    and opening.end == listed.end
}

// Returns none if the opening's building isn't on the map.
pub fn to_opening(
  map: Campus,
  department: request.Department,
  listed: departments.Listed,
) -> Opening? {
  claim if result is some(opening) { is_same_opening(map, department, listed, opening) }
  claim every opening: Opening {
    if is_same_opening(map, department, listed, opening) { result == opening }
  }

  Opening {
    service: Service { department, visit_type: listed.visit_type },
    id: listed.id,
    building: try map.building(listed.building),
    start: listed.start,
    end: listed.end,
  }
}

// Whether every opening in these weeks that could suit me was taken into account.
pub fn Survey.is_complete(self) -> Bool {
  @unmapped_buildings.is_empty()
    and @readings.all(
      reading => reading.status is :open(_) | :fully_booked or @weeks_away.has(reading.week)
    )
}

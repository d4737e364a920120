// Reads the departments' openings a week at a time, and keeps track of what couldn't be read.
import tasks
import time { Date }
import ./campus { Campus }
import ./departments { Departments }
import ./itinerary { Opening }
import ./request { Service }

const max_calls_at_once = 8

// Seven of the hospital's days, which is an hour more or less when its clocks change.
pub data Week { first_day: Date, last_day: Date, from: Moment, to: Moment }

// Returns none if the weeks would run past the end of the calendar.
pub fn weeks_from(map: Campus, start: Date, count: Int) -> List<Week>? {
  var weeks = List<Week>(), first_day = start
  for _ in 0..count {
    next = try first_day.plus_days(7)
    weeks.push(Week {
      first_day,
      last_day: try first_day.plus_days(6),
      from: map.clock.start_of_day(first_day),
      to: map.clock.start_of_day(next),
    })

    first_day = next
  }

  weeks
}

pub type Status = open(List<departments.Listed>) | fully_booked | unknown(reason: Text)

pub data Reading { service: Service, week: Week, status: Status }

fn read_week(servers: Departments, service: Service, week: Week) -> Status {
  claim if result is :fully_booked {
    any Departments.list(_, asked, from, to) returned listed {
      listed.is_empty() and asked == service and from == week.from and to == week.to
    }
  }

  claim if Departments.list failed _ { result is :unknown(_) }

  listed = servers.list(service, week.from, week.to) catch e {
    return :unknown(e.operator_message())
  }

  if listed.is_empty() { :fully_booked } else { :open(listed) }
}

pub data Survey {
  readings: List<Reading>,
  openings: List<Opening> = [],
  // Openings in these buildings are left out, since nobody knows how long the walk is.
  unmapped_buildings: Set<Text> = Set(),
}

// Reads each service's weeks. Openings that start before `now` are left out.
pub fn survey(
  servers: Departments,
  map: Campus,
  services: [Service],
  weeks: [Week],
  now: Moment,
) -> Survey {
  wanted = services.flat_map(service => weeks.map(week => (service, week)))
  readings = tasks.map(wanted, max_tasks: max_calls_at_once, ((service, week)) => {
    Reading { service, week, status: read_week(servers, service, week) }
  })

  var openings = List<Opening>(), unmapped_buildings = Set<Text>()
  for reading in readings {
    :open(listing) = reading.status else continue
    for listed in listing {
      if listed.start < now { continue }
      if to_opening(map, reading.service.department, listed) is some(opening) {
        openings.push(opening)
      } else {
        unmapped_buildings.add(listed.building)
      }
    }
  }

  Survey { readings, openings, unmapped_buildings }
}

// Returns none if the opening's building isn't on the map.
pub fn to_opening(
  map: Campus,
  department: request.Department,
  listed: departments.Listed,
) -> Opening? {
  Opening {
    service: Service { department, visit_type: listed.visit_type },
    id: listed.id,
    building: try map.building(listed.building),
    start: listed.start,
    end: listed.end,
  }
}

// Whether every opening that the departments have in these weeks was taken into account.
pub fn Survey.is_complete(self) -> Bool {
  @unmapped_buildings.is_empty() and not @readings.any(reading => reading.status is :unknown(_))
}

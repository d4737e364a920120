// Reads the departments' openings a week at a time, and keeps track of what couldn't be read.
import tasks
import time { Date }
import ./campus { Campus }
import ./departments { Departments, Listed, Sign }
import ./request { Service }

const max_calls_at_once = 8
const last_date = Date { year: 9999, month: 12, day: 31 }

// Seven of the hospital's days, which is an hour more or less when its clocks change.
pub data Week { first_day: Date, last_day: Date, from: Moment, to: Moment }

// Returns none if the weeks would run past the end of the calendar.
pub fn weeks_from(map: Campus, start: Date, count: Int) -> List<Week>? {
  claim if result is some(weeks) {
    weeks.size == max(count, 0) and every i, week in weeks {
      week.first_day.day_number() == start.day_number() + 7 * i
        and week.last_day.day_number() == start.day_number() + 7 * i + 6
        and week.from == map.clock.start_of_day(week.first_day)
    }
  }

  // No moment falls between two weeks, or is cut off the last one.
  claim if result is some(weeks) {
    every i in 1..weeks.size { weeks[i - 1].to == weeks[i].from }
  }

  claim if result is some(weeks) {
    every week in weeks {
      week.last_day.plus_days(1) is some(next) and week.to == map.clock.start_of_day(next)
    }
  }

  claim if result is none { start.day_number() + 7 * count > last_date.day_number() }

  var weeks = List<Week>(), first_day = start
  for _ in 0..count {
    next = try first_day.plus_days(7)
    weeks.push(Week {
      first_day,
      last_day: try first_day.plus_days(6),
      from: map.clock.start_of_day(first_day),
      to: map.clock.start_of_day(next),
    })

    first_day = next
  }

  weeks
}

// A week is unknown if it's `read_in_part` or `unread`.
pub type Status =
  | open(List<Listed>)
  | fully_booked
  | read_in_part(List<Listed>, Sign)
  | unread(reason: Text)

// The openings that the server listed, whether or not those are all of the week's.
pub spec fn listed_in(status: Status) -> [Listed] {
  match status {
    :open(openings) | :read_in_part(openings, _) => openings
    :fully_booked | :unread(_) => []
  }
}

pub fn Status.listed(self) -> [Listed] {
  claim result == listed_in(self)

  if self is :open(openings) | :read_in_part(openings, _) { openings } else { [] }
}

pub data WeekResult { service: Service, week: Week, status: Status }

pub fn read_week(servers: Departments, service: Service, week: Week) -> Status {
  claim (Departments.list failed _) == (result is :unread(_))
  claim result is :unread(_)
    or any Departments.list(_, asked, from, to) returned page {
      asked == service and from == week.from and to == week.to and says_just(result, page)
    }

  page = servers.list(service, week.from, week.to) catch e { return :unread(e.operator_message()) }

  if page.sign_of_more is some(sign) { return :read_in_part(page.openings, sign) }
  if page.openings.is_empty() { :fully_booked } else { :open(page.openings) }
}

// Whether the status has all of the page's openings, and only calls it the whole week if it is.
spec fn says_just(status: Status, page: departments.Page) -> Bool {
  match status {
    :open(openings) =>
      openings == page.openings and not openings.is_empty() and page.sign_of_more is none
    :fully_booked => page.openings.is_empty() and page.sign_of_more is none
    :read_in_part(openings, sign) => openings == page.openings and page.sign_of_more == sign
    :unread(_) => false
  }
}

// Every week of every service has a result, and there are no others.
pub spec fn covers(week_results: [WeekResult], services: [Service], weeks: [Week]) -> Bool {
  week_results.size == services.size * weeks.size and every service in services {
    every week in weeks {
      any week_result in week_results {
        week_result.service == service and week_result.week == week
      }
    }
  }
}

// Reads each week of each service, in that order.
pub fn read_weeks(servers: Departments, services: [Service], weeks: [Week]) -> List<WeekResult> {
  claim covers(result, services, weeks)

  // Each result has the status that was read for its own service and week.
  claim every week_result in result {
    any read_week(_, service, week) returned status {
      service == week_result.service and week == week_result.week and status == week_result.status
    }
  }

  wanted = each_week_of(services, weeks)
  week_results = tasks.map(wanted, max_tasks: max_calls_at_once, ((service, week)) => {
    WeekResult { service, week, status: read_week(servers, service, week) }
  })

  prove every i, pair in wanted {
    week_results[i].service == pair.0 and week_results[i].week == pair.1
  }

  week_results
}

fn each_week_of(services: [Service], weeks: [Week]) -> List<(Service, Week)> {
  claim result.size == services.size * weeks.size
  claim every service in services {
    every week in weeks { result.has((service, week)) }
  }

  var pairs = List<(Service, Week)>()
  for service in services {
    for week in weeks { pairs.push((service, week)) }
  }

  pairs
}

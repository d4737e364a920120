// A small hospital for the tests to share. Its clocks show UTC, and day 0 is Monday, 2027-03-01.
import json
import time
import ./campus { Campus }
import ./can_come { CanCome }
import ./departments { Departments }
import ./itinerary { Opening }
import ./my_times { MyTimes }
import ./request { Gap, Request, Service, Visit }
import ./weeks { Week, weeks_from }

// The direct walk from Main to Annex is longer than the two by way of Tower.
pub const campus_file: Str = `
  {
    "time_zone": "UTC",
    "buildings": ["Main", "Tower", "Annex"],
    "walks": [
      {"between": ["Main", "Tower"], "minutes": 10},
      {"between": ["Tower", "Annex"], "minutes": 20},
      {"between": ["Main", "Annex"], "minutes": 60}
    ]
  }
  `

const sample_campus: Campus = campus.parse(campus_file) catch _ { panic("a valid campus") }
pub fn hospital() -> Campus { sample_campus }

pub fn at(day: Int, hour: Int, minute: Int = 0) -> Moment {
  monday = time.parse("2027-03-01T00:00:00Z") else panic("a valid time")
  monday + 24h * day + 1h * hour + 1m * minute
}

// Returns this many weeks, from day 0.
pub fn first_weeks(count: Size, map: Campus = sample_campus) -> List<Week> {
  weeks_from(map, time.date(at(0, 0)), count) else panic("they're in the calendar")
}

pub fn service(visit_type: Str) -> Service { Service { department: :clinic, visit_type } }

pub fn opening(
  visit_type: Str,
  start: Moment,
  length: Duration = 30m,
  place: Str = "Main",
) -> Opening {
  Opening {
    service: service(visit_type),
    id: "{visit_type}-{start.seconds()}",
    building: sample_campus.building(place) else panic("no such building"),
    start,
    end: start + length,
  }
}

pub fn asking_for(types: [Str], gaps: [Gap] = []) -> Request {
  visits = types.map(name => Visit { name, service: service(name) })
  Request(visits, copy gaps) catch e { panic("{e}") }
}

// Gives each of the request's visits its check-in.
pub fn with_check_ins(asked: Request, check_ins: [Duration]) -> Request {
  visits =
    List.filled_by(asked.visits.size, i => Visit { ..asked.visits[i], check_in: check_ins[i] })
  Request(visits, asked.gaps) catch e { panic("{e}") }
}

pub fn gap(first: Size, then: Size, least: Duration = 0m, most: Duration? = none) -> Gap {
  Gap { first, then, least, most }
}

// Returns the times of someone who gives this `can_come`.
pub fn times_of(source: Str, map: Campus = sample_campus, now: Moment = Moment.epoch()) -> MyTimes {
  MyTimes(json.decode_strict<CanCome>(source) catch e { panic("{e}") }, map.clock, now)
}

pub fn any_time() -> MyTimes { MyTimes(none, sample_campus.clock, Moment.epoch()) }

pub fn servers() -> Departments {
  Departments("https://clinic.example", "https://imaging.example") catch e { panic("{e}") }
}

// Returns an opening as a server would send it.
pub fn as_json(offer: Opening) -> Text {
  json.object()
    .put("id", offer.id)
    .put("type", offer.service.visit_type)
    .put("building", sample_campus.name_of(offer.building))
    .put("start", offer.start)
    .put("end", offer.end)
    .finish()
}

pub fn listing(offers: [Opening]) -> Text {
  json.object().raw_list("openings", offers.map(offer => as_json(offer))).finish()
}

pub fn with_request_id(openings: [Text]) -> Text {
  json.object().raw_list("openings", openings).put("request_id", "r7").finish()
}

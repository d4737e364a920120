import random
import time
import ./model { Clocks }
import ./samples { at, opening, times_of }

fn moment(text: Str) -> Moment { time.parse(text) else panic("a valid time") }

test "a trip may start as my hours do, and end as they do" {
  times = times_of(`{"hours": [{"days": ["mon", "thu"], "from": "09:30", "to": "14:30"}]}`)
  day = each(0, 3, 7)
  expect times.allows_trip(at(day, 9, 30), at(day, 14, 30))
  expect not times.allows_trip(at(day, 9, 30) - 1us, at(day, 10))
  expect not times.allows_trip(at(day, 10), at(day, 14, 30) + 1us)
  expect not times.allows_trip(at(day + 1, 10), at(day + 1, 11))
}

test "hours join across midnight, even from Sunday to Monday" {
  times = times_of(`
    {"hours": [{"days": ["mon"], "from": "00:00", "to": "06:00"},
               {"days": ["sun"], "from": "22:00", "to": "24:00"}]}
    `)
  expect times.deadline(at(6, 22), at(30, 0)) == at(7, 6)
}

test "time away breaks a trip, whatever my hours" {
  times = times_of(`
    {"away": [{"from": "2027-03-03", "to": "2027-03-04"},
              {"from": "2027-03-01T12:00", "to": "2027-03-01T13:00"},
              {"from": "0000-01-01", "to": "1999-12-31"},
              {"from": "9999-12-31", "to": "9999-12-31"}]}
    `)
  expect [at(0, 9), at(0, 12), at(0, 13), at(4, 0)].map(start => times.deadline(start, at(30, 0)))
    == [at(0, 12), at(0, 12), at(2, 0), at(30, 0)]
  expect times.has_none_between(at(2, 0), at(4, 0))
  expect not times.has_none_between(at(2, 0), at(4, 0) + 1us)
}

test "notice runs from when the command began, however long it is" {
  times = times_of(`{"notice_minutes": 120}`, now: at(0, 9))
  expect times.allows_trip(at(0, 11), at(0, 12))
  expect not times.allows_trip(at(0, 11) - 1us, at(0, 12))

  forever = times_of(`{"notice_minutes": 9223372036854775807}`, now: at(0, 9))
  expect forever.has_none_between(at(0, 0), moment("9999-12-31T23:59:59Z"))
}

test "a trip's length is elapsed time, when the clocks go forward" {
  times = times_of(`{"longest_trip_minutes": 420}`, Clocks.forward.hospital())
  start = moment("2027-03-13T22:00:00-06:00")
  expect times.deadline(start, start + 24h) == moment("2027-03-14T06:00:00-05:00")
  expect times_of(`{"longest_trip_minutes": 9223372036854775807}`).allows_trip(start, start + 99h)
}

test "time away in the hour that the clocks skip doesn't break a trip" {
  away = `{"away": [{"from": "2027-03-14T02:00", "to": "2027-03-14T03:00"}]}`
  expect times_of(away, Clocks.forward.hospital())
    .allows_trip(moment("2027-03-14T01:00:00-06:00"), moment("2027-03-14T04:00:00-05:00"))
}

test "hours that end in the hour that the clocks repeat come round again" {
  hours = `{"hours": [{"days": ["sun"], "from": "00:00", "to": "01:30"}]}`
  times = times_of(hours, Clocks.back.hospital())
  (start, end) =
    each<(Str, Str)>(("00:00:00-05:00", "01:30:00-05:00"), ("01:00:00-06:00", "01:30:00-06:00"))
  expect times.deadline(moment("2027-11-07T{start}"), moment("2027-11-08T00:00:00Z"))
    == moment("2027-11-07T{end}")
}

// These trips cross the change of the clocks far more often than a drawn hospital's do.
test "it allows the same trips as the slow model, in the hours around a change of the clocks" {
  clocks = each(Clocks.all)
  map = clocks.hospital()
  now = clocks.changes_at() - 24h
  var rng = random.new(u64(Int(clocks)))
  for _ in 0..300 {
    trips = List.filled_by(10, _ => {
      opening("a", clocks.changes_at() + 10m * (rng.below(25) - 15), 10m * (1 + rng.below(12)))
    })

    slow = model.random_times(edit rng, clocks, trips, now)
    times = times_of(slow.as_json(), map, now)
    for trip in trips {
      expect times.allows_trip(trip.start, trip.end) == slow.allow(clocks, trip.start, trip.end)
    }
  }
}

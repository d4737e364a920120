import ./samples { any_time, asking_for, at, gap, hospital, opening, times_of, with_check_ins }

fn is_valid(asked: Request, openings: [Opening]) -> Bool {
  checked(asked, hospital(), any_time(), openings) is not none
}

test "each visit needs one opening of its own type" {
  asked = asking_for(["a", "b"])
  a = opening("a", at(0, 9))
  b = opening("b", at(0, 10))
  expect is_valid(asked, [a, b])
  expect not is_valid(asked, [a])
  expect not is_valid(asked, [a, opening("a", at(0, 10))])
  expect not is_valid(asked, [a, b, opening("b", at(0, 11))])
  expect not is_valid(asking_for(["a", "a"]), [a, a])
}

test "a gap runs from one visit's end to the other's start, and includes its limits" {
  asked = asking_for(["a", "b"], [gap(0, 1, 60m, 90m)])
  allowed = [-120, 89, 90, 120, 121].map(minute => {
    is_valid(asked, [opening("a", at(0, 9)), opening("b", at(0, 9, minute))])
  })

  expect allowed == [false, false, true, true, false]
}

test "there's time to walk, in either order and even past midnight" {
  asked = asking_for(["a", "b"])
  a = opening("a", at(0, 23, 25))
  allowed = [-15, -14, 25, 64, 65].map(minute => {
    is_valid(asked, [a, opening("b", at(0, 23, minute), place: "Tower")])
  })

  expect allowed == [true, false, false, false, true]
  expect is_valid(asked, [a, opening("b", a.end)])
}

test "a trip's waits have to be in my times too, but not the time between trips" {
  times = times_of(`{"away": [{"from": "2027-03-01T12:00", "to": "2027-03-01T13:00"}]}`)
  allowed = [at(0, 11, 30), at(0, 11, 31), at(0, 13), at(1, 13)].map(start => {
    openings = [opening("a", start), opening("b", at(0, 9))]
    checked(asking_for(["a", "b"]), hospital(), times, openings) is not none
  })

  expect allowed == [true, false, false, true]
}

test "a trip lasts from its first start to its last end, even past midnight" {
  times = times_of(`{"longest_trip_minutes": 75}`)
  allowed = [at(0, 23, 45), at(0, 23, 46), at(1, 0)].map(start => {
    openings = [opening("a", at(0, 23)), opening("b", start)]
    checked(asking_for(["a", "b"]), hospital(), times, openings) is not none
  })

  expect allowed == [true, false, true]
}

test "the walk is over by the check-in, even in one building or on the day before" {
  asked = with_check_ins(asking_for(["a", "b"]), [0m, 30m])
  a = opening("a", at(0, each(9, 23)))
  (place, least) = each<(Str, Duration)>(("Main", 30m), ("Tower", 40m))
  expect is_valid(asked, [a, opening("b", a.end + least, place: place)])
  expect not is_valid(asked, [a, opening("b", a.end + least - 1s, place: place)])

  // A check-in takes no time after its visit.
  expect is_valid(asked, [a, opening("b", a.start - 30m)])
}

test "a trip begins at its first check-in" {
  (can_come, is_allowed) = each<(Str, Bool)>(
    (`{"hours": [{"days": ["mon"], "from": "08:30", "to": "12:00"}]}`, true),
    (`{"hours": [{"days": ["mon"], "from": "08:31", "to": "12:00"}]}`, false),
    (`{"away": [{"from": "2027-03-01T08:40", "to": "2027-03-01T08:50"}]}`, false),
    (`{"notice_minutes": 30}`, true),
    (`{"notice_minutes": 31}`, false),
    (`{"longest_trip_minutes": 120}`, true),
    (`{"longest_trip_minutes": 119}`, false),
  )
  asked = with_check_ins(asking_for(["a", "b"]), [5m, 30m])
  openings = [opening("a", at(0, 10)), opening("b", at(0, 9))]
  times = times_of(can_come, now: at(0, 8))
  expect (checked(asked, hospital(), times, openings) is not none) == is_allowed
}

test "a score counts days, and the time between visits on the same day" {
  openings = [
    opening("a", at(2, 9)),
    opening("b", at(0, 11), place: "Tower"),
    opening("c", at(0, 9)),
  ]
  itinerary =
    checked(asking_for(["a", "b", "c"]), hospital(), any_time(), openings) else panic("it's valid")
  expect itinerary.trips(hospital()).map(trip => trip.map(stop => stop.visit)) == [[2, 1], [0]]
  expect itinerary.score(hospital()) == Score { trips: 2, waiting: 90m, finish: at(2, 9, 30) }
}

test "fewer trips come first, then less waiting, and then an earlier finish" {
  expect [
    Score { trips: 1, waiting: 5h, finish: at(9, 9) },
    Score { trips: 2, waiting: 0m, finish: at(8, 9) },
    Score { trips: 2, waiting: 1m, finish: at(1, 9) },
    Score { trips: 2, waiting: 1m, finish: at(2, 9) },
  ].is_sorted()
}

import random
import ./model { Clocks, schedule_of }
import ./samples { any_time, asking_for, at, gap, hospital, opening, times_of, with_check_ins }

fn starts(asked: Request, openings: [Opening], times: MyTimes = any_time()) -> List<List<Moment>> {
  best_itineraries(asked, hospital(), times, openings, 3)
    .map(found => found.openings.map(chosen => chosen.start))
}

fn each_day(
  day_count: Size,
  visit_type: Str,
  time: Duration,
  length: Duration = 30m,
  place: Str = "Main",
) -> List<Opening> {
  List.filled_by(day_count, day => opening(visit_type, at(day, 0) + time, length, place))
}

test "one long trip beats two short ones, which fill the list if they have to" {
  openings = [
    opening("a", at(0, 9)),
    opening("b", at(1, 9)),
    opening("a", at(4, 8)),
    opening("b", at(4, 17)),
  ]
  expect starts(asking_for(["a", "b"]), openings)
    == [[at(4, 8), at(4, 17)], [at(0, 9), at(1, 9)], [at(4, 8), at(1, 9)]]
}

test "a gap of days holds across the visits in between" {
  openings = [opening("a", at(0, 9)), opening("b", at(0, 10))]
    + List.filled_by(9, day => opening("c", at(day, 11)))
  expect starts(asking_for(["a", "b", "c"], [gap(0, 2, 72h, 120h)]), openings)
      .map(times => times[2])
    == [at(3, 11), at(4, 11)]
}

test "a visit with no openings leaves no itinerary" {
  expect starts(asking_for(["a", "b"]), [opening("a", at(0, 9))]).is_empty()
  expect starts(asking_for(["a"]), []).is_empty()
}

test "two clinicians at one time and place are one choice" {
  first = opening("a", at(0, 9))
  expect starts(asking_for(["a"]), [first, Opening { ..first, id: "twin" }]) == [[at(0, 9)]]
}

test "a trip is one of the hospital's days, and not one of UTC's" {
  // In Chicago, these are at 17:00, 19:00 and 23:30 on Monday, and at 00:15 on Tuesday.
  openings = [
    opening("a", at(0, 23)),
    opening("b", at(1, 1)),
    opening("a", at(1, 5, 30)),
    opening("b", at(1, 6, 15)),
  ]
  chicago = Clocks.forward.hospital()
  expect best_itineraries(asking_for(["a", "b"]), chicago, any_time(), openings, 3)
      .map(plan => (plan.score(chicago).trips, plan.score(chicago).waiting))
    == [(1, 90m), (1, 4h), (2, 0m)]
}

test "a break in my times splits a trip, but I can't come twice in a day" {
  times = times_of(`{"away": [{"from": "2027-03-01T12:00", "to": "2027-03-01T13:00"}]}`)
  openings = [opening("a", at(0, 11, 30)), opening("b", at(0, 13)), opening("b", at(1, 13))]
  expect starts(asking_for(["a", "b"]), openings, times) == [[at(0, 11, 30), at(1, 13)]]
}

test "an opening that runs past my longest trip doesn't hide a later, shorter one" {
  openings = [
    opening("a", at(0, 9)),
    opening("b", at(0, 9, 30), 31m),
    opening("b", at(0, 9, 40), 20m),
  ]
  expect starts(asking_for(["a", "b"]), openings, times_of(`{"longest_trip_minutes": 60}`))
    == [[at(0, 9), at(0, 9, 40)]]
}

test "an earlier opening doesn't hide a later one that a visit on another day calls for" {
  // The first c is too soon after the a that the second d needs, and the first d is too far away.
  openings = [9, 11].map(hour => opening("a", at(0, hour)))
    + [opening("b", at(1, 8)), opening("c", at(1, 9, 30)), opening("c", at(1, 11, 30))]
    + [opening("d", at(1, 10), place: "Annex"), opening("d", at(1, 12))]
  gaps = [gap(0, 2, 24h), gap(0, 3, most: 25h), gap(2, 3)]
  expect starts(asking_for(["a", "b", "c", "d"], gaps), openings)
    == [[at(0, 11), at(1, 8), at(1, 11, 30), at(1, 12)]]
}

test "of two visits of one type, only the one whose check-in is still to come takes the first" {
  openings = [opening("a", at(0, 9)), opening("a", at(0, 11))]
  times = MyTimes(none, hospital().clock, at(0, 8, 45))
  asked = asking_for(["a", "a"])
  expect starts(with_check_ins(asked, [16m, 15m]), openings, times) == [[at(0, 11), at(0, 9)]]
  expect starts(with_check_ins(asked, [16m, 16m]), openings, times).is_empty()
}

test "a gap that's shorter than its walk is soon ruled out, even over a year" {
  openings = each_day(364, "a", 9h)
    + each_day(364, "b", 9h + 30m, place: "Tower")
    + each_day(364, "c", 11h)
    + each_day(364, "d", 12h)
    + each_day(364, "e", 13h)
  expect starts(asking_for(["a", "b", "c", "d", "e"], [gap(0, 1, most: 5m)]), openings).is_empty()
}

test "the one day that fits is soon found, though a type's openings have two lengths" {
  // Both b and c have to start 24 h to 24 h 30 min after a, which leaves no time to walk.
  var openings: List<Opening> = [opening("c", at(90, 10, 30))]
  for quarter in 0..36 {
    time = 8h + 15m * quarter
    openings += each_day(91, "a", time) + each_day(91, "a", time, 90m) + each_day(91, "b", time)
    openings += each_day(91, "c", time, place: "Tower")
    openings += each_day(91, "d", time, place: "Annex") + each_day(91, "e", time)
  }

  gaps = [gap(0, 1, 24h, 24h + 30m), gap(0, 2, 24h, 24h + 30m)]
  found = starts(asking_for(["a", "b", "c", "d", "e"], gaps), openings)
  expect found.map(times => times[2]) == List.filled(3, at(90, 10, 30))
}

test "four short trips are soon found in a year, though a gap ties two visits to one of them" {
  // Apart from its gap, a would rather go with c, which needs no walk.
  openings = each_day(364, "a", 9h)
    + each_day(364, "b", 9h + 40m, 20m, "Tower")
    + each_day(364, "c", 9h + 30m)
    + each_day(364, "d", 12h)
    + each_day(364, "e", 15h)
  asked = asking_for(["a", "b", "c", "d", "e"], [gap(0, 1, most: 30m)])
  found = best_itineraries(asked, hospital(), times_of(`{"longest_trip_minutes": 60}`), openings, 3)
  expect found.map(plan => plan.score(hospital()))
    == List.filled(3, Score { trips: 4, waiting: 10m, finish: at(3, 10) })
}

test "so are four trips that can't be joined because of their check-ins" {
  openings = each_day(364, "a", 9h)
    + each_day(364, "b", 9h + 40m, 20m, "Tower")
    + each_day(364, "c", 9h + 30m)
    + each_day(364, "d", 11h)
    + each_day(364, "e", 12h)
  asked = asking_for(["a", "b", "c", "d", "e"], [gap(0, 1, most: 30m)])
  found = best_itineraries(
    with_check_ins(asked, [0m, 0m, 0m, 4h, 4h]),
    hospital(),
    any_time(),
    openings,
    3,
  )
  expect found.map(plan => plan.score(hospital()))
    == List.filled(3, Score { trips: 4, waiting: 10m, finish: at(3, 10) })
}

// ## Against a slow model, which tries every combination

fn compare_with_model(
  seed: u64,
  clocks: Clocks,
  map: Campus,
  has_times: Bool = false,
  has_check_ins: Bool = false,
) {
  var rng = random.new(seed)
  (plain, openings) = model.random_case(edit rng, clocks)
  asked = if has_check_ins { model.random_check_ins(edit rng, plain) } else { plain }
  now = clocks.first_day() - 24h
  times = if has_times {
    model.random_times(edit rng, clocks, openings, now)
  } else {
    model.Times {}
  }

  expect_best(clocks, map, times, asked, openings)
}

fn expect_best(
  clocks: Clocks,
  map: Campus,
  times: model.Times,
  asked: Request,
  openings: [Opening],
) {
  schedules = model.schedules(clocks, times, asked, openings)
  found = best_itineraries(asked, map, times_of(times.as_json(), map, times.now), openings, 3)

  scores = found.map(plan => plan.score(map)).map(s => (s.trips, s.waiting, s.finish))
  expect scores == schedules.values().sorted().first_items(3)
  expect Set.of(found.map(plan => schedule_of(plan.openings))).size == found.size
  for i, plan in found {
    expect schedules.get(schedule_of(plan.openings)) == scores[i]
  }
}

test "the search finds the same best three as trying every combination" (
  seed: u64,
  clocks: Clocks,
  has_times: Bool,
  has_check_ins: Bool,
) {
  compare_with_model(seed, clocks, clocks.hospital(), has_times, has_check_ins)
}

// Five visits in one trip, or in five, each come up about once in a thousand cases.
test "it does so in enough cases to meet the rare shapes" {
  set_time_limit(120s)
  for seed in 0..10_000 { compare_with_model(u64(seed), :utc, hospital()) }
}

test "it does so in other time zones, and while the clocks change" {
  set_time_limit(120s)
  for clocks in Clocks.all.filter(clocks => clocks != :utc) {
    map = clocks.hospital()
    for seed in 0..1_000 {
      compare_with_model(u64(1_000 * Int(clocks) + seed), clocks, map)
    }
  }
}

test "it does so among the trips that fit my times" {
  set_time_limit(120s)
  for clocks in Clocks.all {
    map = clocks.hospital()
    for seed in 0..2_000 {
      compare_with_model(u64(2_000 * Int(clocks) + seed), clocks, map, has_times: true)
    }
  }
}

test "it does so when visits need a check-in" {
  set_time_limit(120s)
  for clocks in Clocks.all {
    map = clocks.hospital()
    for seed in 0..2_000 {
      compare_with_model(
        u64(2_000 * Int(clocks) + seed),
        clocks,
        map,
        has_times: seed % 2 == 0,
        has_check_ins: true,
      )
    }
  }
}

// The other drawn cases seldom need three trips or more, and only those raise their floors.
test "it does so when my trips are short, and so there are many" {
  set_time_limit(120s)
  for seed in 0..3_000 {
    var rng = random.new(u64(seed))
    (asked, crowded) = model.random_case(edit rng, :utc)
    if asked.visits.size < 4 { continue }
    openings = crowded.map(offer => {
      start = offer.start + 24h * rng.below(3)
      Opening { ..offer, start, end: start + 10m * (1 + rng.below(3)) }
    })

    times = model.Times { longest_trip: 10m * (3 + rng.below(9)) }
    expect_best(:utc, hospital(), times, asked, openings)
    expect_best(:utc, hospital(), times, model.random_check_ins(edit rng, asked), openings)
  }
}

// In the other drawn cases, one opening can seldom stand in for another. Here the visits are near
// each other, with openings close together, and their gaps often have upper limits.
test "it does so when a visit has many openings that are nearly as good as each other" {
  set_time_limit(120s)
  for seed in 0..2_000 {
    var rng = random.new(u64(seed))
    (asked, openings) = model.random_close_case(edit rng)
    times = model.Times { longest_trip: if seed % 3 == 0 { some(3h) } else { none } }
    expect_best(:utc, hospital(), times, asked, openings)
  }
}

// Every day is alike, and the gaps only join three visits, so four days settle whether those fit.
// The other two can always go on other days, and mustn't make the search slow.
test "a year is searched in time, whether or not its tight gaps can be met" {
  var rng = random.new(u64(each(0..100)))
  types: [Str] = ["a", "b", "c", "d", "e"]
  places: [Str] = ["Main", "Main", "Tower", "Annex"]
  openings = types.flat_map(name => {
    each_day(364, name, 9h + 30m * rng.below(3), place: places[rng.below(4)])
  })

  var gaps = List<request.Gap>()
  for (first, then) in [(0, 1), (0, 2), (1, 2)] {
    least = [0h, 0h, 23h][rng.below(3)]
    if rng.below(2) == 0 { gaps.push(gap(first, then, least, least + 30m)) }
  }

  first_days = openings.filter(offer => offer.start < at(4, 0))
  can_fit =
    not model.schedules(:utc, model.Times {}, asking_for(types[..3], gaps), first_days).is_empty()
  expect starts(asking_for(types, gaps), openings).size == if can_fit { 3 } else { 0 }
}

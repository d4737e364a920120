// Which itineraries the search finds. crowded.tests has the tests of its speed.
import random
import ./model { Clocks, schedule_of }
import ./samples { any_time, asking_for, at, gap, hospital, opening, times_of, with_check_ins }

fn starts(asked: Request, openings: [Opening], times: MyTimes = any_time()) -> List<List<Moment>> {
  best_itineraries(asked, hospital(), times, openings, 3)
    .map(found => found.openings.map(chosen => chosen.start))
}

test "one long trip beats two short ones, which fill the list if they have to" {
  openings = [
    opening("a", at(0, 9)),
    opening("b", at(1, 9)),
    opening("a", at(4, 8)),
    opening("b", at(4, 17)),
  ]
  expect starts(asking_for(["a", "b"]), openings)
    == [[at(4, 8), at(4, 17)], [at(0, 9), at(1, 9)], [at(4, 8), at(1, 9)]]
}

test "a gap of days holds across the visits in between" {
  openings = [opening("a", at(0, 9)), opening("b", at(0, 10))]
    + List.filled_by(9, day => opening("c", at(day, 11)))
  expect starts(asking_for(["a", "b", "c"], [gap(0, 2, 72h, 120h)]), openings)
      .map(times => times[2])
    == [at(3, 11), at(4, 11)]
}

test "a visit with no openings leaves no itinerary" {
  expect starts(asking_for(["a", "b"]), [opening("a", at(0, 9))]).is_empty()
  expect starts(asking_for(["a"]), []).is_empty()
}

test "two clinicians at one time and place are one choice" {
  first = opening("a", at(0, 9))
  expect starts(asking_for(["a"]), [first, Opening { ..first, id: "twin" }]) == [[at(0, 9)]]
}

test "a trip is one of the hospital's days, and not one of UTC's" {
  // In Chicago, these are at 17:00, 19:00 and 23:30 on Monday, and at 00:15 on Tuesday.
  openings = [
    opening("a", at(0, 23)),
    opening("b", at(1, 1)),
    opening("a", at(1, 5, 30)),
    opening("b", at(1, 6, 15)),
  ]
  chicago = Clocks.forward.hospital()
  expect best_itineraries(asking_for(["a", "b"]), chicago, any_time(), openings, 3)
      .map(plan => (plan.score(chicago).trips, plan.score(chicago).waiting))
    == [(1, 90m), (1, 4h), (2, 0m)]
}

test "a break in my times splits a trip, but I can't come twice in a day" {
  times = times_of(`{"away": [{"from": "2027-03-01T12:00", "to": "2027-03-01T13:00"}]}`)
  openings = [opening("a", at(0, 11, 30)), opening("b", at(0, 13)), opening("b", at(1, 13))]
  expect starts(asking_for(["a", "b"]), openings, times) == [[at(0, 11, 30), at(1, 13)]]
}

test "an opening that runs past my longest trip doesn't hide a later, shorter one" {
  openings = [
    opening("a", at(0, 9)),
    opening("b", at(0, 9, 30), 31m),
    opening("b", at(0, 9, 40), 20m),
  ]
  expect starts(asking_for(["a", "b"]), openings, times_of(`{"longest_trip_minutes": 60}`))
    == [[at(0, 9), at(0, 9, 40)]]
}

test "an earlier opening doesn't hide a later one that a visit on another day calls for" {
  // The first c is too soon after the a that the second d needs, and the first d is too far away.
  openings = [9, 11].map(hour => opening("a", at(0, hour)))
    + [opening("b", at(1, 8)), opening("c", at(1, 9, 30)), opening("c", at(1, 11, 30))]
    + [opening("d", at(1, 10), place: "Annex"), opening("d", at(1, 12))]
  gaps = [gap(0, 2, 24h), gap(0, 3, most: 25h), gap(2, 3)]
  expect starts(asking_for(["a", "b", "c", "d"], gaps), openings)
    == [[at(0, 11), at(1, 8), at(1, 11, 30), at(1, 12)]]
}

test "a dead end after one opening doesn't hide a later one that a long first visit calls for" {
  // Only the long a leaves a c that's clear of d, and only the second b is a day after that one.
  openings = [
    opening("a", at(0, 9), 10m),
    opening("a", at(0, 9, 10), 110m),
    opening("a", at(0, 9, 20), 10m),
    opening("b", at(1, 10)),
    opening("b", at(1, 11)),
    opening("c", at(2, 9, 10)),
    opening("c", at(2, 11)),
    opening("d", at(2, 9, 10)),
  ]
  gaps = [gap(0, 1, 24h), gap(0, 2, 48h, 48h)]
  expect starts(asking_for(["a", "b", "c", "d"], gaps), openings)
    == [[at(0, 9, 10), at(1, 11), at(2, 11), at(2, 9, 10)]]
}

test "of two visits of one type, only the one whose check-in is still to come takes the first" {
  openings = [opening("a", at(0, 9)), opening("a", at(0, 11))]
  times = MyTimes(none, hospital().clock, at(0, 8, 45))
  asked = asking_for(["a", "a"])
  expect starts(with_check_ins(asked, [16m, 15m]), openings, times) == [[at(0, 11), at(0, 9)]]
  expect starts(with_check_ins(asked, [16m, 16m]), openings, times).is_empty()
}

// ## Against a slow model, which tries every combination

fn compare_with_model(
  seed: u64,
  clocks: Clocks,
  map: Campus,
  has_times: Bool,
  has_check_ins: Bool,
) {
  var rng = random.new(seed)
  (plain, openings) = model.random_case(edit rng, clocks)
  asked = if has_check_ins { model.random_check_ins(edit rng, plain) } else { plain }
  now = clocks.first_day() - 24h
  times = if has_times {
    model.random_times(edit rng, clocks, openings, now)
  } else {
    model.Times {}
  }

  expect_best(clocks, map, times, asked, openings)
}

// Which of the drawn requests have a `can_come`.
type WithTimes = no_case | every_other_case | every_case

// Draws `count` cases in each of these time zones, no two from one seed.
fn compare_many(
  zones: [Clocks],
  count: Int,
  with_times: WithTimes = :no_case,
  has_check_ins: Bool = false,
) {
  for clocks in zones {
    map = clocks.hospital()
    for n in 0..count {
      has_times = with_times is :every_case or (with_times is :every_other_case and n % 2 == 0)
      compare_with_model(u64(count * Int(clocks) + n), clocks, map, has_times, has_check_ins)
    }
  }
}

fn expect_best(
  clocks: Clocks,
  map: Campus,
  times: model.Times,
  asked: Request,
  openings: [Opening],
) {
  schedules = model.schedules(clocks, times, asked, openings)
  found = best_itineraries(asked, map, times_of(times.as_json(), map, times.now), openings, 3)

  scores = found.map(plan => plan.score(map)).map(s => (s.trips, s.waiting, s.finish))
  expect scores == schedules.values().sorted().first_items(3)
  expect Set.of(found.map(plan => schedule_of(plan.openings))).size == found.size
  for i, plan in found {
    expect schedules.get(schedule_of(plan.openings)) == scores[i]
  }
}

test "the search finds the same best three as trying every combination" (
  seed: u64,
  clocks: Clocks,
  has_times: Bool,
  has_check_ins: Bool,
) {
  compare_with_model(seed, clocks, clocks.hospital(), has_times, has_check_ins)
}

// Five visits in one trip, or in five, each come up about once in a thousand cases.
test "the best three are found in enough cases to meet the rare shapes" {
  set_time_limit(120s)
  compare_many([:utc], 10_000)
}

test "the best three are found in other time zones, and while the clocks change" {
  set_time_limit(120s)
  compare_many(Clocks.all.filter(clocks => clocks != :utc), 1_000)
}

test "the best three are found among the trips that fit my times" {
  set_time_limit(120s)
  compare_many(Clocks.all, 2_000, :every_case)
}

test "the best three are found when visits need a check-in" {
  set_time_limit(120s)
  compare_many(Clocks.all, 2_000, :every_other_case, has_check_ins: true)
}

// The other drawn cases seldom need three trips or more, and only those raise their floors.
test "the best three are found when my trips are short, and so there are many" {
  set_time_limit(120s)
  for seed in 0..3_000 {
    var rng = random.new(u64(seed))
    (asked, crowded) = model.random_case(edit rng, :utc)
    if asked.visits.size < 4 { continue }
    openings = crowded.map(offer => {
      start = offer.start + 24h * rng.below(3)
      Opening { ..offer, start, end: start + 10m * (1 + rng.below(3)) }
    })

    times = model.Times { longest_trip: 10m * (3 + rng.below(9)) }
    expect_best(:utc, hospital(), times, asked, openings)
    expect_best(:utc, hospital(), times, model.random_check_ins(edit rng, asked), openings)
  }
}

// In the other drawn cases, one opening can seldom stand in for another. Here the visits are near
// each other, with openings close together, and their gaps often have upper limits.
test "the best three are found when a visit has many openings that are nearly alike" {
  set_time_limit(120s)
  for seed in 0..2_000 {
    var rng = random.new(u64(seed))
    (asked, openings) = model.random_close_case(edit rng)
    times = model.Times { longest_trip: if seed % 3 == 0 { some(3h) } else { none } }
    expect_best(:utc, hospital(), times, asked, openings)
  }
}

// Narrowing only trims a window's ends, so it can leave an opening in the middle that breaks a gap.
test "the best three are found when the first visit's openings end out of order" {
  set_time_limit(120s)
  for seed in 0..5_000 {
    var rng = random.new(u64(seed))
    (asked, openings) = model.random_uneven_case(edit rng)
    expect_best(:utc, hospital(), model.Times {}, asked, openings)
  }
}

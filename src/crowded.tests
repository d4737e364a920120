// Keeps the search quick in hospitals whose days are all alike, and so have a great many
// itineraries that tie. A search that tried the ties one by one would run into the tests' limit.
import random
import ./itinerary { Itinerary, Opening, Score }
import ./model
import ./my_times { MyTimes }
import ./request { Gap, Request }
import ./samples { any_time, asking_for, at, gap, hospital, opening, times_of, with_check_ins }
import ./search

const types: [Str] = ["a", "b", "c", "d", "e"]

fn best_three(asked: Request, openings: [Opening], times: MyTimes = any_time()) -> List<Itinerary> {
  search.best_itineraries(asked, hospital(), times, openings, 3)
}

fn scores_for(asked: Request, openings: [Opening], times: MyTimes = any_time()) -> List<Score> {
  best_three(asked, openings, times).map(plan => plan.score(hospital()))
}

// ## Tight gaps and short trips

fn each_day(
  day_count: Size,
  visit_type: Str,
  time: Duration,
  length: Duration = 30m,
  place: Str = "Main",
) -> List<Opening> {
  List.filled_by(day_count, day => opening(visit_type, at(day, 0) + time, length, place))
}

test "a gap that's shorter than its walk is soon ruled out, even over a year" {
  openings = each_day(364, "a", 9h)
    + each_day(364, "b", 9h + 30m, place: "Tower")
    + each_day(364, "c", 11h)
    + each_day(364, "d", 12h)
    + each_day(364, "e", 13h)
  expect best_three(asking_for(types, [gap(0, 1, most: 5m)]), openings).is_empty()
}

test "the one day that fits is soon found, though a type's openings have two lengths" {
  // Both b and c have to start 24 h to 24 h 30 min after a, which leaves no time to walk.
  var openings: List<Opening> = [opening("c", at(90, 10, 30))]
  for quarter in 0..36 {
    time = 8h + 15m * quarter
    openings += each_day(91, "a", time) + each_day(91, "a", time, 90m) + each_day(91, "b", time)
    openings += each_day(91, "c", time, place: "Tower")
    openings += each_day(91, "d", time, place: "Annex") + each_day(91, "e", time)
  }

  gaps = [gap(0, 1, 24h, 24h + 30m), gap(0, 2, 24h, 24h + 30m)]
  found = best_three(asking_for(types, gaps), openings)
  expect found.map(plan => plan.openings[2].start) == List.filled(3, at(90, 10, 30))
}

test "four short trips are soon found in a year, though a gap ties two visits to one of them" {
  // Apart from its gap, a would rather go with c, which needs no walk.
  openings = each_day(364, "a", 9h)
    + each_day(364, "b", 9h + 40m, 20m, "Tower")
    + each_day(364, "c", 9h + 30m)
    + each_day(364, "d", 12h)
    + each_day(364, "e", 15h)
  asked = asking_for(types, [gap(0, 1, most: 30m)])
  expect scores_for(asked, openings, times_of(`{"longest_trip_minutes": 60}`))
    == List.filled(3, Score { trips: 4, waiting: 10m, finish: at(3, 10) })
}

test "four trips are soon found in a year, when their check-ins keep them apart" {
  openings = each_day(364, "a", 9h)
    + each_day(364, "b", 9h + 40m, 20m, "Tower")
    + each_day(364, "c", 9h + 30m)
    + each_day(364, "d", 11h)
    + each_day(364, "e", 12h)
  asked = asking_for(types, [gap(0, 1, most: 30m)])
  expect scores_for(with_check_ins(asked, [0m, 0m, 0m, 4h, 4h]), openings)
    == List.filled(3, Score { trips: 4, waiting: 10m, finish: at(3, 10) })
}

// Every day is alike, and the gaps only join three visits, so four days settle whether those fit.
// The other two can always go on other days, and mustn't make the search slow.
test "a year is searched in time, whether or not its tight gaps can be met" {
  var rng = random.new(u64(each(0..100)))
  places: [Str] = ["Main", "Main", "Tower", "Annex"]
  openings = types.flat_map(name => {
    each_day(364, name, 9h + 30m * rng.below(3), place: places[rng.below(4)])
  })

  var gaps = List<Gap>()
  for (first, then) in [(0, 1), (0, 2), (1, 2)] {
    least = [0h, 0h, 23h][rng.below(3)]
    if rng.below(2) == 0 { gaps.push(gap(first, then, least, least + 30m)) }
  }

  first_days = openings.filter(offer => offer.start < at(4, 0))
  can_fit =
    not model.schedules(:utc, model.Times {}, asking_for(types[..3], gaps), first_days).is_empty()
  expect best_three(asking_for(types, gaps), openings).size == if can_fit { 3 } else { 0 }
}

// ## Drawn weekdays
// These are too large for the model, so each is built to have a best score that can be written
// down.

// A day's openings, as their lengths by the times at which they start.
type Hours = Map<Duration, Duration>

fn quarters(from: Duration, to: Duration, step: Duration) -> Hours {
  Map.of_pairs(List.filled_by((to - from) / step, n => (from + step * n, 15m)))
}

// Returns the scores of the three best itineraries. It draws the order in which the visits are
// listed, their check-ins and a `can_come`, none of which is tight enough to change those.
fn best_scores(edit rng: random.Rng, hours: [Hours], gaps: [Gap], week_count: Size) -> List<Score> {
  var places = [0, 1, 2, 3, 4]
  rng.shuffle(edit places)

  var openings = List<Opening>()
  for day in 0..7 * week_count {
    if day % 7 >= 5 { continue }
    for visit, lengths in hours {
      for time, length in lengths {
        openings.push(opening(types[places[visit]], at(day, 0) + time, length))
      }
    }
  }

  listed = gaps.map(rule => Gap { ..rule, first: places[rule.first], then: places[rule.then] })
  longest_check_in = [0, 15][rng.below(2)]
  check_ins = types.map(_ => 1m * rng.below(longest_check_in + 1))
  asked = with_check_ins(asking_for(types, listed), check_ins)
  times = if rng.below(2) == 0 { any_time() } else { times_of(`{"longest_trip_minutes": 480}`) }
  scores_for(asked, openings, times)
}

// Visit 0 is over by 10:10 and visit 4 is at 15:00, so the best trip has the other three between
// them, with their longest openings.
test "one trip is soon found, whichever openings are longer than the rest" {
  var rng = random.new(u64(each(0..30)))
  var hours = [quarters(8h, 10h, 5m)] + List.filled(3, quarters(8h, 17h, 5m))
  hours.push(quarters(15h, 17h, 15m))
  hours[0][8h] += 15m * rng.below(3)
  hours[4][16h] += 15m * rng.below(4)

  var waiting = 15h - (10h + 10m), gaps = List<Gap>()
  for visit in 1..4 {
    is_between = rng.below(3) == 0
    time = if is_between { 10h + 1h * visit } else { [8h, 16h][rng.below(2)] }
    hours[visit][time] += 15m * rng.below(3)
    waiting -= if is_between { hours[visit][time] } else { 15m }
  }

  for visit in 0..4 {
    most = [none, none, some(5h + 1h * rng.below(4))][rng.below(3)]
    if rng.below(3) != 0 { gaps.push(gap(visit, 4, most: most)) }
  }

  scores = best_scores(edit rng, hours, gaps, week_count: 4)
  expect scores[0] == Score { trips: 1, waiting, finish: at(0, 15, 15) }
  expect scores.map(score => (score.trips, score.waiting)) == List.filled(3, (1, waiting))
}

// Visit 1 is over by 10:00, and comes before 2. Some days later, 3 is at about the same time of day
// as 2, and comes before 4 at 15:00. So the two trips share a wait, though neither would have any
// by itself. Visit 0 needs a third trip, before them, between them or after them.
test "three trips are soon found in a year, whichever two of them a gap ties together" {
  seed = each(0..12)
  var rng = random.new(u64(seed))
  all_day = quarters(8h, 17h, 15m)
  hours = [all_day, quarters(8h, 10h, 15m), all_day, all_day, quarters(15h, 17h, 15m)]

  place = seed % 3
  days = [1, 7, 28][if place == 1 { 1 + rng.below(2) } else { rng.below(3) }]
  slack = 15m * rng.below(5)
  around: List<Gap> = match place {
    0 => [gap(0, 1, 24h)]
    1 => [gap(2, 0, 24h), gap(0, 3, 24h)]
    else => [gap(4, 0, 24h)]
  }

  gaps = [gap(1, 2), gap(2, 3, 24h * days - slack, 24h * days + slack), gap(3, 4)] + around

  waiting = 15h - 10h - 30m - slack
  finish = [at(1 + days, 15, 15), at(days, 15, 15), at(1 + days, 15, 30)][place]
  scores = best_scores(edit rng, hours, gaps, week_count: 52)
  expect scores == List.filled(3, Score { trips: 3, waiting, finish })
}

// The same wait, but visit 0 passes it on, from the day after 2 to the day before 3.
test "three trips are soon found when gaps tie them all together" {
  var rng = random.new(1)
  all_day = quarters(8h, 17h, 5m)
  hours = [all_day, quarters(8h, 10h, 5m), all_day, all_day, quarters(15h, 17h, 5m)]
  gaps = [gap(1, 2), gap(2, 0, 23h, 25h), gap(0, 3, 23h, 25h), gap(3, 4)]
  expect best_scores(edit rng, hours, gaps, week_count: 26)
    == List.filled(3, Score { trips: 3, waiting: 2h + 5m, finish: at(2, 15, 15) })
}

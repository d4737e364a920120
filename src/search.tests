import random
import ./request { Gap }
import ./samples { asking_for, at, gap, hospital, opening }

fn starts(asked: Request, openings: [Opening]) -> List<List<Moment>> {
  best_itineraries(asked, hospital(), openings, 3)
    .map(found => found.openings.map(chosen => chosen.start))
}

test "one long trip beats two short ones, which fill the list if they have to" {
  openings = [
    opening("a", at(0, 9)),
    opening("b", at(1, 9)),
    opening("a", at(4, 8)),
    opening("b", at(4, 17)),
  ]
  expect starts(asking_for(["a", "b"]), openings)
    == [[at(4, 8), at(4, 17)], [at(0, 9), at(1, 9)], [at(4, 8), at(1, 9)]]
}

test "a gap of days holds across the visits in between" {
  openings = [opening("a", at(0, 9)), opening("b", at(0, 10))]
    + List.filled_by(9, day => opening("c", at(day, 11)))
  expect starts(asking_for(["a", "b", "c"], [gap(0, 2, 72h, 120h)]), openings)
      .map(times => times[2])
    == [at(3, 11), at(4, 11)]
}

test "a visit with no openings leaves no itinerary" {
  expect starts(asking_for(["a", "b"]), [opening("a", at(0, 9))]).is_empty()
  expect starts(asking_for(["a"]), []).is_empty()
}

test "two clinicians at one time and place are one choice" {
  first = opening("a", at(0, 9))
  expect starts(asking_for(["a"]), [first, Opening { ..first, id: "twin" }]) == [[at(0, 9)]]
}

// ## A slow model, which tries every combination

const model_walks = [[0m, 10m, 60m], [10m, 0m, 20m], [60m, 20m, 0m]]

// Returns the trips, waiting and finish of a combination, or none if it breaks a rule.
fn model_score(gaps: [Gap], chosen: [Opening]) -> (Int, Duration, Moment)? {
  for rule in gaps {
    start = chosen[rule.then].start
    if start < chosen[rule.first].end + rule.least { return none }
    if rule.most is some(most) and start > chosen[rule.first].end + most { return none }
  }

  in_order = chosen.sorted_by(stop => stop.start)
  var trips = 1, waiting = 0m
  for i in 1..in_order.size {
    stop = in_order[i]
    for earlier in in_order[..i] {
      walk = model_walks[Int(earlier.building)][Int(stop.building)]
      if earlier.end + walk > stop.start { return none }
    }

    if stop.start.round_down(24h) == in_order[i - 1].start.round_down(24h) {
      waiting += stop.start - in_order[i - 1].end
    } else {
      trips += 1
    }
  }

  (trips, waiting, in_order[in_order.size - 1].end)
}

fn schedule_of(chosen: [Opening]) -> List<(Moment, Moment, Int, Text)> {
  chosen.map(stop => (stop.start, stop.end, Int(stop.building), stop.service.visit_type)).sorted()
}

// Returns the score of every different schedule.
fn model_schedules(
  asked: Request,
  openings: [Opening],
) -> Map<List<(Moment, Moment, Int, Text)>, (Int, Duration, Moment)> {
  var combinations: List<List<Opening>> = [[]]
  for visit in asked.visits {
    own = openings.filter(offer => offer.service == visit.service)
    combinations = combinations.flat_map(chosen => own.map(offer => chosen + [offer]))
  }

  var schedules = Map<List<(Moment, Moment, Int, Text)>, (Int, Duration, Moment)>()
  for chosen in combinations {
    if model_score(asked.gaps, chosen) is some(score) { schedules[schedule_of(chosen)] = score }
  }

  schedules
}

// Makes a small, crowded hospital, with repeated types, ties and visits that run past midnight.
fn random_case(seed: u64) -> (Request, List<Opening>) {
  var rng = random.new(seed)
  count = 1 + rng.below(5)
  types = List.filled_by(count, visit => "t{if rng.below(5) == 0 { 0 } else { visit }}")

  var order = List.filled_by(count, visit => visit), gaps = List<Gap>()
  rng.shuffle(edit order)
  lengths = [0m, 0m, 30m, 2h, 23h, 24h, 48h]
  for then in 0..count {
    for first in 0..then {
      if rng.below(4) != 0 { continue }
      least = lengths[rng.below(7)]
      most = if rng.below(3) == 0 { some(least + lengths[rng.below(7)]) } else { none }
      gaps.push(gap(order[first], order[then], least, most))
    }
  }

  day_count = 1 + rng.below(5)
  first_hour = [8, 21][rng.below(2)]
  places: [Str] = ["Main", "Main", "Tower", "Annex"]
  var openings = List<Opening>()
  for name in Set.of(types) {
    for _ in 0..2 + rng.below([20, 20, 9, 5, 3][count - 1]) {
      start = at(rng.below(day_count), first_hour, 10 * rng.below(30))
      openings.push(opening(name, start, [10m, 20m, 30m, 90m][rng.below(4)], places[rng.below(4)]))
    }
  }

  (asking_for(types.map(name => name[..]), gaps), openings)
}

fn compare_with_model(seed: u64) {
  (asked, openings) = random_case(seed)
  schedules = model_schedules(asked, openings)
  found = best_itineraries(asked, hospital(), openings, 3)

  scores = found.map(plan => plan.score(hospital())).map(s => (s.trips, s.waiting, s.finish))
  expect scores == schedules.values().sorted().first_items(3)
  expect Set.of(found.map(plan => schedule_of(plan.openings))).size == found.size
  for i, plan in found {
    expect schedules.get(schedule_of(plan.openings)) == scores[i]
  }
}

test "the search finds the same best three as trying every combination" (seed: u64) {
  compare_with_model(seed)
}

// Five visits in one trip, or in five, each come up about once in a thousand cases.
test "it does so in enough cases to meet the rare shapes" {
  set_time_limit(120s)
  for seed in 0..10_000 { compare_with_model(u64(seed)) }
}

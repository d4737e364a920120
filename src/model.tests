// A slow model, which tries every combination, and the small hospitals that it's tried on. It has
// its own walks and clocks, so that it shares no slip with the code.
import json
import random
import time
import zone
import ./campus { Campus }
import ./itinerary { Opening }
import ./request { Gap, Request, Service, Visit }
import ./samples { at, gap, opening }

// Each zone's clocks go from `before` to `after` at the moment `change`.
pub table Clocks   | zone: Str          | change: Str            | before: Duration | after: Duration {
  utc              | "UTC"              | "2027-03-03T00:00:00Z" | 0h               | 0h
  forward          | "America/Chicago"  | "2027-03-14T08:00:00Z" | -6h              | -5h
  back             | "America/Chicago"  | "2027-11-07T07:00:00Z" | -5h              | -6h
  no_midnight      | "America/Havana"   | "2028-03-12T05:00:00Z" | -5h              | -4h
  back_at_midnight | "America/Santiago" | "2027-04-04T03:00:00Z" | -3h              | -4h
  far_ahead        | "Pacific/Auckland" | "2027-04-03T14:00:00Z" | 13h              | 12h
  odd_minutes      | "Asia/Kathmandu"   | "2027-03-20T00:00:00Z" | 345m             | 345m
}

pub fn Clocks.changes_at(self) -> Moment { time.parse(@change) else panic("a valid time") }

// Returns the moment at which UTC shows what these clocks do.
pub fn Clocks.wall_time(self, moment: Moment) -> Moment {
  moment + if moment < @changes_at() { @before } else { @after }
}

pub fn Clocks.day_of(self, moment: Moment) -> Moment { @wall_time(moment).round_down(24h) }

// The cases begin two days before the clocks change.
pub fn Clocks.first_day(self) -> Moment { @day_of(@changes_at()) - 48h }

pub fn Clocks.campus_file(self) -> Text { samples.campus_file.replace("UTC", @zone) }

pub fn Clocks.hospital(self) -> Campus {
  campus.parse(@campus_file()) catch _ { panic("a valid campus") }
}

// If this fails, a country has changed its rules, and the table needs another date.
test "the model's clocks agree with the time zone database" {
  clocks = each(Clocks.all)
  own = clocks.hospital().clock
  expect 1s * own.offset_at(clocks.changes_at() - 1s).seconds == clocks.before
  expect 1s * own.offset_at(clocks.changes_at()).seconds == clocks.after
}

const walks = [[0m, 10m, 60m], [10m, 0m, 20m], [60m, 20m, 0m]]

pub fn walk(from: Opening, to: Opening) -> Duration { walks[Int(from.building)][Int(to.building)] }

// ## My times

// Hours are by weekday, with 0 for Monday, and time away is by `wall_time`.
pub data Times {
  now: Moment = Moment.epoch(),
  hours: List<(List<Int>, Duration, Duration)> = [],
  away: List<(Moment, Moment)> = [],
  notice: Duration = 0m,
  longest_trip: Duration? = none,
}

pub fn Times.has(self, clocks: Clocks, moment: Moment) -> Bool {
  wall = clocks.wall_time(moment)
  weekday = time.date(wall).weekday() - 1
  hour = wall - clocks.day_of(moment)
  moment >= @now + @notice
    and @away.all(((from, to)) => wall < from or wall >= to)
    and (@hours.is_empty()
      or @hours.any(((days, from, to)) => days.has(weekday) and from <= hour < to))
}

// Every time that's drawn is a multiple of this, so no break is shorter.
pub const step = 5m

pub fn Times.allow(self, clocks: Clocks, start: Moment, end: Moment) -> Bool {
  if @longest_trip is some(longest) and end - start > longest { return false }
  for n in 0..(end - start) / step {
    if not @has(clocks, start + step * n) { return false }
  }

  true
}

// Returns the request's `can_come`. Time away from or to a midnight is written as a date.
pub fn Times.as_json(self) -> Text {
  names: [Str] = ["mon", "tue", "wed", "thu", "fri", "sat", "sun"]
  hours = @hours.map(((days, from, to)) => {
    json.object()
      .raw_list("days", days.map(day => json.quote(names[day])))
      .put("from", hour_in_words(from))
      .put("to", hour_in_words(to))
      .finish()
  })

  away = @away.map(((from, to)) => {
    json.object().put("from", edge_in_words(from, 0h)).put("to", edge_in_words(to, 24h)).finish()
  })

  var fields = json.object()
  if not hours.is_empty() { fields = fields.raw_list("hours", hours) }
  if not away.is_empty() { fields = fields.raw_list("away", away) }
  if @notice > 0m { fields = fields.put("notice_minutes", @notice / 1m) }
  if @longest_trip is some(longest) { fields = fields.put("longest_trip_minutes", longest / 1m) }
  fields.finish()
}

fn hour_in_words(hour: Duration) -> Text {
  "{(hour / 1h).zero_pad(2)}:{((hour / 1m) % 60).zero_pad(2)}"
}

fn edge_in_words(wall: Moment, into_its_day: Duration) -> Text {
  if wall == wall.round_down(24h) { return zone.format("%F", wall - into_its_day) }
  zone.format("%FT%R", wall)
}

// Makes times whose edges are mostly at or near the openings' own.
pub fn random_times(
  edit rng: random.Rng,
  clocks: Clocks,
  openings: [Opening],
  now: Moment,
) -> Times {
  edges = openings.flat_map(offer => [clocks.wall_time(offer.start), clocks.wall_time(offer.end)])
  lengths = [5m, 30m, 1h, 3h, 8h, 24h]
  var times = Times { now }
  for _ in 0..[0, 0, 2, 4, 8][rng.below(5)] {
    days = [0, 1, 2, 3, 4, 5, 6].filter(_ => rng.below(5) != 0)
    edge = edges[rng.below(edges.size)]
    hour = edge - edge.round_down(24h)
    from = max(hour - lengths[rng.below(6)] * rng.below(2), 0h)
    to = min(hour + lengths[rng.below(6)] * rng.below(2), 24h)
    if from < to and not days.is_empty() { times.hours.push((days, from, to)) }
  }

  for _ in 0..[0, 0, 1, 2, 4][rng.below(5)] {
    edge = edges[rng.below(edges.size)]
    length = lengths[rng.below(6)]
    midnight = edge.round_down(24h)
    times.away.push(match rng.below(8) {
      0 => (midnight, midnight + 24h * [1, 2, 20][rng.below(3)])
      1..=3 => (edge - length, edge)
      else => (edge, edge + length)
    })
  }

  if rng.below(5) == 0 {
    times.notice = max(openings[rng.below(openings.size)].start - now, 0m).round_down(1m)
  }

  if rng.below(2) == 0 { times.longest_trip = 10m * (2 + rng.below(24)) }
  times
}

// ## Itineraries

pub type Rank = (Int, Duration, Moment)

// Returns the trips, waiting and finish of a combination, or none if it breaks a rule.
pub fn rank_of(clocks: Clocks, times: Times, asked: Request, chosen: [Opening]) -> Rank? {
  for rule in asked.gaps {
    start = chosen[rule.then].start
    if start < chosen[rule.first].end + rule.least { return none }
    if rule.most is some(most) and start > chosen[rule.first].end + most { return none }
  }

  order = List.filled_by(chosen.size, visit => visit).sorted_by(visit => chosen[visit].start)
  in_order = order.map(visit => chosen[visit])
  arrivals = order.map(visit => chosen[visit].start - asked.visits[visit].check_in)
  var trips = 1, waiting = 0m
  for i in 1..in_order.size {
    stop = in_order[i]
    for earlier in in_order[..i] {
      if earlier.end + walk(earlier, stop) > arrivals[i] { return none }
    }

    if clocks.day_of(stop.start) == clocks.day_of(in_order[i - 1].start) {
      waiting += stop.start - in_order[i - 1].end
    } else {
      trips += 1
    }
  }

  var first = 0
  for trip in in_order.chunks_by(stop => clocks.day_of(stop.start)) {
    if not times.allow(clocks, arrivals[first], trip[trip.size - 1].end) { return none }
    first += trip.size
  }

  (trips, waiting, in_order[in_order.size - 1].end)
}

pub type Schedule = List<(Moment, Moment, Int, Int, Text)>

pub fn schedule_of(chosen: [Opening]) -> Schedule {
  chosen
    .map(stop => {
      service = stop.service
      (stop.start, stop.end, Int(stop.building), Int(service.department), service.visit_type)
    })
    .sorted()
}

// Returns the rank of every different schedule.
pub fn schedules(
  clocks: Clocks,
  times: Times,
  asked: Request,
  openings: [Opening],
) -> Map<Schedule, Rank> {
  var combinations: List<List<Opening>> = [[]]
  for visit in asked.visits {
    own = openings.filter(offer => offer.service == visit.service)
    combinations = combinations.flat_map(chosen => own.map(offer => chosen + [offer]))
  }

  var ranks = Map<Schedule, Rank>()
  for chosen in combinations {
    if rank_of(clocks, times, asked, chosen) is some(rank) { ranks[schedule_of(chosen)] = rank }
  }

  ranks
}

// The two departments use the same names for their types, and the same ids for their openings.
fn nth_service(n: Int) -> Service {
  Service { department: if n % 2 == 0 { :clinic } else { :imaging }, visit_type: "t{n / 2}" }
}

// Makes a small, crowded hospital, with repeated types, ties and visits that run past midnight.
pub fn random_case(edit rng: random.Rng, clocks: Clocks) -> (Request, List<Opening>) {
  count = 1 + rng.below(5)
  visits = List.filled_by(count, visit => Visit {
    name: "private-{visit}",
    service: nth_service(if rng.below(5) == 0 { 0 } else { visit }),
  })

  var order = List.filled_by(count, visit => visit), gaps = List<Gap>()
  rng.shuffle(edit order)
  lengths = [0m, 0m, 30m, 2h, 23h, 24h, 48h]
  for then in 0..count {
    for first in 0..then {
      if rng.below(4) != 0 { continue }
      least = lengths[rng.below(7)]
      most = if rng.below(3) == 0 { some(least + lengths[rng.below(7)]) } else { none }
      gaps.push(gap(order[first], order[then], least, most))
    }
  }

  day_count = 1 + rng.below(5)
  first_start = clocks.first_day() - clocks.before + [8h, 21h][rng.below(2)]
  places: [Str] = ["Main", "Main", "Tower", "Annex"]
  var openings = List<Opening>()
  for service in Set.of(visits.map(visit => visit.service)) {
    for number in 0..2 + rng.below([20, 20, 9, 5, 3][count - 1]) {
      start = first_start + 24h * rng.below(day_count) + 10m * rng.below(30)
      offer = opening("", start, [10m, 20m, 30m, 90m][rng.below(4)], places[rng.below(4)])
      openings.push(Opening { ..offer, service, id: "{service.visit_type}-{number}" })
    }
  }

  (Request(visits, gaps) catch e { panic("{e}") }, openings)
}

pub fn random_check_ins(edit rng: random.Rng, asked: Request) -> Request {
  lengths = [0m, 0m, 5m, 10m, 10m, 30m, 1h, 4h]
  samples.with_check_ins(asked, asked.visits.map(_ => lengths[rng.below(8)]))
}

// Makes a hospital whose types each have a few openings close together, on one day or on two.
pub fn random_close_case(edit rng: random.Rng) -> (Request, List<Opening>) {
  count = 3 + rng.below(3)
  types = [Str("a"), "b", "c", "d", "e"][..count]
  places: [Str] = ["Main", "Main", "Main", "Tower", "Tower", "Annex"]
  day_count = 1 + rng.below(3)

  // Late in the day, a trip's walks can rule out the first openings of the next.
  hour = [8, 22][rng.below(2)]
  var openings = List<Opening>(), starts = List<Moment>()
  for name in types {
    start = at(rng.below(day_count), hour, 10 * rng.below(18))
    starts.push(start)
    usual_place = places[rng.below(6)]
    for number in 0..[12, 6, 4][count - 3] {
      place = if rng.below(4) == 0 { places[rng.below(6)] } else { usual_place }
      offer = opening(name, start + 10m * rng.below(8), [10m, 10m, 10m, 30m][rng.below(4)], place)
      openings.push(Opening { ..offer, id: "{name}-{number}" })
    }
  }

  // Each gap is about as long as its visits are apart, so that some of their openings meet it.
  var gaps = List<Gap>()
  for first, from in starts {
    for then, to in starts {
      if from >= to or rng.below(3) != 0 { continue }
      least = max(to - from - 10m * rng.below(8), 0m)
      most = if rng.below(2) == 0 { some(least + 10m * rng.below(8)) } else { none }
      gaps.push(gap(first, then, least, most))
    }
  }

  asked = samples.asking_for(types, gaps)
  (samples.with_check_ins(asked, types.map(_ => [0m, 0m, 0m, 10m][rng.below(4)])), openings)
}

// Makes a hospital in which narrow gaps tie the first visit to others on the next two days. Its
// openings differ in length, so they don't end in the order that they start.
pub fn random_uneven_case(edit rng: random.Rng) -> (Request, List<Opening>) {
  var openings = List.filled_by(4, number => {
    opening("a", at(0, 9, 10 * number), [10m, 10m, 50m, 70m][rng.below(4)])
  })

  for (name, day, count) in [("b", 1, 3), ("c", 2, 3), ("d", 2, 1)] {
    for number in 0..count {
      offer = opening(name, at(day, 9, 10 + 10 * rng.below(9)))
      openings.push(Opening { ..offer, id: "{name}-{number}" })
    }
  }

  most = if rng.below(4) == 0 { some(25h) } else { none }
  gaps = [gap(0, 1, 24h, most), gap(0, 2, 48h, 48h + 10m * rng.below(2))]
  (samples.asking_for(["a", "b", "c", "d"], gaps), openings)
}

// The moments at which a person can be at the hospital, and the trips that they allow.
import zone { Zone }
import ./can_come { CanCome, Hours, Reading, Weekday, first_monday }
import ./spans { Span, Spans }

const week = 24h * 7

// ## The rules

fn reading_at(clock: Zone, moment: Moment) -> Reading {
  moment - first_monday + 1s * clock.offset_at(moment).seconds
}

// `since_monday` is how far the clocks are into their week.
spec fn are_my_hours(hours: [Hours], since_monday: Duration) -> Bool {
  any entry in hours {
    any day in entry.days {
      1m * entry.from.minutes <= since_monday - 24h * Int(day) < 1m * entry.to.minutes
    }
  }
}

spec fn is_away(said: CanCome, reading: Reading) -> Bool {
  any period in said.away { period.from.as_start() <= reading < period.to.as_end() }
}

// This goes by the request's own entries and not by the spans, so that a slip in joining or
// searching those can't also be in the claims.
pub spec fn MyTimes.includes(self, moment: Moment) -> Bool {
  reading = reading_at(@clock, moment)
  moment - @now >= 1m * @said.notice_minutes
    and not is_away(@said, reading)
    and if @said.hours is some(hours) { are_my_hours(hours, reading - reading.round_down(week)) }
}

pub spec fn MyTimes.allows(self, start: Moment, end: Moment) -> Bool {
  (every moment: Moment {
    if start <= moment < end { @includes(moment) }
  }) and if @said.longest_trip_minutes is some(minutes) { end - start <= 1m * minutes }
}

pub spec fn MyTimes.excludes(self, from: Moment, to: Moment) -> Bool {
  every moment: Moment {
    if from <= moment < to { not @includes(moment) }
  }
}

// Whether these are the times of someone who said this, when the command began at `now`.
pub spec fn MyTimes.is_for(self, said: CanCome?, clock: Zone, now: Moment) -> Bool {
  @said == (said else any_time()) and identical(@clock, clock) and @now == now
}

// ## Looking moments up

pub type MyTimes {
  clock: Zone,
  now: Moment,
  said: CanCome,
  hours: Spans?,  // from the start of any Monday
  away: Spans,
}
  claim every reading: Reading { @away.has(reading) == is_away(@said, reading) }
  claim (@hours is none) == (@said.hours is none)
  claim if @hours is some(spans) and @said.hours is some(hours) {
    every since_monday: Duration { spans.has(since_monday) == are_my_hours(hours, since_monday) }
  }

fn any_time() -> CanCome { CanCome { hours: none, longest_trip_minutes: none } }

// Someone who says nothing can come at any time from `now` on.
pub fn MyTimes.new(can_come: CanCome?, clock: Zone, now: Moment) -> MyTimes {
  claim result.is_for(can_come, clock, now)

  said = can_come else any_time()
  hours = said.hours.map(entries => weekly_spans(entries))
  away =
    Spans(said.away.map(period => Span { from: period.from.as_start(), to: period.to.as_end() }))
  MyTimes { clock, now, said, hours, away }
}

fn weekly_spans(hours: [Hours]) -> Spans {
  claim every since_monday: Duration {
    result.has(since_monday) == are_my_hours(hours, since_monday)
  }

  Spans(hours.flat_map(entry => entry.days.map(day => span_on(day, entry))))
}

fn span_on(day: Weekday, entry: Hours) -> Span {
  midnight = 24h * Int(day)
  Span { from: midnight + 1m * entry.from.minutes, to: midnight + 1m * entry.to.minutes }
}

// Returns whether the moment is in my times, and how long that's sure to last, if not for good.
fn MyTimes.look_up(self, moment: Moment) -> (Bool, Duration?) {
  claim if result.1 is some(length) { length > 0m }
  claim every later: Moment {
    if later >= moment and (result.1 is not some(length) or later - moment < length) {
      @includes(later) == result.0
    }
  }

  too_soon_by = 1m * @said.notice_minutes - (moment - @now)
  if too_soon_by > 0m { return (false, too_soon_by) }
  if @said.hours is none and @said.away.is_empty() { return (true, none) }

  reading = reading_at(@clock, moment)
  since_monday = reading - reading.round_down(week)
  (is_in_hours, hours_edge) = if @hours is some(hours) {
    hours.look_up(since_monday)
  } else {
    (true, none)
  }

  (is_in_away, away_edge) = @away.look_up(reading)

  // Readings only keep pace with time until the clocks change.
  var length = week - since_monday
  if hours_edge is some(edge) { length = min(length, edge - since_monday) }
  if away_edge is some(edge) { length = min(length, edge - reading) }
  if @clock.next_change(moment) is some(change) { length = min(length, change - moment) }
  (is_in_hours and not is_in_away, length)
}

// Returns the first moment from `from` on that's in my times, or that's outside them if `is_mine`
// is false. It gives `limit` if there's none before that.
fn MyTimes.first_moment(self, is_mine: Bool, from: Moment, limit: Moment) -> Moment {
  claim result == limit or (from <= result < limit and @includes(result) == is_mine)
  claim every moment: Moment {
    if from <= moment < result { @includes(moment) != is_mine }
  }

  var at = from
  while at < limit {
    (is_included, length) = @look_up(at)
    if is_included == is_mine { return at }
    at += length else break
  }

  limit
}

// Returns when a trip that begins at `start` has to be over, or `limit` if that's sooner.
pub fn MyTimes.deadline(self, start: Moment, limit: Moment) -> Moment {
  claim result <= limit
  claim every end: Moment {
    if start < end <= limit { @allows(start, end) == (end <= result) }
  }

  longest = @said.longest_trip_minutes.map(minutes => 1m * minutes)
  @first_moment(is_mine: false, start, min(limit, start + (longest else limit - start)))
}

pub fn MyTimes.allows_trip(self, start: Moment, end: Moment) -> Bool {
  claim if start < end { result == @allows(start, end) }

  @deadline(start, end) == end
}

// Whether any trip that hasn't started can be ruled out.
pub fn MyTimes.limits_trips(self) -> Bool { @said != any_time() }

pub fn MyTimes.has_none_between(self, from: Moment, to: Moment) -> Bool {
  claim result == @excludes(from, to)

  @first_moment(is_mine: true, from, to) == to
}

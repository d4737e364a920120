// Words the itineraries, and says what they couldn't take into account.
import time { Date }
import zone
import ./availability { Survey }
import ./campus { Campus }
import ./departments { Sign }
import ./itinerary { Itinerary, Opening, Score, Stop, are_stops_of }
import ./recheck { Suggestions }
import ./request { Request, Service, Visit }
import ./weeks { Week, WeekResult }

pub table Outcome | exit_code: u8 {
  found           | 0
  nothing_fits    | 1
  cannot_tell     | 3
}

pub spec fn missed_nothing(survey: Survey, suggestions: Suggestions) -> Bool {
  survey.unmapped_buildings.is_empty()
    and not suggestions.gave_up
    and (every week_result in survey.week_results {
      week_result.status is :open(_) | :fully_booked
        or survey.weeks_outside_my_times.has(week_result.week)
    })
    and every lost in suggestions.dropped { lost.answer is :vanished }
}

// It's only said that nothing fits if nothing was missed.
pub fn outcome(survey: Survey, suggestions: Suggestions) -> Outcome {
  claim (result is :found) == (suggestions.itineraries.size > 0)
  claim (result is :nothing_fits)
    == (suggestions.itineraries.is_empty() and missed_nothing(survey, suggestions))

  if not suggestions.itineraries.is_empty() { return :found }
  if survey.is_complete() and suggestions.is_complete() { :nothing_fits } else { :cannot_tell }
}

// `weeks` are those that were searched.
pub fn text(
  asked: Request,
  map: Campus,
  weeks: [Week],
  survey: Survey,
  suggestions: Suggestions,
) -> Text {
  // It has the words for each of the layout's lines, and nothing else.
  claim result
    == layout(asked, map, weeks, survey, suggestions)
      .map(lines => lines.map(line => words_for(asked, map, line)).join("\n"))
      .join("\n\n")

  paragraphs = layout(asked, map, weeks, survey, suggestions)
  paragraphs.map(lines => lines.map(line => words_for(asked, map, line)).join("\n")).join("\n\n")
}

// ## What's said

// A line before it's put into words, so that claims can say which lines there are.
type Line =
  | title(number: Int, score: Score)
  | date(Date)
  | check_in(Stop)
  | stop(Stop)
  | between(Text)
  | searched(first_day: Date, last_day: Date)
  | fully_booked(Service, Week)
  | read_in_part(Service, Week, Sign)
  | unread(Service, Week, reason: Text)
  | remark(Text)

// Returns the report's paragraphs.
fn layout(
  asked: Request,
  map: Campus,
  weeks: [Week],
  survey: Survey,
  suggestions: Suggestions,
) -> List<List<Line>> {
  // Each itinerary has a paragraph, and no other paragraph shows an opening.
  claim result.size > suggestions.itineraries.size
  claim every i, plan in suggestions.itineraries { shows(asked, map, plan, result[i]) }
  claim every i in suggestions.itineraries.size..result.size {
    every line in result[i] {
      is_true_note(survey, line) or (suggestions.itineraries.is_empty() and names_days(weeks, line))
    }
  }

  // With no itinerary, it begins by saying which days were searched.
  claim if suggestions.itineraries.is_empty() {
    result[0].first() is some(line) and names_days(weeks, line)
  }

  claim every week_result in survey.week_results {
    week_result.status is :open(_)
      or any line in result[suggestions.itineraries.size] { reports(week_result, line) }
  }

  claim result[result.size - 1] == [:remark(conclusion(asked, survey, suggestions))]

  var paragraphs = List<List<Line>>()
  for index, plan in suggestions.itineraries {
    paragraphs.push(describe(asked, map, index + 1, plan))
  }

  var notes = List<Line>()
  if suggestions.itineraries.is_empty() {
    notes.push(:searched(weeks[0].first_day, weeks[weeks.size - 1].last_day))
  }

  notes += survey_notes(survey) + recheck_notes(suggestions)
  if not notes.is_empty() { paragraphs.push(notes) }
  paragraphs.push([:remark(conclusion(asked, survey, suggestions))])
  paragraphs
}

fn conclusion(asked: Request, survey: Survey, suggestions: Suggestions) -> Text {
  claim (result
      == if asked.can_come is none {
        "No itinerary fits in these weeks."
      } else {
        "No itinerary fits your times in these weeks."
      })
    == (outcome(survey, suggestions) is :nothing_fits)
  claim if not missed_nothing(survey, suggestions) {
    result == "There may be better ones among what's unknown or left out. Nothing has been booked."
      or result == "No itinerary was found, but one may exist among what's unknown or left out."
  }

  fits: Str = if asked.can_come is none { "fits" } else { "fits your times" }
  match outcome(survey, suggestions) {
    :nothing_fits => "No itinerary {fits} in these weeks."
    :cannot_tell => "No itinerary was found, but one may exist among what's unknown or left out."
    :found => {
      caveat: Text = if not (survey.is_complete() and suggestions.is_complete()) {
        "There may be better ones among what's unknown or left out. "
      } else if suggestions.itineraries.size < recheck.itinerary_count {
        "No other itinerary {fits} in these weeks. "
      } else {
        ""
      }

      "{caveat}Nothing has been booked."
    }
  }
}

// ## An itinerary

// Whether the lines have the itinerary's stops and no others, each under its own date.
spec fn shows(asked: Request, map: Campus, plan: Itinerary, lines: [Line]) -> Bool {
  are_stops_of(plan, stops_in(lines))
    and (every line in lines {
      line is :title(_, _) | :date(_) | :check_in(_) | :stop(_) | :between(_)
    })
    and are_dated(map, lines)
    and has_check_ins(asked, lines)
}

// Whether each stop that needs a check-in has its own straight above it, and there are no others.
spec fn has_check_ins(asked: Request, lines: [Line]) -> Bool {
  every i, line in lines {
    match line {
      :stop(stop) => stop.visit < asked.visits.size
        and (asked.visits[stop.visit].check_in > 0m) == (i > 0 and lines[i - 1] == :check_in(stop))
      :check_in(stop) => i + 1 < lines.size and lines[i + 1] == :stop(stop)
      else => true
    }
  }
}

spec fn stops_in(lines: [Line]) -> [Stop] {
  lines.filter_map(line => if line is :stop(stop) { some(stop) } else { none })
}

spec fn are_dated(map: Campus, lines: [Line]) -> Bool {
  line = lines.last() else return true
  above = lines[..lines.size - 1]
  are_dated(map, above)
    and if line is :stop(stop) { last_date(above) == map.date_at(stop.opening.start) }
}

spec fn last_date(lines: [Line]) -> Date? {
  line = lines.last() else return none
  if line is :date(date) { date } else { last_date(lines[..lines.size - 1]) }
}

fn describe(asked: Request, map: Campus, number: Int, plan: Itinerary) -> List<Line> {
  claim shows(asked, map, plan, result)

  var lines: List<Line> = [:title(number, plan.score(map))]
  stops = plan.stops()
  for index, stop in stops {
    invariant stops_in(lines) == stops[..index] and are_dated(map, lines)
    invariant if index > 0 {
      last_date(lines) == map.date_at(stops[index - 1].opening.start)
    }

    visit = asked.visits[stop.visit]
    date = map.date_at(stop.opening.start)
    if index == 0 or date != map.date_at(stops[index - 1].opening.start) {
      lines.push(:date(date))
    } else if between(map, stops[index - 1].opening, visit, stop.opening) is some(steps) {
      lines.push(:between(steps))
    }

    if visit.check_in > 0m { lines.push(:check_in(stop)) }
    lines.push(:stop(stop))
  }

  lines
}

// Returns none if one visit runs straight into the next, or into its check-in.
fn between(map: Campus, from: Opening, visit: Visit, to: Opening) -> Text? {
  walk = map.walk(from.building, to.building)
  spare = visit.due_at(to.start) - from.end - walk
  var steps = List<Text>()
  if from.building != to.building {
    steps.push("walk {length(walk)} to {map.name_of(to.building)}")
  }

  if spare > 0m { steps.push("wait {length(spare)}") }
  if steps.is_empty() { none } else { steps.join(", then ") }
}

// ## Notes

spec fn names_days(weeks: [Week], line: Line) -> Bool {
  line is :searched(first_day, last_day)
    and weeks.first()?.first_day == first_day
    and weeks.last()?.last_day == last_day
}

// Whether the line gives this result's own service, week and status.
spec fn reports(week_result: WeekResult, line: Line) -> Bool {
  match line {
    :fully_booked(service, week) => service == week_result.service
      and week == week_result.week
      and week_result.status is :fully_booked
    :read_in_part(service, week, sign) => service == week_result.service
      and week == week_result.week
      and week_result.status is :read_in_part(_, seen)
      and sign == seen
    :unread(service, week, _) => service == week_result.service
      and week == week_result.week
      and week_result.status is :unread(_)
    else => false
  }
}

spec fn is_true_note(survey: Survey, line: Line) -> Bool {
  is_plain_remark(line) or any week_result in survey.week_results { reports(week_result, line) }
}

spec fn is_plain_remark(line: Line) -> Bool {
  line is :remark(words) and not words.starts_with("Fully booked")
}

fn survey_notes(survey: Survey) -> List<Line> {
  claim every line in result { is_true_note(survey, line) }
  claim every week_result in survey.week_results {
    week_result.status is :open(_) or any line in result { reports(week_result, line) }
  }

  var notes = List<Line>()
  for week_result in survey.week_results {
    match week_result.status {
      :open(_) => {}
      :fully_booked => notes.push(:fully_booked(week_result.service, week_result.week))
      :read_in_part(_, sign) =>
        notes.push(:read_in_part(week_result.service, week_result.week, sign))
      :unread(reason) => notes.push(:unread(week_result.service, week_result.week, reason))
    }
  }

  for service in survey.services_outside_my_times {
    name = "{service.visit_type} ({service.department.name})"
    notes.push(:remark("Outside your times: every {name} opening that was read"))
  }

  for name in survey.unmapped_buildings {
    notes.push(:remark("Left out: openings at {name}, which isn't in the campus file"))
  }

  notes
}

// These only count the openings, since naming one would be showing it.
fn recheck_notes(suggestions: Suggestions) -> List<Line> {
  claim every line in result { is_plain_remark(line) }

  var notes = List<Line>(), unanswered = Map<(request.Department, Text), Int>()
  vanished = suggestions.dropped.count(lost => lost.answer is :vanished)
  if vanished > 0 {
    notes.push(:remark("Gone on rechecking: {vanished.with_noun("opening", "openings")}"))
  }

  changed = suggestions.dropped.count(lost => lost.answer is :changed)
  if changed > 0 {
    openings = changed.with_noun("opening", "openings")
    notes.push(:remark("Changed on rechecking, and left out: {openings}"))
  }

  for lost in suggestions.dropped {
    :unanswered(reason) = lost.answer else continue
    unanswered.increment((lost.opening.service.department, reason))
  }

  for (department, reason), count in unanswered {
    openings = count.with_noun("{department.name} opening", "{department.name} openings")
    notes.push(:remark("Left out: {openings} that couldn't be rechecked: {reason}"))
  }

  if suggestions.gave_up {
    notes.push(:remark("The search stopped early, because rechecks kept failing"))
  }

  notes
}

// ## How it's worded

fn words_for(asked: Request, map: Campus, line: Line) -> Text {
  claim if line is :date(date) { result == "  {day(date)}" }
  claim if line is :check_in(stop) { result == "    {check_in_line(asked, map, stop)}" }
  claim if line is :stop(stop) { result == "    {stop_line(asked, map, stop)}" }
  claim if line is :remark(words) { result == words }
  claim if line is :searched(first, last) { result == "Searched: {day(first)} to {day(last)}" }

  claim result.starts_with("Fully booked") == (line is :fully_booked(_, _)) or line is :remark(_)
  claim if line is :fully_booked(service, week) { result.ends_with(week_name(service, week)) }
  claim if line is :read_in_part(service, week, _) | :unread(service, week, _) {
    result.starts_with("Unknown: {week_name(service, week)}")
  }

  match line {
    :title(number, score) => title(number, score)
    :date(date) => "  {day(date)}"
    :check_in(stop) => "    {check_in_line(asked, map, stop)}"
    :stop(stop) => "    {stop_line(asked, map, stop)}"
    :between(steps) => "      {steps}"
    :searched(first, last) => "Searched: {day(first)} to {day(last)}"
    :fully_booked(service, week) => "Fully booked: {week_name(service, week)}"
    :read_in_part(service, week, sign) =>
      "Unknown: {week_name(service, week)}, may have been read only in part: {sign.reason}"
    :unread(service, week, reason) =>
      "Unknown: {week_name(service, week)}, couldn't be read: {reason}"
    :remark(words) => words
  }
}

fn title(number: Int, score: Score) -> Text {
  waiting = if score.waiting == 0m {
    "no waiting"
  } else {
    "{length(score.waiting)} between visits"
  }

  "Itinerary {number}: {score.trips.with_noun("trip", "trips")}, {waiting}"
}

fn check_in_line(asked: Request, map: Campus, stop: Stop) -> Text {
  // It's exactly the visit's own minutes before the opening starts, in elapsed time.
  spec arrival = stop.opening.start - asked.visits[stop.visit].check_in
  claim result.starts_with(map.clock.format("%H:%M %Z", arrival))

  // The line is under the visit's date, so it has to name any other.
  spec own_day = map.date_at(arrival)
  claim result.ends_with(
    (if own_day == map.date_at(stop.opening.start) { Text("") } else { " (on {day(own_day)})" })
      + "  check in for {asked.visits[stop.visit].name} at {map.name_of(stop.opening.building)}"
  )

  visit = asked.visits[stop.visit]
  due = visit.due_at(stop.opening.start)
  date = map.date_at(due)
  other_day: Text = if date == map.date_at(stop.opening.start) { "" } else { " (on {day(date)})" }
  place = "{visit.name} at {map.name_of(stop.opening.building)}"
  "{map.clock.format("%H:%M %Z", due)}{other_day}  check in for {place}"
}

fn stop_line(asked: Request, map: Campus, stop: Stop) -> Text {
  // The times, place and id are the opening's own, and the times are on the hospital's clocks.
  spec own = stop.opening
  claim result.starts_with(map.clock.format("%H:%M", own.start))

  // The line is under the date that it starts, so it has to name any other on which it ends.
  spec last_day = map.date_at(own.end)
  claim result.ends_with(
    "-{map.clock.format("%H:%M %Z", own.end)}"
      + (if last_day == map.date_at(own.start) { Text("") } else { " (ends {day(last_day)})" })
      + "  {asked.visits[stop.visit].name} at {map.name_of(own.building)}"
      + " ({own.service.department.name} opening {own.id})"
  )

  opening = stop.opening
  place = "{asked.visits[stop.visit].name} at {map.name_of(opening.building)}"
  source = "{opening.service.department.name} opening {opening.id}"
  "{times(map, opening)}{end_date(map, opening)}  {place} ({source})"
}

fn end_date(map: Campus, opening: Opening) -> Text {
  date = map.date_at(opening.end)
  if date == map.date_at(opening.start) { "" } else { " (ends {day(date)})" }
}

fn week_name(service: Service, week: Week) -> Text {
  claim result.starts_with("{service.visit_type} ({service.department.name})")
  claim result.ends_with("{day(week.first_day)} to {day(week.last_day)}")

  dates = "{day(week.first_day)} to {day(week.last_day)}"
  "{service.visit_type} ({service.department.name}), {dates}"
}

fn day(date: Date) -> Text { zone.format("%a %-d %b %Y", date.start_of_day()) }

// The zone's name tells apart the two hours that look alike when the clocks go back.
fn times(map: Campus, opening: Opening) -> Text {
  is_one_offset = map.clock.offset_at(opening.start) == map.clock.offset_at(opening.end)
  start = map.clock.format("%H:%M", opening.start)
  start_zone = if is_one_offset { Text("") } else { map.clock.format(" %Z", opening.start) }
  "{start}{start_zone}-{map.clock.format("%H:%M %Z", opening.end)}"
}

fn length(duration: Duration) -> Text {
  hours = duration / 1h
  minutes = (duration / 1m) % 60
  if hours == 0 {
    "{minutes} min"
  } else if minutes == 0 {
    "{hours} h"
  } else {
    "{hours} h {minutes} min"
  }
}

// Words the itineraries, and says what they couldn't take into account.
import time { Date }
import zone
import ./availability { Reading, Survey }
import ./campus { Campus }
import ./itinerary { Itinerary, Opening, Stop }
import ./recheck { Suggestions }
import ./request { Request, Service }

pub table Outcome | exit_code: u8 {
  found           | 0
  nothing_fits    | 1
  cannot_tell     | 3
}

// It's only said that nothing fits if nothing was missed.
pub fn outcome(survey: Survey, suggestions: Suggestions) -> Outcome {
  claim (result is :found) == (suggestions.itineraries.size > 0)
  claim if result is :nothing_fits {
    survey.unmapped_buildings.is_empty()
      and every reading in survey.readings { reading.status is not :unknown(_) }
      and every lost in suggestions.dropped { lost.answer is not :unanswered(_) }
  }

  if not suggestions.itineraries.is_empty() { return :found }
  if survey.is_complete() and suggestions.is_complete() { :nothing_fits } else { :cannot_tell }
}

pub fn text(asked: Request, map: Campus, survey: Survey, suggestions: Suggestions) -> Text {
  var paragraphs = List<Text>()
  for index, plan in suggestions.itineraries {
    paragraphs.push(describe(asked, map, index + 1, plan))
  }

  notes = survey_notes(survey) + recheck_notes(suggestions)
  if not notes.is_empty() { paragraphs.push(notes.join("\n")) }
  paragraphs.push(conclusion(survey, suggestions))
  paragraphs.join("\n\n")
}

fn conclusion(survey: Survey, suggestions: Suggestions) -> Text {
  match outcome(survey, suggestions) {
    :nothing_fits => "No itinerary fits in these weeks."
    :cannot_tell => "No itinerary was found, but one may exist among what's unknown or left out."
    :found => {
      caveat = if not (survey.is_complete() and suggestions.is_complete()) {
        "There may be better ones among what's unknown or left out. "
      } else if suggestions.itineraries.size < recheck.itinerary_count {
        "No other itinerary fits in these weeks. "
      } else {
        ""
      }

      "{caveat}Nothing has been booked."
    }
  }
}

// ## An itinerary

fn describe(asked: Request, map: Campus, number: Int, plan: Itinerary) -> Text {
  score = plan.score(map)
  waiting = if score.waiting == 0m {
    "no waiting"
  } else {
    "{length(score.waiting)} between visits"
  }

  var lines: List<Text> = [
    "Itinerary {number}: {score.trips.with_noun("trip", "trips")}, {waiting}",
  ]
  for trip in plan.trips(map) {
    lines.push("  {day(map.date_at(trip[0].opening.start))}")
    for index, stop in trip {
      if index > 0 and between(map, trip[index - 1].opening, stop.opening) is some(line) {
        lines.push("      {line}")
      }

      lines.push("    {stop_line(asked, map, stop)}")
    }
  }

  lines.join("\n")
}

fn stop_line(asked: Request, map: Campus, stop: Stop) -> Text {
  opening = stop.opening
  place = "{asked.visits[stop.visit].name} at {map.name_of(opening.building)}"
  "{times(map, opening)}  {place} ({opening.service.department.name} opening {opening.id})"
}

// Returns none if one visit runs straight into the next.
fn between(map: Campus, from: Opening, to: Opening) -> Text? {
  walk = map.walk(from.building, to.building)
  spare = to.start - from.end - walk
  var steps = List<Text>()
  if from.building != to.building {
    steps.push("walk {length(walk)} to {map.name_of(to.building)}")
  }

  if spare > 0m { steps.push("wait {length(spare)}") }
  if steps.is_empty() { none } else { steps.join(", then ") }
}

// ## Notes

fn survey_notes(survey: Survey) -> List<Text> {
  survey.readings.filter_map(reading => week_note(reading)) + survey.unmapped_buildings.map(
    name => "Left out: openings at {name}, which isn't in the campus file"
  )
}

fn week_note(reading: Reading) -> Text? {
  week =
    "{service_name(reading.service)}, {day(reading.week.first_day)} to {day(reading.week.last_day)}"
  match reading.status {
    :open(_) => none
    :fully_booked => "Fully booked: {week}"
    :unknown(reason) => "Unknown: {week}, couldn't be read: {reason}"
  }
}

// These only count the openings, since naming one would be showing it.
fn recheck_notes(suggestions: Suggestions) -> List<Text> {
  var notes = List<Text>(), vanished = 0, unanswered = Map<(request.Department, Text), Int>()
  for lost in suggestions.dropped {
    if lost.answer is :unanswered(reason) {
      unanswered.increment((lost.opening.service.department, reason))
    } else {
      vanished += 1
    }
  }

  if vanished > 0 {
    notes.push("Gone on rechecking: {vanished.with_noun("opening", "openings")}")
  }

  for (department, reason), count in unanswered {
    openings = count.with_noun("{department.name} opening", "{department.name} openings")
    notes.push("Left out: {openings} that couldn't be rechecked: {reason}")
  }

  if suggestions.gave_up {
    notes.push("The search stopped early, because rechecks kept failing")
  }

  notes
}

// ## Words for values

fn service_name(service: Service) -> Text { "{service.visit_type} ({service.department.name})" }

fn day(date: Date) -> Text { zone.format("%a %-d %b %Y", date.start_of_day()) }

// The zone's name tells apart the two hours that look alike when the clocks go back.
fn times(map: Campus, opening: Opening) -> Text {
  is_one_offset = map.clock.offset_at(opening.start) == map.clock.offset_at(opening.end)
  start = map.clock.format(if is_one_offset { "%H:%M" } else { "%H:%M %Z" }, opening.start)
  "{start}-{map.clock.format("%H:%M %Z", opening.end)}"
}

fn length(duration: Duration) -> Text {
  hours = duration / 1h
  minutes = (duration / 1m) % 60
  if hours == 0 {
    "{minutes} min"
  } else if minutes == 0 {
    "{hours} h"
  } else {
    "{hours} h {minutes} min"
  }
}

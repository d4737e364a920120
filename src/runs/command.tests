// Runs the real main on a simulated machine, against whichever servers the test provides. A test
// begins just after 09:00 UTC on Monday 1 March 2027, which is 03:00 in Chicago.
import json
import server/scenarios { CommandResult, peer_address, run_command }
import ../main
import ../samples { at }
import ./hospital { Offer, department_of, january, offer }

// ## What's asked

pub const chicago: Str = `
  {
    "time_zone": "America/Chicago",
    "buildings": ["Main", "Pavilion"],
    "walks": [{"between": ["Main", "Pavilion"], "minutes": 12}]
  }
  `

pub data Command {
  visits: List<Text>,
  gaps: List<Text> = [],
  can_come: Text? = none,  // its fields, as JSON
  campus: Text = chicago,
  options: Text = "--from 2031-01-06 --weeks 1",
}

// The minutes are JSON, so that they can be wrong.
pub fn visit(visit_type: Str, name: Str? = none, check_in_minutes: Str? = none) -> Text {
  var entry = json.object().put("type", visit_type).put("department", department_of(visit_type))
  if name is some(text) { entry = entry.put("name", text) }
  if check_in_minutes is some(minutes) { entry = entry.raw("check_in_minutes", minutes) }
  entry.finish()
}

pub fn gap(first: Str, then: Str, min_minutes: Int, max_minutes: Int? = none) -> Text {
  var entry = json.object().put("first", first).put("then", then).put("min_minutes", min_minutes)
  if max_minutes is some(minutes) { entry = entry.put("max_minutes", minutes) }
  entry.finish()
}

// Each entry is a day, with when its hours begin and end.
pub fn hours(entries: [(Str, Str, Str)]) -> Text {
  list = entries.map(((day, from, to)) => {
    json.object().put("days", [day]).put("from", from).put("to", to).finish()
  })

  `"hours": [` + list.join(", ") + "]"
}

pub fn away(periods: [(Str, Str)]) -> Text {
  list = periods.map(((from, to)) => json.object().put("from", from).put("to", to).finish())
  `"away": [` + list.join(", ") + "]"
}

pub fn Command.request_file(self) -> Text {
  var file = json.object().raw_list("visits", @visits)
  if not @gaps.is_empty() { file = file.raw_list("gaps", @gaps) }
  if @can_come is some(fields) { file = file.raw("can_come", "\{{fields}}") }
  file.finish()
}

// ## Running it

pub fn Command.run(self) -> CommandResult {
  @run_after(() => {})
}

// `prepare` may call `set_peer`, which needs the servers to exist.
pub fn Command.run_after(self, prepare: fn()) -> CommandResult {
  var run = CommandResult {}
  @set_up(() => {
    prepare()
    run = suggest(@options)
  })

  run
}

// This is for a test that calls `suggest` or `run_command` itself, in `scene`.
pub fn Command.set_up(self, scene: fn()) { with_files(@request_file(), @campus, scene) }

// `unset` names a setting to leave out.
pub fn with_files(request_text: Str, campus_text: Str, unset: Str? = none, scene: fn()) {
  addresses = [("CLINIC_URL", peer_address("clinic")), ("IMAGING_URL", peer_address("imaging"))]
  variables = addresses.filter(((name, _)) => name != unset).map(((name, url)) => "{name}={url}")
  scenarios.run(
    main.main,
    autostart: false,
    settings: variables.map(variable => variable[..]),
    files: [("request.json", request_text), ("campus.json", campus_text)],
    scene,
  )
}

pub fn suggest(options: Str) -> CommandResult {
  run_command("request.json --campus campus.json {options}")
}

// ## What's printed

// Returns the ids of the openings that were printed, in order.
pub fn ids_in(run: CommandResult) -> List<Text> {
  run.stdout.lines()
    .filter(line => line.starts_with(" "))  // A note's reason may end with a bracket too.
    .filter_map(line => Text(try (try line.strip_suffix(")")).cut_text(" opening ").1))
}

pub const first_week: Str = "Mon 6 Jan 2031 to Sun 12 Jan 2031"

pub const may_be_better: Str =
  "There may be better ones among what's unknown or left out. Nothing has been booked."

pub fn nothing_found(notes: [Str], days: Str = first_week) -> CommandResult {
  maybe = "No itinerary was found, but one may exist among what's unknown or left out."
  CommandResult { exit_code: 3, stdout: "Searched: {days}\n{notes.join("\n")}\n\n{maybe}\n" }
}

// This is for a request with no `can_come`, and a report with no other notes.
pub fn nothing_fits(days: Str = first_week) -> CommandResult {
  CommandResult { exit_code: 1, stdout: "Searched: {days}\n\nNo itinerary fits in these weeks.\n" }
}

pub fn nothing_fits_my_times(notes: [Str], days: Str = first_week) -> CommandResult {
  none_fits = "No itinerary fits your times in these weeks."
  CommandResult { exit_code: 1, stdout: "Searched: {days}\n{notes.join("\n")}\n\n{none_fits}\n" }
}

pub fn outside(service: Str) -> Text { "Outside your times: every {service} opening that was read" }

pub fn unread_mri_week(reason: Str) -> Text {
  "Unknown: mri (imaging), {first_week}, couldn't be read: {reason}"
}

pub fn left_out(reason: Str, department: Str = "imaging") -> Text {
  "Left out: 1 {department} opening that couldn't be rechecked: {reason}"
}

// ## A blood test and an MRI, in the week from Monday 6 January 2031 in Chicago

pub fn blood_and_mri() -> Command { Command { visits: [visit("blood"), visit("mri")] } }

pub fn b1() -> Offer { offer("b1", "blood", "Main", january(6, 9), 10m) }
pub fn m1() -> Offer { offer("m1", "mri", "Pavilion", january(6, 9, 30), 45m) }

// ## An MRI and then its results, in the two weeks from today in UTC

pub fn mri_and_results() -> Command {
  Command {
    visits: [visit("consult", name: "Results"), visit("mri")],
    gaps: [gap("mri", "Results", 60)],
    campus: samples.campus_file,
    options: "--weeks 2",
  }
}

// Both weeks have openings of both types. The second has the best trip.
pub fn two_weeks_of_openings() -> List<Offer> {
  [
    offer("c1", "consult", "Main", at(1, 14), 30m),
    offer("c2", "consult", "Main", at(8, 11), 30m),
    offer("i1", "mri", "Tower", at(1, 9), 30m),
    offer("i2", "mri", "Tower", at(8, 9, 30), 30m),
    offer("i3", "mri", "Tower", at(8, 10), 30m),  // too close to c2
  ]
}

// These run the real main against two fake servers. Each begins on day 0 at 09:00 UTC.
import json
import time
import server/scenarios {
  CommandResult, FakeResponse, PeerRequest, Peers, checkpoint, run_command, set_peer,
}
import ./departments { Listed }
import ./drawn
import ./runs/command {
  Command, chicago, first_week, ids_in, mri_and_results, nothing_found, suggest,
  two_weeks_of_openings, with_files,
}
import ./runs/hospital { Hospital }
import ./samples

with scenarios, Peers = Hospital { openings: two_weeks_of_openings() }

test "the request can come from standard input" {
  asking = mri_and_results()
  asking.set_up(() => {
    expect run_command("- --campus campus.json --weeks 2", input: asking.request_file())
      == suggest("--weeks 2")
  })
}

test "today is the hospital's date, and not UTC's" {
  // In Honolulu it's still Sunday evening.
  campus = samples.campus_file.replace("UTC", "Pacific/Honolulu")
  Command { ..mri_and_results(), campus }.set_up(() => {
    set_peer("imaging", :down)
    run = suggest(each("--weeks 1", "--weeks 1 --from 2027-02-28"))
    week = "Sun 28 Feb 2027 to Sat 6 Mar 2027"
    expect run.stdout.starts_with("Searched: {week}\nUnknown: mri (imaging), {week},")
    expect suggest("--from 2027-02-27").stderr.contains("--from is in the past")
  })
}

test "more weeks than any list could hold are refused" {
  run = Command {
    ..mri_and_results(),
    options: "--from 9999-01-01 --weeks 92337203685477580",
  }.run()

  expect run.exit_code == 2 and run.stderr.contains("past the year 9999")
}

test "bad input is refused before any server is called" {
  mri_and_results().set_up(() => {
    since = checkpoint()
    (arguments, message) = each<(Str, Str)>(
      ("request.json", "--campus"),
      ("request.json --campus campus.json --weeks 0", "must be at least 1"),
      ("request.json --campus campus.json --from 9999-12-30", "past the year 9999"),
      ("request.json --campus campus.json --from 2027-02-28", "--from is in the past"),
      ("missing.json --campus campus.json", "can't use the request"),
      ("campus.json --campus campus.json", "can't use the request"),
      ("request.json --campus request.json", "can't use the campus file"),
      ("IMAGING_URL=nowhere request.json --campus campus.json", "IMAGING_URL"),
    )
    run = run_command(arguments)
    expect run.exit_code == 2 and run.stdout == "" and run.stderr.contains(message)
    expect since.outgoing_calls("GET").is_empty()
  })
}

fn compare_with_model(seed: u64, has_times: Bool = false, has_check_ins: Bool = false) {
  run = drawn.draw(seed, has_times, has_check_ins)
  var servers = drawn.Servers { run }, now = Moment.epoch(), outcome = CommandResult {}
  with Peers = edit servers {
    with_files(run.request_file(), run.clocks.campus_file(), () => {
      now = Clock.now()
      outcome = suggest(run.options())
    })
  }

  drawn.check(servers, now, outcome)
}

test "it prints the best three of what's left after weeks fail and openings vanish" (
  seed: u64,
  has_times: Bool,
  has_check_ins: Bool,
) {
  compare_with_model(seed, has_times, has_check_ins)
}

test "it does so in enough runs to meet each kind of failure in each time zone" {
  set_time_limit(120s)
  compare_with_model(u64(each(0..1_000)))
}

test "it does so for someone who can only come at some times" {
  set_time_limit(120s)
  compare_with_model(u64(each(1_000..2_000)), has_times: true)
}

test "it does so when visits need a check-in" {
  set_time_limit(120s)
  seed = each(2_000..3_000)
  compare_with_model(u64(seed), has_times: seed % 2 == 0, has_check_ins: true)
}

fn week_of(openings: [Text]) -> FakeResponse {
  FakeResponse { body: json.object().raw_list("openings", openings).finish() }
}

// ## When I can come

fn slot(id: Str, visit_type: Str, building: Str, start: Str, length: Duration) -> Listed {
  from = time.parse(start) else panic("a valid time")
  Listed { id, visit_type, building, start: from, end: from + length }
}

fn january_openings() -> List<Listed> {
  [
    slot("b1", "blood", "Main", "2031-01-06T09:00:00-06:00", 10m),
    slot("b2", "blood", "Main", "2031-01-06T13:00:00-06:00", 10m),
    slot("m1", "mri", "Pavilion", "2031-01-06T09:30:00-06:00", 45m),
    slot("m2", "mri", "Pavilion", "2031-01-07T10:00:00-06:00", 45m),
  ]
}

// Both servers confirm every opening, and answer 500 for a week that has none.
shared type Diary { openings: List<Listed> = january_openings(), calls: List<Text> = [] }

Diary is Peers {
  fn respond(edit self, call: PeerRequest) -> FakeResponse {
    @calls.push_unique("{call.peer} {call.route} {call.query}")
    if call.route is [_, "openings", id] {
      return FakeResponse { body: json.encode(@openings.filter(offer => offer.id == id)[0]) }
    }

    from = time.parse(call.query["from"]) else panic("a valid time")
    to = time.parse(call.query["to"]) else panic("a valid time")
    offers =
      @openings.filter(offer => offer.visit_type == call.query["type"] and from <= offer.start < to)
    if offers.is_empty() { return FakeResponse { status: 500 } }
    week_of(offers.map(offer => json.encode(offer)))
  }
}

fn suggest_in(
  edit diary: Diary,
  can_come: Str,
  types: [Str] = ["blood", "mri"],
  options: Str = "--from 2031-01-06 --weeks 1",
) -> CommandResult {
  visits = types.map(name => {
    department: Str = if name == "mri" { "imaging" } else { "clinic" }
    json.object().put("type", name).put("department", department).finish()
  })

  request_text = json.object().raw_list("visits", visits).raw("can_come", can_come).finish()
  suggest_for(edit diary, request_text, options)
}

fn suggest_for(
  edit diary: Diary,
  request_text: Str,
  options: Str = "--from 2031-01-06 --weeks 1",
) -> CommandResult {
  var run = CommandResult {}
  with Peers = edit diary {
    with_files(request_text, chicago, () => { run = suggest(options) })
  }

  run
}

fn suggest_in_january(can_come: Str) -> CommandResult {
  var diary = Diary {}
  suggest_in(edit diary, can_come)
}

// Each entry is a day, with when its hours begin and end.
fn hours(entries: [(Str, Str, Str)]) -> Text {
  list = entries.map(((day, from, to)) => {
    json.object().put("days", [day]).put("from", from).put("to", to).finish()
  })

  `"hours": [` + list.join(", ") + "]"
}

fn away(periods: [(Str, Str)]) -> Text {
  list = periods.map(((from, to)) => json.object().put("from", from).put("to", to).finish())
  `"away": [` + list.join(", ") + "]"
}

const no_other: Str = "No other itinerary fits your times in these weeks. Nothing has been booked."

// Checks that the run printed itineraries with these titles and openings, no notes and this end.
fn expect_shown(run: CommandResult, titles: [Str], ids: [Str], last_line: Str = no_other) {
  expect run.exit_code == 0 and run.stderr == "" and ids_in(run).join(" ") == ids.join(" ")
  expect run.stdout.split_text("\n\n").map(paragraph => Text(paragraph.lines()[0]))
    == List.filled_by(titles.size, i => Text("Itinerary {i + 1}: {titles[i]}")) + [Text(last_line)]
}

test "only trips within my hours are shown, however the hours are divided" {
  can_come = each<Text>(
    `"hours": [{"days": ["mon", "tue"], "from": "09:30", "to": "13:10"}]`,
    hours([("mon", "11:00", "13:10"), ("mon", "09:30", "11:00"), ("tue", "09:30", "13:10")]),
  )
  expect_shown(
    suggest_in_january("\{{can_come}}"),
    ["1 trip, 2 h 45 min between visits", "2 trips, no waiting"],
    ["m1 b2", "b2 m2"],
  )
}

test "a trip can't wait through a break in my hours" {
  can_come =
    hours([("mon", "09:30", "11:00"), ("mon", "12:00", "13:10"), ("tue", "09:30", "13:10")])
  expect_shown(suggest_in_january("\{{can_come}}"), ["2 trips, no waiting"], ["b2 m2"])
}

test "a trip may be as long as I allow, and not a minute more" {
  two_trips: [Str] = ["2 trips, no waiting", "2 trips, no waiting"]
  expect_shown(
    suggest_in_january(`{"longest_trip_minutes": 75}`),
    ["1 trip, 20 min between visits", two_trips[0], two_trips[1]],
    ["b1 m1", "b1 m2", "b2 m2"],
    "Nothing has been booked.",
  )
  expect_shown(suggest_in_january(`{"longest_trip_minutes": 74}`), two_trips, ["b1 m2", "b2 m2"])
}

test "no walk or visit is while I'm away" {
  can_come = away([("2031-01-06T09:10", "2031-01-06T09:30"), ("2031-01-07", "2031-01-07")])
  run = suggest_in_january("\{{can_come}}")
  expect_shown(run, ["1 trip, 2 h 45 min between visits"], ["m1 b2"])
}

test "an opening has to leave me my notice" {
  // It's 03:00 in Chicago.
  var diary = Diary {
    openings: [
      slot("sooner", "blood", "Main", "2027-03-01T04:00:00-06:00", 10m),
      slot("later", "blood", "Main", "2027-03-01T06:00:00-06:00", 10m),
    ],
  }

  run = suggest_in(edit diary, `{"notice_minutes": 120}`, ["blood"], "--weeks 1")
  expect_shown(run, ["1 trip, no waiting"], ["later"])
}

test "an empty can_come only changes the last line" {
  var diary = Diary {}
  plain = suggest_in(edit diary, "null", ["blood"])
  expect plain.stdout.ends_with(
    "No other itinerary fits in these weeks. Nothing has been booked.\n"
  )
  expect suggest_in(edit diary, "\{}", ["blood"])
    == CommandResult { stdout: plain.stdout.replace("fits", "fits your times") }
}

test "a bad can_come is refused by its field, before any server is called" {
  (fields, wrong) = each<(Text, Str)>(
    (`"hours": []`, "can_come.hours"),
    (hours([("monday", "09:00", "14:00")]), "can_come.hours[0].days[0]"),
    (hours([("mon", "14:00", "09:00")]), "can_come.hours[0]"),
    (hours([("mon", "9:00", "14:00")]), "can_come.hours[0].from"),
    (away([("2031-02-30", "2031-03-07")]), "can_come.away[0].from"),
    (away([("2031-01-08", "2031-01-07")]), "can_come.away[0]"),
    (`"notice_minutes": -1`, "can_come.notice_minutes"),
    (`"longest_trip_minutes": 0`, "can_come.longest_trip_minutes"),
    (
      `"away": [{"from": "2031-01-07", "to": "2031-01-07", "reason": "work"}]`,
      "can_come.away[0].reason",
    ),
    (
      `"hours": [{"days": ["mon"], "from": "09:00", "to": "14:00", "who": 1}]`,
      "can_come.hours[0].who",
    ),
    (`"notice": 5`, "can_come.notice"),
  )
  var diary = Diary {}
  run = suggest_in(edit diary, "\{{fields}}")
  expect run.exit_code == 2 and run.stdout == "" and diary.calls.is_empty()
  expect run.stderr.contains("can't use the request: \"{wrong}\"")
}

fn outside(service: Str) -> Text { "Outside your times: every {service} opening that was read" }

fn nothing_fits(notes: [Str], days: Str = first_week) -> CommandResult {
  none_fits = "No itinerary fits your times in these weeks."
  CommandResult { exit_code: 1, stdout: "Searched: {days}\n{notes.join("\n")}\n\n{none_fits}\n" }
}

fn monday_afternoon() -> Text { hours([("mon", "12:00", "18:00")]) }

test "a type whose openings don't suit me isn't fully booked, wherever they are" {
  var diary = Diary {}
  diary.openings[3].building = each<Text>("Pavilion", "Van")
  expect suggest_in(edit diary, "\{{monday_afternoon()}}")
    == nothing_fits([outside("mri (imaging)")])
}

test "an opening that suits me isn't outside my times, even if its building is unknown" {
  var diary = Diary {}
  diary.openings[3].building = "Van"
  can_come = hours([("tue", "09:00", "18:00")])
  expect suggest_in(edit diary, "\{{can_come}}") == nothing_found([
    outside("blood (clinic)"),
    "Left out: openings at Van, which isn't in the campus file",
  ])
}

test "an unknown week only leaves a doubt if I could come in it" {
  (from, to, is_in_doubt) =
    each<(Str, Str, Bool)>(("2031-01-13", "2031-01-13", false), ("2031-01-14", "2031-01-19", true))
  var diary = Diary {}
  can_come = "\{{monday_afternoon()}, {away([(from, to)])}}"
  run = suggest_in(edit diary, can_come, options: "--from 2031-01-06 --weeks 2")

  reason = "the server responded with 500, and not 200"
  week = "Mon 13 Jan 2031 to Sun 19 Jan 2031, couldn't be read: {reason}"
  notes: [Str] = [
    "Unknown: blood (clinic), {week}",
    "Unknown: mri (imaging), {week}",
    outside("mri (imaging)"),
  ]
  days = "Mon 6 Jan 2031 to Sun 19 Jan 2031"
  expect run == if is_in_doubt { nothing_found(notes, days) } else { nothing_fits(notes, days) }
  expect diary.calls.size == 4
}

test "hours that are already over today leave no doubt" {
  // It's 03:00 on Monday in Chicago, and the week's list fails.
  var diary = Diary {}
  (to, exit_code) = each<(Str, u8)>(("03:00", 1), ("03:01", 3))
  can_come = hours([("mon", "00:00", to)])
  expect suggest_in(edit diary, "\{{can_come}}", ["blood"], "--weeks 1").exit_code == exit_code
}

// The clocks go forward in the night, so the study takes seven hours.
fn suggest_sleep(sunday_to: Str, limits: Str) -> CommandResult {
  var diary = Diary { openings: [slot("s1", "sleep", "Main", "2031-03-08T22:00:00-06:00", 7h)] }
  can_come = hours([("sat", "22:00", "24:00"), ("sun", "00:00", sunday_to)])
  suggest_in(edit diary, "\{{can_come}, {limits}}", ["sleep"], "--from 2031-03-03 --weeks 1")
}

test "my hours go by the clocks, and my longest trip by elapsed time" {
  expect_shown(
    suggest_sleep("06:00", `"longest_trip_minutes": 420`),
    ["1 trip, no waiting"],
    ["s1"],
  )
  too_long = nothing_fits([outside("sleep (clinic)")], "Mon 3 Mar 2031 to Sun 9 Mar 2031")
  expect suggest_sleep("06:00", `"longest_trip_minutes": 419`) == too_long
  expect suggest_sleep("05:59", `"longest_trip_minutes": 420`) == too_long
}

test "a visit that runs past the last week can't run into time away" {
  var diary = Diary { openings: [slot("s1", "sleep", "Main", "2031-01-12T22:00:00-06:00", 8h)] }
  can_come = away([("2031-01-13T05:59", "2031-01-17")])
  expect suggest_in(edit diary, "\{{can_come}}", ["sleep"])
    == nothing_fits([outside("sleep (clinic)")])
}

// ## Which days were searched

test "when a gap is longer than the weeks, I'm told which days were searched" {
  var diary = Diary { openings: [] }
  for day in 0..70 {
    if day % 7 >= 5 { continue }
    for name in ["blood", "mri"] {
      first = slot("{name}{day}", name, "Main", "2031-01-06T10:00:00-06:00", 30m)
      diary.openings.push(Listed {
        ..first,
        start: first.start + 24h * day,
        end: first.end + 24h * day,
      })
    }
  }

  gap = `{"first": "blood", "then": "mri", "min_minutes": 60480}`
  expect suggest_for(edit diary, request_of([blood, mri("0")], [gap]), "--from 2031-01-06")
    == CommandResult {
      exit_code: 1,
      stdout: "Searched: Mon 6 Jan 2031 to Sun 2 Feb 2031\n\nNo itinerary fits in these weeks.\n",
    }
}

// ## Checking in

const blood: Str = `{"type": "blood", "department": "clinic"}`

fn mri(check_in_minutes: Str = "30") -> Text {
  `{"type": "mri", "department": "imaging", "check_in_minutes": ` + check_in_minutes + "}"
}

fn request_of(visits: [Str], gaps: [Str] = [], can_come: Str = "null") -> Text {
  "\{\"visits\": [{visits.join(", ")}], \"gaps\": [{gaps.join(", ")}], \"can_come\": {can_come}}"
}

fn suggest_with_check_ins(request_text: Str) -> CommandResult {
  var diary = Diary {
    openings: [
      slot("b1", "blood", "Main", "2031-01-06T09:00:00-06:00", 10m),
      slot("m1", "mri", "Pavilion", "2031-01-06T10:00:00-06:00", 45m),
      slot("m2", "mri", "Pavilion", "2031-01-07T10:00:00-06:00", 45m),
    ],
  }

  suggest_for(edit diary, request_text)
}

const both_itineraries: Str = """
  Itinerary 1: 1 trip, 50 min between visits
    Mon 6 Jan 2031
      09:00-09:10 CST  blood at Main (clinic opening b1)
        walk 12 min to Pavilion, then wait 8 min
      09:30 CST  check in for mri at Pavilion
      10:00-10:45 CST  mri at Pavilion (imaging opening m1)

  Itinerary 2: 2 trips, no waiting
    Mon 6 Jan 2031
      09:00-09:10 CST  blood at Main (clinic opening b1)
    Tue 7 Jan 2031
      09:30 CST  check in for mri at Pavilion
      10:00-10:45 CST  mri at Pavilion (imaging opening m2)

  No other itinerary fits in these weeks. Nothing has been booked.

  """

test "it says when to check in" {
  expect suggest_with_check_ins(request_of([blood, mri()]))
    == CommandResult { stdout: both_itineraries }
}

test "a check-in of no minutes is as good as none" {
  scan = each<Text>(mri("0"), `{"type": "mri", "department": "imaging"}`)
  stdout = both_itineraries
    .replace("    09:30 CST  check in for mri at Pavilion\n", "")
    .replace("wait 8 min", "wait 38 min")
  expect suggest_with_check_ins(request_of([blood, scan])) == CommandResult { stdout }
}

test "a check-in has its visit's name" {
  fasting = `{"type": "blood", "department": "clinic", "name": "fasting", "check_in_minutes": 5}`
  stdout = both_itineraries
    .replace("blood", "fasting")
    .replace("    09:00-", "    08:55 CST  check in for fasting at Main\n    09:00-")
  expect suggest_with_check_ins(request_of([fasting, mri()])) == CommandResult { stdout }
}

test "a gap runs to the visit's start, and not to its check-in" {
  gap = `{"first": "blood", "then": "mri", "min_minutes": 50, "max_minutes": 50}`
  paragraphs = both_itineraries.split_text("\n\n").list()
  expect suggest_with_check_ins(request_of([blood, mri()], [gap]))
    == CommandResult { stdout: "{paragraphs[0]}\n\n{paragraphs[2]}" }
}

test "a check-in on the day before stays under its visit's date" {
  var diary = Diary { openings: [slot("m1", "mri", "Pavilion", "2031-01-07T00:10:00-06:00", 45m)] }
  options = each("--from 2031-01-06 --weeks 1", "--from 2031-01-07 --weeks 1")
  expect suggest_for(edit diary, request_of([mri()]), options) == CommandResult {
    stdout: """
      Itinerary 1: 1 trip, no waiting
        Tue 7 Jan 2031
          23:40 CST (on Mon 6 Jan 2031)  check in for mri at Pavilion
          00:10-00:55 CST  mri at Pavilion (imaging opening m1)

      No other itinerary fits in these weeks. Nothing has been booked.

      """,
  }
}

test "check-in minutes are elapsed time, even when the clocks go forward" {
  var diary = Diary { openings: [slot("m1", "mri", "Pavilion", "2031-03-09T03:10:00-05:00", 45m)] }
  run = suggest_for(edit diary, request_of([mri()]), "--from 2031-03-03 --weeks 1")
  expect run.exit_code == 0 and run.stdout.lines()[1..4].join("\n") == """
      Sun 9 Mar 2031
        01:40 CST  check in for mri at Pavilion
        03:10-03:55 CDT  mri at Pavilion (imaging opening m1)
    """
}

test "bad check-in minutes are refused by their field, before any server is called" {
  minutes = each<Str>("-1", "241", "7.5", `"30"`, "30.0", "null", "true", "99999999999999999999")
  var diary = Diary {}
  run = suggest_for(edit diary, request_of([blood, mri(minutes)]))
  expect run.exit_code == 2 and run.stdout == "" and diary.calls.is_empty()
  expect run.stderr.contains("visits[1].check_in_minutes")
}

test "a visit isn't offered if the walk would make me late for its check-in" {
  expect ids_in(suggest_with_check_ins(request_of([blood, mri("38")]))) == ["b1", "m1", "b1", "m2"]
  expect ids_in(suggest_with_check_ins(request_of([blood, mri("39")]))) == ["b1", "m2"]
}

test "a check-in has to be in my times, and counts toward my longest trip" {
  (fits, does_not) = each<(Text, Text)>(
    (hours([("tue", "09:30", "12:00")]), hours([("tue", "09:31", "12:00")])),
    (`"longest_trip_minutes": 75`, `"longest_trip_minutes": 74`),
  )
  expect ids_in(suggest_with_check_ins(request_of([mri()], can_come: "\{{fits}}"))).has("m2")
  expect suggest_with_check_ins(request_of([mri()], can_come: "\{{does_not}}"))
    == nothing_fits([outside("mri (imaging)")])
}

test "I'm never told to check in before the command began" {
  // It's 03:00 in Chicago.
  var diary = Diary { openings: [slot("m1", "mri", "Pavilion", "2027-03-01T03:20:00-06:00", 45m)] }
  expect ids_in(suggest_for(edit diary, request_of([mri("15")]), "--weeks 1")) == ["m1"]
  expect suggest_for(edit diary, request_of([mri()]), "--weeks 1") == CommandResult {
    exit_code: 1,
    stdout: "Searched: Mon 1 Mar 2027 to Sun 7 Mar 2027\n\nNo itinerary fits in these weeks.\n",
  }
}

// What a request's `can_come` rules out, and what's said about that.
import server/scenarios { CommandResult, Peers }
import ../samples { at }
import ./command {
  Command, away, b1, blood_and_mri, hours, ids_in, m1, nothing_fits_my_times, nothing_found,
  outside, suggest, visit, with_files,
}
import ./hospital { Hospital, Offer, january, moment, offer }

with scenarios, Peers = Hospital { openings: january_openings() }

fn january_openings() -> List<Offer> {
  [
    b1(),
    offer("b2", "blood", "Main", january(6, 13), 10m),
    m1(),
    offer("m2", "mri", "Pavilion", january(7, 10), 45m),
  ]
}

fn blood_and_mri_if(can_come: Str) -> Command { Command { ..blood_and_mri(), can_come } }

const no_other: Str = "No other itinerary fits your times in these weeks. Nothing has been booked."

// Checks that the run printed itineraries with these titles and openings, no notes and this end.
fn expect_shown(run: CommandResult, titles: [Str], ids: [Str], last_line: Str = no_other) {
  expect run.exit_code == 0 and run.stderr == "" and ids_in(run).join(" ") == ids.join(" ")
  expect run.stdout.split_text("\n\n").map(paragraph => Text(paragraph.lines()[0]))
    == List.filled_by(titles.size, i => Text("Itinerary {i + 1}: {titles[i]}")) + [Text(last_line)]
}

// ## Which trips are shown

test "only trips within my hours are shown, however the hours are divided" {
  can_come = each<Text>(
    `"hours": [{"days": ["mon", "tue"], "from": "09:30", "to": "13:10"}]`,
    hours([("mon", "11:00", "13:10"), ("mon", "09:30", "11:00"), ("tue", "09:30", "13:10")]),
  )
  expect_shown(
    blood_and_mri_if(can_come).run(),
    ["1 trip, 2 h 45 min between visits", "2 trips, no waiting"],
    ["m1 b2", "b2 m2"],
  )
}

test "a trip can't wait through a break in my hours" {
  can_come =
    hours([("mon", "09:30", "11:00"), ("mon", "12:00", "13:10"), ("tue", "09:30", "13:10")])
  expect_shown(blood_and_mri_if(can_come).run(), ["2 trips, no waiting"], ["b2 m2"])
}

test "a trip may be as long as I allow, and not a minute more" {
  two_trips: [Str] = ["2 trips, no waiting", "2 trips, no waiting"]
  expect_shown(
    blood_and_mri_if(`"longest_trip_minutes": 75`).run(),
    ["1 trip, 20 min between visits", two_trips[0], two_trips[1]],
    ["b1 m1", "b1 m2", "b2 m2"],
    "Nothing has been booked.",
  )
  expect_shown(blood_and_mri_if(`"longest_trip_minutes": 74`).run(), two_trips, ["b1 m2", "b2 m2"])
}

test "no walk or visit is while I'm away" {
  can_come = away([("2031-01-06T09:10", "2031-01-06T09:30"), ("2031-01-07", "2031-01-07")])
  expect_shown(blood_and_mri_if(can_come).run(), ["1 trip, 2 h 45 min between visits"], ["m1 b2"])
}

test "an opening has to leave me my notice" {
  // These are one hour and three hours from now.
  Peers.openings = [
    offer("sooner", "blood", "Main", at(0, 10), 10m),
    offer("later", "blood", "Main", at(0, 12), 10m),
  ]
  asking = Command {
    visits: [visit("blood")],
    can_come: `"notice_minutes": 120`,
    options: "--weeks 1",
  }

  expect_shown(asking.run(), ["1 trip, no waiting"], ["later"])
}

// The study's hours begin at 22:00 on Saturday.
fn sleep_study(sunday_to: Str, longest_trip_minutes: Int) -> Command {
  night = hours([("sat", "22:00", "24:00"), ("sun", "00:00", sunday_to)])
  Command {
    visits: [visit("sleep")],
    can_come: "{night}, \"longest_trip_minutes\": {longest_trip_minutes}",
    options: "--from 2031-03-03 --weeks 1",
  }
}

test "my hours go by the clocks, and my longest trip by elapsed time" {
  // The clocks go forward in the night, so the study takes seven hours.
  Peers.openings = [offer("s1", "sleep", "Main", moment("2031-03-08T22:00:00-06:00"), 7h)]
  Peers.week_length -= 1h
  expect_shown(sleep_study("06:00", 420).run(), ["1 trip, no waiting"], ["s1"])

  too_long = nothing_fits_my_times([outside("sleep (clinic)")], "Mon 3 Mar 2031 to Sun 9 Mar 2031")
  expect sleep_study("06:00", 419).run() == too_long
  expect sleep_study("05:59", 420).run() == too_long
}

test "a visit that runs past the last week can't run into time away" {
  Peers.openings = [offer("s1", "sleep", "Main", january(12, 22), 8h)]
  can_come = away([("2031-01-13T05:59", "2031-01-17")])
  expect Command { visits: [visit("sleep")], can_come }.run()
    == nothing_fits_my_times([outside("sleep (clinic)")])
}

// ## The notes and the last line

test "an empty can_come only changes the last line" {
  asking = Command { visits: [visit("blood")], can_come: "" }
  var plain = CommandResult {}
  with_files(asking.request_file().replace("\{}", "null"), asking.campus, () => {
    plain = suggest(asking.options)
  })

  expect plain.stdout.ends_with(
    "No other itinerary fits in these weeks. Nothing has been booked.\n"
  )
  expect asking.run() == CommandResult { stdout: plain.stdout.replace("fits", "fits your times") }
}

fn monday_afternoon() -> Text { hours([("mon", "12:00", "18:00")]) }

test "a type whose openings don't suit me isn't fully booked, wherever they are" {
  Peers.openings[3].building = each<Text>("Pavilion", "Van")
  expect blood_and_mri_if(monday_afternoon()).run()
    == nothing_fits_my_times([outside("mri (imaging)")])
}

test "an opening that suits me isn't outside my times, even if its building is unknown" {
  Peers.openings[3].building = "Van"
  expect blood_and_mri_if(hours([("tue", "09:00", "18:00")])).run() == nothing_found([
    outside("blood (clinic)"),
    "Left out: openings at Van, which isn't in the campus file",
  ])
}

test "an unknown week only leaves a doubt if I could come in it" {
  (from, to, is_in_doubt) =
    each<(Str, Str, Bool)>(("2031-01-13", "2031-01-13", false), ("2031-01-14", "2031-01-19", true))
  Peers.weeks_fail_from = january(13, 0)
  asking = blood_and_mri_if("{monday_afternoon()}, {away([(from, to)])}")
  run = Command { ..asking, options: "--from 2031-01-06 --weeks 2" }.run()

  reason = "the server responded with 500, and not 200"
  week = "Mon 13 Jan 2031 to Sun 19 Jan 2031, couldn't be read: {reason}"
  notes: [Str] = [
    "Unknown: blood (clinic), {week}",
    "Unknown: mri (imaging), {week}",
    outside("mri (imaging)"),
  ]
  days = "Mon 6 Jan 2031 to Sun 19 Jan 2031"
  expect run
    == if is_in_doubt { nothing_found(notes, days) } else { nothing_fits_my_times(notes, days) }
  expect Set.of(Peers.calls.map(call => "{call.peer} {call.route} {call.query}")).size == 4
}

test "hours that are already over today leave no doubt" {
  // It's 03:00 on Monday in Chicago.
  Peers.weeks_fail_from = at(0, 0)
  (to, exit_code) = each<(Str, u8)>(("03:00", 1), ("03:01", 3))
  can_come = hours([("mon", "00:00", to)])
  expect Command { visits: [visit("blood")], can_come, options: "--weeks 1" }.run().exit_code
    == exit_code
}

// ## Mistakes

test "a bad can_come is refused by its field, before any server is called" {
  (fields, wrong) = each<(Text, Str)>(
    (`"hours": []`, "can_come.hours"),
    (hours([("monday", "09:00", "14:00")]), "can_come.hours[0].days[0]"),
    (hours([("mon", "14:00", "09:00")]), "can_come.hours[0]"),
    (hours([("mon", "9:00", "14:00")]), "can_come.hours[0].from"),
    (away([("2031-02-30", "2031-03-07")]), "can_come.away[0].from"),
    (away([("2031-01-08", "2031-01-07")]), "can_come.away[0]"),
    (`"notice_minutes": -1`, "can_come.notice_minutes"),
    (`"longest_trip_minutes": 0`, "can_come.longest_trip_minutes"),
    (
      `"away": [{"from": "2031-01-07", "to": "2031-01-07", "reason": "work"}]`,
      "can_come.away[0].reason",
    ),
    (
      `"hours": [{"days": ["mon"], "from": "09:00", "to": "14:00", "who": 1}]`,
      "can_come.hours[0].who",
    ),
    (`"notice": 5`, "can_come.notice"),
  )
  run = blood_and_mri_if(fields).run()
  expect run.exit_code == 2 and run.stdout == "" and Peers.calls.is_empty()
  expect run.stderr.contains("can't use the request: \"{wrong}\"")
}

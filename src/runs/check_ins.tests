// Visits that need a check-in.
import server/scenarios { CommandResult, Peers }
import ../samples { at }
import ./command {
  Command, b1, gap, hours, ids_in, nothing_fits, nothing_fits_my_times, outside, visit,
}
import ./hospital { Hospital, Offer, january, moment, offer }

with scenarios, Peers = Hospital { openings: january_openings() }

fn january_openings() -> List<Offer> {
  [
    b1(),
    offer("m1", "mri", "Pavilion", january(6, 10), 45m),
    offer("m2", "mri", "Pavilion", january(7, 10), 45m),
  ]
}

fn mri(check_in_minutes: Str = "30") -> Text { visit("mri", check_in_minutes: check_in_minutes) }

fn blood_and(scan: Str) -> Command { Command { visits: [visit("blood"), Text(scan)] } }

// ## How a check-in is printed

const both_itineraries: Str = """
  Itinerary 1: 1 trip, 50 min between visits
    Mon 6 Jan 2031
      09:00-09:10 CST  blood at Main (clinic opening b1)
        walk 12 min to Pavilion, then wait 8 min
      09:30 CST  check in for mri at Pavilion
      10:00-10:45 CST  mri at Pavilion (imaging opening m1)

  Itinerary 2: 2 trips, no waiting
    Mon 6 Jan 2031
      09:00-09:10 CST  blood at Main (clinic opening b1)
    Tue 7 Jan 2031
      09:30 CST  check in for mri at Pavilion
      10:00-10:45 CST  mri at Pavilion (imaging opening m2)

  No other itinerary fits in these weeks. Nothing has been booked.

  """

test "it says when to check in" {
  expect blood_and(mri()).run() == CommandResult { stdout: both_itineraries }
}

test "a check-in of no minutes is as good as none" {
  stdout = both_itineraries
    .replace("    09:30 CST  check in for mri at Pavilion\n", "")
    .replace("wait 8 min", "wait 38 min")
  expect blood_and(each(mri("0"), visit("mri"))).run() == CommandResult { stdout }
}

test "a check-in has its visit's name" {
  fasting = visit("blood", name: "fasting", check_in_minutes: "5")
  stdout = both_itineraries
    .replace("blood", "fasting")
    .replace("    09:00-", "    08:55 CST  check in for fasting at Main\n    09:00-")
  expect Command { visits: [fasting, mri()] }.run() == CommandResult { stdout }
}

test "a check-in on the day before stays under its visit's date" {
  Peers.openings = [offer("m1", "mri", "Pavilion", january(7, 0, 10), 45m)]
  options = each("--from 2031-01-06 --weeks 1", "--from 2031-01-07 --weeks 1")
  expect Command { visits: [mri()], options }.run() == CommandResult {
    stdout: """
      Itinerary 1: 1 trip, no waiting
        Tue 7 Jan 2031
          23:40 CST (on Mon 6 Jan 2031)  check in for mri at Pavilion
          00:10-00:55 CST  mri at Pavilion (imaging opening m1)

      No other itinerary fits in these weeks. Nothing has been booked.

      """,
  }
}

test "check-in minutes are elapsed time, even when the clocks go forward" {
  Peers.openings = [offer("m1", "mri", "Pavilion", moment("2031-03-09T03:10:00-05:00"), 45m)]
  Peers.week_length -= 1h
  run = Command { visits: [mri()], options: "--from 2031-03-03 --weeks 1" }.run()
  expect run.exit_code == 0 and run.stdout.lines()[1..4].join("\n") == """
      Sun 9 Mar 2031
        01:40 CST  check in for mri at Pavilion
        03:10-03:55 CDT  mri at Pavilion (imaging opening m1)
    """
}

// ## What a check-in rules out

test "a gap runs to the visit's start, and not to its check-in" {
  paragraphs = both_itineraries.split_text("\n\n").list()
  expect Command { ..blood_and(mri()), gaps: [gap("blood", "mri", 50, max_minutes: 50)] }.run()
    == CommandResult { stdout: "{paragraphs[0]}\n\n{paragraphs[2]}" }
}

test "a visit isn't offered if the walk would make me late for its check-in" {
  expect ids_in(blood_and(mri("38")).run()) == ["b1", "m1", "b1", "m2"]
  expect ids_in(blood_and(mri("39")).run()) == ["b1", "m2"]
}

test "a check-in has to be in my times, and counts toward my longest trip" {
  (fits, does_not) = each<(Text, Text)>(
    (hours([("tue", "09:30", "12:00")]), hours([("tue", "09:31", "12:00")])),
    (`"longest_trip_minutes": 75`, `"longest_trip_minutes": 74`),
  )
  expect ids_in(Command { visits: [mri()], can_come: fits }.run()).has("m2")
  expect Command { visits: [mri()], can_come: does_not }.run()
    == nothing_fits_my_times([outside("mri (imaging)")])
}

test "I'm never told to check in before the command began" {
  // This is 20 minutes from now.
  Peers.openings = [offer("m1", "mri", "Pavilion", at(0, 9, 20), 45m)]
  expect ids_in(Command { visits: [mri("15")], options: "--weeks 1" }.run()) == ["m1"]
  expect Command { visits: [mri()], options: "--weeks 1" }.run()
    == nothing_fits("Mon 1 Mar 2027 to Sun 7 Mar 2027")
}

// ## Mistakes

test "bad check-in minutes are refused by their field, before any server is called" {
  minutes = each<Str>("-1", "241", "7.5", `"30"`, "30.0", "null", "true", "99999999999999999999")
  run = blood_and(mri(minutes)).run()
  expect run.exit_code == 2 and run.stdout == "" and Peers.calls.is_empty()
  expect run.stderr.contains("visits[1].check_in_minutes")
}

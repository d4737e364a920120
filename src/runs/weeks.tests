// Which weeks are searched, and which are called fully booked, and which unknown.
import server/scenarios {
  Behavior, CommandResult, FakeResponse, Peers, set_peer, set_peer_behavior,
}
import ../samples { with_request_id }
import ./command {
  Command, b1, blood_and_mri, first_week, gap, nothing_fits, m1, may_be_better, mri_and_results,
  nothing_found, two_weeks_of_openings, unread_mri_week,
}
import ./hospital { Hospital, gone, january, offer, week_of }

with scenarios, Peers = Hospital { openings: [b1(), m1()] }

test "when a gap is longer than the weeks, I'm told which days were searched" {
  Peers.openings = []
  for day in 0..70 {
    if day % 7 >= 5 { continue }
    for name in ["blood", "mri"] {
      Peers.openings.push(offer("{name}{day}", name, "Main", january(6, 10) + 24h * day, 30m))
    }
  }

  six_weeks = gap("blood", "mri", 60_480)
  expect Command { ..blood_and_mri(), gaps: [six_weeks], options: "--from 2031-01-06" }.run()
    == nothing_fits("Mon 6 Jan 2031 to Sun 2 Feb 2031")
}

test "weeks that were read and are empty are fully booked" {
  Peers.openings = two_weeks_of_openings()
  run = Command { ..mri_and_results(), options: "--from 2027-03-15" }.run()
  expect run.exit_code == 1 and run.stdout.count("Fully booked") == 8
  expect run.stdout.ends_with("No itinerary fits in these weeks.\n")
}

// ## Weeks that can't be read

test "a server that can't be read makes its weeks unknown" {
  Peers.openings = two_weeks_of_openings()
  run = mri_and_results().run_after(() => {
    set_peer("imaging", each(:down, :stall, :drop, :status(404), :status(500)))
  })

  expect run.exit_code == 3 and run.stdout.count("Unknown: mri (imaging)") == 2
  expect not run.stdout.contains("Fully booked") and run.stderr == ""
}

test "a week's three tries take under half a second" {
  Peers.openings = two_weeks_of_openings()
  began = Clock.monotonic()
  run = mri_and_results().run_after(() => set_peer("imaging", :status(503)))
  expect run.exit_code == 3 and Clock.monotonic() - began < 500ms
}

test "a malformed opening loses the whole week, whatever is beside the list" {
  Peers.week_replies["mri"] = FakeResponse {
    body: with_request_id([m1().as_json(), `{"id": "x"}`]),
  }

  run = blood_and_mri().run()
  note = run.stdout.lines()[1]
  expect note.starts_with(unread_mri_week("")) and run == nothing_found([note])
  expect Peers.rechecks().all(call => call.id != "m1")
}

// ## Weeks that may have been read only in part

test "an empty list that comes with an error or a next page isn't a fully booked week" {
  Peers.openings = two_weeks_of_openings()
  body = each(`{"openings": [], "error": "backend down"}`, `{"openings": [], "next": "/page/2"}`)
  reply = Behavior { path: "/openings", response: :status(200), body }
  run = mri_and_results().run_after(() => set_peer_behavior("imaging", reply))
  expect run.exit_code == 3 and run.stdout.count("Unknown: mri (imaging)") == 2
  expect not run.stdout.contains("Fully booked")
}

fn read_in_part(sign: Str) -> Text {
  "Unknown: mri (imaging), {first_week}, may have been read only in part: the reply {sign}"
}

test "an empty page with a Content-Range header isn't a fully booked week" {
  Peers.week_replies["mri"] = FakeResponse {
    ..week_of([]),
    headers: [("Content-Range", "items */40")],
  }

  expect blood_and_mri().run() == nothing_found([read_in_part("has a Content-Range header")])
}

fn field_note() -> Text {
  read_in_part("has more than a list of openings, such as an error or a next page")
}

test "an opening is offered even if there's a field beside its list" {
  Peers.week_replies["mri"] = FakeResponse { body: with_request_id([m1().as_json()]) }
  expect blood_and_mri().run() == CommandResult {
    stdout: """
      Itinerary 1: 1 trip, 20 min between visits
        Mon 6 Jan 2031
          09:00-09:10 CST  blood at Main (clinic opening b1)
            walk 12 min to Pavilion, then wait 8 min
          09:30-10:15 CST  mri at Pavilion (imaging opening m1)

      {field_note()}

      {may_be_better}

      """,
  }
}

test "an opening from a week that was read in part is rechecked like any other" {
  Peers.week_replies["mri"] = FakeResponse { body: with_request_id([m1().as_json()]) }
  Peers.recheck_replies["m1"] = gone
  expect blood_and_mri().run() == nothing_found([field_note(), "Gone on rechecking: 1 opening"])
}

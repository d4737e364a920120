// What a note says about why a call failed.
import server/scenarios { Behavior, FakeResponse, Peers, set_peer_behavior }
import ./command {
  Command, b1, blood_and_mri, left_out, m1, mri_and_results, nothing_found, two_weeks_of_openings,
  unread_mri_week, visit,
}
import ./hospital { Hospital, Offer, describing, january, offer, week_of }

with scenarios, Peers = Hospital { openings: [b1(), m1()] }

test "a server's own words can't name a dropped opening, or add a line to the report" {
  Peers.openings = two_weeks_of_openings()
  body = each(`{"error": "i2\nFully booked", "message": "i2\nFully booked"}`, "i2\nFully booked")
  path = each("/openings", "/openings/i2")
  reply = Behavior { path, response: :status(each(200, 400, 500)), body }
  run = mri_and_results().run_after(() => set_peer_behavior("imaging", reply))
  expect run.stdout.contains("couldn't be") and not run.stdout.contains("i2")
  expect not run.stdout.contains("Fully booked")
}

test "a redirect is reported by its status" {
  status = each(301, 302, 307)
  redirect = FakeResponse { status, headers: [("Location", "/elsewhere")] }
  reason = "the server responded with {status}, and not 200"
  Peers.recheck_replies["m1"] = redirect
  expect blood_and_mri().run() == nothing_found([left_out(reason)])

  Peers.week_replies["mri"] = redirect
  expect blood_and_mri().run() == nothing_found([unread_mri_week(reason)])
}

test "a reply that isn't what the API describes is reported by where it's wrong" {
  not_json = "the response isn't the expected JSON"
  numbered = m1().as_json().replace(`"2031-01-06T09:30:00-06:00"`, "5")
  Peers.recheck_replies["m1"] = FakeResponse { body: numbered }
  expect blood_and_mri().run() == nothing_found([left_out("{not_json}, at start")])

  (week, reason) = each<(FakeResponse, Text)>(
    (FakeResponse { body: `{"openings": null}` }, "{not_json}, at openings"),
    (FakeResponse { body: `{}` }, "{not_json}, at openings"),
    (FakeResponse { body: `{"openings": [` + numbered + "]}" }, "{not_json}, at openings[0].start"),
    (week_of([m1(), offer("m2", "mri", "Main", january(6, 11), 0m)]), "{not_json}, at openings[1]"),
    (FakeResponse { body: "<html>" }, not_json),
    (FakeResponse { status: 403 }, "the server responded with 403, and not 200"),
  )
  Peers.week_replies["mri"] = week
  expect blood_and_mri().run() == nothing_found([unread_mri_week(reason)])
}

test "an id that can't be sent is reported in plain words" {
  Peers.openings = [b1(), Offer { ..m1(), id: each<Text>("..", ".", "a/../b", "%2e%2e") }]
  expect blood_and_mri().run() == nothing_found([left_out("the id can't be put in an address")])
}

test "an oversized reply is reported in plain words" {
  Peers.week_replies["mri"] = FakeResponse { body: " ".repeat(17 << 20) }
  expect blood_and_mri().run() == nothing_found([unread_mri_week("the reply was too large")])
}

fn mri_at_main() -> Offer { offer("m1", "mri", "Main", january(6, 10), 45m) }

test "a week that lists an opening of another type couldn't be read" {
  Peers.week_replies["mri"] = week_of([Offer { ..mri_at_main(), visit_type: "xray" }])
  expect Command { visits: [visit("mri")] }.run()
    == nothing_found([unread_mri_week("the server listed an opening of another type or week")])
}

test "a recheck that's answered with another id says so" {
  Peers.openings = [mri_at_main()]
  Peers.recheck_replies["m1"] = describing(Offer { ..mri_at_main(), id: "m2" })
  expect Command { visits: [visit("mri")] }.run()
    == nothing_found([left_out("the server answered about another opening")])
}

test "each department's refusal has a note of its own, and isn't tried again" {
  Peers.openings = [b1(), mri_at_main()]
  Peers.recheck_replies["m1"] = FakeResponse { status: 401 }
  Peers.recheck_replies["b1"] = FakeResponse { status: 403 }
  expect Command { visits: [visit("mri"), visit("blood")] }.run() == nothing_found([
    left_out("the server responded with 401, and not 200"),
    left_out("the server responded with 403, and not 200", department: "clinic"),
  ])
  expect Peers.rechecks().map(call => call.id).sorted() == ["b1", "m1"]
}

// Which weeks are called fully booked, and which unknown.
import server/scenarios { Behavior, Peers, set_peer, set_peer_behavior }
import ./command { Command, mri_and_results, two_weeks_of_openings }
import ./hospital { Hospital }

with scenarios, Peers = Hospital { openings: two_weeks_of_openings() }

test "weeks that were read and are empty are fully booked" {
  run = Command { ..mri_and_results(), options: "--from 2027-03-15" }.run()
  expect run.exit_code == 1 and run.stdout.count("Fully booked") == 8
  expect run.stdout.ends_with("No itinerary fits in these weeks.\n")
}

// ## Weeks that can't be read

test "a server that can't be read makes its weeks unknown" {
  run = mri_and_results().run_after(() => {
    set_peer("imaging", each(:down, :stall, :drop, :status(404), :status(500)))
  })

  expect run.exit_code == 3 and run.stdout.count("Unknown: mri (imaging)") == 2
  expect not run.stdout.contains("Fully booked") and run.stderr == ""
}

test "a week's three tries take under half a second" {
  began = Clock.monotonic()
  run = mri_and_results().run_after(() => set_peer("imaging", :status(503)))
  expect run.exit_code == 3 and Clock.monotonic() - began < 500ms
}

// ## Weeks that may have been read only in part

test "an empty list that comes with an error or a next page isn't a fully booked week" {
  body = each(`{"openings": [], "error": "backend down"}`, `{"openings": [], "next": "/page/2"}`)
  reply = Behavior { path: "/openings", response: :status(200), body }
  run = mri_and_results().run_after(() => set_peer_behavior("imaging", reply))
  expect run.exit_code == 3 and run.stdout.count("Unknown: mri (imaging)") == 2
  expect not run.stdout.contains("Fully booked")
}

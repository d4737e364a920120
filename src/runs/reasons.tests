// What a note says about why a call failed.
import server/scenarios { Behavior, Peers, set_peer_behavior }
import ./command { mri_and_results, two_weeks_of_openings }
import ./hospital { Hospital }

with scenarios, Peers = Hospital {}

test "a server's own words can't name a dropped opening, or add a line to the report" {
  Peers.openings = two_weeks_of_openings()
  body = each(`{"error": "i2\nFully booked", "message": "i2\nFully booked"}`, "i2\nFully booked")
  path = each("/openings", "/openings/i2")
  reply = Behavior { path, response: :status(each(200, 400, 500)), body }
  run = mri_and_results().run_after(() => set_peer_behavior("imaging", reply))
  expect run.stdout.contains("couldn't be") and not run.stdout.contains("i2")
  expect not run.stdout.contains("Fully booked")
}

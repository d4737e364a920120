// Which itineraries are printed, and how.
import server/scenarios { CommandResult, Peers }
import ./command { mri_and_results, two_weeks_of_openings }
import ./hospital { Hospital }

with scenarios, Peers = Hospital {}

test "it prints the three best itineraries" {
  Peers.openings = two_weeks_of_openings()
  expect mri_and_results().run() == CommandResult {
    stdout: """
      Itinerary 1: 1 trip, 1 h between visits
        Tue 9 Mar 2027
          09:30-10:00 UTC  mri at Tower (imaging opening i2)
            walk 10 min to Main, then wait 50 min
          11:00-11:30 UTC  Results at Main (clinic opening c2)

      Itinerary 2: 1 trip, 4 h 30 min between visits
        Tue 2 Mar 2027
          09:00-09:30 UTC  mri at Tower (imaging opening i1)
            walk 10 min to Main, then wait 4 h 20 min
          14:00-14:30 UTC  Results at Main (clinic opening c1)

      Itinerary 3: 2 trips, no waiting
        Tue 2 Mar 2027
          09:00-09:30 UTC  mri at Tower (imaging opening i1)
        Tue 9 Mar 2027
          11:00-11:30 UTC  Results at Main (clinic opening c2)

      Nothing has been booked.

      """,
  }
}

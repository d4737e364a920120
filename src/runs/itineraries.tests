// Which itineraries are printed, and how.
import server/scenarios { CommandResult, Peers }
import ./command {
  Command, b1, blood_and_mri, chicago, mri_and_results, nothing_fits, two_weeks_of_openings, visit,
}
import ./hospital { Hospital, january, offer }

with scenarios, Peers = Hospital {}

test "it prints the three best itineraries" {
  Peers.openings = two_weeks_of_openings()
  expect mri_and_results().run() == CommandResult {
    stdout: """
      Itinerary 1: 1 trip, 1 h between visits
        Tue 9 Mar 2027
          09:30-10:00 UTC  mri at Tower (imaging opening i2)
            walk 10 min to Main, then wait 50 min
          11:00-11:30 UTC  Results at Main (clinic opening c2)

      Itinerary 2: 1 trip, 4 h 30 min between visits
        Tue 2 Mar 2027
          09:00-09:30 UTC  mri at Tower (imaging opening i1)
            walk 10 min to Main, then wait 4 h 20 min
          14:00-14:30 UTC  Results at Main (clinic opening c1)

      Itinerary 3: 2 trips, no waiting
        Tue 2 Mar 2027
          09:00-09:30 UTC  mri at Tower (imaging opening i1)
        Tue 9 Mar 2027
          11:00-11:30 UTC  Results at Main (clinic opening c2)

      Nothing has been booked.

      """,
  }
}

test "a walk of no minutes is still printed" {
  Peers.openings = [b1(), offer("m1", "mri", "Annex", january(6, 9, 10), 45m)]
  campus = chicago.replace("Pavilion", "Annex").replace(`"minutes": 12`, `"minutes": 0`)
  expect Command { ..blood_and_mri(), campus }.run() == CommandResult {
    stdout: """
      Itinerary 1: 1 trip, no waiting
        Mon 6 Jan 2031
          09:00-09:10 CST  blood at Main (clinic opening b1)
            walk 0 min to Annex
          09:10-09:55 CST  mri at Annex (imaging opening m1)

      No other itinerary fits in these weeks. Nothing has been booked.

      """,
  }
}

test "times are compared to the second, but are printed without their seconds" {
  blood = offer("b1", "blood", "Main", january(6, 9) + 30s, 10m)
  Peers.openings = [blood, offer("m1", "mri", "Main", blood.end, 45m)]
  expect blood_and_mri().run() == CommandResult {
    stdout: """
      Itinerary 1: 1 trip, no waiting
        Mon 6 Jan 2031
          09:00-09:10 CST  blood at Main (clinic opening b1)
          09:10-09:55 CST  mri at Main (imaging opening m1)

      No other itinerary fits in these weeks. Nothing has been booked.

      """,
  }

  Peers.openings = [blood, offer("m1", "mri", "Main", blood.end - 1s, 45m)]
  expect blood_and_mri().run() == nothing_fits()
}

test "a stay over midnight is two trips, so it can outlast my longest trip" {
  Peers.openings = [
    offer("s1", "sleep", "Main", january(6, 22), 8h),
    offer("b1", "blood", "Main", january(7, 6, 10), 10m),
  ]
  visits = [visit("sleep"), visit("blood")]
  expect Command { visits, can_come: `"longest_trip_minutes": 480` }.run() == CommandResult {
    stdout: """
      Itinerary 1: 2 trips, no waiting
        Mon 6 Jan 2031
          22:00-06:00 CST (ends Tue 7 Jan 2031)  sleep at Main (clinic opening s1)
        Tue 7 Jan 2031
          06:10-06:20 CST  blood at Main (clinic opening b1)

      No other itinerary fits your times in these weeks. Nothing has been booked.

      """,
  }
}

// What's shown when openings vanish, change or can't be rechecked.
import server/scenarios {
  Behavior, CommandResult, FakeResponse, Peers, set_peer, set_peer_behavior,
}
import ./command {
  b1, blood_and_mri, ids_in, m1, may_be_better, mri_and_results, nothing_found, suggest,
  two_weeks_of_openings,
}
import ./hospital { Hospital, Offer, describing, gone, january, offer }

with scenarios, Peers = Hospital { openings: [b1(), m1()] }

// ## Openings that have gone or changed

test "an opening that vanishes on rechecking isn't shown" {
  Peers.openings = two_weeks_of_openings()
  Peers.recheck_replies["i2"] = gone
  run = mri_and_results().run()
  expect run.exit_code == 0 and ids_in(run) == ["i1", "c1", "i1", "c2"]
  expect run.stdout.contains("Gone on rechecking: 1 opening\n")
}

test "an opening that has moved isn't shown, but nor is it said that nothing fits" {
  Peers.recheck_replies["m1"] = describing(offer("m1", "mri", "Pavilion", january(6, 9, 45), 45m))
  expect blood_and_mri().run() == nothing_found(["Changed on rechecking, and left out: 1 opening"])
}

test "of two listings with one id, the one that comes back unchanged is shown" {
  Peers.openings = [b1(), offer("m1", "mri", "Pavilion", january(6, 11), 45m), m1()]
  Peers.recheck_replies["m1"] = describing(m1())
  run = blood_and_mri().run()
  expect ids_in(run) == ["b1", "m1"] and run.stdout.contains("09:30-10:15")
  expect run.stdout.ends_with("Changed on rechecking, and left out: 1 opening\n\n{may_be_better}\n")
}

test "openings that changed are counted after those that are gone" {
  Peers.openings += [
    offer("m2", "mri", "Pavilion", january(6, 11), 45m),
    offer("m3", "mri", "Pavilion", january(6, 12), 45m),
    offer("m4", "mri", "Pavilion", january(6, 13), 45m),
  ]
  Peers.recheck_replies["m1"] = describing(Offer { ..m1(), building: "Main" })
  Peers.recheck_replies["m3"] = FakeResponse { status: 410 }
  Peers.recheck_replies["m4"] = describing(offer("m4", "mri", "Pavilion", january(6, 13), 1h))
  expect blood_and_mri().run() == CommandResult {
    stdout: """
      Itinerary 1: 1 trip, 1 h 50 min between visits
        Mon 6 Jan 2031
          09:00-09:10 CST  blood at Main (clinic opening b1)
            walk 12 min to Pavilion, then wait 1 h 38 min
          11:00-11:45 CST  mri at Pavilion (imaging opening m2)

      Gone on rechecking: 1 opening
      Changed on rechecking, and left out: 2 openings

      {may_be_better}

      """,
  }
}

// ## Rechecks that go unanswered

test "nothing is shown if a server stalls on every recheck" {
  Peers.openings = two_weeks_of_openings()
  run = mri_and_results().run_after(() => {
    for id in ["i1", "i2"] {
      set_peer_behavior("imaging", Behavior { path: "/openings/{id}", response: :stall })
    }
  })

  expect run.exit_code == 3 and ids_in(run).is_empty()
  expect run.stdout.contains("2 imaging openings that couldn't be rechecked")
}

test "whatever fails, only confirmed openings are shown and no week is wrongly called full" {
  Peers.openings = two_weeks_of_openings()
  Peers.recheck_replies["c1"] = gone
  mri_and_results().set_up(() => {
    set_peer("clinic", :flaky(50))
    set_peer("imaging", :flaky(50))
    run = simulate(() => suggest("--weeks 2"))
    expect ids_in(run).all(id => Peers.confirmed.has(id))
    expect not run.stdout.contains("Fully booked") and run.exit_code != 1
    if run.exit_code == 0 and ids_in(run) != ["i2", "c2", "i1", "c2"] {
      expect run.stdout.contains("There may be better ones")
    }
  })
}

test "a recheck whose reply breaks off in its headers is left out" {
  Peers.openings = two_weeks_of_openings()
  Peers.recheck_replies["c1"] = gone
  mri_and_results().set_up(() => {
    set_peer("clinic", :flaky(50))
    set_peer("imaging", :flaky(50))
    run = simulate(
      replay: "short_reads(connection, 13), lost_reply(clinic_reply, 8), order(3335595932), dice(410205954964)",
      () => suggest("--weeks 2"),
    )
    expect run.stdout.contains("1 clinic opening that couldn't be rechecked")
    expect run.exit_code == 3 and ids_in(run).is_empty()
  })
}

// What's shown when openings vanish, change or can't be rechecked.
import server/scenarios { Behavior, Peers, set_peer, set_peer_behavior }
import ./command { ids_in, mri_and_results, suggest, two_weeks_of_openings }
import ./hospital { Hospital, gone }

with scenarios, Peers = Hospital { openings: two_weeks_of_openings() }

// ## Openings that have gone or changed

test "an opening that vanishes on rechecking isn't shown" {
  Peers.recheck_replies["i2"] = gone
  run = mri_and_results().run()
  expect run.exit_code == 0 and ids_in(run) == ["i1", "c1", "i1", "c2"]
  expect run.stdout.contains("Gone on rechecking: 1 opening\n")
}

// ## Rechecks that go unanswered

test "nothing is shown if a server stalls on every recheck" {
  run = mri_and_results().run_after(() => {
    for id in ["i1", "i2"] {
      set_peer_behavior("imaging", Behavior { path: "/openings/{id}", response: :stall })
    }
  })

  expect run.exit_code == 3 and ids_in(run).is_empty()
  expect run.stdout.contains("2 imaging openings that couldn't be rechecked")
}

test "whatever fails, only confirmed openings are shown and no week is wrongly called full" {
  Peers.recheck_replies["c1"] = gone
  mri_and_results().set_up(() => {
    set_peer("clinic", :flaky(50))
    set_peer("imaging", :flaky(50))
    run = simulate(() => suggest("--weeks 2"))
    expect ids_in(run).all(id => Peers.confirmed.has(id))
    expect not run.stdout.contains("Fully booked") and run.exit_code != 1
    if run.exit_code == 0 and ids_in(run) != ["i2", "c2", "i1", "c2"] {
      expect run.stdout.contains("There may be better ones")
    }
  })
}

test "a recheck whose reply breaks off in its headers is left out" {
  Peers.recheck_replies["c1"] = gone
  mri_and_results().set_up(() => {
    set_peer("clinic", :flaky(50))
    set_peer("imaging", :flaky(50))
    run = simulate(
      replay: "short_reads(connection, 13), lost_reply(clinic_reply, 8), order(3335595932), dice(410205954964)",
      () => suggest("--weeks 2"),
    )
    expect run.stdout.contains("1 clinic opening that couldn't be rechecked")
    expect run.exit_code == 3 and ids_in(run).is_empty()
  })
}

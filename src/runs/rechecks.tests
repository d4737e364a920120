// What's shown when openings vanish, change or can't be rechecked.
import random
import server/scenarios {
  Behavior, CommandResult, FakeResponse, Peers, set_peer, set_peer_behavior,
}
import ./command {
  Command, b1, blood_and_mri, ids_in, left_out, m1, may_be_better, mri_and_results, nothing_found,
  suggest, two_weeks_of_openings, visit,
}
import ./hospital { Hospital, Offer, Outage, describing, gone, january, offer }

with scenarios, Peers = Hospital { openings: [b1(), m1()] }

// ## Openings that have gone or changed

test "an opening that vanishes on rechecking isn't shown" {
  Peers.openings = two_weeks_of_openings()
  Peers.recheck_replies["i2"] = gone
  run = mri_and_results().run()
  expect run.exit_code == 0 and ids_in(run) == ["i1", "c1", "i1", "c2"]
  expect run.stdout.contains("Gone on rechecking: 1 opening\n")
}

test "an opening that has moved isn't shown, but nor is it said that nothing fits" {
  Peers.recheck_replies["m1"] = describing(offer("m1", "mri", "Pavilion", january(6, 9, 45), 45m))
  expect blood_and_mri().run() == nothing_found(["Changed on rechecking, and left out: 1 opening"])
}

test "of two listings with one id, the one that comes back unchanged is shown" {
  Peers.openings = [b1(), offer("m1", "mri", "Pavilion", january(6, 11), 45m), m1()]
  Peers.recheck_replies["m1"] = describing(m1())
  run = blood_and_mri().run()
  expect ids_in(run) == ["b1", "m1"] and run.stdout.contains("09:30-10:15")
  expect run.stdout.ends_with("Changed on rechecking, and left out: 1 opening\n\n{may_be_better}\n")
}

test "openings that changed are counted after those that are gone" {
  Peers.openings += [
    offer("m2", "mri", "Pavilion", january(6, 11), 45m),
    offer("m3", "mri", "Pavilion", january(6, 12), 45m),
    offer("m4", "mri", "Pavilion", january(6, 13), 45m),
  ]
  Peers.recheck_replies["m1"] = describing(Offer { ..m1(), building: "Main" })
  Peers.recheck_replies["m3"] = FakeResponse { status: 410 }
  Peers.recheck_replies["m4"] = describing(offer("m4", "mri", "Pavilion", january(6, 13), 1h))
  expect blood_and_mri().run() == CommandResult {
    stdout: """
      Itinerary 1: 1 trip, 1 h 50 min between visits
        Mon 6 Jan 2031
          09:00-09:10 CST  blood at Main (clinic opening b1)
            walk 12 min to Pavilion, then wait 1 h 38 min
          11:00-11:45 CST  mri at Pavilion (imaging opening m2)

      Gone on rechecking: 1 opening
      Changed on rechecking, and left out: 2 openings

      {may_be_better}

      """,
  }
}

// ## Listings that are out of date

// It lists an MRI for every five minutes of six days, but only those in `open` pass a recheck.
fn stale_hospital(open: [Text], recheck_delay_ms: Int) -> Hospital {
  openings = List.filled_by(6 * 288, i => offer("{i}", "mri", "Main", january(7, 0) + 5m * i, 30m))
  taken = openings.filter(listed => not open.has(listed.id))
  recheck_replies = Map.of(taken, listed => (listed.id, gone))
  Hospital { openings, recheck_replies, recheck_delay_ms }
}

test "it doesn't work through a whole listing whose openings have all gone"
    with Peers = stale_hospital([], 1_000) {
  began = Clock.monotonic()
  run = Command { visits: [visit("mri")] }.run()
  expect Clock.monotonic() - began < 3m
  expect run.exit_code == 3 and run.stdout.contains("The search stopped early")
}

test "however stale the listing and slow the server, it ends in time and says what it knows" {
  var rng = random.new(u64(each(0..40)))
  first = rng.below([30, 300, 1_500][rng.below(3)])
  open = List.filled_by(rng.below(4), i => Text("{first + 20 * i}"))
  began = Clock.monotonic()
  run = with Peers = stale_hospital(open, 500 + rng.below(4_000)) {
    Command { visits: [visit("mri")] }.run()
  }

  // It has two minutes, and then finishes the round that it's in.
  length = Clock.monotonic() - began
  expect length < 2m + 10s
  shown = ids_in(run)
  if run.stdout.contains("The search stopped early") {
    expect length >= 2m and shown == open.first_items(shown.size)
    expect run.exit_code == if shown.is_empty() { 3 } else { 0 }
    expect run.stdout.contains("what's unknown or left out")
  } else {
    expect run.exit_code == 0 and shown == open
  }
}

// ## Rechecks that go unanswered

test "nothing is shown if a server stalls on every recheck" {
  Peers.openings = two_weeks_of_openings()
  run = mri_and_results().run_after(() => {
    for id in ["i1", "i2"] {
      set_peer_behavior("imaging", Behavior { path: "/openings/{id}", response: :stall })
    }
  })

  expect run.exit_code == 3 and ids_in(run).is_empty()
  expect run.stdout.contains("2 imaging openings that couldn't be rechecked")
}

test "whatever fails, only confirmed openings are shown and no week is wrongly called full" {
  Peers.openings = two_weeks_of_openings()
  Peers.recheck_replies["c1"] = gone
  mri_and_results().set_up(() => {
    set_peer("clinic", :flaky(50))
    set_peer("imaging", :flaky(50))
    run = simulate(() => suggest("--weeks 2"))
    expect ids_in(run).all(id => Peers.confirmed.has(id))
    expect not run.stdout.contains("Fully booked") and run.exit_code != 1
    if run.exit_code == 0 and ids_in(run) != ["i2", "c2", "i1", "c2"] {
      expect run.stdout.contains("There may be better ones")
    }
  })
}

test "a recheck whose reply breaks off in its headers is left out" {
  Peers.openings = two_weeks_of_openings()
  Peers.recheck_replies["c1"] = gone
  mri_and_results().set_up(() => {
    set_peer("clinic", :flaky(50))
    set_peer("imaging", :flaky(50))
    run = simulate(
      replay: "short_reads(connection, 13), lost_reply(clinic_reply, 8), order(3335595932), dice(410205954964)",
      () => suggest("--weeks 2"),
    )
    expect run.stdout.contains("1 clinic opening that couldn't be rechecked")
    expect run.exit_code == 3 and ids_in(run).is_empty()
  })
}

// ## Outages

test "a two-second outage loses no opening" {
  Peers.openings = [offer("m1", "mri", "Main", january(6, 10), 45m)]
  Peers.outage = Outage { length: 2s }
  expect Command { visits: [visit("mri")] }.run() == CommandResult {
    stdout: """
      Itinerary 1: 1 trip, no waiting
        Mon 6 Jan 2031
          10:00-10:45 CST  mri at Main (imaging opening m1)

      No other itinerary fits in these weeks. Nothing has been booked.

      """,
  }
}

test "an opening is left out after three tries if the outage never ends" {
  Peers.outage = Outage { length: 24h }
  expect Command { visits: [visit("mri")] }.run()
    == nothing_found([left_out("the server responded with 503, and not 200")])
  expect Peers.rechecks().size == 3
}

// They're all one department's, so that one server has all of the failures.
fn five_scans() -> Command { Command { visits: List.filled_by(5, n => visit("scan{n}")) } }

// Each day has three runs of five types, so that no two of the best itineraries share an opening.
fn many_scans() -> List<Offer> {
  List.filled_by(105, n => {
    hour = 6 + 6 * ((n / 5) % 3) + n % 5
    offer("s{n}", "scan{n % 5}", "Main", january(6 + n / 15, hour), 45m)
  })
}

// Each answer that's tried again. A status of 0 drops the call, and a delay of 6 s is too long.
fn passing_failures() -> List<FakeResponse> {
  [429, 500, 502, 503, 504, 0].map(status => FakeResponse { status })
    + ["0", "1"].map(wait => FakeResponse { status: 503, headers: [("Retry-After", Text(wait))] })
    + [2_000, 6_000].map(delay_ms => FakeResponse { status: 503, delay_ms })
}

test "no outage of up to three seconds changes what's printed, whenever it begins" {
  var calm = Hospital { openings: many_scans() }
  usual = with Peers = edit calm { five_scans().run() }

  Peers.openings = many_scans()
  Peers.outage = Outage {
    length: each(200ms, 1500ms, 3s),
    failure: each(passing_failures()),
    first_failed: each(0, 1, 4),
  }

  expect five_scans().run() == usual
  expect Peers.rechecks().size > calm.rechecks().size
}

test "however long an outage is, each opening that's dropped had three tries over three seconds" {
  Peers.openings = many_scans()
  Peers.outage = Outage { length: 24h, failure: each(passing_failures()) }
  expect five_scans().run().stdout.contains("The search stopped early")
  for _, tries in Peers.rechecks().group_by(call => call.id) {
    expect tries.size == 3 and tries[2].at - tries[0].at >= 3s
  }
}

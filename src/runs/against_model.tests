// Whole runs that ../drawn.tests draws, serves and checks by the slow model.
import server/scenarios { CommandResult, Peers }
import ../drawn
import ./command { suggest, with_files }

with scenarios

fn compare_with_model(seed: u64, has_times: Bool = false, has_check_ins: Bool = false) {
  run = drawn.draw(seed, has_times, has_check_ins)
  var servers = drawn.Servers { run }, now = Moment.epoch(), outcome = CommandResult {}
  with Peers = edit servers {
    with_files(run.request_file(), run.clocks.campus_file(), () => {
      now = Clock.now()
      outcome = suggest(run.options())
    })
  }

  drawn.check(servers, now, outcome)
}

test "it prints the best three of what's left after weeks fail and openings vanish" (
  seed: u64,
  has_times: Bool,
  has_check_ins: Bool,
) {
  compare_with_model(seed, has_times, has_check_ins)
}

test "drawn runs match the model, with each kind of failure in each time zone" {
  set_time_limit(120s)
  compare_with_model(u64(each(0..1_000)))
}

test "drawn runs match the model for someone who can only come at some times" {
  set_time_limit(120s)
  compare_with_model(u64(each(1_000..2_000)), has_times: true)
}

test "drawn runs match the model when visits need a check-in" {
  set_time_limit(120s)
  seed = each(2_000..3_000)
  compare_with_model(u64(seed), has_times: seed % 2 == 0, has_check_ins: true)
}

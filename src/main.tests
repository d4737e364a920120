// The command line, the files and the settings. src/runs has the other tests of the whole command.
import server/scenarios { CommandResult, Peers, checkpoint, run_command, set_peer }
import ./runs/command { Command, mri_and_results, suggest, two_weeks_of_openings, with_files }
import ./runs/hospital { Hospital }
import ./samples

with scenarios, Peers = Hospital { openings: two_weeks_of_openings() }

test "the request can come from standard input" {
  asking = mri_and_results()
  asking.set_up(() => {
    expect run_command("- --campus campus.json --weeks 2", input: asking.request_file())
      == suggest("--weeks 2")
  })
}

test "today is the hospital's date, and not UTC's" {
  // In Honolulu it's still Sunday evening.
  campus = samples.campus_file.replace("UTC", "Pacific/Honolulu")
  Command { ..mri_and_results(), campus }.set_up(() => {
    set_peer("imaging", :down)
    run = suggest(each("--weeks 1", "--weeks 1 --from 2027-02-28"))
    week = "Sun 28 Feb 2027 to Sat 6 Mar 2027"
    expect run.stdout.starts_with("Searched: {week}\nUnknown: mri (imaging), {week},")
    expect suggest("--from 2027-02-27").stderr.contains("--from is in the past")
  })
}

test "more weeks than any list could hold are refused" {
  run = Command {
    ..mri_and_results(),
    options: "--from 9999-01-01 --weeks 92337203685477580",
  }.run()

  expect run.exit_code == 2 and run.stderr.contains("past the year 9999")
}

test "bad input is refused before any server is called" {
  mri_and_results().set_up(() => {
    since = checkpoint()
    (arguments, message) = each<(Str, Str)>(
      ("request.json", "--campus"),
      ("request.json --campus campus.json --weeks 0", "must be at least 1"),
      ("request.json --campus campus.json --from 9999-12-30", "past the year 9999"),
      ("request.json --campus campus.json --from 2027-02-28", "--from is in the past"),
      ("missing.json --campus campus.json", "can't use the request"),
      ("campus.json --campus campus.json", "can't use the request"),
      ("request.json --campus request.json", "can't use the campus file"),
      ("IMAGING_URL=nowhere request.json --campus campus.json", "IMAGING_URL"),
    )
    run = run_command(arguments)
    expect run.exit_code == 2 and run.stdout == "" and run.stderr.contains(message)
    expect since.outgoing_calls("GET").is_empty()
  })
}

test "a server's address that isn't set is refused by its name" {
  unset = each<Str>("CLINIC_URL", "IMAGING_URL")
  with_files(mri_and_results().request_file(), samples.campus_file, unset, () => {
    expect suggest("") == CommandResult { exit_code: 2, stderr: "onetrip: {unset} isn't set\n" }
  })
}

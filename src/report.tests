import ./recheck { Checked }
import ./samples {
  any_time, asking_for, at, first_weeks, hospital, opening, service, with_check_ins,
}
import ./weeks { Status }

fn survey_of(statuses: [Status]) -> Survey {
  weeks = first_weeks(statuses.size)
  Survey {
    week_results: List.filled_by(weeks.size, i => {
      WeekResult { service: service("a"), week: weeks[i], status: statuses[i] }
    }),
  }
}

fn nothing_found(dropped: [Checked] = [], gave_up: Bool = false) -> Suggestions {
  Suggestions { itineraries: [], dropped: copy dropped, gave_up }
}

test "an itinerary shows its trips in order, with the walks and waits" {
  asked = asking_for(["a", "b", "c", "d", "e"])
  openings = [
    opening("a", at(2, 9)),
    opening("b", at(0, 9)),
    opening("c", at(0, 9, 30)),
    opening("d", at(0, 11, 15), place: "Tower"),
    opening("e", at(0, 13, 45), place: "Tower"),
  ]
  plan = itinerary.checked(asked, hospital(), any_time(), openings) else panic("it's valid")
  suggestions = Suggestions { ..nothing_found(), itineraries: [plan] }
  expect text(asked, hospital(), first_weeks(1), survey_of([]), suggestions) == """
    Itinerary 1: 2 trips, 3 h 15 min between visits
      Mon 1 Mar 2027
        09:00-09:30 UTC  b at Main (clinic opening {openings[1].id})
        09:30-10:00 UTC  c at Main (clinic opening {openings[2].id})
          walk 10 min to Tower, then wait 1 h 5 min
        11:15-11:45 UTC  d at Tower (clinic opening {openings[3].id})
          wait 2 h
        13:45-14:15 UTC  e at Tower (clinic opening {openings[4].id})
      Wed 3 Mar 2027
        09:00-09:30 UTC  a at Main (clinic opening {openings[0].id})

    No other itinerary fits in these weeks. Nothing has been booked.
    """
}

test "a check-in is straight above its visit, and ends the wait before it" {
  asked = with_check_ins(asking_for(["a", "b", "c", "d", "e"]), [5m, 15m, 20m, 1m, 4h])
  openings = [
    opening("a", at(0, 9)),
    opening("b", at(0, 9, 45)),
    opening("c", at(0, 10, 45), place: "Tower"),
    opening("d", at(0, 12), place: "Tower"),
    opening("e", at(2, 0)),
  ]
  plan = itinerary.checked(asked, hospital(), any_time(), openings) else panic("it's valid")
  suggestions = Suggestions { ..nothing_found(), itineraries: [plan] }
  expect text(asked, hospital(), first_weeks(1), survey_of([]), suggestions) == """
    Itinerary 1: 2 trips, 1 h 30 min between visits
      Mon 1 Mar 2027
        08:55 UTC  check in for a at Main
        09:00-09:30 UTC  a at Main (clinic opening {openings[0].id})
        09:30 UTC  check in for b at Main
        09:45-10:15 UTC  b at Main (clinic opening {openings[1].id})
          walk 10 min to Tower
        10:25 UTC  check in for c at Tower
        10:45-11:15 UTC  c at Tower (clinic opening {openings[2].id})
          wait 44 min
        11:59 UTC  check in for d at Tower
        12:00-12:30 UTC  d at Tower (clinic opening {openings[3].id})
      Wed 3 Mar 2027
        20:00 UTC (on Tue 2 Mar 2027)  check in for e at Main
        00:00-00:30 UTC  e at Main (clinic opening {openings[4].id})

    No other itinerary fits in these weeks. Nothing has been booked.
    """
}

test "an unknown week and a full one are told apart" {
  survey = survey_of([:fully_booked, :unread("no reply")])
  expect text(asking_for(["a"]), hospital(), first_weeks(2), survey, nothing_found()) == """
    Searched: Mon 1 Mar 2027 to Sun 14 Mar 2027
    Fully booked: a (clinic), Mon 1 Mar 2027 to Sun 7 Mar 2027
    Unknown: a (clinic), Mon 8 Mar 2027 to Sun 14 Mar 2027, couldn't be read: no reply

    No itinerary was found, but one may exist among what's unknown or left out.
    """
  expect outcome(survey_of([:fully_booked]), nothing_found()) == :nothing_fits
}

test "openings that were dropped are counted, and not shown" {
  survey = Survey { ..survey_of([]), unmapped_buildings: Set.of([Text("Van")]) }
  dropped = [
    Checked { opening: opening("a", at(0, 8)), answer: :changed },
    Checked { opening: opening("a", at(0, 9)), answer: :vanished },
    Checked { opening: opening("a", at(1, 9)), answer: :unanswered("no reply") },
    Checked { opening: opening("a", at(2, 9)), answer: :unanswered("no reply") },
  ]
  suggestions = nothing_found(dropped, gave_up: true)
  expect text(asking_for(["a"]), hospital(), first_weeks(1), survey, suggestions) == """
    Searched: Mon 1 Mar 2027 to Sun 7 Mar 2027
    Left out: openings at Van, which isn't in the campus file
    Gone on rechecking: 1 opening
    Changed on rechecking, and left out: 1 opening
    Left out: 2 clinic openings that couldn't be rechecked: no reply
    The search stopped early, because rechecks kept failing

    No itinerary was found, but one may exist among what's unknown or left out.
    """
}

test "a visit during which the clocks go back names both zones" {
  chicago = campus.parse(samples.campus_file.replace("UTC", "America/Chicago"))
  start = time.parse("2027-11-07T01:45:00-05:00") else panic("a valid time")
  expect times(chicago, opening("a", start)) == "01:45 CDT-01:15 CST"
}

test "a check-in before the clocks go back names its own zone" {
  chicago = campus.parse(samples.campus_file.replace("UTC", "America/Chicago"))
  start = time.parse("2027-11-07T01:10:00-06:00") else panic("a valid time")
  stop = Stop { visit: 0, opening: opening("a", start) }
  expect check_in_line(with_check_ins(asking_for(["a"]), [30m]), chicago, stop)
    == "01:40 CDT  check in for a at Main"
}

test "a visit that ends on a later day says which" {
  stop = Stop { visit: 0, opening: Opening { ..opening("eeg", at(0, 9), 48h + 30m), id: "e1" } }
  expect stop_line(asking_for(["eeg"]), hospital(), stop)
    == "09:00-09:30 UTC (ends Wed 3 Mar 2027)  eeg at Main (clinic opening e1)"
}

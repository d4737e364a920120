import ./samples { at, first_weeks, hospital }

test "weeks follow each other with no gap, even when the clocks change" {
  weeks = first_weeks(3, campus.parse(samples.campus_file.replace("UTC", "America/Chicago")))
  expect weeks.map(week => (week.from, week.to))
    == [(at(0, 6), at(7, 6)), (at(7, 6), at(14, 5)), (at(14, 5), at(21, 5))]
  expect "{weeks[1].first_day} {weeks[1].last_day}" == "2027-03-08 2027-03-14"
  expect weeks_from(hospital(), Date { year: 9999, month: 12, day: 20 }, 2) is none
}

import ./samples { any_time, asking_for, at, gap, hospital, opening }

// Returns the three best timetables for one trip, each as its visits' start times.
fn one_trip(offered: [List<Opening>], gaps: [request.Gap] = []) -> List<List<(Size, Moment)>> {
  var best = Shortlist(3)
  trip = Trip { visits: List.filled_by(offered.size, visit => visit), floor: no_trips }
  asked = asking_for(offered.map(openings => openings[0].service.visit_type[..]), gaps)
  fill(hospital(), any_time(), asked, [trip], offered.map(openings => Window(openings)), edit best)
  best.entries.map(entry => entry.stops.map(stop => (stop.visit, stop.opening.start)))
}

test "the least waiting comes first, in whichever order, and the earlier finish wins a tie" {
  a = [8, 12, 15].map(hour => opening("a", at(0, hour)))
  b = [opening("b", at(0, 9)), opening("b", at(0, 11)), opening("b", at(0, 14, 30))]
  expect one_trip([a, b]) == [
    [(1, at(0, 14, 30)), (0, at(0, 15))],
    [(0, at(0, 8)), (1, at(0, 9))],
    [(1, at(0, 11)), (0, at(0, 12))],
  ]
}

test "a stop leaves time for the walk and for the gaps" {
  a = [0].map(_ => opening("a", at(0, 9)))
  b = [35, 40, 100].map(minute => opening("b", at(0, 9, minute), place: "Tower"))
  expect one_trip([a, b]).map(stops => stops[1].1) == [at(0, 9, 40), at(0, 10, 40)]
  expect one_trip([a, b], [gap(0, 1, 11m)]).map(stops => stops[1].1) == [at(0, 10, 40)]
  expect one_trip([a, b], [gap(0, 1, most: 9m)]).is_empty()
}

test "swapping two visits of one type doesn't count as another timetable" {
  a = [9, 10].map(hour => opening("a", at(0, hour)))
  expect one_trip([a, a]) == [[(0, at(0, 9)), (1, at(0, 10))]]
}

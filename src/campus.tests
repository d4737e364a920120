fn parse_map(
  buildings: Str,
  walks: [(Str, Str, Int)],
  time_zone: Str = "America/Chicago",
) -> Campus {
  entries = walks.map(((a, b, minutes)) => {
    json.object().put("between", [Text(a), Text(b)]).put("minutes", minutes).finish()
  })

  parse(
    json.object()
      .put("time_zone", time_zone)
      .put("buildings", buildings.words().map(name => Text(name)))
      .raw_list("walks", entries)
      .finish()
  )
}

test "a walk takes as long each way, and there's none inside a building" {
  map = parse_map("A B C", [("A", "B", 5), ("C", "A", 20), ("B", "C", 12)])
  buildings = ["A", "B", "C"].filter_map(name => map.building(name))
  expect buildings.map(building => Text(map.name_of(building))) == ["A", "B", "C"]
  expect buildings.flat_map(from => buildings.map(to => map.walk(from, to)))
    == [0m, 5m, 20m, 5m, 0m, 12m, 20m, 12m, 0m]
  expect map.building("D") is none
}

test "every pair of buildings has exactly one walk" {
  expect parse_map("A B C", [("A", "B", 5), ("B", "C", 5)]) fails Problem.not_one_walk("A", "C")
  expect parse_map("A B", [("A", "B", 5), ("B", "A", 9)]) fails Problem.not_one_walk("A", "B")
  expect parse_map("A", [("A", "B", 5)]) fails Problem.stray_walk("A", "B")
  expect parse_map("A", [("A", "A", 5)]) fails Problem.stray_walk("A", "A")
  expect parse_map("A A", []) fails Problem.repeated_building("A")
  expect parse_map("A B", [("A", "B", -1)]) fails json.Error { .. }
}

test "dates are the hospital's own" {
  evening = time.parse("2027-03-02T03:00:00Z") else panic("a valid time")
  expect "{parse_map("A", []).date_at(evening)}" == "2027-03-01"
  expect parse_map("A", [], "Mars/Olympus") fails Problem.no_such_zone("Mars/Olympus")
}

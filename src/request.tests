// Parses a request for clinic visits of these types, with these gaps.
fn parse_visits(types: [Str], gaps: Str = "") -> Request {
  visits = types.map(name => `{"department": "clinic", "type": "` + name + `"}`).join(",")
  parse(`{"visits": [` + visits + `], "gaps": [` + gaps + "]}")
}

test "a request has its visits, and gaps between them by name" {
  request = parse(`
    {
      "visits": [
        {"type": "blood-draw", "department": "clinic"},
        {"type": "mri", "department": "imaging"},
        {"type": "blood-draw", "department": "clinic", "name": "second draw"}
      ],
      "gaps": [
        {"first": "mri", "then": "blood-draw"},
        {"first": "blood-draw", "then": "second draw", "min_minutes": 60, "max_minutes": 90}
      ]
    }
    `)

  expect request.visits.map(visit => visit.name) == ["blood-draw", "mri", "second draw"]
  expect request.services() == [
    Service { department: :clinic, visit_type: "blood-draw" },
    Service { department: :imaging, visit_type: "mri" },
  ]
  expect request.gaps == [
    Gap { first: 1, then: 0, least: 0m, most: none },
    Gap { first: 0, then: 2, least: 60m, most: 90m },
  ]
}

test "there are one to five visits" {
  expect parse_visits([]) fails Problem.visit_count
  expect parse_visits(["a"]).visits.size == 1
  expect parse_visits(["a", "b", "c", "d", "e"]).visits.size == 5
  expect parse_visits(["a", "b", "c", "d", "e", "f"]) fails Problem.visit_count
}

test "a name stands for exactly one visit" {
  expect parse_visits(["a", "a"]) fails Problem.repeated_name("a")
  expect parse_visits(["a"], `{"first": "a", "then": "b"}`) fails Problem.no_such_visit("b")
}

test "an order can be as long as the visits, but can't be a circle" {
  types: [Str] = ["a", "b", "c", "d", "e"]
  chain = `{"first": "a", "then": "b"}, {"first": "b", "then": "c"},`
    + `{"first": "c", "then": "d"}, {"first": "d", "then": "e"}`
  expect parse_visits(types, chain).gaps.size == 4
  expect parse_visits(types, chain + `, {"first": "e", "then": "a"}`) fails Problem.circular_order
  expect parse_visits(types, `{"first": "c", "then": "c"}`) fails Problem.circular_order
}

test "a gap that's negative, backward or misspelled is refused" {
  limits = each(`"min_minutes": -1`, `"min_minutes": 2, "max_minutes": 1`, `"min_minute": 5`)
  expect parse_visits(["a", "b"], `{"first": "a", "then": "b", ` + limits + "}") fails json.Error {
    ..,
  }
}

test "personal details, other departments and unprintable names are refused" {
  expect parse(
    each(
      `{"patient": "Ann", "visits": [{"type": "mri", "department": "imaging"}]}`,
      `{"visits": [{"type": "mri", "department": "pharmacy"}]}`,
      `{"visits": [{"type": "mri\n", "department": "imaging"}]}`,
      `{"visits": [{"type": " ", "department": "imaging"}]}`,
    )
  ) fails json.Error { .. }
}

test "a check-in may be any whole number of minutes from 0 to 240" {
  minutes = each(0..=240)
  visit = `{"type": "mri", "department": "imaging", "check_in_minutes": ` + "{minutes}}"
  expect parse(`{"visits": [` + visit + "]}").visits[0].check_in == 1m * minutes
}

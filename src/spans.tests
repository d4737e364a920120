fn spans_of(hours: [(Int, Int)]) -> Spans {
  Spans(hours.map(((from, to)) => Span { from: 1h * from, to: 1h * to }))
}

test "spans that touch or overlap join, in whichever order they come" {
  spans = spans_of([(11, 13), (15, 16), (9, 11), (9, 10), (12, 14)])
  expect [8, 9, 13, 14, 15, 16].map(hour => spans.look_up(1h * hour))
    == [(false, 9h), (true, 14h), (true, 14h), (false, 15h), (true, 16h), (false, none)]
}

type Hour = Int where 0 <= it <= 12

test "a look-up agrees with trying every entry" (entries: List<(Hour, Hour)>, hour: Hour) {
  hours = entries.map(((a, b)) => (Int(min(a, b)), max(a, b) + 1))
  inside = List.filled_by(15, at => hours.any(((from, to)) => from <= at < to))
  change = inside[hour..].find_where(is_inside => is_inside != inside[hour])
  expect spans_of(hours).look_up(1h * hour) == (inside[hour], change.map(n => 1h * (hour + n)))
}

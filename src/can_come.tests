fn parse(source: Str) -> CanCome { json.decode_strict<CanCome>(source) }

fn hours(days: Str = `"mon"`, from: Str = "09:00", to: Str = "14:00") -> Text {
  `{"hours": [{"days": [` + days + `], "from": "` + from + `", "to": "` + to + `"}]}`
}

fn away(from: Str, to: Str) -> Text { `{"away": [{"from": "` + from + `", "to": "` + to + `"}]}` }

// Returns the path of the field that's refused.
fn wrong_field(source: Str) -> Text? {
  _ = parse(source) catch e { return e.path }
  none
}

test "every field is optional" {
  expect parse("\{}") == CanCome { hours: none, longest_trip_minutes: none }
  expect parse(`{"away": [], "notice_minutes": 0}`) == parse("\{}")
  expect parse(`{"notice_minutes": 1440, "longest_trip_minutes": 1}`)
    == CanCome { hours: none, notice_minutes: 1440, longest_trip_minutes: 1 }
}

test "hours have their days, and may run to midnight" {
  entries = parse(hours(`"sun", "mon", "thu"`, "09:30", "24:00")).hours else panic("it has hours")
  expect entries.map(entry => (entry.days, entry.from.minutes, entry.to.minutes))
    == [([:sun, :mon, :thu], 570, 1440)]
}

test "a date at either end of a period includes its whole day" {
  (from, to, start, end) = each<(Str, Str, Duration, Duration)>(
    ("1970-01-06", "1970-01-06", 24h, 48h),
    ("1970-01-06T23:59", "1970-01-06", 48h - 1m, 48h),
    ("1970-01-05", "1970-01-06T00:00", 0h, 24h),
    ("1970-01-04T12:00", "1970-01-05T13:00", -12h, 13h),
  )
  period = parse(away(from, to)).away[0]
  expect period.from.as_start() == start and period.to.as_end() == end
  expect "{period.from} {period.to}" == "{from} {to}"
}

test "a time has to exist, and be written as 09:30 is" {
  time =
    each<Str>("9:00", "09:60", "24:01", "25:00", "09:00:00", "0900", "09.00", "+9:00", "é:00", "")
  expect wrong_field(hours(from: time)) == "hours[0].from"
  expect wrong_field(hours(to: time)) == "hours[0].to"
  expect wrong_field(away("2031-01-06T{time}", "2031-01-07")) == "away[0].from"
}

test "so does a date, and only hours can end at 24:00" {
  date = each<Str>(
    "2031-02-30",
    "2031-1-9",
    "2031-01-09 12:00",
    "2031-01-09T12:00Z",
    "2031-01-09T24:00",
    "12:00",
  )
  expect wrong_field(away(date, "2032-01-01")) == "away[0].from"
  expect wrong_field(away("2030-01-01", date)) == "away[0].to"
}

test "an entry has to end after it starts" {
  expect wrong_field(hours(from: each<Str>("14:00", "14:01", "24:00"))) == "hours[0]"
  to = each<Str>("2031-01-07", "2031-01-08T00:00", "2031-01-06")
  expect wrong_field(away("2031-01-08", to)) == "away[0]"
}

test "empty lists, other days and minutes that aren't a count are refused" {
  (source, field) = each<(Text, Str)>(
    (`{"hours": []}`, "hours"),
    (hours(""), "hours[0].days"),
    (hours(`"mon", "monday"`), "hours[0].days[1]"),
    (`{"notice_minutes": -1}`, "notice_minutes"),
    (`{"notice_minutes": 1.5}`, "notice_minutes"),
    (`{"longest_trip_minutes": 0}`, "longest_trip_minutes"),
    (`{"longest_trip_minutes": -1}`, "longest_trip_minutes"),
    (`{"longest_trip_minutes": "60"}`, "longest_trip_minutes"),
  )
  expect wrong_field(source) == field
}

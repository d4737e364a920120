import web
import ./samples { any_time, as_json, asking_for, at, hospital, opening, servers }

// One opening at 09:00 on each of 40 days, so the earliest days make the best itineraries.
fn daily() -> List<Opening> { List.filled_by(40, day => opening("a", at(day, 9))) }

fn url_of(offer: Opening) -> Text { "https://clinic.example/openings/{offer.id}" }

// A server that gives these replies about some days' openings, and confirms the others.
fn server_with(exceptions: [(Int, web.SendResult)]) -> web.FakeHttp {
  var by_url = Map.of(daily(), offer => (url_of(offer), web.reply(200, as_json(offer))))
  for (day, reply) in exceptions { by_url[url_of(daily()[day])] = reply }
  web.FakeHttp { by_url }
}

fn suggest_from(edit http: web.FakeHttp) -> Suggestions {
  with Http = edit http {
    suggest(servers(), asking_for(["a"]), hospital(), any_time(), daily())
  }
}

fn Suggestions.days(self) -> List<Int> {
  @itineraries.map(plan => (plan.openings[0].start - at(0, 9)) / 24h)
}

test "only the chosen openings are rechecked" {
  var http = server_with([])
  found = suggest_from(edit http)
  expect found.days() == [0, 1, 2] and found.dropped.is_empty() and http.sent.size == 3
}

test "a recheck can't be answered from a cache" {
  var http = server_with([])
  _ = suggest_from(edit http)
  expect http.sent.count(call => call.header("cache-control") == "no-cache") == 3
}

test "an opening that's gone gives way to the next best" {
  var http = server_with([(1, web.reply(each<u16>(404, 410)))])
  found = suggest_from(edit http)
  expect found.days() == [0, 2, 3] and found.is_complete()
  expect found.dropped == [Checked { opening: daily()[1], answer: :vanished }]
}

test "so does one that has changed, but something may then have been missed" {
  (was, now) = each<(Str, Str)>(
    ("09:00", "09:05"),
    ("09:30", "09:45"),
    ("Main", "Tower"),
    ("Main", "Van"),
    (`"a"`, `"b"`),
  )
  var http = server_with([(1, web.reply(200, as_json(daily()[1]).replace(was, now)))])
  found = suggest_from(edit http)
  expect found.days() == [0, 2, 3] and not found.is_complete()
  expect found.dropped == [Checked { opening: daily()[1], answer: :changed }]
}

test "an opening that can't be rechecked is left out, but isn't said to be gone" {
  reply = each(
    :timed_out,
    web.reply(500),
    web.reply(200, "?"),
    web.reply(200, as_json(daily()[2])),
    web.reply(202, as_json(daily()[1])),
  )
  var http = server_with([(1, reply)])
  found = suggest_from(edit http)
  expect found.days() == [0, 2, 3] and not found.is_complete() and not found.gave_up
}

test "an opening that passed one round and vanishes in the next isn't shown" {
  var http = server_with([(0, web.reply(404)), (2, web.reply(404))])
  http.replies = [web.reply(200, as_json(daily()[0]))]
  expect suggest_from(edit http).days() == [1, 3, 4]
}

test "it carries on for as long as openings vanish" {
  var http = server_with(List.filled_by(39, day => (day, web.reply(404))))
  found = suggest_from(edit http)
  expect found.days() == [39] and found.is_complete()
}

test "changes don't count toward the five rounds" {
  var http = server_with(
    List.filled_by(39, day => (day, web.reply(200, as_json(daily()[day]).replace("Main", "Tower"))))
  )
  found = suggest_from(edit http)
  expect found.days() == [39] and not found.gave_up and found.dropped.size == 39
}

test "it gives up on a server that keeps failing, and shows only what was confirmed" {
  var http = server_with(List.filled_by(39, day => (day + 1, web.reply(500))))
  found = suggest_from(edit http)
  expect found.days() == [0] and found.gave_up and found.dropped.size == 10
}

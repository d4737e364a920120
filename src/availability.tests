// These go through `survey`, so they also test how weeks.stet reads a week's reply.
import json
import web
import ./samples {
  any_time, asking_for, at, first_weeks, hospital, listing, opening, servers, times_of,
  with_check_ins,
}

// Surveys one week of the type "a", at 10:00 on its first day. The server always gives this reply.
fn survey_with(
  reply: web.SendResult,
  asked: Request = asking_for(["a"]),
  times: MyTimes = any_time(),
) -> Survey {
  with Http = web.FakeHttp { replies: List.filled(3, reply) } {
    survey(servers(), asked, hospital(), times, first_weeks(1), at(0, 10))
  }
}

test "a week's openings are kept, unless they've already started" {
  offers = [opening("a", at(0, 9, 59)), opening("a", at(0, 10)), opening("a", at(6, 23, 59))]
  found = survey_with(web.reply(200, listing(offers)))
  expect found.openings == offers[1..] and found.is_complete()
}

test "an opening whose check-in has begun is left out as if it had started" {
  asked = with_check_ins(asking_for(["a"]), [30m])
  offers = [opening("a", at(0, 10, 29)), opening("a", at(0, 10, 30))]
  expect survey_with(web.reply(200, listing(offers)), asked).openings == offers[1..]

  found =
    survey_with(web.reply(200, listing(offers[..1]).replace("Main", each("Main", "Van"))), asked)
  expect found.week_results[0].status is :open(_) and found.is_complete()
  expect found.openings.is_empty() and found.services_outside_my_times.is_empty()
}

test "a type is outside my times if each of its visits would check in outside them" {
  times = times_of(`{"hours": [{"days": ["tue"], "from": "08:45", "to": "12:00"}]}`)
  (first, second, is_kept) = each((15m, 16m, true), (16m, 15m, true), (16m, 16m, false))
  asked = with_check_ins(asking_for(["a", "a"]), [first, second])
  found = survey_with(web.reply(200, listing([opening("a", at(1, 9))])), asked, times)
  expect found.openings.is_empty() != is_kept
    and found.services_outside_my_times.is_empty() == is_kept
}

test "an empty list is a fully booked week" {
  found = survey_with(web.reply(200, `{"openings": []}`))
  expect found.week_results[0].status == :fully_booked and found.is_complete()
}

test "any other reply leaves the week unknown" {
  good = listing([opening("a", at(1, 9))])
  found = survey_with(
    each(
      :timed_out,
      web.reply(204),
      web.reply(302, good),
      web.reply(404, `{"openings": []}`),
      web.reply(503, `{"openings": []}`),
      web.reply(200, "<html>"),
      web.reply(200, `{}`),
      web.reply(200, `{"openings": null}`),
      web.reply(200, good[..good.size - 2]),
      web.reply(200, good.replace("09:30", "09:00")),
      web.reply(200, good.replace("Main", `Main\u001b`)),
      web.reply(200, listing([opening("b", at(1, 9))])),
      web.reply(200, listing([opening("a", at(1, 9)), opening("a", at(7, 0))])),
    )
  )
  expect found.week_results[0].status is :unread(_)
  expect found.openings.is_empty() and not found.is_complete()
}

test "a reply that may not be the whole list leaves the week unknown, and its openings are kept" {
  offers = each<List<Opening>>([], [opening("a", at(1, 9))])
  body = listing(offers)
  unclosed = body[..body.size - 1]
  next: (Str, Str) = ("Link", `</openings?page=2>; rel="next"`)
  range: (Str, Str) = ("Content-Range", "items 0-0/1")
  (reply, sign) = each<(web.SendResult, departments.Sign)>(
    (web.reply(200, unclosed + `, "error": "backend down"}`), :field),
    (web.reply(200, unclosed + `, "next": "/openings?page=2"}`, [range, next]), :field),
    (web.reply(200, unclosed + `, "error": null, "has_more": true}`), :field),
    (web.reply(200, body, [range, next]), :next_link),
    (web.reply(200, body, [next]), :next_link),
    (web.reply(200, body, [("Link", `</help>; rel=help`), ("Link", `</2>; rel=next`)]), :next_link),
    (web.reply(200, body, [range]), :content_range),
  )
  found = survey_with(reply)
  expect found.week_results[0].status is :read_in_part(_, seen) and seen == sign
  expect found.openings == offers and not found.is_complete()
}

test "a sign of more doesn't save a reply that's wrong in another way" {
  good = opening("a", at(1, 9))
  (status, body) = each<(u16, Text)>(
    (202, listing([])),
    (202, listing([good])),
    (206, listing([])),
    (206, listing([good])),
    (200, `{"request_id": "r7"}`),
    (200, listing([good, opening("b", at(1, 9))])),
    (200, listing([good, opening("a", at(7, 0))])),
  )
  found =
    survey_with(web.reply(status, body, [(each<Str>("Content-Range", "Link", "Other"), "next")]))
  expect found.week_results[0].status is :unread(_)
  expect found.openings.is_empty() and not found.is_complete()
}

test "a link to a next page counts even if it isn't UTF-8" {
  headers = web.Headers { head: concat(["Link: </2>; rel=next; title=", [u8(0xe9)], "\r\n"]) }
  reply = web.Response { status: 200, headers, body: copy listing([]).bytes }
  expect not survey_with(:response(reply)).is_complete()
}

// What a reply may have beside its list.
type Extra = field | null_field | next_link | help_link | content_range | other_header

// Header names are in either case, and their values end with `tail`, which needn't be UTF-8.
fn reply_with(offers: [Opening], extras: [Extra], is_upper: Bool, tail: [u8]) -> web.SendResult {
  var body = json.object().raw_list("openings", offers.map(offer => samples.as_json(offer)))
  var head = List<u8>()
  for i, extra in extras {
    if extra is :field | :null_field {
      value: Str = if extra is :null_field { "null" } else { [`"r7"`, "false", "0", "[]"][i % 4] }
      body = body.raw("field{i}", value)
      continue
    }

    line: Str = match extra {
      :next_link => "link: </2>; rel=next; title="
      :help_link => "link: </help>; rel=help; title="
      :content_range => "content-range:"
      else => "x-next-content-range: next"
    }

    head.extend(if is_upper { line.upper_ascii() } else { Text(line) })
    head.extend(tail.filter(byte => byte >= ' ' and not byte.is_letter()))
    head.extend("\r\n")
  }

  :response(web.Response {
    status: 200,
    headers: web.Headers { head },
    body: body.finish().into_bytes(),
  })
}

test "a week is known just if its reply has no sign of more" (
  is_empty: Bool,
  extras: List<Extra>,
  is_upper: Bool,
  tail: List<u8>,
) {
  offers: List<Opening> = if is_empty { [] } else { [opening("a", at(1, 9))] }
  found = survey_with(reply_with(offers, extras, is_upper, tail))
  is_whole = extras.all(extra => extra is :null_field | :help_link | :other_header)
  expect found.openings == offers and found.is_complete() == is_whole
  expect (found.week_results[0].status is :fully_booked) == (is_whole and is_empty)
}

test "a null field, another kind of link or a detail of an opening doesn't spoil a week" {
  empty = `{"openings": [], "error": null, "next": null}`
  found = survey_with(web.reply(200, empty, [("Link", `</help>; rel="help"`)]))
  expect found.week_results[0].status == :fully_booked

  offer = opening("a", at(1, 9))
  detailed = listing([offer]).replace(`"id"`, `"room": 12, "id"`)
  expect survey_with(web.reply(200, detailed)).openings == [offer]
}

test "an opening in a building that isn't on the map is left out, but the week isn't full" {
  found = survey_with(web.reply(200, listing([opening("a", at(1, 9))]).replace("Main", "Van")))
  expect found.week_results[0].status is :open(_) and found.unmapped_buildings.keys() == ["Van"]
  expect found.openings.is_empty() and not found.is_complete()
}

test "each week of each service is asked for once, at its own department" {
  weeks = first_weeks(2)
  services = [samples.service("a"), Service { department: :imaging, visit_type: "x&y=z" }]
  asked = Request(services.map(service => request.Visit { name: service.visit_type, service }), [])
  var http = web.FakeHttp { replies: List.filled(4, web.reply(200, listing([]))) }
  with Http = edit http {
    _ = survey(servers(), asked, hospital(), any_time(), weeks, at(0, 10))
  }

  first = "from=2027-03-01T00%3A00%3A00.000Z&to=2027-03-08T00%3A00%3A00.000Z"
  second = "from=2027-03-08T00%3A00%3A00.000Z&to=2027-03-15T00%3A00%3A00.000Z"
  expect http.sent.map(call => call.url).sorted() == [
    "https://clinic.example/openings?type=a&{first}",
    "https://clinic.example/openings?type=a&{second}",
    "https://imaging.example/openings?type=x%26y%3Dz&{first}",
    "https://imaging.example/openings?type=x%26y%3Dz&{second}",
  ]
}

import json
import ./samples { at, listing, opening, servers, service }

// Returns why a week, or else a recheck, fails when the server always gives this reply.
fn reason_for(reply: web.SendResult, is_recheck: Bool) -> Text {
  with Http = web.FakeHttp { replies: List.filled(3, reply) } {
    {
      if is_recheck {
        _ = servers().look_up(:clinic, "a1")
      } else {
        _ = servers().list(service("a"), at(0, 0), at(7, 0))
      }
    } catch e {
      return e.operator_message()
    }
  }

  ""
}

// Whether it has no name from code, such as `max_body` or `Url.is_valid`, and gives no advice.
fn is_plain(reason: Str) -> Bool {
  has_dotted_name = any i in 1..reason.size - 1 {
    reason[i] == '.' and reason[i - 1].is_letter() and reason[i + 1].is_letter()
  }

  advice: [Str] = ["set", "send", "pass", "call", "check", "use", "try", "default", "needs"]
  words = reason.lower_ascii().replace("(", " ").replace(")", " ")
  not (has_dotted_name or reason.has('_') or advice.any(word => words.words().has(word)))
}

// The ways in which a call can end without a whole response.
type Breakdown =
  | too_large(web.TooLarge)
  | truncated(web.Truncation)
  | not_sent(web.NotSent)
  | lost(web.Lost)
  | invalid
  | timed_out

test "however a call breaks down, the reason is in plain words" (
  breakdown: Breakdown,
  is_recheck: Bool,
) {
  for status in [200, 206, 302, 400, 503] {
    reply: web.SendResult = match breakdown {
      :too_large(limit) => :too_large(u16(status), limit)
      :truncated(cause) => :truncated(u16(status), cause)
      :not_sent(cause) => :not_sent(cause)
      :lost(cause) => :lost(cause)
      :invalid => :invalid("check it with Url.is_valid")
      :timed_out => :timed_out
    }

    reason = reason_for(reply, is_recheck)
    expect not reason.is_empty() and is_plain(reason)
  }
}

test "any status but 200 is reported in the same words, unless it says that an opening is gone" {
  is_recheck = each(false, true)
  for number in 100..1000 {
    status = u16(number)
    var replies: List<web.SendResult> = [
      web.reply(status),
      web.reply(status, "?", [("Retry-After", "1")]),
    ]
    if status is not 200..=299 {
      replies += [:truncated(status, :bad_gzip), :too_large(status, :body)]
    }

    is_gone = is_recheck and status is 404 | 410
    expected: Text = if is_gone { "" } else { "the server responded with {status}, and not 200" }
    for reply in replies {
      if status != 200 { expect reason_for(reply, is_recheck) == expected }
    }
  }
}

const not_json: Str = "the response isn't the expected JSON"

const fields: [Str] = ["id", "type", "building", "start", "end"]

// Returns an opening in which this field has another value, or is left out.
fn opening_with(field: Str, value: Text?) -> Text {
  good = json.parse(samples.as_json(opening("a", at(1, 9)))) catch e { panic("{e}") }
  var entry = json.object()
  for name in fields {
    if name != field { entry = entry.raw(name, good.at(name).json()) }
  }

  if value is some(text) { entry = entry.raw(field, text) }
  entry.finish()
}

fn reason_for_body(body: Str, is_recheck: Bool = false) -> Text {
  reason_for(web.reply(200, body), is_recheck)
}

test "whatever wrong value is wherever, the reason is just its place" (sample: json.Sample) {
  tree = sample.tree()
  value = json.encode(tree)
  good = samples.as_json(opening("a", at(1, 9)))
  for field in fields {
    // Most text would do for a name, but blank text won't do for anything.
    wrong = if value.starts_with(`"`) { Text(`" "`) } else { value }
    for entry in [opening_with(field, wrong), opening_with(field, none)] {
      expect reason_for_body(entry, is_recheck: true) == "{not_json}, at {field}"
      expect reason_for_body(json.object().raw_list("openings", [good, entry]).finish())
        == "{not_json}, at openings[1].{field}"
    }
  }

  if not value.starts_with("[") {
    expect reason_for_body(`{"openings": ` + value + "}") == "{not_json}, at openings"
  }

  if not value.starts_with("\{") {
    expect reason_for_body(`{"openings": [` + value + "]}") == "{not_json}, at openings[0]"
    expect reason_for_body(value) == not_json and reason_for_body(value, true) == not_json
  }
}

// A server could otherwise put advice, or a false place, in the name of a field.
test "a fault in a field that the server named has no place" (name: Text) {
  deep = "[".repeat(2_000) + "]".repeat(2_000)
  for own_name in ["x{name}", Text("set max_body"), "openings[0].id", "*"] {
    key = json.quote(own_name)
    for faulty in ["{key}: 1, {key}: 2", "{key}: {deep}"] {
      expect reason_for_body("\{\"openings\": [], {faulty}}") == not_json
    }
  }
}

test "the reason is plain for a body that's damaged anywhere, or is still compressed" {
  is_recheck = each(false, true)
  offer = opening("a", at(1, 9))
  good = if is_recheck { samples.as_json(offer) } else { listing([offer]) }
  headers = each<List<(Str, Str)>>([], [("Content-Encoding", "br")])
  damage = each<Str>("NaN,", "/* */", `"`, "\n", "}", "x", `"id": 1,`)
  for place in 0..=good.size {
    body = "{good[..place]}{damage}{good[place..]}"
    expect is_plain(reason_for(web.reply(200, body, headers), is_recheck))
  }
}

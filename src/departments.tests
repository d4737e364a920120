import ./samples { at, listing, opening, servers, service }

// Returns why a week, or else a recheck, fails when the server always gives this reply.
fn reason_for(reply: web.SendResult, is_recheck: Bool) -> Text {
  with Http = web.FakeHttp { replies: List.filled(3, reply) } {
    {
      if is_recheck {
        _ = servers().look_up(:clinic, "a1")
      } else {
        _ = servers().list(service("a"), at(0, 0), at(7, 0))
      }
    } catch e {
      return e.operator_message()
    }
  }

  ""
}

// Whether it has no name from code, such as `max_body` or `Url.is_valid`, and gives no advice.
fn is_plain(reason: Str) -> Bool {
  has_dotted_name = any i in 1..reason.size - 1 {
    reason[i] == '.' and reason[i - 1].is_letter() and reason[i + 1].is_letter()
  }

  advice: [Str] = ["set", "send", "pass", "call", "check", "use", "try", "default", "needs"]
  words = reason.lower_ascii().replace("(", " ").replace(")", " ")
  not (has_dotted_name or reason.has('_') or advice.any(word => words.words().has(word)))
}

// The ways in which a call can end without a whole response.
type Breakdown =
  | too_large(web.TooLarge)
  | truncated(web.Truncation)
  | not_sent(web.NotSent)
  | lost(web.Lost)
  | invalid
  | timed_out

test "however a call breaks down, the reason is in plain words" (
  breakdown: Breakdown,
  is_recheck: Bool,
) {
  for status in [200, 206, 302, 400, 503] {
    reply: web.SendResult = match breakdown {
      :too_large(limit) => :too_large(u16(status), limit)
      :truncated(cause) => :truncated(u16(status), cause)
      :not_sent(cause) => :not_sent(cause)
      :lost(cause) => :lost(cause)
      :invalid => :invalid("check it with Url.is_valid")
      :timed_out => :timed_out
    }

    reason = reason_for(reply, is_recheck)
    expect not reason.is_empty() and is_plain(reason)
  }
}

test "so is the reason for any status" {
  status = u16(each(100..600))
  reason = reason_for(web.reply(status), each(false, true))
  expect is_plain(reason)
  if 300 <= status < 400 {
    expect reason == "the server responded with {status}, and not 200"
  }
}

test "so is the reason for a body that's damaged anywhere, or is still compressed" {
  is_recheck = each(false, true)
  offer = opening("a", at(1, 9))
  good = if is_recheck { samples.as_json(offer) } else { listing([offer]) }
  headers = each<List<(Str, Str)>>([], [("Content-Encoding", "br")])
  damage = each<Str>("NaN,", "/* */", `"`, "\n", "}", "x", `"id": 1,`)
  for place in 0..=good.size {
    body = "{good[..place]}{damage}{good[place..]}"
    expect is_plain(reason_for(web.reply(200, body, headers), is_recheck))
  }
}

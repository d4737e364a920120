// The clinic's and the imaging department's servers, whose API is in README.md.
import error
import format
import json { Json }
import system
import web
import ./request { Department, Label, Service }

pub type Departments { clinic: web.Client, imaging: web.Client }

pub fn Departments.new(clinic: Url, imaging: Url) -> Departments {
  Departments { clinic: client_for(clinic), imaging: client_for(imaging) }
}

// A cached answer would defeat the recheck.
fn client_for(url: Url) -> web.Client {
  web.Client { site: web.site(url), headers: [("cache-control", "no-cache")], timeout: 5s }
}

// `subject` names the value that's put in the call's path.
table Purpose | subject: Str {
  week        | "type"
  recheck     | "id"
}

// Every call only reads, so it's safe to try again.
fn Purpose.retry(self) -> web.Retry {
  usual = web.Retry { max_attempts: 3, statuses: [429, 500, 502, 503, 504], time_limit: 20s }
  match self {
    :week => usual
    // Waits of 1 s and 2 s outlast a short outage. Jitter would shorten them, and the budget would
    // take away the tries once a server had been failing for a few rounds.
    :recheck => web.Retry { ..usual, first_delay: 1s, jitter: false, budget: false }
  }
}

fn Departments.server(self, department: Department) -> read web.Client {
  match department {
    :clinic => @clinic
    :imaging => @imaging
  }
}

// Any other 2xx, such as 202 or 206, has no answer yet or only a part of one.
fn Departments.get(self, department: Department, path: Url, purpose: Purpose) -> web.Response {
  claim if succeeds {
    result.status == 200
      and last web.Client.send(server, _, _) returned sent
      and identical(server, web.Client {
        ..(if department is :clinic { @clinic } else { @imaging }),
        retry: purpose.retry(),
      })
      and last web.SendResult.require_success(checked, _) returned response
      and identical(checked, sent)
      and identical(response, result)
  }

  // Rewording a failure keeps the library's code, which is what says that an opening is gone.
  claim if fails error.Error(e) and e.code is "404" | "410" {
    any web.SendResult.require_success(_, _) failed error.Error(cause) { cause.code == e.code }
  }

  call = web.Request { decompress: true }
  sent = web.Client { ..@server(department), retry: purpose.retry() }.send(path, call)
  if own_reason(sent, purpose.subject) is some(reason) { fail error.other(reason) }

  status = sent.status()
  response = sent.require_success(call) catch e {
    if status is some(number) and number is not 200..=299 {
      fail error.with_code(error.other(wrong_status(number)), e.code)
    }

    fail e
  }

  if response.status != 200 { fail error.other(wrong_status(response.status)) }
  response
}

fn wrong_status(status: u16) -> LogLine { "the server responded with {status}, and not 200" }

// Patients read why a call failed. This words the failures for which the library would name its
// settings or advise a programmer, and returns none for anything else.
fn own_reason(sent: web.SendResult, subject: Str) -> LogLine? {
  match sent {
    :invalid(_) => "the {subject} can't be put in an address"
    :too_large(200..=299, _) => "the reply was too large"
    :truncated(200..=299, :timed_out | :stalled | :out_of_time) =>
      "the reply didn't finish arriving in time"
    :truncated(200..=299, :unmarked_end) => "the reply may have been cut short"
    :not_sent(:timed_out) => "it wasn't sent, because no connection was made in time"
    :not_sent(:peer_closed) => "it wasn't sent, because the server closed the connection"
    :not_sent(:tls_unavailable | :proxy_refused(_) | :no_turn(_) | :not_granted)
      | :lost(:redirect_not_sent(_)) => "it couldn't be sent"
    :not_sent(cause) => "it wasn't sent, because {cause.reason()}"
    else => none
  }
}

// The library's messages advise a programmer, so this only says where the fault is. It looks for
// that in `Known`, the part of `T` that the API describes, since a server chooses any other names.
fn decode<T: Json + Owned, Known: Json + Owned>(response: web.Response) -> T {
  response.parse_json<T>() catch _ {
    _ = response.parse_json<Known>() catch e {
      place = error.field_of(e)
      if place != "" {
        fail error.other("the response isn't the expected JSON, at {system.unquoted_line(place)}")
      }
    }

    fail error.other("the response isn't the expected JSON")
  }
}

// An opening as a server describes it.
pub data Listed { id: Label, visit_type: Label, building: Label, start: Moment, end: Moment }
  where start < end, "must end after it starts"

pub Listed is Json { visit_type as "type" }

// `openings` has no default, or a reply of {} or null would look like a full week.
data Listing is Json { openings: List<Listed>, other_fields: format.Flat<Map<Text, json.Tree>> }
data ListAlone is Json { openings: List<Listed> }

// What shows that a server may have more openings than it listed.
pub table Sign  | reason: Str {
  field         | "the reply has more than a list of openings, such as an error or a next page"
  next_link     | "the reply links to a next page"
  content_range | "the reply has a Content-Range header"
}

pub data Page { openings: List<Listed>, sign_of_more: Sign? }

// Returns the openings that start at `from` or later, and before `to`.
pub fn Departments.list(self, service: Service, from: Moment, to: Moment) -> Page {
  // A failed call never passes for an empty list, nor a reply that says more for a whole one.
  claim if succeeds {
    last Departments.get(_, department, _, _) returned response
      and department == service.department
      and last web.Response.parse_json<Listing>(parsed) returned reply
      and identical(parsed, response)
      and reply.openings == result.openings
      and (result.sign_of_more is none)
        == ((every _, value in reply.other_fields.value { value is :null })
          and not links_to_next(response.headers)
          and not response.headers.has("content-range"))
  }

  claim if succeeds {
    every listed in result.openings {
      listed.visit_type == service.visit_type and from <= listed.start < to
    }
  }

  path: Url = "/openings?type={service.visit_type}&from={from}&to={to}"
  response = @get(service.department, path, :week)
  listing = decode<Listing, ListAlone>(response)

  // Filtering these out would make the answer to some other question look like a full week.
  for listed in listing.openings {
    if listed.visit_type != service.visit_type or not (from <= listed.start < to) {
      fail error.other("the server listed an opening of another type or week")
    }
  }

  sign_of_more = first_sign(listing, response.headers)
  Page { openings: listing.openings, sign_of_more }
}

fn first_sign(listing: Listing, headers: web.Headers) -> Sign? {
  // There are too many names for an error or another page to look for each one.
  if listing.other_fields.value.any((_, value) => value is not :null) { return :field }
  if links_to_next(headers) { return :next_link }
  if headers.has("content-range") { return :content_range }
  none
}

// This reads the bytes, since `Headers.all` leaves out a value that isn't UTF-8.
fn links_to_next(headers: web.Headers) -> Bool {
  headers.raw().any(((name, value)) => {
    name.equals_no_case_ascii("link") and value.lower_ascii().contains("next")
  })
}

// Returns what the server now says of one opening, or none if it's no longer open.
pub fn Departments.look_up(self, department: Department, id: Str) -> Listed? {
  claim if succeeds and result is some(listed) {
    listed.id == id
      and last Departments.get(_, asked, _, _) returned response
      and asked == department
      and last web.Response.parse_json<Listed>(parsed) returned reply
      and identical(parsed, response)
      and reply == listed
  }

  claim if succeeds and result is none {
    any Departments.get(_, _, _, _) failed error.Error(e) { e.code is "404" | "410" }
  }

  response = @get(department, "/openings/{id}", :recheck) catch e {
    if e.code is "404" | "410" { return none }
    fail e
  }

  listed = decode<Listed, Listed>(response)
  if listed.id != id {
    fail error.other("the server answered about another opening")
  }

  listed
}

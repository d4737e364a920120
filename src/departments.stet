// The clinic's and the imaging department's servers, whose API is in README.md.
import error
import format
import json { Json }
import web
import ./reasons
import ./request { Department, Label, Service }

pub type Departments { clinic: web.Site, imaging: web.Site }

pub fn Departments.new(clinic: Url, imaging: Url) -> Departments {
  Departments { clinic: web.site(clinic), imaging: web.site(imaging) }
}

// An opening as a server describes it.
pub data Listed { id: Label, visit_type: Label, building: Label, start: Moment, end: Moment }
  where start < end, "must end after it starts"

pub Listed is Json { visit_type as "type" }

// ## Calling a server

// Every call only reads, so it's safe to try again.
const week_retry = web.Retry {
  max_attempts: 3,
  statuses: [429, 500, 502, 503, 504],
  time_limit: 20s,
}

// Waits of 1 s and 2 s outlast a short outage. Jitter would shorten them, and the budget would take
// away the tries once a server had been failing for a few rounds.
const recheck_retry = web.Retry { ..week_retry, first_delay: 1s, jitter: false, budget: false }

fn Departments.get(self, department: Department, path: Url, retry: web.Retry) -> web.SendResult {
  claim last web.Client.send(server, _, _) returned sent
    and identical(server.site, if department is :clinic { @clinic } else { @imaging })
    and identical(server.retry, some(retry))
    and identical(sent, result)

  site = match department {
    :clinic => @clinic
    :imaging => @imaging
  }

  // A cached answer would defeat the recheck.
  client = web.Client { site, headers: [("cache-control", "no-cache")], timeout: 5s, retry }
  client.send(path, web.Request { decompress: true })
}

// Only a whole response with the status 200 is an answer. Even another 2xx, such as 202 or 206, has
// no answer yet or only a part of one. `subject` names the value that was put in the call's
// address.
fn require_answer(take sent: web.SendResult, subject: Str) -> web.Response {
  claim if succeeds {
    result.status == 200 and identical(old sent, :response(result))
  }

  if sent is :response(response) and response.status == 200 { return response }
  fail reasons.for_call(sent, subject)
}

// ## A week's openings

// `openings` has no default, or a reply of {} or null would look like a full week.
data Listing is Json { openings: List<Listed>, other_fields: format.Flat<Map<Text, json.Tree>> }

// What shows that a server may have more openings than it listed.
pub table Sign  | reason: Str {
  field         | "the reply has more than a list of openings, such as an error or a next page"
  next_link     | "the reply links to a next page"
  content_range | "the reply has a Content-Range header"
}

pub data Page { openings: List<Listed>, sign_of_more: Sign? }

// Returns the openings that start at `from` or later, and before `to`.
pub fn Departments.list(self, service: Service, from: Moment, to: Moment) -> Page {
  // A failed call never passes for an empty list, nor a reply that says more for a whole one.
  claim if succeeds {
    last Departments.get(_, department, _, _) returned sent
      and department == service.department
      and sent is :response(response)
      and response.status == 200
      and last web.Response.parse_json<Listing>(parsed) returned reply
      and identical(parsed, response)
      and reply.openings == result.openings
      and (result.sign_of_more is none)
        == ((every _, value in reply.other_fields.value { value is :null })
          and not links_to_next(response.headers)
          and not response.headers.has("content-range"))
  }

  claim if succeeds {
    every listed in result.openings {
      listed.visit_type == service.visit_type and from <= listed.start < to
    }
  }

  path: Url = "/openings?type={service.visit_type}&from={from}&to={to}"
  response = require_answer(@get(service.department, path, week_retry), "type")
  listing = response.parse_json<Listing>() catch _ {
    fail reasons.for_body(fault_in_list(response))
  }

  // Filtering these out would make the answer to some other question look like a full week.
  for listed in listing.openings {
    if listed.visit_type != service.visit_type or not (from <= listed.start < to) {
      fail reasons.for_stray_opening()
    }
  }

  sign_of_more = first_sign(listing, response.headers)
  Page { openings: listing.openings, sign_of_more }
}

data ListAlone is Json { openings: List<Listed> }

// Returns the place of a fault in the list, or "" if there's none there. It ignores the fields
// beside the list, since a server chooses their names.
fn fault_in_list(response: web.Response) -> Text {
  _ = response.parse_json<ListAlone>() catch e { return error.field_of(e) }
  ""
}

fn first_sign(listing: Listing, headers: web.Headers) -> Sign? {
  // There are too many names for an error or another page to look for each one.
  if listing.other_fields.value.any((_, value) => value is not :null) { return :field }
  if links_to_next(headers) { return :next_link }
  if headers.has("content-range") { return :content_range }
  none
}

// This reads the bytes, since `Headers.all` leaves out a value that isn't UTF-8.
fn links_to_next(headers: web.Headers) -> Bool {
  headers.raw().any(((name, value)) => {
    name.equals_no_case_ascii("link") and value.lower_ascii().contains("next")
  })
}

// ## One opening

// Returns what the server now says of one opening, or none if it's no longer open.
pub fn Departments.look_up(self, department: Department, id: Str) -> Listed? {
  claim if succeeds and result is some(listed) {
    listed.id == id
      and last Departments.get(_, asked, _, _) returned sent
      and asked == department
      and sent is :response(response)
      and response.status == 200
      and last web.Response.parse_json<Listed>(parsed) returned reply
      and identical(parsed, response)
      and reply == listed
  }

  claim if succeeds and result is none {
    last Departments.get(_, asked, _, _) returned sent
      and asked == department
      and sent.status() is some(404 | 410)
  }

  sent = @get(department, "/openings/{id}", recheck_retry)
  if sent.status() is some(404 | 410) { return none }

  response = require_answer(sent, "id")
  listed = response.parse_json<Listed>() catch e { fail reasons.for_body(error.field_of(e)) }
  if listed.id != id { fail reasons.for_another_id() }
  listed
}

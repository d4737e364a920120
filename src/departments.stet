// The clinic's and the imaging department's servers, whose API is in README.md.
import error
import format
import json { Json }
import web
import ./request { Department, Label, Service }

pub type Departments { clinic: web.Client, imaging: web.Client }

pub fn Departments.new(clinic: Url, imaging: Url) -> Departments {
  Departments { clinic: client_for(clinic), imaging: client_for(imaging) }
}

// Every call only reads, so it's safe to try again. A cached answer would defeat the recheck.
fn client_for(url: Url) -> web.Client {
  web.Client {
    site: web.site(url),
    headers: [("cache-control", "no-cache")],
    timeout: 5s,
    retry: web.Retry { max_attempts: 3, statuses: [429, 500, 502, 503, 504], time_limit: 20s },
  }
}

fn Departments.server(self, department: Department) -> read web.Client {
  match department {
    :clinic => @clinic
    :imaging => @imaging
  }
}

// Any other 2xx, such as 202 or 206, has no answer yet or only a part of one.
fn Departments.get(self, department: Department, path: Url) -> web.Response {
  claim if succeeds {
    result.status == 200
      and last web.Client.request(server, _, _) returned response
      and identical(server, if department is :clinic { @clinic } else { @imaging })
      and identical(response, result)
  }

  response = @server(department).request(path, web.Request { decompress: true })
  if response.status != 200 {
    fail error.other("the server responded with {response.status}, and not 200")
  }

  response
}

// An opening as a server describes it.
pub data Listed { id: Label, visit_type: Label, building: Label, start: Moment, end: Moment }
  where start < end, "must end after it starts"

pub Listed is Json { visit_type as "type" }

// `openings` has no default, or a reply of {} or null would look like a full week.
data Listing is Json { openings: List<Listed>, other_fields: format.Flat<Map<Text, json.Tree>> }

// What shows that a server may have more openings than it listed.
pub table Sign  | reason: Str {
  field         | "the reply has more than a list of openings, such as an error or a next page"
  next_link     | "the reply links to a next page"
  content_range | "the reply has a Content-Range header"
}

pub data Page { openings: List<Listed>, sign_of_more: Sign? }

// Returns the openings that start at `from` or later, and before `to`.
pub fn Departments.list(self, service: Service, from: Moment, to: Moment) -> Page {
  // A failed call never passes for an empty list, nor a reply that says more for a whole one.
  claim if succeeds {
    last Departments.get(_, department, _) returned response
      and department == service.department
      and last web.Response.parse_json<Listing>(parsed) returned reply
      and identical(parsed, response)
      and reply.openings == result.openings
      and (result.sign_of_more is none)
        == ((every _, value in reply.other_fields.value { value is :null })
          and not links_to_next(response.headers)
          and not response.headers.has("content-range"))
  }

  claim if succeeds {
    every listed in result.openings {
      listed.visit_type == service.visit_type and from <= listed.start < to
    }
  }

  response = @get(service.department, "/openings?type={service.visit_type}&from={from}&to={to}")
  listing = response.parse_json<Listing>()

  // Filtering these out would make the answer to some other question look like a full week.
  for listed in listing.openings {
    if listed.visit_type != service.visit_type or not (from <= listed.start < to) {
      fail error.other("the server listed an opening of another type or week")
    }
  }

  sign_of_more = first_sign(listing, response.headers)
  Page { openings: listing.openings, sign_of_more }
}

fn first_sign(listing: Listing, headers: web.Headers) -> Sign? {
  // There are too many names for an error or another page to look for each one.
  if listing.other_fields.value.any((_, value) => value is not :null) { return :field }
  if links_to_next(headers) { return :next_link }
  if headers.has("content-range") { return :content_range }
  none
}

// This reads the bytes, since `Headers.all` leaves out a value that isn't UTF-8.
fn links_to_next(headers: web.Headers) -> Bool {
  headers.raw().any(((name, value)) => {
    name.equals_no_case_ascii("link") and value.lower_ascii().contains("next")
  })
}

// Returns what the server now says of one opening, or none if it's no longer open.
pub fn Departments.look_up(self, department: Department, id: Str) -> Listed? {
  claim if succeeds and result is some(listed) {
    listed.id == id
      and last Departments.get(_, asked, _) returned response
      and asked == department
      and last web.Response.parse_json<Listed>(parsed) returned reply
      and identical(parsed, response)
      and reply == listed
  }

  claim if succeeds and result is none {
    any Departments.get(_, _, _) failed error.Error(e) { e.code is "404" | "410" }
  }

  response = @get(department, "/openings/{id}") catch e {
    if e.code is "404" | "410" { return none }
    fail e
  }

  listed = response.parse_json<Listed>()
  if listed.id != id {
    fail error.other("the server answered about another opening")
  }

  listed
}

// One fake for both departments' servers. It lists and confirms its openings, unless a test gives
// it some other reply.
import json
import time
import zone
import server/scenarios { FakeResponse, PeerRequest, Peers }

// ## Openings

// This has its own JSON, so that a slip in the code's field names isn't made on both sides.
pub data Offer { id: Text, visit_type: Text, building: Text, start: Moment, end: Moment }

pub fn offer(id: Str, visit_type: Str, building: Str, start: Moment, length: Duration) -> Offer {
  Offer { id, visit_type, building, start, end: start + length }
}

pub fn Offer.as_json(self) -> Text {
  json.object()
    .put("id", @id)
    .put("type", @visit_type)
    .put("building", @building)
    .put("start", zone.format("%FT%T-06:00", @start - 6h))
    .put("end", zone.format("%FT%T-06:00", @end - 6h))
    .finish()
}

pub fn moment(text: Str) -> Moment { time.parse(text) else panic("a valid time") }

// Returns when Chicago's clocks show this time, on this day of January 2031. The 6th is a Monday.
pub fn january(day: Int, hour: Int, minute: Int = 0) -> Moment {
  moment("2031-01-01T00:00:00-06:00") + 24h * (day - 1) + 1h * hour + 1m * minute
}

pub fn department_of(visit_type: Str) -> Str {
  if visit_type == "mri" { "imaging" } else { "clinic" }
}

// ## Replies

pub const gone = FakeResponse { status: 404 }

pub fn week_of(offers: [Offer]) -> FakeResponse {
  entries = offers.map(listed => listed.as_json())
  FakeResponse { body: json.object().raw_list("openings", entries).finish() }
}

pub fn describing(listed: Offer) -> FakeResponse { FakeResponse { body: listed.as_json() } }

// ## The servers

pub shared data Hospital {
  openings: List<Offer> = [],
  week_replies: Map<Text, FakeResponse> = Map(),     // by type, in place of each week's list
  recheck_replies: Map<Text, FakeResponse> = Map(),  // by id, in place of the opening

  // What has happened so far.
  calls: List<PeerRequest> = [],
  confirmed: Set<Text> = Set(),
}

pub Hospital is Peers {
  fn respond(edit self, call: PeerRequest) -> FakeResponse {
    // Nothing is booked.
    expect call.route[0] == "GET" and call.body.is_empty()
    @calls.push(call)
    if call.route is [_, "openings", id] { @recheck(id, call) } else { @list_week(call) }
  }
}

fn Hospital.list_week(self, call: PeerRequest) -> FakeResponse {
  // Nothing is sent but a type and a week, and only to that type's own department.
  expect call.route == ["GET", "openings"] and call.query.keys() == ["type", "from", "to"]
  visit_type = call.query["type"]
  from = moment(call.query["from"])
  to = moment(call.query["to"])
  expect call.peer == department_of(visit_type) and to - from == 24h * 7

  if @week_replies.get(visit_type) is some(reply) { return reply }
  week_of(@openings.filter(listed => listed.visit_type == visit_type and from <= listed.start < to))
}

fn Hospital.recheck(edit self, id: Str, call: PeerRequest) -> FakeResponse {
  found = @openings.first_where(listed => listed.id == id) else panic("an id that was listed")
  expect call.peer == department_of(found.visit_type)

  if @recheck_replies.get(id) is some(reply) { return reply }
  @confirmed.add(id)
  describing(found)
}

// Returns when each try at rechecking this opening arrived.
pub fn Hospital.rechecks_of(self, id: Str) -> List<Moment> {
  @calls.filter(call => call.route == ["GET", "openings", id]).map(call => call.at)
}

// One fake for both departments' servers. It lists and confirms its openings, unless a test gives
// it some other reply.
import json
import time
import zone
import server/scenarios { FakeResponse, PeerRequest, Peers }

// ## Openings

// This has its own JSON, so that a slip in the code's field names isn't made on both sides.
pub data Offer { id: Text, visit_type: Text, building: Text, start: Moment, end: Moment }

pub fn offer(id: Str, visit_type: Str, building: Str, start: Moment, length: Duration) -> Offer {
  Offer { id, visit_type, building, start, end: start + length }
}

pub fn Offer.as_json(self) -> Text {
  json.object()
    .put("id", @id)
    .put("type", @visit_type)
    .put("building", @building)
    .put("start", zone.format("%FT%T-06:00", @start - 6h))
    .put("end", zone.format("%FT%T-06:00", @end - 6h))
    .finish()
}

pub fn moment(text: Str) -> Moment { time.parse(text) else panic("a valid time") }

// Returns when Chicago's clocks show this time, on this day of January 2031. The 6th is a Monday.
pub fn january(day: Int, hour: Int, minute: Int = 0) -> Moment {
  moment("2031-01-01T00:00:00-06:00") + 24h * (day - 1) + 1h * hour + 1m * minute
}

pub fn department_of(visit_type: Str) -> Str {
  if visit_type == "mri" { "imaging" } else { "clinic" }
}

// ## Replies

pub const gone = FakeResponse { status: 404 }

pub fn week_of(offers: [Offer]) -> FakeResponse {
  entries = offers.map(listed => listed.as_json())
  FakeResponse { body: json.object().raw_list("openings", entries).finish() }
}

pub fn describing(listed: Offer) -> FakeResponse { FakeResponse { body: listed.as_json() } }

// ## The servers

// For `length` from the call that's `first_failed` among the rechecks, they all get `failure`.
pub data Outage {
  length: Duration,
  failure: FakeResponse = FakeResponse { status: 503 },
  first_failed: Size = 0,
}

pub shared data Hospital {
  openings: List<Offer> = [],
  week_length: Duration = 24h * 7,                   // unless the clocks change
  week_replies: Map<Text, FakeResponse> = Map(),     // by type, in place of each week's list
  weeks_fail_from: Moment? = none,                   // with a 500
  recheck_replies: Map<Text, FakeResponse> = Map(),  // by id, in place of the opening
  recheck_delay_ms: Int = 0,
  outage: Outage? = none,

  // What has happened so far.
  calls: List<PeerRequest> = [],
  confirmed: Set<Text> = Set(),
}

pub Hospital is Peers {
  fn respond(edit self, call: PeerRequest) -> FakeResponse {
    // Nothing is booked.
    expect call.route[0] == "GET" and call.body.is_empty()
    @calls.push(call)
    [_, "openings", id] = call.route else return @list_week(call)
    reply = @recheck(id, call)
    FakeResponse { ..reply, delay_ms: reply.delay_ms + @recheck_delay_ms }
  }
}

fn Hospital.list_week(self, call: PeerRequest) -> FakeResponse {
  // Nothing is sent but a week and one of the hospital's types, to that type's own department.
  expect call.route == ["GET", "openings"] and call.query.keys() == ["type", "from", "to"]
  visit_type = call.query["type"]
  from = moment(call.query["from"])
  to = moment(call.query["to"])
  expect @openings.any(listed => listed.visit_type == visit_type)
  expect call.peer == department_of(visit_type) and to - from == @week_length

  if @week_replies.get(visit_type) is some(reply) { return reply }
  if @weeks_fail_from is some(first) and from >= first { return FakeResponse { status: 500 } }
  week_of(@openings.filter(listed => listed.visit_type == visit_type and from <= listed.start < to))
}

fn Hospital.recheck(edit self, id: Str, call: PeerRequest) -> FakeResponse {
  found = @openings.first_where(listed => listed.id == id) else panic("an id that was listed")
  expect call.peer == department_of(found.visit_type)

  if @failure_at(call.at) is some(failure) { return failure }
  if @recheck_replies.get(id) is some(reply) { return reply }
  @confirmed.add(id)
  describing(found)
}

// Returns none unless this moment is in the outage.
fn Hospital.failure_at(self, now: Moment) -> FakeResponse? {
  outage = try @outage
  began = (try @rechecks().get(outage.first_failed)).at
  if now - began < outage.length { outage.failure } else { none }
}

// ## What was asked

pub data Recheck { id: Text, at: Moment }

pub fn Hospital.rechecks(self) -> List<Recheck> {
  @calls.filter_map(call => Recheck { id: try call.route.get(2), at: call.at })
}

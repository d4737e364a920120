// Draws a whole run, with weeks that fail and openings that vanish, and says by the slow model what
// the command has to print for it.
import json
import random
import time
import zone
import server/scenarios { CommandResult, FakeResponse, PeerRequest, Peers }
import ./itinerary { Opening }
import ./model { Clocks, Times, schedule_of }
import ./request { Request, Service }
import ./samples { as_json, at, listing, with_request_id }

// What becomes of an opening when it's rechecked.
type Fate = stays | taken | changes | taken_after_one_look | no_answer

// What's wrong with a week's reply.
type Failure =
  | server_error
  | cut_off
  | bad_opening
  | error_field
  | next_page
  | request_id
  | next_link
  | content_range

pub data Run {
  clocks: Clocks,
  asked: Request,
  openings: List<Opening>,
  fates: Map<Opening, Fate>,
  from: Moment,  // as the hospital's clocks show it
  week_count: Int,
  failures: Map<(Service, Int), Failure>,  // by week
  can_come: Times?,
}

pub fn draw(seed: u64, has_times: Bool, has_check_ins: Bool) -> Run {
  var rng = random.new(seed)
  clocks = Clocks.all[rng.below(Clocks.all.size)]
  (plain, openings) = model.random_case(edit rng, clocks)
  asked = if has_check_ins { model.random_check_ins(edit rng, plain) } else { plain }

  // A week often ends among the openings. In UTC they begin today, so some have already started.
  from = if clocks == :utc { clocks.first_day() } else { clocks.first_day() - 24h * rng.below(7) }
  week_count = 1 + rng.below(3)

  var failures = Map<(Service, Int), Failure>()
  for visit in asked.visits {
    for week in 0..week_count {
      if rng.below(10) != 0 { continue }
      failures[(visit.service, week)] = Failure.all[rng.below(Failure.all.size)]
    }
  }

  mixes: List<List<Fate>> = [
    [:stays],
    [:stays, :stays, :stays, :stays, :taken, :changes, :taken_after_one_look],
    [:stays, :stays, :stays, :stays, :taken, :taken_after_one_look, :no_answer],
    [:stays, :no_answer, :no_answer, :no_answer],
  ]
  mix = mixes[[0, 1, 1, 2, 2, 3][rng.below(6)]]
  fates = Map.of(openings, offer => (offer, mix[rng.below(mix.size)]))
  can_come = if has_times {
    some(model.random_times(edit rng, clocks, openings, at(0, 9)))
  } else {
    none
  }

  Run { clocks, asked, openings, fates, from, week_count, failures, can_come }
}

// The command begins a little after the 09:00 that the notice was drawn for.
fn Run.times(self, now: Moment) -> Times { Times { ..(@can_come else Times {}), now } }

pub fn Run.options(self) -> Text { "--from {time.date(@from)} --weeks {@week_count}" }

pub fn Run.request_file(self) -> Text {
  visits = @asked.visits.map(visit => {
    var entry = json.object()
      .put("name", visit.name)
      .put("type", visit.service.visit_type)
      .put("department", visit.service.department)
    if visit.check_in > 0m { entry = entry.put("check_in_minutes", visit.check_in / 1m) }
    entry.finish()
  })

  gaps = @asked.gaps.map(gap => {
    json.object()
      .put("first", @asked.visits[gap.first].name)
      .put("then", @asked.visits[gap.then].name)
      .put("min_minutes", gap.least / 1m)
      .put("max_minutes", gap.most.map(most => most / 1m))
      .finish()
  })

  var file = json.object().raw_list("visits", visits).raw_list("gaps", gaps)
  if @can_come is some(times) { file = file.raw("can_come", times.as_json()) }
  file.finish()
}

fn Run.week_of(self, moment: Moment) -> Int { (@clocks.day_of(moment) - @from) / (24h * 7) }

fn Run.listed(self, service: Service, week: Int) -> List<Opening> {
  @openings.filter(offer => offer.service == service and @week_of(offer.start) == week)
}

// Returns those of a week's openings that reach the command in a sound list.
fn Run.delivered(self, service: Service, week: Int) -> List<Opening> {
  offers = @listed(service, week)
  match @failures.get((service, week)) {
    none | some(:request_id) => offers
    some(:next_link | :content_range) => copy offers[..offers.size / 2]
    else => []
  }
}

fn Run.can_come_in(self, week: Int, now: Moment) -> Bool {
  times = @times(now)
  first_day = @from + 24h * 7 * week
  for n in 0..24h * 9 / model.step {
    moment = first_day - 24h + model.step * n - 1us  // The notice may end within a step.
    is_in_week = first_day <= @clocks.day_of(moment) < first_day + 24h * 7
    if is_in_week and times.has(@clocks, moment) { return true }
  }

  false
}

// ## The servers

pub shared data Servers {
  run: Run,
  confirmed: Set<Opening> = Set(),
  gone: Set<Opening> = Set(),
  changed: Set<Opening> = Set(),
  unanswered: Set<Opening> = Set(),
}

pub Servers is Peers {
  fn respond(edit self, call: PeerRequest) -> FakeResponse {
    // Nothing is booked, and the person's own names for the visits stay private.
    expect call.route[0] == "GET" and call.body.is_empty()
    expect not "{call.route} {call.query} {call.header_text}".contains("private")
    if call.route is not [_, "openings", id] { return list_week(@run, call) }

    offer = @run.openings.first_where(
      o => o.id == call.route[2] and o.service.department.name == call.peer
    ) else panic("an id that this department listed")
    fate = @run.fates[offer]
    if fate is :no_answer {
      @unanswered.add(offer)
      return FakeResponse { status: 500 }
    }

    if fate is :stays or (fate is :taken_after_one_look and not @confirmed.has(offer)) {
      @confirmed.add(offer)
      return FakeResponse { body: as_json(offer) }
    }

    if fate is :changes {
      @changed.add(offer)
      return FakeResponse { body: with_a_change(offer, @changed.size) }
    }

    @gone.add(offer)
    FakeResponse { status: 404 }
  }
}

// The kinds of change take turns.
fn with_a_change(offer: Opening, turn: Int) -> Text {
  match turn % 4 {
    0 => as_json(Opening { ..offer, service: Service { ..offer.service, visit_type: "other" } })
    1 => as_json(Opening { ..offer, end: offer.end + 5m })
    2 => as_json(Opening { ..offer, start: offer.start - 5m })
    else => as_json(offer).replace(`"building":"`, `"building":"New `)
  }
}

fn list_week(run: Run, call: PeerRequest) -> FakeResponse {
  department = request.Department.from_name(call.peer) else panic("a department")
  service = Service { department, visit_type: call.query["type"] }
  from = time.parse(call.query["from"]) else panic("a valid time")
  to = time.parse(call.query["to"]) else panic("a valid time")

  // It asks for exactly one of the weeks, by the hospital's clocks.
  week = run.week_of(from)
  expect 0 <= week < run.week_count
  for (moment, day) in [(from, 7 * week), (to, 7 * week + 7)] {
    expect run.clocks.day_of(moment) == run.from + 24h * day
    expect run.clocks.day_of(moment - 1ms) == run.from + 24h * (day - 1)
  }

  body = listing(run.listed(service, week))
  page = listing(run.delivered(service, week))
  entries = run.listed(service, week).map(offer => as_json(offer))
  match run.failures.get((service, week)) {
    none => FakeResponse { body }
    some(:server_error) => FakeResponse { status: 503, body }
    some(:cut_off) => FakeResponse { body: body[..body.size - 1] }
    some(:bad_opening) => FakeResponse { body: with_request_id(entries + [Text(`{"id": "x"}`)]) }
    some(:error_field) => FakeResponse { body: `{"openings": [], "error": "backend down"}` }
    some(:next_page) => FakeResponse { body: `{"openings": [], "next": "/openings?page=2"}` }
    some(:request_id) => FakeResponse { body: with_request_id(entries) }
    some(:next_link) => FakeResponse { body: page, headers: [("Link", "</2>; rel=next")] }
    some(:content_range) => FakeResponse { body: page, headers: [("Content-Range", "items */40")] }
  }
}

// ## What has to be printed

// `now` is when the command began.
pub fn check(servers: Servers, now: Moment, outcome: CommandResult) {
  run = servers.run
  paragraphs = outcome.stdout.split_text("\n\n").map(paragraph => Text(paragraph))
  printed = paragraphs.filter(paragraph => paragraph.starts_with("Itinerary"))
  plans = printed.map(paragraph => openings_in(run, paragraph))

  // What's left doesn't depend on which openings the command chose to recheck, except for those
  // that go on a second look.
  left = run.openings.filter(offer => {
    week = run.week_of(offer.start)
    offer.start >= now
      and week < run.week_count
      and run.delivered(offer.service, week).has(offer)
      and run.fates[offer] is :stays | :taken_after_one_look
      and not servers.gone.has(offer)
  })

  ranks = model.schedules(run.clocks, run.times(now), run.asked, left)
  best = ranks.values().sorted()
  gave_up = outcome.stdout.contains("The search stopped early")
  if gave_up { expect servers.unanswered.size >= 5 } else { expect plans.size == min(3, best.size) }
  expect Set.of(plans.map(plan => schedule_of(plan))).size == plans.size
  for i, plan in plans {
    expect plan.all(offer => left.has(offer) and servers.confirmed.has(offer))
    expect model.rank_of(run.clocks, run.times(now), run.asked, plan) == best[i]
    expect without_zones(printed[i]) == expected_lines(run, i + 1, best[i], plan)
  }

  // With no itinerary, the first note says which days were searched. No other note does.
  after = paragraphs[printed.size..].join("\n")
  days = [0, 7 * run.week_count - 1].map(day => date_in_words(run.from + 24h * day))
  searched: Text = if plans.is_empty() { "Searched: {days.join(" to ")}\n" } else { "" }
  expect after.starts_with(searched)
  notes = after[searched.size..]
  expect not notes.contains("Searched")

  expect week_notes_in(notes) == expected_week_notes(run)
  outside = expected_outside_notes(run, now)
  expect notes.count("Outside your times") == outside.size
  expect notes.lines()[expected_week_notes(run).size..].first_items(outside.size).join("\n")
    == outside.join("\n")
  expect not run.openings.any(offer => notes.contains(offer.id))
  gone = "Gone on rechecking: {servers.gone.size} opening"
  expect notes.contains(gone) == not servers.gone.is_empty()
  changed = "Changed on rechecking, and left out: {servers.changed.size} opening"
  expect notes.contains(changed) == not servers.changed.is_empty()

  is_complete = not run.failures.keys().any(((_, week)) => run.can_come_in(week, now))
    and servers.unanswered.is_empty()
    and servers.changed.is_empty()
  expect notes.contains("what's unknown or left out") == not is_complete
  is_all = is_complete and best.size < 3
  expect notes.contains("itinerary fits in these weeks") == (is_all and run.can_come is none)
  expect notes.contains("itinerary fits your times in these weeks")
    == (is_all and run.can_come is not none)
  expect outcome.exit_code == if plans.size > 0 { 0 } else if is_complete { 1 } else { 3 }
  expect outcome.stderr == ""
}

// Returns the opening that's printed for each visit.
fn openings_in(run: Run, paragraph: Str) -> List<Opening> {
  run.asked.visits.map(visit => {
    line = paragraph.lines().first_where(line => line.contains("  {visit.name} at "))
      else panic("{visit.name} is missing")
    run.openings.first_where(
      offer => offer.service == visit.service and line.ends_with(" {offer.id})")
    ) else panic("{visit.name} has no opening of its own")
  })
}

// The model doesn't know the zones' names, which report.tests covers.
fn without_zones(paragraph: Str) -> List<Text> {
  paragraph.lines().map(line => {
    words: Str = if line.contains("check in") { "  check in for private-" } else { "  private-" }
    (times, some(rest)) = line.cut_text(words) else return Text(line)
    var bare = Text(times)
    for name in ["UTC", "CST", "CDT", "NZST", "NZDT", "-03", "-04", "+0545"] {
      bare = bare.replace(" {name}", "")
    }

    "{bare}{words}{rest}"
  })
}

fn expected_lines(run: Run, number: Int, rank: model.Rank, plan: [Opening]) -> List<Text> {
  (trips, waiting, _) = rank
  between = if waiting == 0m { Text("no waiting") } else { "{in_words(waiting)} between visits" }
  var lines: List<Text> = ["Itinerary {number}: {trips.with_noun("trip", "trips")}, {between}"]

  order = List.filled_by(plan.size, visit => visit).sorted_by(visit => plan[visit].start)
  for i, visit in order {
    stop = plan[visit]
    place = ["Main", "Tower", "Annex"][Int(stop.building)]
    day = run.clocks.day_of(stop.start)
    arrival = stop.start - run.asked.visits[visit].check_in
    if i == 0 or day != run.clocks.day_of(plan[order[i - 1]].start) {
      lines.push("  {date_in_words(day)}")
    } else {
      walk = model.walk(plan[order[i - 1]], stop)
      wait = arrival - plan[order[i - 1]].end - walk
      var steps = List<Text>()
      if walk > 0m { steps.push("walk {in_words(walk)} to {place}") }
      if wait > 0m { steps.push("wait {in_words(wait)}") }
      if not steps.is_empty() { lines.push("      {steps.join(", then ")}") }
    }

    if arrival != stop.start {
      own_day = run.clocks.day_of(arrival)
      on = if own_day == day { Text("") } else { " (on {date_in_words(own_day)})" }
      hour = zone.format("%R", run.clocks.wall_time(arrival))
      lines.push("    {hour}{on}  check in for {run.asked.visits[visit].name} at {place}")
    }

    times = [stop.start, stop.end].map(moment => zone.format("%R", run.clocks.wall_time(moment)))
    source = "{stop.service.department.name} opening {stop.id}"
    last_day = run.clocks.day_of(stop.end)
    ends = if last_day == day { Text("") } else { " (ends {date_in_words(last_day)})" }
    lines.push("    {times.join("-")}{ends}  {run.asked.visits[visit].name} at {place} ({source})")
  }

  lines
}

fn in_words(duration: Duration) -> Text {
  minutes = duration / 1m
  if minutes < 60 { return "{minutes} min" }
  "{minutes / 60} h {minutes % 60} min".replace(" 0 min", "")
}

fn date_in_words(day: Moment) -> Text { zone.format("%a %-d %b %Y", day) }

fn week_notes_in(notes: Str) -> List<Text> {
  notes.lines()
    .filter(line => line.starts_with("Fully booked") or line.starts_with("Unknown"))
    .map(line => Text(line.trim_suffix(line.cut_text(", couldn't be read").1 else "")))
    .sorted()
}

fn expected_week_notes(run: Run) -> List<Text> {
  var notes = List<Text>()
  for service in Set.of(run.asked.visits.map(visit => visit.service)) {
    for week in 0..run.week_count {
      days = [0, 6].map(day => date_in_words(run.from + 24h * (7 * week + day)))
      name = "{service.visit_type} ({service.department.name}), {days.join(" to ")}"
      if run.failures.get((service, week)) is some(failure) {
        notes.push("Unknown: {name}, {expected_reason(failure)}")
      } else if run.listed(service, week).is_empty() {
        notes.push("Fully booked: {name}")
      }
    }
  }

  notes.sorted()
}

fn expected_outside_notes(run: Run, now: Moment) -> List<Text> {
  var notes = List<Text>()
  for service in Set.of(run.asked.visits.map(visit => visit.service)) {
    offers =
      List.filled_by(run.week_count, week => run.delivered(service, week)).flat_map(week => week)
    stays = run.asked.visits
      .filter(visit => visit.service == service)
      .flat_map(visit => offers.map(offer => (offer.start - visit.check_in, offer.end)))
      .filter(((arrival, _)) => arrival >= now)
    if stays.is_empty()
        or stays.any(((arrival, end)) => run.times(now).allow(run.clocks, arrival, end)) {
      continue
    }

    name = "{service.visit_type} ({service.department.name})"
    notes.push("Outside your times: every {name} opening that was read")
  }

  notes
}

fn expected_reason(failure: Failure) -> Text {
  in_part = "may have been read only in part: the reply"
  match failure {
    :server_error | :cut_off | :bad_opening => "couldn't be read"
    :error_field | :next_page | :request_id =>
      "{in_part} has more than a list of openings, such as an error or a next page"
    :next_link => "{in_part} links to a next page"
    :content_range => "{in_part} has a Content-Range header"
  }
}

// What a person needs: some visits, the order and gaps between them, and when they can come. It
// says nothing of who they are.
import json { Json }
import ./can_come { CanCome }

pub const max_visits = 5

pub type Department = clinic | imaging
pub Department is Json

// A name from a file or a server. It's printed, so it can't hold control characters.
pub type Label = Text where is_label(it), "must be one line of text, and not blank"

pub fn is_label(text: Str) -> Bool {
  not text.is_blank() and not text.chars.any(c => c.is_unsafe_to_print())
}

// A kind of appointment, as one department's server knows it.
pub data Service { department: Department, visit_type: Text }

pub data Visit { name: Text, service: Service, check_in: Duration = 0m } where check_in >= 0m

// Returns when the person has to be in the building, if the visit starts at `start`.
pub fn Visit.due_at(self, start: Moment) -> Moment { start - @check_in }

// The visit `then` starts at least `least`, and at most `most`, after the visit `first` ends. Both
// are positions in the request's visits.
pub data Gap { first: Size, then: Size, least: Duration, most: Duration? } where least >= 0m

pub type Request {
  pub readonly visits: List<Visit>,
  pub readonly gaps: List<Gap>,
  pub readonly can_come: CanCome?,
}
  claim 1 <= @visits.size <= max_visits
  claim every gap in @gaps { gap.first < @visits.size and gap.then < @visits.size }

pub type Problem =
  | visit_count
  | repeated_name(Text)
  | no_such_visit(Text)
  | circular_order
  | bad_times(field: Text, reason: LogLine)

pub Problem is Shown {
  fn text(self) -> LogLine {
    match self {
      :visit_count => "there must be 1 to {max_visits} visits"
      :repeated_name(name) => "two visits are called {name}, so give each its own \"name\""
      :no_such_visit(name) => "a gap names {name}, which isn't one of the visits"
      :circular_order => "the gaps require a visit to come before itself"
      :bad_times(field, reason) => "{field}: {reason}"
    }
  }
}

pub fn Request.new(
  take visits: List<Visit>,
  take gaps: List<Gap>,
  take can_come: CanCome? = none,
) -> Request {
  require gaps.all(gap => gap.first < visits.size and gap.then < visits.size)

  if not (1 <= visits.size <= max_visits) { fail Problem.visit_count }
  if is_circular(visits.size, gaps) { fail Problem.circular_order }
  Request { visits, gaps, can_come }
}

// Returns each service that's needed, once.
pub fn Request.services(self) -> List<Service> {
  claim every visit in @visits { result.has(visit.service) }
  claim every service in result { @visits.any(visit => visit.service == service) }
  claim every i in 0..result.size {
    every j in 0..i { result[i] != result[j] }
  }

  var services = List<Service>()
  for visit in @visits { services.push_unique(visit.service) }
  services
}

pub fn Request.has_check_ins(self) -> Bool { @visits.any(visit => visit.check_in > 0m) }

// Each round keeps the gaps that can follow one that's left. Only a circle outlasts every round.
fn is_circular(visit_count: Size, gaps: [Gap]) -> Bool {
  var left = copy gaps
  for _ in 0..visit_count {
    later_visits = Set.of(left.map(gap => gap.then))
    left.retain(gap => later_visits.has(gap.first))
  }

  not left.is_empty()
}

// ## The request file

data RequestFile is Json { visits: List<VisitEntry>, gaps: List<GapEntry> = [], can_come: CanCome? }

data VisitEntry {
  visit_type: Label,
  department: Department,
  name: Label?,
  check_in_minutes: CheckInMinutes = 0,
}

VisitEntry is Json { visit_type as "type" }

type CheckInMinutes = Int where 0 <= it <= 240

data GapEntry { first: Label, then: Label, min_minutes: u32 = 0, max_minutes: u32? }
  where min_minutes <= (max_minutes else min_minutes), "min_minutes is above max_minutes"

GapEntry is Json

// Whether the request has the file's visits, gaps and times, and no others. No two visits share a
// name, so a gap can only be between the visits that the file means.
spec fn is_as_written(request: Request, file: RequestFile) -> Bool {
  request.visits.size == file.visits.size
    and request.gaps.size == file.gaps.size
    and request.can_come == file.can_come
    and (every i, visit in request.visits { is_visit_as_written(visit, file.visits[i]) })
    and (every i, gap in request.gaps { is_gap_as_written(request.visits, gap, file.gaps[i]) })
    and every i, visit in request.visits {
      every j in 0..i { request.visits[j].name != visit.name }
    }
}

spec fn is_visit_as_written(visit: Visit, entry: VisitEntry) -> Bool {
  visit.service.department == entry.department
    and visit.service.visit_type == entry.visit_type
    and visit.name == if entry.name is some(name) { name } else { entry.visit_type }
    and visit.check_in.micros() == 60_000_000 * entry.check_in_minutes
}

spec fn is_gap_as_written(visits: [Visit], gap: Gap, entry: GapEntry) -> Bool {
  gap.first < visits.size
    and gap.then < visits.size
    and visits[gap.first].name == entry.first
    and visits[gap.then].name == entry.then
    and gap.least.micros() == 60_000_000 * entry.min_minutes
    and match entry.max_minutes {
      some(minutes) => gap.most is some(most) and most.micros() == 60_000_000 * minutes
      none => gap.most is none
    }
}

// An unknown field is refused, since it's either a misspelled limit or a detail about the person.
pub fn parse(source: [u8]) -> Request {
  claim if succeeds {
    json.decode_strict<RequestFile>(source) returns written and is_as_written(result, written)
  }

  // The library's own message leaves out the name of an unknown field.
  file = json.decode_strict<RequestFile>(source) catch e {
    if e.path.starts_with("can_come.") { fail Problem.bad_times(e.path, e.reason) }
    fail e
  }

  var visits = List<Visit>()
  for entry in file.visits {
    name = entry.name else entry.visit_type
    if visits.any(visit => visit.name == name) { fail Problem.repeated_name(name) }
    service = Service { department: entry.department, visit_type: entry.visit_type }
    visits.push(Visit { name, service, check_in: 1m * entry.check_in_minutes })
  }

  gaps = file.gaps.map(entry => Gap {
    first: position_of(visits, entry.first),
    then: position_of(visits, entry.then),
    least: 1m * entry.min_minutes,
    most: entry.max_minutes.map(minutes => 1m * minutes),
  })

  Request(visits, gaps, file.can_come)
}

fn position_of(visits: [Visit], name: Str) -> Size {
  visits.find_where(visit => visit.name == name) else fail Problem.no_such_visit(name)
}

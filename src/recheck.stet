// Asks the departments again about the chosen openings, and searches again without any that fail.
import tasks
import ./availability { is_same_opening, to_opening }
import ./campus { Campus }
import ./departments { Departments }
import ./itinerary { Itinerary, Opening, is_valid_for }
import ./my_times { MyTimes }
import ./request { Request }
import ./search

pub const itinerary_count = 3

// Without this, a server that went down would be asked about every opening that it had listed.
const max_unanswered_rounds = 5

// So would one whose listed openings have all gone, with a whole search for every few of them.
const time_limit = 2m

pub type Answer = still_open | vanished | changed | unanswered(reason: Text)

// An opening whose time, place or type has changed isn't the one that was planned for.
fn recheck(servers: Departments, map: Campus, opening: Opening) -> Answer {
  claim if result is :still_open {
    any Departments.look_up(_, department, id) returned found {
      department == opening.service.department
        and id == opening.id
        and found is some(listed)
        and is_same_opening(map, department, listed, opening)
    }
  }

  // It's only said to be gone if its own server says that it's no longer open.
  claim if result is :vanished {
    any Departments.look_up(_, department, id) returned found {
      department == opening.service.department and id == opening.id and found is none
    }
  }

  claim if result is :changed {
    any Departments.look_up(_, department, id) returned found {
      department == opening.service.department
        and id == opening.id
        and found is some(listed)
        and not is_same_opening(map, department, listed, opening)
    }
  }

  claim (Departments.look_up failed _) == (result is :unanswered(_))

  department = opening.service.department
  found = servers.look_up(department, opening.id) catch e {
    return :unanswered(e.operator_message())
  }

  listed = found else return :vanished
  if to_opening(map, department, listed) == opening { :still_open } else { :changed }
}

pub data Checked { opening: Opening, answer: Answer }

pub data Suggestions {
  itineraries: List<Itinerary>,
  dropped: List<Checked>,  // the openings that vanished, changed or went unanswered
  gave_up: Bool,
}

// Every round rechecks all of its openings, so that none is shown on an earlier round's word. Each
// round but the last drops at least one, so this ends.
pub fn suggest(
  servers: Departments,
  asked: Request,
  map: Campus,
  times: MyTimes,
  take openings: List<Opening>,
) -> Suggestions {
  // Each opening that's shown was rechecked, and passed every time.
  claim every plan in result.itineraries {
    every opening in plan.openings {
      recheck(opening: opening) returned :still_open
        and result.dropped.all(lost => lost.opening != opening)
    }
  }

  claim every recheck(_, _, asked_about) returned answer {
    answer is :still_open or result.dropped.has(Checked { opening: asked_about, answer })
  }

  claim every plan in result.itineraries { is_valid_for(asked, map, times, plan) }
  claim every plan in result.itineraries {
    every opening in plan.openings { (old openings).has(opening) }
  }

  // Nothing is held back. An opening is only dropped if its recheck failed, and what's suggested is
  // all that the search finds without those, unless it gave up on a server or ran out of time.
  claim every lost in result.dropped {
    lost.answer is not :still_open
      and any recheck(_, _, opening) returned answer { lost == Checked { opening, answer } }
  }

  claim result.gave_up
    or result.itineraries
      == search.best_itineraries(asked, map, times, without(result.dropped, old openings), 3)
  claim if result.gave_up {
    result.dropped.count(lost => lost.answer is :unanswered(_)) >= 5
      or any Clock.monotonic() returned first {
        any Clock.monotonic() returned later { later - first >= 2m }
      }
  }

  began = Clock.monotonic()
  var dropped = List<Checked>(), unanswered_rounds = 0
  loop {
    invariant openings == without(dropped, old openings)
    invariant unanswered_rounds <= dropped.count(lost => lost.answer is :unanswered(_))

    plans = search.best_itineraries(asked, map, times, openings, itinerary_count)
    failures = recheck_all(servers, map, plans)
    proof without_both(dropped, failures, old openings)
    dropped.extend(failures)
    if failures.any(failure => failure.answer is :unanswered(_)) { unanswered_rounds += 1 }

    is_late = Clock.monotonic() - began >= time_limit
    gave_up = not failures.is_empty() and (is_late or unanswered_rounds == max_unanswered_rounds)
    if failures.is_empty() or gave_up {
      return Suggestions { itineraries: avoiding(dropped, plans), dropped, gave_up }
    }

    openings.retain(opening => failures.all(failure => failure.opening != opening))
  }
}

// Returns the plans' openings that aren't known to be still open.
fn recheck_all(servers: Departments, map: Campus, plans: [Itinerary]) -> List<Checked> {
  claim every recheck(_, _, asked_about) returned answer {
    answer is :still_open or result.has(Checked { opening: asked_about, answer })
  }

  claim every plan in plans {
    every opening in plan.openings {
      result.any(lost => lost.opening == opening) or recheck(opening: opening) returned :still_open
    }
  }

  claim every lost in result {
    lost.answer is not :still_open
      and any recheck(_, _, opening) returned answer { lost == Checked { opening, answer } }
  }

  chosen = Set.of(plans.flat_map(plan => plan.openings)).keys()
  tasks
    .map(chosen, opening => Checked { opening, answer: recheck(servers, map, opening) })
    .filter(checked => checked.answer is not :still_open)
}

spec fn without(dropped: [Checked], openings: [Opening]) -> [Opening] {
  openings.filter(opening => dropped.all(lost => lost.opening != opening))
}

proof fn without_both(earlier: [Checked], later: [Checked], openings: [Opening]) {
  claim without(earlier + later, openings) == without(later, without(earlier, openings))
}

fn avoiding(dropped: [Checked], plans: [Itinerary]) -> List<Itinerary> {
  plans.filter(plan => plan.openings.all(opening => dropped.all(lost => lost.opening != opening)))
}

// An opening that changed or went unanswered may still be open, and may fit.
pub fn Suggestions.is_complete(self) -> Bool {
  not @gave_up and @dropped.all(lost => lost.answer is :vanished)
}

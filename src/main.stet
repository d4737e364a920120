// onetrip REQUEST --campus FILE [--from DATE] [--weeks N]
//
// CLINIC_URL and IMAGING_URL say where the two departments' servers are.
import cli
import client
import error
import io
import settings
import time { Date }
import web
import ./availability { Survey }
import ./campus { Campus }
import ./departments { Departments }
import ./itinerary { is_valid_for }
import ./my_times { MyTimes }
import ./recheck { Suggestions }
import ./report { missed_nothing }
import ./request { Request }
import ./weeks { Week, weeks_from }

// Nothing is booked, since every call to a server is a GET.
claim never uses network except [web.Client.send]

claim before web.Client.send(_, _, call) {
  call.method == "GET" and call.body is :empty and call.headers.is_empty()
}

// Suggests three ways to fit several hospital visits into few trips. It books nothing.
data Options {
  request: cli.FileOrDash,  // the visits, as JSON
  campus: cli.File,         // the buildings, walks and time zone, as JSON
  from: Date?,              // the first day to search, if not today
  weeks: WeekCount = 4,     // how many weeks to search
}

Options is cli.Cli {
  request as "REQUEST", campus as "--campus FILE", from as "--from DATE"
}

type WeekCount = Int where it >= 1, "must be at least 1"

const bad_input: u8 = 2

data Inputs { asked: Request, map: Campus, times: MyTimes, weeks: List<Week>, servers: Departments }

fn read_inputs(options: Options, now: Moment) -> Inputs {
  claim if succeeds {
    (any request.parse(_) returned asked { identical(asked, result.asked) })
      and (any campus.parse(_) returned map { identical(map, result.map) })
      and result.times.is_for(result.asked.can_come, result.map.clock, now)
      and weeks_from(result.map, options.from else result.map.date_at(now), options.weeks)
        == result.weeks
  }

  asked = request.parse(io.reader_or_stdin(options.request.path()).read_all()) catch e {
    fail error.other("can't use the request: {e}")
  }

  map = campus.parse(io.read(options.campus.path())) catch e {
    fail error.other("can't use the campus file: {e}")
  }

  // A week that's over has no openings, and would be reported as fully booked.
  today = map.date_at(now)
  start = options.from else today
  if start.is_before(today) { fail error.other("--from is in the past") }
  weeks =
    weeks_from(map, start, options.weeks) else fail error.other("the weeks run past the year 9999")

  clinic = settings.url("CLINIC_URL") else fail error.other("CLINIC_URL isn't set")
  imaging = settings.url("IMAGING_URL") else fail error.other("IMAGING_URL isn't set")
  times = MyTimes(asked.can_come, map.clock, now)
  Inputs { asked, map, times, weeks, servers: Departments(clinic, imaging) }
}

// Whether the report is about this request: every visit's weeks were read, and each itinerary fits
// the request, its times and the campus, using openings from those weeks.
spec fn answers(inputs: Inputs, survey: Survey, suggestions: Suggestions) -> Bool {
  (every visit in inputs.asked.visits {
    every week in inputs.weeks {
      any week_result in survey.week_results {
        week_result.service == visit.service and week_result.week == week
      }
    }
  })
    and every plan in suggestions.itineraries {
      is_valid_for(inputs.asked, inputs.map, inputs.times, plan)
        and every opening in plan.openings { survey.openings.has(opening) }
    }
}

fn main() -> u8 {
  claim before report.text(asked, map, weeks, survey, suggestions) {
    any read_inputs(_, _) returned inputs {
      identical(asked, inputs.asked)
        and identical(map, inputs.map)
        and weeks == inputs.weeks
        and answers(inputs, survey, suggestions)
    }
  }

  // What's reported is just what was read and rechecked, and every opening was searched.
  claim before report.text(asked, map, _, survey, suggestions) {
    (any availability.survey(_, for_request, on_map, in_times, _, _) returned found {
      identical(for_request, asked)
        and identical(on_map, map)
        and identical(found, survey)
        and any read_inputs(_, _) returned inputs { identical(in_times, inputs.times) }
    })
      and any recheck.suggest(_, for_request, on_map, in_times, openings) returned found {
        identical(for_request, asked)
          and identical(on_map, map)
          and (any read_inputs(_, _) returned inputs { identical(in_times, inputs.times) })
          and openings == survey.openings
          and identical(found, suggestions)
      }
  }

  // Given good input, it prints that report and nothing else, and its exit code agrees.
  claim after read_inputs(_, _) returned _ { report.text called }
  claim if report.text called {
    any report.text(_, _, _, survey, suggestions) returned text {
      io.printed() == "{text}\n"
        and (result == 0) == (suggestions.itineraries.size > 0)
        and (result == 0 or result == if missed_nothing(survey, suggestions) { 1 } else { 3 })
    }
  }

  options = cli.read<Options>("onetrip") catch e { return cli.report(e) }
  now = Clock.now()
  Inputs { asked, map, times, weeks, servers } = read_inputs(options, now) catch e {
    return io.report(bad_input, "onetrip: {e}")
  }

  // The report says which calls failed, so the client needn't log them too.
  with Http = client.new_pool(quiet: true) {
    survey = availability.survey(servers, asked, map, times, weeks, now)
    suggestions = recheck.suggest(servers, asked, map, times, survey.openings)
    Console.print(report.text(asked, map, weeks, survey, suggestions))
    report.outcome(survey, suggestions).exit_code
  }
}

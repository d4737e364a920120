# Several Visits, One Trip

`onetrip` suggests times for someone who needs up to five hospital visits. It reads the clinic's and
the imaging department's openings a week at a time, and finds the three itineraries with the fewest
trips, then the least waiting, then the earliest finish, at times when the person can come. It
rechecks their openings and prints them. It books nothing.

## Running it
Build it with `stet build`, which writes tmp/main. To try it against made-up servers:

    python3 example/servers.py 8400 &
    sleep 1
    export CLINIC_URL=http://127.0.0.1:8400/clinic IMAGING_URL=http://127.0.0.1:8400/imaging
    tmp/main example/request.json --campus example/campus.json

It prints three itineraries like this one, and then any weeks that are fully booked or unknown.

    Itinerary 1: 1 trip, 2 h 15 min between visits
      Thu 28 Jan 2027
        13:45-13:55 CST  blood-draw at Main (clinic opening blood-draw.2027-01-28.69)
          walk 12 min to Imaging Pavilion, then wait 53 min
        15:00-15:45 CST  mri at Imaging Pavilion (imaging opening mri.2027-01-28.84)
          walk 15 min to Heart Center, then wait 55 min
        16:55-17:25 CST  cardiology at Heart Center (clinic opening cardiology.2027-01-28.107)

It searches four weeks from today, unless you pass `--weeks N` or `--from YYYY-MM-DD`. A week is
seven days from the first day searched, whichever weekday that is. If it finds no itinerary, its
first note says which days it searched:

    Searched: Mon 6 Jan 2031 to Sun 2 Feb 2031

| Exit code | Meaning |
|-|-|
| 0 | It printed one to three itineraries. |
| 1 | Everything that could suit the person was read, and no itinerary fits. |
| 2 | An option, a file or a setting is wrong. |
| 3 | It found none, but a week is unknown, some openings had to be left out or it stopped early. |
| 101 | Its output couldn't be written, or it panicked. |

**The request** ([example](example/request.json)) is a file, or `-` for standard input. Each of its
`visits` has a `type` and a `department`, which is `clinic` or `imaging`. A visit is known by its
type, or by an optional `name`, which lets you ask for one type twice. Each of its `gaps` says that
the visit `first` comes before the visit `then`, with optional `min_minutes` and `max_minutes` from
the end of one to the start of the other. Any other field, such as a patient's name, is refused.

**Checking in.** A visit may have `check_in_minutes`, a whole number from 0 to 240, and 0 if it's
left out. I'm due in its building that many elapsed minutes before it starts, so any earlier visit
and walk have to be over by then. An opening that it's too late to check in for is left out.

        09:00-09:10 CST  blood at Main (clinic opening b1)
          walk 12 min to Pavilion, then wait 8 min
        09:30 CST  check in for mri at Pavilion
        10:00-10:45 CST  mri at Pavilion (imaging opening m1)

A check-in on the day before stays under its visit's date, as "23:40 CST (on Mon 6 Jan 2031)". Gaps,
a visit's day and the time "between visits" go by the visit's start, and not by its check-in.

**When I can come** is the request's optional `can_come`. Each of its four fields is optional too.

    "can_come": {
      "hours": [{"days": ["mon", "thu"], "from": "09:30", "to": "14:30"}],
      "away": [{"from": "2031-01-13", "to": "2031-01-17"},
               {"from": "2031-01-09T12:00", "to": "2031-01-09T13:00"}],
      "notice_minutes": 1440,
      "longest_trip_minutes": 240
    }

| Field | Meaning |
|-|-|
| `hours` | When I can come each week, `mon` to `sun`. Without it, any hour will do. Entries that touch or overlap join, even across midnight. Only here may `to` be "24:00". |
| `away` | When I can't, whatever my hours. Either end may be a date, which includes that whole day. |
| `notice_minutes` | No visit or check-in starts sooner than this after the command does. |
| `longest_trip_minutes` | The most that a trip may last, from its first check-in or start to its last end. |

My times are the moments that pass the first three. Dates and times are what the hospital's clocks
read, `from` is included and `to` isn't, and minutes are elapsed time. All of a trip, with its
check-ins, walks and waits, has to lie in my times without a break. A bad `can_come` is refused, by
its field.

An opening that couldn't be a trip by itself is passed over. If that's all of a type's, a note says
"Outside your times", and the last line says "fits your times" where it would say "fits". Every week
is still asked for and reported. An unknown week that has no moment in my times hides nothing, so it
doesn't affect the last line or the exit code.

**The campus file** ([example](example/campus.json)) has the hospital's time zone, its buildings,
and one walk for each pair of them. Openings in any other building are left out, with a note.

**The servers** each answer two calls, under CLINIC_URL or IMAGING_URL. Times are RFC 3339.

| Call | Answer |
|-|-|
| `GET /openings?type=T&from=A&to=B` | `{"openings": [OPENING, …]}`, with all of that type that start at A or later and before B. An empty list means fully booked, so send 404 for a type that isn't offered. |
| `GET /openings/ID` | The OPENING if it's still open, or else 404 or 410. |

An answer has to have the status 200. A week's answer may be only a part if it has any other field
that isn't null, such as `error` or `request_id`, a Link header that mentions `next`, or any
Content-Range header. Its openings are searched, but the week is unknown, even if the list is empty.
Pages aren't followed.

An OPENING is `{"id": "i7", "type": "mri", "building": "Main", "start": "2027-03-01T09:00:00-06:00",
"end": "2027-03-01T09:45:00-06:00"}`. Any other fields in it are ignored. If its time, building or
type has changed on rechecking, it's left out, and the last line says that something may be missed.

## How long it takes
These are for five visits, on one core, with servers that answer at once. The first two timetables
are in [test/timetables.py](test/timetables.py). A year takes about 70 MB.

| Request | Four weeks | A year |
|-|-|-|
| One trip with a long wait, and openings of mixed lengths that start every five minutes | 0.2 s | 1.5 s |
| Three trips, two of them tied by a gap of 23 to 25 hours, with openings every five minutes | 0.3 s | 4 s |
| The same, with openings every 15 minutes | 0.1 s | 0.6 s |
| One trip to five buildings, with openings every five minutes | 0.3 s | 3.5 s |

Those in the test take about as long with `can_come` or check-ins. Each round of rechecks that drops
an opening searches again. These kinds of request are known to stay slow:
- **Gaps with `max_minutes` inside one trip,** among visits that have openings every five minutes in
  more than one building. The worst that was found takes 3.5 s for four weeks, and 45 s for a year.
- **Two trips that are tied by a narrow gap, with a third between them.** With openings every five
  minutes, that takes 0.6 s for four weeks, and 11 s for a year.
- **Tied trips with openings every minute.** The second row then takes 25 s for four weeks, so a
  year would take minutes.
- **A longest trip that only just rules out one trip,** with a tight gap. A year of 110,000 openings
  then takes 7 s or more, and not 2 s.

## Limits
- It only speaks the API above. Only 404 or 410 says that an opening is taken, so one that comes
  back with a field such as `"status": "booked"` counts as open.
- Any 404 to a recheck means that the opening is taken, even from a server that has no such route.
  A recheck asks for a fresh answer, but a cached one is trusted.
- It only knows the signs of paging that are listed above. Others, such as an X-Next-Page header,
  aren't noticed, so an empty page that has one is called fully booked.
- Reading the weeks has no time limit in all, so a server that hangs can hold up a long search for
  minutes. It asks for eight weeks at once, which can swamp a small server and leave weeks unknown.
- A time zone such as `EST` is accepted, but has no summer time. Use one such as `America/New_York`.
- A trip is the visits that start on one calendar day at the hospital, however far apart. So an
  overnight study and a test the next morning are two trips. A walk between two trips is allowed
  for, but isn't printed.
- A stay over midnight can outlast the longest trip, since each of its two trips is measured alone.
- Waiting is all the time between the visits of a trip, so walking and checking in count as
  waiting. The check-in for a trip's first visit doesn't, so a long one tends to be put first.
- I can't come twice in a day. Two visits that start on one day are one trip, so they're never put
  on each side of a break in my times.
- Without `notice_minutes`, an opening or its check-in may have started by the time that it's
  printed.
- The calls for the weeks give away nothing of my times, but the servers see which openings are
  rechecked, and those all suit me.
- A recheck's three tries outlast an outage of three seconds. A longer one drops the openings that
  it hits, and a week's tries are too close together to outlast one.
- Rechecking stops after two minutes, once the round that it's in has ended. So a very stale listing
  can hide an itinerary, and it then says that it stopped early.
- The three itineraries are the best three, even if they share openings or differ by a few minutes.

## How sure it is
The proofs are about runs that finish. None says that it can't panic, or how long it takes. None
says that the search finds every itinerary, so "the best three", "no itinerary fits" and "no other
itinerary fits" all rest on tests.

**Checked on every run.** Each itinerary that the search proposes has to pass a check, and to use
only openings that the search was given, or the command panics and prints nothing. The check is
proved to accept an itinerary exactly when:
- it has each visit once, and respects every gap;
- every walk is over by the next visit's check-in, or by its start if it has none;
- all of each trip, from its first check-in on, is in my times, and no trip is longer than I allow.

It's also proved never to accept visits that overlap or are out of order, or a check-in during
another visit or check-in.

**Proved.**
- The visits, check-ins, gaps, times and walks that the check goes by are those in the two files, as
  they're decoded. Every printed itinerary passed it for that request and that campus.
- The weeks are as many as were asked for, seven days each from the first day, with no time between
  them. Each is read for every requested type.
- A week is only called fully booked if its own call returned 200 and an empty list, with no sign of
  more. The signs are another field that isn't null, a Content-Range header, and a Link in which
  `next` was found. If the call failed or has one of them, the week is called unknown.
- Each week that's fully booked or unknown gets a line that says which, with its type and dates.
- Every opening in a week that was read, wholly or in part, is given to the search, unless it or
  its check-in has started, it couldn't be a trip by itself or it's in a building that isn't on the
  map. Only openings that were given to the search are printed.
- Every printed opening was rechecked, and each time its department returned the same id, type,
  building and times.
- An opening is only marked as gone if the HTTP library reported 404 or 410 for its recheck, and
  only as changed if its department described it differently.
- Rechecking only drops an opening that's gone, has changed or got no usable answer. What's
  suggested is all that the search finds without those, unless it stopped early.
- It only stops early after at least five unanswered rechecks, or after two minutes. Those include
  the search's own time, so after a slow search, one dropped opening is enough.
- Each itinerary is printed with one line for each visit, under its date. The line has that
  opening's own times, building and id, and the date on which it ends if that's another. Given good
  input, it prints only the report.
- Every visit that needs a check-in has a line for it straight above its own, and no other visit
  has. The line has the visit's name and building, the time exactly that many minutes before it
  starts, and the date if that's another.
- The last line says that something may have been missed, and not that nothing else fits, whenever
  a week with a moment in my times is unknown, an opening was left out for its building, a recheck
  went unanswered or found a change, or it stopped early.
- With no itinerary, the first line gives the first and last days of the weeks that were searched.
- It exits with 0 if it printed an itinerary. With none, it exits with 3 if something may have been
  missed, and otherwise says that nothing fits and exits with 1.
- The only calls that it makes are GETs with no body.

**Only tested.**
- That the three are the best, and that none is missed. A search that found nothing would meet every
  claim. It's compared with trying every combination on 16,000 small hospitals, of which 6,000 are
  outside UTC, most in the days around a change of the clocks. The whole command's output is
  compared too, in 1,000 drawn runs in which weeks fail or come in part, and openings vanish or
  change. With `can_come`, there are 14,000 more hospitals, about 1,200 with short trips, and 1,000
  more runs. With check-ins, there are as many again. Another 2,000 hospitals have openings close
  together, since the search skips those that can be no better than one it has tried.
- That the search is quick, on drawn timetables with a great many ties and a known best score.
- How the days, dates and times in `can_come` become readings of the clocks, which the claims share
  with the code. It's compared with a slow model, also in the hours around a change of the clocks.
- Reading the options, the files' bytes and the present time. So are the names of the JSON fields,
  that valid files are accepted, and that bad ones are refused.
- Which date and time a moment is at the hospital, and how those are written. The proofs take both
  from a time zone database that's built in, so build it again when the local rules change.
- The calls' addresses, which setting is whose server, that a good reply is accepted, and finding
  `next` in a Link header. The whole command runs against servers that fail, stall and lose
  openings.
- Which reason a note gives, and that it's in plain words. The tests give the exact words for
  every status and for drawn wrong values in a body. The reasons for a call that breaks down are
  mostly the HTTP library's own, and drawn ones are only searched for advice and names from code.
- That the last round rechecks every printed opening again, that it stops in time, and that its
  tries outlast a short outage.
- The rest of the text: the counts of trips and waiting, the lines about walks and waits, and the
  other notes, such as "Outside your times". Also that an opening that's passed over gets no note
  about its building, and that a report with an itinerary has no "Searched" note.
- That the servers are sent only visit types, dates and their own ids, and that a recheck asks not
  to be answered from a cache.

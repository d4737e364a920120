# Several Visits, One Trip

`onetrip` is a command for a hospital's portal team. It suggests convenient times to a patient who
needs up to five appointments.

It reads the open times, or *openings*, from the clinic's server and the imaging department's. Then
it finds the three itineraries with the fewest trips to the hospital, then the least waiting, then
the earliest finish. It rechecks their openings and prints them. It books nothing, and it isn't told
who the patient is.

## Try it
The example asks for a blood draw, an MRI and a cardiology visit, in that order. These commands
build the program and run it against made-up servers, which stop by themselves after ten minutes.

    stet build
    python3 example/servers.py 8400 &
    sleep 1
    export CLINIC_URL=http://127.0.0.1:8400/clinic IMAGING_URL=http://127.0.0.1:8400/imaging
    tmp/main example/request.json --campus example/campus.json --from 2031-01-06

It prints three itineraries, on 12, 18 and 27 January. This is the first:

    Itinerary 1: 1 trip, 2 h 10 min between visits
      Sun 12 Jan 2031
        09:55-10:05 CST  blood-draw at Main (clinic opening blood-draw.2031-01-12.23)
          walk 12 min to Imaging Pavilion, then wait 53 min
        11:10-11:55 CST  mri at Imaging Pavilion (imaging opening mri.2031-01-12.38)
          walk 15 min to Heart Center, then wait 50 min
        13:00-13:30 CST  cardiology at Heart Center (clinic opening cardiology.2031-01-12.60)

After the itineraries come any notes, such as the weeks that are fully booked or unknown, and then a
last line. Here, one opening was taken before it could be rechecked:

    Gone on rechecking: 1 opening

    Nothing has been booked.

## Running it
    tmp/main REQUEST --campus FILE [--from YYYY-MM-DD] [--weeks N]

The settings CLINIC_URL and IMAGING_URL say where the two servers are. It searches four weeks from
today, unless you pass `--from` or `--weeks`. A week is seven days from the first day searched,
whichever weekday that is. If it finds no itinerary, its first note says which days it searched, as
in "Searched: Mon 6 Jan 2031 to Sun 2 Feb 2031".

| Exit code | Meaning |
|-|-|
| 0 | It printed one to three itineraries. |
| 1 | Everything that could suit the patient was read, and no itinerary fits. |
| 2 | An option, a file or a setting is wrong. |
| 3 | It found none, but a week is unknown, some openings had to be left out or it stopped early. |
| 101 | Its output couldn't be written, or it panicked. |

### The request
The request ([example](example/request.json)) is a JSON file, or `-` for standard input. Each of its
`visits` has a `type` and a `department`, which is `clinic` or `imaging`. A visit is known by its
type, or by an optional `name`, which lets you ask for one type twice. Each of the `gaps` says that
the visit `first` comes before the visit `then`, with optional `min_minutes` and `max_minutes` from
the end of one to the start of the other. Any other field, such as a patient's name, is refused.

### Checking in
A visit may have `check_in_minutes`, a whole number from 0 to 240, and 0 if it's left out. The
patient is due in its building that many elapsed minutes before it starts, so any earlier visit and
walk have to be over by then. An opening that it's too late to check in for is left out.

        09:00-09:10 CST  blood at Main (clinic opening b1)
          walk 12 min to Pavilion, then wait 8 min
        09:30 CST  check in for mri at Pavilion
        10:00-10:45 CST  mri at Pavilion (imaging opening m1)

A check-in on the day before stays under its visit's date, as "23:40 CST (on Mon 6 Jan 2031)". Gaps,
a visit's day and the time "between visits" go by the visit's start, and not by its check-in.

### When the patient can come
The request may have a `can_come`. Each of its four fields is optional.

    "can_come": {
      "hours": [{"days": ["mon", "thu"], "from": "09:30", "to": "14:30"}],
      "away": [{"from": "2031-01-13", "to": "2031-01-17"},
               {"from": "2031-01-09T12:00", "to": "2031-01-09T13:00"}],
      "notice_minutes": 1440,
      "longest_trip_minutes": 240
    }

| Field | Meaning |
|-|-|
| `hours` | These are the hours in each week when the patient can come, on the days `mon` to `sun`. Without it, any hour will do. Entries that touch or overlap join, even across midnight. Only here may `to` be "24:00". |
| `away` | The patient can't come in these periods, whatever their hours. Either end may be a date, which includes that whole day. |
| `notice_minutes` | No visit or check-in starts sooner than this after the command does. |
| `longest_trip_minutes` | No trip lasts longer than this, from its first check-in or start to its last end. |

*The patient's times* are the moments that the first three fields allow. Dates and times are what
the hospital's clocks read, `from` is included and `to` isn't, and minutes are elapsed time. All of
a trip, with its check-ins, walks and waits, has to lie in the patient's times without a break. If a
`can_come` is wrong, the command refuses it and names the field.

An opening is passed over if it wouldn't suit the patient even as a trip by itself. If that's true
of all the openings of one type, a note says "Outside your times". With any `can_come`, the last
line says "fits your times" where it would say "fits". Every week is still asked for and reported.
An unknown week that has no moment in the patient's times hides nothing, so it doesn't affect the
last line or the exit code.

### The campus file
The campus file ([example](example/campus.json)) has the hospital's time zone, its buildings, and
one walk for each pair of them. Openings in any other building are left out, with a note.

### The servers
Each server answers two calls, under its own address. Times are written as in RFC 3339.

| Call | Answer |
|-|-|
| `GET /openings?type=T&from=A&to=B` | `{"openings": [OPENING, …]}`, with all of that type that start at A or later and before B. An empty list means fully booked, so send 404 for a type that isn't offered. |
| `GET /openings/ID` | The OPENING if it's still open, or else 404 or 410. |

An answer has to have the status 200. A week's answer may be only a part if it has any other field
that isn't null, such as `error` or `request_id`, a Link header that mentions `next`, or any
Content-Range header. Its openings are searched, but the week is unknown, even if the list is empty.
Pages aren't followed.

An OPENING is `{"id": "i7", "type": "mri", "building": "Main", "start": "2027-03-01T09:00:00-06:00",
"end": "2027-03-01T09:45:00-06:00"}`. Any other fields in it are ignored. If its time, building or
type has changed on rechecking, it's left out, and the last line says that something may be missed.

## How long it takes
These times are for five visits, on one core, with servers that answer at once. The first two
timetables are in [test/timetables.py](test/timetables.py). A year takes about 70 MB.

| Request | Four weeks | A year |
|-|-|-|
| One trip with a long wait, and openings of mixed lengths that start every five minutes | 0.2 s | 1.5 s |
| Three trips, two of them tied by a gap of 23 to 25 hours, with openings every five minutes | 0.3 s | 4 s |
| The same, with openings every 15 minutes | 0.1 s | 0.6 s |
| One trip to five buildings, with openings every five minutes | 0.3 s | 3.5 s |

Those in the test take about as long with `can_come` or check-ins. Each round of rechecks that drops
an opening searches again. These kinds of request are known to stay slow:
- **Gaps with `max_minutes` inside one trip,** among visits that have openings every five minutes in
  more than one building. The worst that was found takes 3.5 s for four weeks, and 45 s for a year.
- **Two trips that are tied by a narrow gap, with a third between them.** With openings every five
  minutes, that takes 0.6 s for four weeks, and 11 s for a year.
- **Tied trips with openings every minute.** The second row then takes 25 s for four weeks, so a
  year would take minutes.
- **A longest trip that only just rules out one trip,** with a tight gap. A year of 110,000 openings
  then takes 7 s or more, and not 2 s.

## Limits
- It only speaks the API above. Only 404 or 410 says that an opening is taken, so one that comes
  back with a field such as `"status": "booked"` counts as open.
- Any 404 to a recheck means that the opening is taken, even from a server that has no such route.
  A recheck asks for a fresh answer, but a cached one is trusted.
- It only knows the signs of paging that are listed above. Others, such as an X-Next-Page header,
  aren't noticed, so an empty page that has one is called fully booked.
- Reading the weeks has no time limit in all, so a server that hangs can hold up a long search for
  minutes. It asks for eight weeks at once, which can swamp a small server and leave weeks unknown.
- A time zone such as `EST` is accepted, but has no summer time. Use one such as `America/New_York`.
- A trip is the visits that start on one calendar day at the hospital, however far apart. So an
  overnight study and a test the next morning are two trips. A walk between two trips is allowed
  for, but isn't printed.
- A stay over midnight can outlast the longest trip, since each of its two trips is measured alone.
- Waiting is all the time between the visits of a trip, so walking and checking in count as
  waiting. The check-in for a trip's first visit doesn't, so a long one tends to be put first.
- The patient can't come twice in a day. Two visits that start on one day are one trip, so they're
  never put on each side of a break in the patient's times.
- Without `notice_minutes`, an opening or its check-in may have started by the time that it's
  printed.
- The calls for the weeks give away nothing of the patient's times, but the servers see which
  openings are rechecked, and those all suit the patient.
- A recheck's three tries outlast an outage of three seconds. A longer one drops the openings that
  it hits, and a week's tries are too close together to outlast one.
- Rechecking stops after two minutes, once the round that it's in has ended. So a very stale listing
  can hide an itinerary, and it then says that it stopped early.
- The three itineraries are the best three, even if they share openings or differ by a few minutes.

## What you can rely on
*Proved* means that Stet's prover has shown it for every input and every reply from a server. The
proofs are about runs that finish, so none says that the command can't crash, or how long it takes.

1. **No itinerary breaks the request.** Each has every visit once, respects every gap, leaves time
   for every walk and check-in, and keeps to the patient's times and longest trip. This is checked
   on every run, and the check is proved to accept just such itineraries. If one ever failed it, the
   command would crash and print nothing.
2. **Every opening that's shown was confirmed.** It's proved that its department was asked about it
   again, and each time gave the same id, type, building and times.
3. **A week that couldn't be read is never called fully booked.** It's proved that a week is only
   called that if its server answered 200 with an empty list, and none of the three signs of more
   that are listed above was found. If the call failed or a sign was found, it's called unknown.
4. **It says when it may have missed something.** It's proved that the last line says so if a week
   in which the patient could come is unknown, an opening's building isn't in the campus file, a
   recheck went unanswered or found a change, or it stopped early. If it found no itinerary, it then
   exits with 3 and not 1.
5. **It books nothing.** It's proved that its only calls are GETs with no body.

**That the three itineraries are the best, and that none is missed, is only tested.** So "No
itinerary fits" and "No other itinerary fits" rest on tests too. The search is compared with trying
every combination, on more than 50,000 small made-up hospitals. The whole command's output is
compared in 3,000 more, in which weeks fail and openings vanish or change.

### Also proved
- The check goes by the visits, gaps, times and walks in the two files, as they were decoded.
- It tries to read every week of the search for every type, and no time falls between two weeks.
- Every opening that was read is given to the search, unless it's too late for it, it doesn't suit
  the patient or its building is unknown. No other opening is printed.
- Rechecking only drops an opening that's gone, has changed or got no usable answer. It only stops
  early after five or more unanswered rechecks, or after two minutes. Those minutes include the
  search's own time, so after a slow search, one dropped opening is enough.
- Each visit is printed under its date, with its own times, building and id. Its check-in, if it has
  one, is on the line above, and exactly that many minutes earlier.
- Each week that's fully booked or unknown has a note. With no itinerary, the first note gives the
  days that were searched. Given good input, it exits with 0 just if it printed an itinerary.

### Only tested
- Reading the options, the settings and the files is tested, and so is refusing bad ones.
- Turning a moment into the hospital's date and time is tested, and so is reading the dates and
  times in `can_come`. The proofs take both on trust. The time zone rules are built in, so build the
  program again when the local rules change.
- The calls are tested against servers that fail, stall and lose openings. That covers their
  addresses, their retries and time limits, finding `next` in a Link header, accepting a good reply,
  and that the last round rechecks every printed opening.
- It's tested that the servers are sent only visit types, dates and their own ids, and that a
  recheck asks for a fresh answer.
- The rest of the wording is tested. That's the counts of trips and waiting, the walks and waits,
  the other notes, and the reasons that they give. The reasons for a call that breaks down are
  mostly the HTTP library's own, and the tests only check that they give no advice to a programmer.
- The search's speed is tested on timetables with a great many ties.

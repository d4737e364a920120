# Reviews

## 8 January 2027, at 1597f28
Two bugs were found. No printed itinerary broke a rule, and nothing panicked.

### What was tried
All of it was run on the built program, against servers on the loopback address.
- 29,000 drawn runs against a new brute-force model, with check-ins, `can_come`, repeated types,
  vanishing openings, nights, and changes of the clocks in four zones. All agreed. Those with no
  check-ins also printed just what the build from before check-ins does.
- For speed, 9,000 drawn timetables of 4 to 13 weeks, a search for slow ones, and some made by hand.
- Odd ids, types and addresses, the limits of the request's numbers, repeated keys, 2,000 weeks, and
  the year 9999.
- Damaged, cut, stalled and compressed replies, and failing statuses, for weeks and for rechecks.

### Bug 1: a three-trip request takes minutes, and can then find nothing
**Input.** A heart monitor is fitted after a morning blood test and returned a day later, before an
afternoon consultation. Use example/campus.json, `--from 2031-01-06` and this request:

    {"visits": [{"type": "assess", "department": "clinic"},
                {"type": "blood", "department": "clinic"},
                {"type": "fit", "department": "clinic"},
                {"type": "return", "department": "clinic"},
                {"type": "consult", "department": "clinic"}],
     "gaps": [{"first": "assess", "then": "blood", "min_minutes": 1440},
              {"first": "blood", "then": "fit"},
              {"first": "fit", "then": "return", "min_minutes": 1380, "max_minutes": 1500},
              {"first": "return", "then": "consult"}]}

Every opening is at Main and lasts 15 minutes. They start at even steps, Monday to Friday, from
08:00 to before 10:00 for `blood`, from 15:00 to before 17:00 for `consult`, and from 08:00 to
before 17:00 for the rest, on Chicago's clocks. The servers answer at once.

**The right answer** is three itineraries on 6, 7 and 8 January, in seconds. README.md gives a few
seconds for a year of 110,000 openings, and about a second a week for five-minute steps. The program
itself prints them that quickly if the request also has `"can_come": {"notice_minutes": 1}`, which
rules nothing out.

**What it did.** It printed nothing for this long, and then the right answer:

| Step | Weeks | Openings | Time | With that `can_come` |
|-|-|-|-|-|
| 15 min | 26 | 16,120 | 64 s | not run |
| 15 min | 52 | 32,240 | 278 s | 2.2 s |
| 5 min | 4, the default | 7,440 | 88 s | 0.5 s |
| 5 min | 13 | 24,180 | killed after 120 s | not run |

It's worse if one opening has been taken. Over the 52 weeks, let only the `consult` at 15:00 on
Wed 8 Jan answer 404 to its recheck. The same plan fits a day later, and in every later week. But
after 253 s it exited with 3, and printed:

    Gone on rechecking: 1 opening
    The search stopped early, because rechecks kept failing

    No itinerary was found, but one may exist among what's unknown or left out.

The build from before check-ins is as slow on the third row.

### Bug 2: patients still read advice to programmers
**Input.** Ask for one `mri`, and have its week answer 200 with either of these:
1. `{"openings": null}`, as many servers write an empty list. `{"openings": null, "error": "down"}`
   does the same.
2. A list with an opening whose `start` is a number, such as `"start": 5`.

**The right answer** is that the week is unknown, with a reason in plain words. NOTES.md says "No
reason in a note names a setting or function of the code, or says how to mend it."

**What it did.** The week is rightly unknown, but its note ends with these reasons:

    openings: the response isn't the expected JSON: is null (to read that as empty, give the field an empty default, such as `= []`)
    openings[0].start: the response isn't the expected JSON: must be a date and time (a number needs a time.UnixSeconds or time.UnixMilliseconds field)

### For the owner to decide
These aren't bugs, since README.md or NOTES.md allows them. Each was seen, and could hurt a patient.
- **A walk before a midnight check-in isn't printed.** Blood ends at Main at 23:28, and the check-in
  for a 00:10 MRI is at Pavilion at 23:40. That's "2 trips, no waiting", with no word of the
  12-minute walk, which takes all of the time between them.
- **A first check-in isn't counted as waiting.** With 120 minutes' check-in, being there from 08:00
  to 12:10 ranks above being there from 10:50 to 13:45, for the same two visits.
- **A check-in may have passed when it's printed.** Without `notice_minutes`, one that was due two
  seconds after the command began was offered two seconds too late. Imaging turns latecomers away.
- **Nothing can be done during a check-in.** Blood at 09:35-09:45 in the building of a 10:00 MRI
  with 30 minutes' check-in gives "No itinerary fits". This is an open question in NOTES.md.
- **Any 404 to a recheck means "taken".** A server with no such route, which answers with an HTML
  404, gives "Gone on rechecking", "No itinerary fits in these weeks" and exit code 1.
- **Only some signs of paging are known.** An empty list with the headers `X-Next-Page: 2` and
  `X-Total-Count: 9` is "Fully booked", with exit code 1.
- **An opening that's rechecked as `"status": "booked"` is shown.**
- **One bad opening hides its whole week.** One that ends as it starts lost the week's good opening
  too. The week is called unknown.

## 8 January 2027, again, at a0992d9
One more bug was found. The code hasn't changed since the review above, so its two are still open.
No wrong itinerary was seen, and nothing panicked.

### What was tried
All of it was run on the built program, against servers on the loopback address.
- For speed, requests that have a `can_come`, so that bug 1 can't be why they're slow: 9,600 drawn
  timetables, a search for slow ones, and 22 made by hand, some with openings of mixed lengths.
- 4,000 busy three-week timetables, each run again with its visits reordered and its gaps and some
  openings repeated, and again with most unused openings removed. The three scores never changed.
- Servers that hang, restart, limit their rate or answer one call at a time, and a day whose
  openings have all gone. HTTPS with good and bad certificates, and a key in a server's address.
- Replies with repeated keys, two documents, other encodings or other forms of time, and error
  bodies that mention 404. Files given as pipes or links, or cut short, and 150 buildings.
- 598 time zones around their changes in 2027, 2031 and 2040, against Python's. All agreed but 11 in
  Canada, Morocco and Western Sahara. Those are unchecked, as the program's database is the newer.

### Bug 3: one longer opening a day makes a one-trip request take minutes, and can then find nothing
**Input.** A morning blood test and three other tests all come before an afternoon consultation. Use
example/campus.json, `--from 2031-01-06` and this request:

    {"visits": [{"type": "blood", "department": "clinic"},
                {"type": "ecg", "department": "clinic"},
                {"type": "echo", "department": "imaging"},
                {"type": "xray", "department": "imaging"},
                {"type": "consult", "department": "clinic"}],
     "gaps": [{"first": "blood", "then": "consult"}, {"first": "ecg", "then": "consult"},
              {"first": "echo", "then": "consult"}, {"first": "xray", "then": "consult"}]}

Every opening is at Main, Monday to Friday, on Chicago's clocks. `consult` has three a day:
15:00-15:30, 15:30-16:00 and 16:00-17:00. The others last 15 minutes and start at even steps, from
08:00 to before 10:00 for `blood`, and from 08:00 to before 17:00 for the rest. The servers answer
at once.

**The right answer** is three one-trip itineraries on 6 January that end with the 15:00 `consult`,
in seconds. README.md gives about a second a week for five-minute steps, and a few seconds for a
year of 110,000 openings. The program itself prints them that quickly if the 16:00 openings end at
16:30, though no itinerary uses those.

**What it did.** It printed nothing for this long, and then the right answer:

| Step | Weeks | Openings | Time | If the last `consult` ends at 16:30 |
|-|-|-|-|-|
| 5 min | 4, the default | 7,020 | 79 s | 0.3 s |
| 5 min | 13 | 22,815 | 232 s | not run |
| 15 min | 52 | 30,940 | 20 s | 1.0 s |

This isn't bug 1. The first row takes 82 s with `"can_come": {"notice_minutes": 1}`, and 54 s with
no gaps at all.

As with bug 1, one taken opening can then lose the answer. With five-minute steps and `--weeks 8`,
let only the `consult` at 15:00 on Mon 6 Jan answer 404 to its recheck. The same plan fits on every
later weekday, and `--weeks 1` offers Tuesday's. But after 157 s it exited with 3, and printed:

    Gone on rechecking: 1 opening
    The search stopped early, because rechecks kept failing

    No itinerary was found, but one may exist among what's unknown or left out.

### For the owner to decide
These add to the list above. Each was seen, and could hurt a patient, but README.md or NOTES.md
allows it or doesn't rule it out.
- **Reading the weeks has no time limit in all.** For five visits over a year, an imaging server
  that hangs means 198 s with nothing printed, and 503 s if both hang. It then exits with 3.
- **It can swamp a small server.** It makes eight calls at once, and gives each 5 s. With both
  departments on a server that answers one call at a time in 0.7 s, 8 of the 20 weeks were unknown,
  and it found nothing in 32 s. Asked in turn, those weeks would take 14 s.
- **A short outage or a few bad ids end the search.** Two seconds of 503s to rechecks used up all
  five rounds in 1.6 s, and it found nothing. So did 500s for just one type's openings on the first
  day, though every later day fitted.
- **A stay over midnight escapes the longest trip.** With a limit of 480 minutes, it offers a sleep
  study at 22:00-06:00 and blood at 06:10-06:20, as "2 trips". With no limit, that one stay ranks
  below blood at 09:00 and a wait of 12 h 50 min for the study, which is "1 trip".
- **"No itinerary fits in these weeks" doesn't say which weeks.** A gap of at least six weeks can
  never fit in the default four. With every day open, that line is all that's printed, with exit
  code 1.
- **A walk by way of a third visit isn't enough.** Main to Heart Center and Heart Center to Pavilion
  are 5 minutes each, and the direct walk is 25. Visits in that order at 09:00-09:10, 09:15-09:25
  and 09:30 give "No itinerary fits".
- **The zone `EST` is accepted, and has no summer time.** With it, a July MRI at 10:00 in New York
  is printed as "09:00-09:45 EST".
- **A recheck from a cache is trusted.** It asks for a fresh answer, but an opening that came back
  with `Age: 86400` was shown.

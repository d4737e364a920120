# Several Visits, One Trip

`onetrip` suggests times for someone who needs up to five hospital visits. It reads the clinic's and
the imaging department's openings a week at a time, and finds the three itineraries with the fewest
trips, then the least waiting, then the earliest finish. It rechecks their openings and prints them.
It books nothing.

## Running it
Build it with `stet build`, which writes tmp/main. To try it against made-up servers:

    python3 example/servers.py 8400 &
    sleep 1
    export CLINIC_URL=http://127.0.0.1:8400/clinic IMAGING_URL=http://127.0.0.1:8400/imaging
    tmp/main example/request.json --campus example/campus.json

It prints three itineraries like this one, and then any weeks that are fully booked or unknown.

    Itinerary 1: 1 trip, 2 h 15 min between visits
      Thu 28 Jan 2027
        13:45-13:55 CST  blood-draw at Main (clinic opening blood-draw.2027-01-28.69)
          walk 12 min to Imaging Pavilion, then wait 53 min
        15:00-15:45 CST  mri at Imaging Pavilion (imaging opening mri.2027-01-28.84)
          walk 15 min to Heart Center, then wait 55 min
        16:55-17:25 CST  cardiology at Heart Center (clinic opening cardiology.2027-01-28.107)

It searches four weeks from today, unless you pass `--weeks N` or `--from YYYY-MM-DD`. Five visits
over a year, with 110,000 openings, take a few seconds and about 70 MB.

| Exit code | Meaning |
|-|-|
| 0 | It printed one to three itineraries. |
| 1 | Everything was read, and no itinerary fits. |
| 2 | An option, a file or a setting is wrong. |
| 3 | It found none, but a week is unknown or some openings had to be left out. |

**The request** ([example](example/request.json)) is a file, or `-` for standard input. Each of its
`visits` has a `type` and a `department`, which is `clinic` or `imaging`. A visit is known by its
type, or by an optional `name`, which lets you ask for one type twice. Each of its `gaps` says that
the visit `first` comes before the visit `then`, with optional `min_minutes` and `max_minutes` from
the end of one to the start of the other. Any other field, such as a patient's name, is refused.

**The campus file** ([example](example/campus.json)) has the hospital's time zone, its buildings,
and one walk for each pair of them. Openings in any other building are left out, with a note.

**The servers** each answer two calls, under CLINIC_URL or IMAGING_URL. Times are RFC 3339.

| Call | Answer |
|-|-|
| `GET /openings?type=T&from=A&to=B` | `{"openings": [OPENING, …]}`, with all of that type that start at A or later and before B. An empty list means fully booked, so send 404 for a type that isn't offered. |
| `GET /openings/ID` | The OPENING if it's still open, or else 404 or 410. |

An answer has to have the status 200. A week is unknown if its answer has any other field that isn't
null, such as `error` or `next`, or a Link header that mentions `next`.

An OPENING is `{"id": "i7", "type": "mri", "building": "Main", "start": "2027-03-01T09:00:00-06:00",
"end": "2027-03-01T09:45:00-06:00"}`. Any other fields in it are ignored.

## How sure it is
**Checked on every run.** Each itinerary passes a check before it can be shown. That check is proved
to accept exactly those that have each visit once and respect every gap and walk, and never to accept
visits that overlap or are out of order.

**Proved.**
- Every opening in a suggested itinerary was rechecked, and passed each time. A recheck only passes
  if looking up that id at that department returned a matching opening. Converting a server's
  opening for that comparison is only tested.
- A week is only marked fully booked if the call for it returned an empty list. If the call failed,
  it's marked unknown.
- The outcome is only that nothing fits if no week is marked unknown, no building is marked as
  missing from the map, and no recheck went unanswered.
- The only calls that it makes are GETs.

**Only tested.**
- That the three are the best, and that none is missed. The search is compared with trying every
  combination, on more than 10,000 small hospitals.
- Reading the two files, looking up walks, the weeks' dates, the calls' addresses and replies, and
  the printed text. The whole command runs against servers that fail, stall and lose openings.
- That the servers are sent only visit types, dates and their own ids.

# Notes
"I" is the person who needs the visits, here and in the code. "My times" are when I can come.

## Rules that must always hold
1. Every itinerary has each visit that I asked for exactly once, in the order and with the gaps that
   I need.
2. I'm never due in two places at once, and I always have time to walk between buildings. I'm due
   at a visit from its check-in to its end.
3. No part of any trip is outside my times, and no trip is longer than I allow. Its check-ins are
   part of it.
4. Every visit that needs a check-in is printed with one, exactly that long before it starts.
5. I'm only shown openings that came back unchanged on rechecking.
6. No itinerary that fits my times and has fewer trips, or as many and less waiting, is passed over.
7. A week is never called fully booked because it couldn't be read, may have been read only in part,
   or has no opening that suits me. In the first two cases it's called unknown.
8. I'm told that nothing fits, or that nothing else does, only if nothing could have been missed.
   Whenever I get no itinerary, I'm told which days were searched.
9. Nothing is booked, and the servers learn nothing about who I am. The weeks that they're asked for
   don't depend on my times.
10. No reason in a note gives advice to a programmer, whatever a server sends.

## Other rules
- `--from` can't be in the past. An opening is left out, with no note, if it or its check-in starts
  before the command does. A check-in may be on the day before `--from`.
- Without `notice_minutes`, hours that have already passed aren't among my times. So if my only
  hours in an unknown week were earlier today, it hides nothing.
- A gap's limits are inclusive, and are elapsed minutes, even when the clocks change. A request
  whose order is a circle is refused. One whose gaps merely can't be met has no itinerary.
- When the clocks go back, my hours and away periods apply both times that the clocks read them.
  Those that the clocks skip cover no moment, so they neither offer time nor break a trip.
- A visit that runs past the last week searched has to lie in my times to its end.
- Minutes in `can_come` and `check_in_minutes` are written as a gap's are, so `60.0` is refused. A
  null `can_come`, `hours` or `longest_trip_minutes` counts as left out, but a null
  `check_in_minutes` is refused.
- "Outside your times" goes by type and department, so two visits of one type share a note. An
  opening that suits either one, with its check-in, prevents it, even if its building is unknown or
  it fails its recheck.
- A walk takes as long each way, and none is needed inside a building. The direct walk has to fit
  between any visit's end and a later one's check-in, even on different days or with a third visit
  between them.
- Itineraries with the same types, times and buildings count as one, whichever clinician they use,
  and even if two visits of one type have different check-ins.
- One malformed opening, or one of another type or week, loses its whole week, which "couldn't be
  read" even if the reply also has a sign of more.
- A week that "may have been read only in part" gives the first reason that applies: a field, a
  Link, and then Content-Range.
- A call is tried up to three times, for 5 s each, with no more than 20 s in all. A recheck waits
  1 s and then 2 s between its tries, and a week no more than 0.1 s and then 0.2 s. Either waits
  longer if the server's Retry-After asks it to.
- An opening that has changed on rechecking is counted apart from those that are gone. Its week
  isn't read again, and a change doesn't count toward the five rounds below.
- If a server lists one id twice with different details, each listing is rechecked by itself. The
  one that comes back unchanged may be shown, and one that doesn't counts as changed.
- After a recheck drops an opening, it searches again and rechecks all of the new choices. It stops
  early after five rounds in which a recheck went unanswered, or if a round drops an opening two
  minutes or more after the first search began. It then says so, and shows only those of the last
  round's itineraries that passed.
- A status that's given as a reason reads "the server responded with 403, and not 200", with its own
  number. One that isn't 2xx is the reason whatever its body, and a 3xx isn't followed. An id such
  as `..` reads "the id can't be put in an address", and a 2xx of over 16 MiB "the reply was too
  large".
- A body that isn't what the API describes reads "the response isn't the expected JSON". A fault in
  the list, an opening of it or an opening's field adds its place, as in ", at openings[0].start",
  or ", at start" for a recheck. Bad syntax has no place, and nor has a field beside the list. An
  opening of another type, week or id has a reason of its own.
- Times are compared exactly, but are printed without their seconds.
- Dropped openings are counted, but never named.

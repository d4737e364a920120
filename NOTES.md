# Notes

## Open questions
SPEC.md is a brief. These are the guesses that its owner should look at first.

- **What do the departments' servers speak?** The brief names no API, so README.md defines a small
  one. Only src/departments.stet knows it.
- **What is a trip?** All the visits that start on one calendar day in the hospital's time zone,
  however far apart. Visits at 23:30 and 00:15 are two trips.
- **Does walking count as waiting?** Yes: waiting is all the time between the visits of a trip.
  Otherwise a far building would beat a near one at the same times.
- **Should the three itineraries be varied?** They are simply the best three, so they may share
  openings, or differ by a few minutes.

## Rules that must always hold
1. Every itinerary has each visit that I asked for, exactly once.
2. My visits are in the order that I need, with the gaps that I need.
3. I'm never due in two places at once, and I always have time to walk between buildings.
4. I'm never shown an opening that vanished on rechecking, or that couldn't be rechecked.
5. A week that couldn't be read is called unknown, never fully booked.
6. No itinerary with fewer trips, or with as many and less waiting, is passed over.
7. Nothing is booked, and the servers learn nothing about who I am.

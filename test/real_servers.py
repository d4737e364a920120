#!/usr/bin/env python3
# Runs the built program over real sockets, on the example and then on five visits with a year of
# crowded days. It checks what's printed against the servers' own data.
import itertools
import json
import re
from datetime import date, datetime, timedelta

from launcher import example, port, servers, suggest

server = servers.start(port)
campus = json.loads((example / "campus.json").read_text())
walks = {frozenset(walk["between"]): walk["minutes"] for walk in campus["walks"]}


def minutes_between(first, then):
    length = datetime.fromisoformat(then["start"]) - datetime.fromisoformat(first["end"])
    return length / timedelta(minutes=1)


def check_itinerary(request, text):
    ids = re.findall(r"opening (\S+)\)", text)
    assert not any(servers.is_taken(name) for name in ids), text
    stops = [servers.find(name, server.per_day) for name in ids]
    assert sorted(stop["type"] for stop in stops) == sorted(v["type"] for v in request["visits"]), text

    by_type = {stop["type"]: stop for stop in stops}
    for gap in request["gaps"]:
        length = minutes_between(by_type[gap["first"]], by_type[gap["then"]])
        assert gap.get("min_minutes", 0) <= length <= gap.get("max_minutes", length), text

    check_ins = {visit["type"]: visit.get("check_in_minutes", 0) for visit in request["visits"]}
    for first, then in itertools.combinations(stops, 2):
        ends = frozenset([first["building"], then["building"]])
        walk = walks[ends] if len(ends) == 2 else 0
        assert minutes_between(first, then) >= walk + check_ins[then["type"]], text

    printed = re.findall(r"(\d\d:\d\d) \w+  check in for (\S+) .*\n +(\d\d:\d\d)-.*  \2 at ", text)
    assert {kind: datetime.strptime(start, "%H:%M") - datetime.strptime(due, "%H:%M")
            for due, kind, start in printed} == {
        kind: timedelta(minutes=minutes) for kind, minutes in check_ins.items() if minutes}, text

    # The servers' openings are all in Chicago's daytime, so a trip is one of UTC's days too.
    can_come = request.get("can_come", {})
    for _, same_day in itertools.groupby(stops, key=lambda stop: stop["start"][:10]):
        trip = list(same_day)
        length = check_ins[trip[0]["type"]] - minutes_between(trip[-1], trip[0])
        assert length <= can_come.get("longest_trip_minutes", length), text

    if "hours" in can_come:
        [hours] = can_come["hours"]
        assert all(day.lower() in hours["days"] for day in re.findall(r"(?m)^  (\w{3}) ", text)), text
        for start, end in re.findall(r"(\d\d:\d\d)-(\d\d:\d\d)", text):
            assert hours["from"] <= start and end <= hours["to"], text


def check_run(request, weeks):
    """Returns the first line of each itinerary."""
    output = suggest(request, "2099-01-05", weeks, time_limit=120)
    itineraries = [part for part in output.split("\n\n") if part.startswith("Itinerary")]
    assert len(itineraries) == 3 and "Unknown" not in output, output
    for text in itineraries:
        check_itinerary(request, text)
    return [text.splitlines()[0] for text in itineraries]


check_run(json.loads((example / "request.json").read_text()), weeks=4)

# About 110,000 openings.
server.per_day = 60
visits = [{"type": kind, "department": facts[0]} for kind, facts in servers.TYPES.items()]
titles = check_run({"visits": visits, "gaps": []}, weeks=52)
assert all("1 trip," in title for title in titles), titles

gaps = [
    {"first": "blood-draw", "then": "mri", "min_minutes": 240, "max_minutes": 300},
    {"first": "mri", "then": "cardiology", "min_minutes": 7 * 1440, "max_minutes": 14 * 1440},
]
titles = check_run({"visits": visits, "gaps": gaps}, weeks=52)
assert all("2 trips," in title for title in titles), titles

# A parent's hours, with a break every two hours for the first 300 days.
hours = [{"days": ["mon", "tue", "wed", "thu", "fri"], "from": "09:30", "to": "14:30"}]
days = [date(2099, 1, 5) + timedelta(days=n) for n in range(300)]
away = [{"from": f"{day}T{hour:02}:00", "to": f"{day}T{hour:02}:01"}
        for day in days for hour in range(0, 24, 2)]
titles = check_run({"visits": visits, "gaps": [], "can_come": {"hours": hours, "away": away}}, weeks=52)
assert all("1 trip," in title for title in titles), titles

# One trip would take 165 minutes, so it only just doesn't fit on any day.
titles = check_run({"visits": visits, "gaps": [], "can_come": {"longest_trip_minutes": 160}}, weeks=52)
assert all("2 trips," in title for title in titles), titles

gaps = [{"first": "blood-draw", "then": "x-ray", "max_minutes": 30}]
titles = check_run({"visits": visits, "gaps": gaps, "can_come": {"longest_trip_minutes": 45}}, weeks=52)
assert all("4 trips," in title for title in titles), titles

# Check-ins add hours of waiting to every trip, and at 105 minutes one trip only just doesn't fit.
for minutes, trips in [(60, "1 trip,"), (105, "2 trips,")]:
    early = [{**visit, "check_in_minutes": minutes} for visit in visits]
    titles = check_run({"visits": early, "gaps": []}, weeks=52)
    assert all(trips in title for title in titles), titles

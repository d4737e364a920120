#!/usr/bin/env python3
# Runs the built program on hospitals whose weekdays are all alike, and so have a great many
# itineraries that tie. Each run has to give the right answer in under ten seconds.
import re
import threading
from dataclasses import dataclass, replace
from datetime import date, datetime, timedelta
from urllib.parse import parse_qsl, urlsplit

from launcher import port, servers, suggest


def opening(kind, day, minute, length):
    is_summer = date(2031, 3, 9) <= day < date(2031, 11, 2)
    midnight = datetime.fromisoformat(f"{day}T00:00:00{'-05:00' if is_summer else '-06:00'}")
    start = midnight + timedelta(minutes=minute)
    return {"id": f"{kind}.{day}.{minute}", "type": kind, "building": "Main",
            "start": start.isoformat(), "end": (start + timedelta(minutes=length)).isoformat()}


class Handler(servers.Handler):
    def do_GET(self):
        url = urlsplit(self.path)
        query = dict(parse_qsl(url.query))
        name = url.path.split("/")[-1]
        if name == "openings":
            monday = date.fromisoformat(query["from"][:10])
            self.reply(200, {"openings": [
                opening(query["type"], monday + timedelta(days=n), minute, length)
                for n in range(5) for minute, length in server.timetable[query["type"]].items()]})
        elif name == server.taken:
            self.reply(404, {})
        else:
            kind, day, minute = name.split(".")
            length = server.timetable[kind][int(minute)]
            self.reply(200, opening(kind, date.fromisoformat(day), int(minute), length))


server = servers.Server(("127.0.0.1", port), Handler)
threading.Thread(target=server.serve_forever, daemon=True).start()


def steps(first_hour, last_hour, step):
    """Returns a day's openings, as their lengths by the minutes at which they start."""
    return {minute: 15 for minute in range(60 * first_hour, 60 * last_hour, step)}


@dataclass
class Search:
    """A request for one visit of each type in `timetable`, and what the servers have for it."""
    timetable: dict
    gaps: list
    weeks: int = 4
    can_come: dict = None
    check_in_minutes: int = 0
    taken: str = None  # the id of an opening that's gone on rechecking

    def request(self):
        visits = [{"type": kind, "department": "imaging" if kind in ("echo", "xray") else "clinic",
                   "check_in_minutes": self.check_in_minutes} for kind in self.timetable]
        return {"visits": visits, "gaps": self.gaps, "can_come": self.can_come}


@dataclass
class Answer:
    """What all three itineraries have in common. A stop is its start and its type."""
    title: str
    last_days: list
    last_stop: str
    first_stop: str = None  # if they agree on it


def check_run(search, answer):
    server.timetable, server.taken = search.timetable, search.taken
    output = suggest(search.request(), "2031-01-06", search.weeks, time_limit=10)

    paragraphs = output.split("\n\n")
    notes = ["Gone on rechecking: 1 opening"] if search.taken else []
    assert paragraphs[3:] == notes + ["Nothing has been booked.\n"], output
    for number, text in enumerate(paragraphs[:3], 1):
        assert text.splitlines()[0] == f"Itinerary {number}: {answer.title} between visits", output
        days = re.findall(r"(?m)^  (\w.*) Jan 2031", text)
        assert days[-len(answer.last_days):] == answer.last_days, output
        stops = [" ".join(stop) for stop in re.findall(r"(\d\d:\d\d)-\S+ CST  (\w+)", text)]
        assert len(stops) == 5 and stops[-1] == answer.last_stop, output
        assert answer.first_stop in (None, stops[0]), output


notice = {"notice_minutes": 1}

# Four tests before a consultation, whose last opening each day is longer than its others.
tests = {"blood": steps(8, 10, 5), **{kind: steps(8, 17, 5) for kind in ("ecg", "echo", "xray")}}
consultation = Search({**tests, "consult": {900: 30, 930: 30, 960: 60}},
                      gaps=[{"first": kind, "then": "consult"} for kind in tests])
one_trip = Answer("1 trip, 4 h 5 min", ["Mon 6"], "15:00 consult", first_stop="09:55 blood")
for can_come in [None, notice]:
    check_run(replace(consultation, can_come=can_come), one_trip)
    check_run(replace(consultation, can_come=can_come, gaps=[]), one_trip)
check_run(replace(consultation, check_in_minutes=10), one_trip)
check_run(replace(consultation, weeks=8, taken="consult.2031-01-06.900"),
          replace(one_trip, last_days=["Tue 7"]))


def heart_monitor(step):
    """A monitor is fitted after a morning blood test, and returned before a consultation."""
    all_day = steps(8, 17, step)
    return Search(
        {"assess": all_day, "blood": steps(8, 10, step), "fit": all_day, "return": all_day,
         "consult": steps(15, 17, step)},
        gaps=[{"first": "assess", "then": "blood", "min_minutes": 1440},
              {"first": "blood", "then": "fit"},
              {"first": "fit", "then": "return", "min_minutes": 1380, "max_minutes": 1500},
              {"first": "return", "then": "consult"}])


three_trips = Answer("3 trips, 3 h 20 min", ["Mon 6", "Tue 7", "Wed 8"], "15:00 consult")
for can_come in [None, notice]:
    check_run(replace(heart_monitor(5), can_come=can_come), three_trips)
check_run(replace(heart_monitor(5), check_in_minutes=10), three_trips)
check_run(replace(heart_monitor(15), weeks=52, taken="consult.2031-01-08.900"),
          Answer("3 trips, 3 h 30 min", ["Thu 9"], "15:00 consult"))
check_run(replace(heart_monitor(5), weeks=26), three_trips)

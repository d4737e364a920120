#!/usr/bin/env python3
# Runs the built program on hospitals whose weekdays are all alike, and so have a great many
# itineraries that tie. Each run has to give the right answer in under ten seconds.
import json
import os
import pathlib
import re
import subprocess
import sys
import threading
import time
from datetime import date, datetime, timedelta
from urllib.parse import parse_qsl, urlsplit

example = pathlib.Path(__file__).resolve().parent.parent / "example"
sys.path.insert(0, str(example))
import servers


def opening(kind, day, minute, length):
    is_summer = date(2031, 3, 9) <= day < date(2031, 11, 2)
    midnight = datetime.fromisoformat(f"{day}T00:00:00{'-05:00' if is_summer else '-06:00'}")
    start = midnight + timedelta(minutes=minute)
    return {"id": f"{kind}.{day}.{minute}", "type": kind, "building": "Main",
            "start": start.isoformat(), "end": (start + timedelta(minutes=length)).isoformat()}


class Handler(servers.Handler):
    def do_GET(self):
        url = urlsplit(self.path)
        query = dict(parse_qsl(url.query))
        name = url.path.split("/")[-1]
        if name == "openings":
            monday = date.fromisoformat(query["from"][:10])
            self.reply(200, {"openings": [
                opening(query["type"], monday + timedelta(days=n), minute, length)
                for n in range(5) for minute, length in server.timetable[query["type"]].items()]})
        elif name == server.taken:
            self.reply(404, {})
        else:
            kind, day, minute = name.split(".")
            length = server.timetable[kind][int(minute)]
            self.reply(200, opening(kind, date.fromisoformat(day), int(minute), length))


server = servers.Server(("127.0.0.1", int(os.environ["PORT"])), Handler)
threading.Thread(target=server.serve_forever, daemon=True).start()
address = f"http://127.0.0.1:{server.server_port}"


def steps(first_hour, last_hour, step):
    """Returns a day's openings, as their lengths by the minutes at which they start."""
    return {minute: 15 for minute in range(60 * first_hour, 60 * last_hour, step)}


def check_run(timetable, fields, weeks, title, days, ends, taken=None, check_in_minutes=0):
    """`ends` has the start and type of each itinerary's first visit, or None, and of its last."""
    server.timetable, server.taken = timetable, taken
    visits = [{"type": kind, "department": "imaging" if kind in ("echo", "xray") else "clinic",
               "check_in_minutes": check_in_minutes} for kind in timetable]
    began = time.monotonic()
    output = subprocess.run(
        [os.environ["PROGRAM"], "-", "--campus", example / "campus.json",
         "--from", "2031-01-06", "--weeks", str(weeks)],
        env={**os.environ, "CLINIC_URL": f"{address}/clinic", "IMAGING_URL": f"{address}/imaging"},
        input=json.dumps({"visits": visits, **fields}), stdout=subprocess.PIPE, text=True,
        check=True, timeout=10,
    ).stdout
    print(f"{title}, {weeks} weeks: {time.monotonic() - began:.1f} s")

    paragraphs = output.split("\n\n")
    notes = ["Gone on rechecking: 1 opening"] if taken else []
    assert paragraphs[3:] == notes + ["Nothing has been booked.\n"], output
    for number, text in enumerate(paragraphs[:3], 1):
        assert text.splitlines()[0] == f"Itinerary {number}: {title} between visits", output
        assert re.findall(r"(?m)^  (\w.*) Jan 2031", text)[-len(days):] == days, output
        stops = [" ".join(stop) for stop in re.findall(r"(\d\d:\d\d)-\S+ CST  (\w+)", text)]
        assert len(stops) == 5 and ends[0] in (None, stops[0]) and ends[1] == stops[-1], output


# Four tests before a consultation, whose last opening each day is longer than its others.
tests = {"blood": steps(8, 10, 5), **{kind: steps(8, 17, 5) for kind in ("ecg", "echo", "xray")}}
consultation = {**tests, "consult": {900: 30, 930: 30, 960: 60}}
in_order = {"gaps": [{"first": kind, "then": "consult"} for kind in tests]}
notice = {"can_come": {"notice_minutes": 1}}
title, ends = "1 trip, 4 h 5 min", ("09:55 blood", "15:00 consult")
for fields in [in_order, {}, {**in_order, **notice}, notice]:
    check_run(consultation, fields, 4, title, ["Mon 6"], ends)
check_run(consultation, in_order, 4, title, ["Mon 6"], ends, check_in_minutes=10)
check_run(consultation, in_order, 8, title, ["Tue 7"], ends, taken="consult.2031-01-06.900")


def heart_monitor(step):
    all_day = steps(8, 17, step)
    return {"assess": all_day, "blood": steps(8, 10, step), "fit": all_day, "return": all_day,
            "consult": steps(15, 17, step)}


# A monitor is fitted after a morning blood test, and returned before the next day's consultation.
in_order = {"gaps": [{"first": "assess", "then": "blood", "min_minutes": 1440},
                     {"first": "blood", "then": "fit"},
                     {"first": "fit", "then": "return", "min_minutes": 1380, "max_minutes": 1500},
                     {"first": "return", "then": "consult"}]}
title, days, ends = "3 trips, 3 h 20 min", ["Mon 6", "Tue 7", "Wed 8"], (None, "15:00 consult")
for fields in [in_order, {**in_order, **notice}]:
    check_run(heart_monitor(5), fields, 4, title, days, ends)
check_run(heart_monitor(5), in_order, 4, title, days, ends, check_in_minutes=10)
check_run(heart_monitor(15), in_order, 52, "3 trips, 3 h 30 min", ["Thu 9"], ends,
          taken="consult.2031-01-08.900")
check_run(heart_monitor(5), in_order, 26, title, days, ends)

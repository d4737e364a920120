"""Made-up clinic and imaging servers, under /clinic and /imaging on one local port.

    python3 example/servers.py PORT

serves for ten minutes. One opening in ten is taken by the time that it's rechecked.
"""
import functools
import json
import random
import sys
import threading
import time
from datetime import date, datetime, timedelta, timezone
from http.server import BaseHTTPRequestHandler, ThreadingHTTPServer
from urllib.parse import parse_qsl, urlsplit

# Each type's department, building and length in minutes.
TYPES = {
    "blood-draw": ("clinic", "Main", 10),
    "cardiology": ("clinic", "Heart Center", 30),
    "physio": ("clinic", "Main", 45),
    "mri": ("imaging", "Imaging Pavilion", 45),
    "x-ray": ("imaging", "Imaging Pavilion", 15),
}


@functools.cache
def openings_on(kind, day, per_day):
    """Returns a day's openings by id. They start from 14:00 to 22:55 UTC, and never change."""
    _, building, minutes = TYPES[kind]
    doors_open = datetime(day.year, day.month, day.day, 14, tzinfo=timezone.utc)
    openings = {}
    for step in random.Random(f"{kind} {day}").sample(range(108), per_day):
        start = doors_open + timedelta(minutes=5 * step)
        end = start + timedelta(minutes=minutes)
        name = f"{kind}.{day}.{step}"
        openings[name] = {"id": name, "type": kind, "building": building,
                          "start": start.isoformat(), "end": end.isoformat()}
    return openings


def find(name, per_day):
    kind, day, _ = name.split(".")
    return openings_on(kind, date.fromisoformat(day), per_day)[name]


def is_taken(name):
    return random.Random(name).random() < 0.1


class Handler(BaseHTTPRequestHandler):
    def do_GET(self):
        url = urlsplit(self.path)
        query = dict(parse_qsl(url.query))
        per_day = self.server.per_day
        match url.path.split("/")[1:]:
            case [department, "openings"] if TYPES.get(query["type"], [None])[0] == department:
                start, end = (datetime.fromisoformat(query[key]) for key in ("from", "to"))
                days = (start.date() + timedelta(days=n) for n in range(8))
                nearby = (o for day in days for o in openings_on(query["type"], day, per_day).values())
                self.reply(200, {"openings": [
                    o for o in nearby if start <= datetime.fromisoformat(o["start"]) < end]})
            case [_, "openings", name] if not is_taken(name):
                self.reply(200, find(name, per_day))
            case _:
                self.reply(404, {})

    def reply(self, status, value):
        body = json.dumps(value).encode()
        self.send_response(status)
        self.send_header("Content-Length", str(len(body)))
        self.end_headers()
        self.wfile.write(body)

    def log_message(self, *_):
        pass


class Server(ThreadingHTTPServer):
    request_queue_size = 64


def start(port, per_day=3):
    server = Server(("127.0.0.1", port), Handler)
    server.per_day = per_day
    threading.Thread(target=server.serve_forever, daemon=True).start()
    return server


if __name__ == "__main__":
    start(int(sys.argv[1]))
    time.sleep(600)

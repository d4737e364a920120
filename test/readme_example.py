#!/usr/bin/env python3
# Runs the built program on the example that README.md shows.
import json
import re
import textwrap

from launcher import example, port, servers, suggest

BEGINNING = """\
Itinerary 1: 1 trip, 2 h 10 min between visits
  Sun 12 Jan 2031
    09:55-10:05 CST  blood-draw at Main (clinic opening blood-draw.2031-01-12.23)
      walk 12 min to Imaging Pavilion, then wait 53 min
    11:10-11:55 CST  mri at Imaging Pavilion (imaging opening mri.2031-01-12.38)
      walk 15 min to Heart Center, then wait 50 min
    13:00-13:30 CST  cardiology at Heart Center (clinic opening cardiology.2031-01-12.60)

"""

assert textwrap.indent(BEGINNING, "    ") in (example.parent / "README.md").read_text()

servers.start(port)
request = json.loads((example / "request.json").read_text())
output = suggest(request, "2031-01-06", weeks=4, time_limit=120)

assert output.startswith(BEGINNING), output
paragraphs = output.split("\n\n")
assert paragraphs[3:] == ["Gone on rechecking: 1 opening", "Nothing has been booked.\n"], output
for number, (text, day) in enumerate(zip(paragraphs, ["12", "18", "27"]), 1):
    assert text.splitlines()[0] == f"Itinerary {number}: 1 trip, 2 h 10 min between visits", output
    assert re.findall(r"(?m)^  \w+ (\d+) Jan 2031", text) == [day], output

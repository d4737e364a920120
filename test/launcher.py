"""What the scripts share: the example's folder and servers, and running the built program."""
import json
import os
import pathlib
import subprocess
import sys
import time

example = pathlib.Path(__file__).resolve().parent.parent / "example"
sys.path.insert(0, str(example))
import servers

port = int(os.environ["PORT"])


def suggest(request, first_day, weeks, time_limit):
    """Returns what's printed for this request on the example's campus, with the servers at `port`.

    The program has to exit with 0 within `time_limit` seconds.
    """
    url = f"http://127.0.0.1:{port}"
    began = time.monotonic()
    output = subprocess.run(
        [os.environ["PROGRAM"], "-", "--campus", example / "campus.json",
         "--from", first_day, "--weeks", str(weeks)],
        env={**os.environ, "CLINIC_URL": f"{url}/clinic", "IMAGING_URL": f"{url}/imaging"},
        input=json.dumps(request), stdout=subprocess.PIPE, text=True, check=True,
        timeout=time_limit,
    ).stdout
    title = output.splitlines()[0].removeprefix("Itinerary 1: ")
    print(f"{title}, {weeks} weeks: {time.monotonic() - began:.1f} s")
    return output

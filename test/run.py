#!/usr/bin/env python3
# Runs the built program, $PROGRAM, over real sockets, on five years of notes about a large herd.
import datetime
import os
import pathlib
import shutil
import subprocess
import sys
import threading

example = pathlib.Path(__file__).resolve().parent.parent / "example"
sys.dont_write_bytecode = True
sys.path.insert(0, str(example))
import stand_in

COWS, YEARS = 500, 5

server = stand_in.Server(int(os.environ["PORT"]))
threading.Thread(target=server.serve_forever, daemon=True).start()
url = f"http://127.0.0.1:{server.server_port}"
os.environ.update(
    REGISTER_URL=f"{url}/register", REGISTER_TOKEN="a", CHORES_URL=f"{url}/chores", CHORES_TOKEN="b"
)

today = datetime.date.today()


def days_ago(days):
    return str(today - datetime.timedelta(days))


# Ben notes everything that Ann does, a day later.
year = [(0, "calved"), (0, "moved fresh"), (20, "moved north"), (85, "bred Atlas"), (120, "pregnant")]
os.mkdir("notes")
shutil.copy(example / "farm.json", "notes")
for person, delay in [("ann", 0), ("ben", 1)]:
    with open(f"notes/{person}.txt", "w") as notes:
        for cow in range(COWS):
            for years_ago in range(YEARS):
                for day, what in year:
                    print(days_ago(310 + 365 * years_ago - day - delay), cow, what, file=notes)

for _ in range(2):
    run = subprocess.run([os.environ["PROGRAM"], "notes"], capture_output=True, text=True)
    assert (run.returncode, run.stderr) == (0, ""), run
    assert run.stdout.count("dry off") == COWS, run.stdout
    assert [len(entries) for entries in stand_in.entries.values()] == [YEARS * len(year)] * COWS
    assert [len(chores) for chores in stand_in.chores.values()] == [2] * COWS

# These are the formats that README.md gives.
assert stand_in.entries["7"][-2] == {
    "action": "record",
    "event": {"date": days_ago(225), "what": {"bred": "atlas"}},
    "noted_by": ["ann"],
}
assert stand_in.entries["7"][-1]["event"]["what"] == "pregnant"
assert stand_in.chores["7"]["barn-1"] == {
    "id": "barn-1",
    "version": 1,
    "job": "dry off",
    "due": days_ago(5),
    "pen": "north",
    "status": "open",
    "source": {"after": "breeding", "date": days_ago(225), "days": 220},
}

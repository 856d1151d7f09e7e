#!/usr/bin/env python3
# Runs the built program, $PROGRAM, over a real socket on about 700,000 readings. To try more, set
# STATIONS and DAYS.
import csv
import datetime
import os
import pathlib
import subprocess
import sys
import time

sys.dont_write_bytecode = True
import servers

HEADER = "station,time,fault,sensor_level,hand_level\n"

stations = int(os.environ.get("STATIONS", 10))
days = int(os.environ.get("DAYS", 730))
network = servers.Network(stations, days)
servers.serve(network, int(os.environ["PORT"]))
url = f"http://127.0.0.1:{os.environ['PORT']}"


def run(*arguments):
    began = time.monotonic()
    settings = {**os.environ, "LEVELS_URL": url, "RATINGS_URL": url}
    output = subprocess.check_output([os.environ["PROGRAM"], *arguments], env=settings, text=True)
    print(*arguments, f"took {time.monotonic() - began:.1f} s:", output, end="")
    return output


def summary(recomputed, revised):
    return f"days: {stations * days}, recomputed: {recomputed}, revised: {revised}\n"


def rows(path):
    with open(path, newline="") as file:
        return list(csv.DictReader(file))


assert run("update", "out") == summary(stations * days, 0)
assert run("update", "out") == summary(0, 0)
first = rows("out/flows.csv")
assert all(row["quality"] == "good" for row in first)

# A spike on the first day, and a resurvey that moves another station's zero from January 11.
spike = {"station": "station-1", "time": "2000-01-01T12:07:00-04:00", "source": "automatic"}
network.corrections.append({"type": "reading", **spike, "level": 99})
zeros = network.ratings["station-2"]["zeros"]
zeros[0]["until"] = "2000-01-11T00:00:00-04:00"
zeros.append({"from": zeros[0]["until"], "elevation": 10.25})
assert run("update", "out") == summary(days - 9, days - 9)
assert rows("out/flows.csv")[0] == {**first[0], "flow_m3s": "", "quality": "above_table"}

network.corrections.append({"type": "withdrawal", **spike})
assert run("update", "out") == summary(1, 1)
assert rows("out/flows.csv")[0] == first[0]
assert len(rows("out/revised.csv")) == days - 8

# Every station gets a sensor. An observer's slip then sets aside all that one of them has sent,
# until a check on the last day limits its reach.
for rating in network.ratings.values():
    rating["sensors"] = [
        {"from": servers.START.isoformat(), "lowest": -1, "highest": 15, "tolerance": 0.1}
    ]
assert run("update", "out") == summary(0, 0)
assert run("faults", "out") == HEADER

sensed = network.change(0)
network.corrections.append({**sensed, "source": "manual", "level": 2})
assert run("update", "out") == summary(days, days)
assert sum(row["quality"] == "sensor_fault" for row in rows("out/flows.csv")) == days - 1

last_day = network.change((days - 1) * servers.READINGS_A_DAY * stations)
network.corrections.append({**last_day, "source": "manual"})
assert run("update", "out") == summary(1, 1)
faults = HEADER + f"station-1,{sensed['time']},disagrees,7.000,2.000\n"
assert run("faults", "out") == faults

assert run("rebuild", "fresh") == summary(stations * days, 0)
assert pathlib.Path("fresh/flows.csv").read_bytes() == pathlib.Path("out/flows.csv").read_bytes()
assert run("faults", "fresh") == faults

# By the real clock, yesterday has ended and tomorrow hasn't, even if midnight passes meanwhile.
now = datetime.datetime.now(servers.START.tzinfo)
yesterday, tomorrow = now - datetime.timedelta(days=1), now + datetime.timedelta(days=1)
for taken in [yesterday, tomorrow]:
    network.corrections.append({**sensed, "time": taken.isoformat()})
assert run("update", "out") == f"days: {stations * days + 1}, recomputed: 2, revised: 0\n"
assert max(row["date"] for row in rows("out/flows.csv")) == yesterday.date().isoformat()

# It needs no setting, and doesn't create the folder that it's given.
command = [os.environ["PROGRAM"], "faults"]
assert subprocess.check_output([*command, "out"], env={}, text=True) == faults
assert subprocess.run([*command, "missing"], env={}).returncode == 3
assert not os.path.exists("missing")

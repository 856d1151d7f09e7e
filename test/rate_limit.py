#!/usr/bin/env python3
# Runs the built program, $PROGRAM, against a server that allows 2 requests a second in real time.
# To try more, set STATIONS.
import os
import pathlib
import subprocess
import sys

sys.dont_write_bytecode = True
import servers

stations = int(os.environ.get("STATIONS", 12))
network = servers.Network(stations, day_count=15)
servers.serve(network, int(os.environ["PORT"]))
settings = {**os.environ, "LEVELS_URL": os.environ["URL"], "RATINGS_URL": os.environ["URL"]}


def flows_in(folder):
    command = [os.environ["PROGRAM"], "update", folder]
    output = subprocess.check_output(command, env=settings, text=True)
    assert output == f"days: {stations * 15}, recomputed: {stations * 15}, revised: 0\n"
    return pathlib.Path(folder, "flows.csv").read_bytes()


unlimited = flows_in("unlimited")
for folder, headers in [("told", {"Retry-After": "1"}), ("untold", {})]:
    network.refusal_headers = headers
    assert flows_in(folder) == unlimited

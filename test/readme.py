#!/usr/bin/env python3
# Runs the commands under "Try it" in README.md, and expects the output that's shown there.
import os
import pathlib
import re
import subprocess
import sys

sys.dont_write_bytecode = True
import servers

readme = (pathlib.Path(__file__).parent.parent / "README.md").read_text(encoding="utf-8")
examples = re.findall(r"```sh\n([^`]*)```\s*```text\n([^`]*)```", readme)
assert len(examples) == 2

servers.serve(servers.example(), int(os.environ["PORT"]))
settings = {**os.environ, "LEVELS_URL": os.environ["URL"], "RATINGS_URL": os.environ["URL"]}


def without_run_date(text):
    return re.sub(r"(?m)^1,\d{4}-\d\d-\d\d,", "1,today,", text)


for commands, shown in examples:
    script = commands.replace("tmp/main", '"$PROGRAM"')
    output = subprocess.check_output(["sh", "-ec", script], env=settings, text=True)
    assert without_run_date(output) == without_run_date(shown), output

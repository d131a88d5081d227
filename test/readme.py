#!/usr/bin/env python3
"""Runs README.md's example as it's shown, apart from starting and stopping the server."""
import json, os, pathlib, re, subprocess

from helpers.service import ADMIN, PORTS, two_copies

readme = (pathlib.Path(__file__).parent.parent / "README.md").read_text()
_start, *blocks, _stop = re.findall(r"```sh\n(.*?)```", readme, re.DOTALL)
commands = "".join(blocks).replace(":8080", f":{PORTS[0]}")
described = re.findall(r"^\d\. `(\w+)` (\w+):", readme, re.MULTILINE)

with two_copies():
    printed = subprocess.check_output(["sh", "-e", "-c", commands], env={**os.environ, "ADMIN_TOKEN": ADMIN}, text=True)
    assert '"error"' not in printed, printed
    plan, job, *steps, jobs, units = map(json.loads, printed.split())

    for proposed in [plan, job]:
        assert [(step["reason"], step["move"]["part"]) for step in proposed["steps"]] == described
        assert [(hole["unit"], hole["slot"]) for hole in proposed["holes"]] == [("P2", "camera")]
    assert [step["warnings"] for step in steps] == [[]] * 6
    assert [each["state"] for each in jobs["items"]] == ["done"]

    p1, p2 = units["items"]
    assert p1["is_working"] and p2["slots"] == [{"slot": "camera", "state": "empty"}]

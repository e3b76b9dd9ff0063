#!/usr/bin/env python3
# Sends SIGTERM to a run whose terminal is open, but has stopped taking output.
import json, os, signal
from driver import read
from keeping import expect_kept, grid, run_with_keep

example = os.path.join(os.path.dirname(__file__), "../examples/mail.json")
with run_with_keep(json.loads(read(example)), is_spoiled=True) as run:
    run.is_reading = False
    for _ in range(200):
        run.press(".")
        run.pause(0.02)
    run.signal(signal.SIGTERM)
    run.wait_for("rescue", lambda: os.path.exists("d.json.rescued"), 10)
    assert '"label": "KEEP"' in read("d.json.rescued") and read("d.json") == "other"
    expect_kept(run, is_spoiled=True)

# This terminal has room for the end of the screen, but not for the design that's printed.
with run_with_keep(grid(10, 100, 120), is_spoiled=True) as run:
    run.is_reading = False
    run.signal(signal.SIGTERM)
    expect_kept(run, is_spoiled=True)

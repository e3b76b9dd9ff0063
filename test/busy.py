#!/usr/bin/env python3
# Ends runs that are in the middle of a long check, or have many keys waiting.
import json, re, signal
from driver import RIGHT, Run, grid, read

for is_spoiled, closes_terminal in [(True, True), (True, False), (False, True)]:
    with Run(grid(100, 100, 9999), is_spoiled) as run:
        run.press("c")
        run.pause(1)
        run.close() if closes_terminal else run.signal(signal.SIGTERM)
        run.expect_kept()
        kept = json.loads(read(run.kept_in()))
        if not closes_terminal:
            run.wait_for("message", lambda: b"also in d.json.rescued" in run.output, 10)
            assert b'"label": "KEEP"' in run.output and run.code == -signal.SIGTERM
            assert b"A bug" not in run.output  # Dropping the check isn't a fault.

    with Run(kept, is_spoiled=False):  # What was kept can be opened.
        pass

with Run(grid(1, 500, 2000), is_spoiled=True) as run:
    run.press(RIGHT * 60)
    run.pause(2)
    run.close()
    shown = re.findall(r"“KEEP”, a button, \d+×1 at column (\d+)", run.output.decode(errors="ignore"))
    assert run.expect_kept()["across"]["position"] >= int(shown[-1])

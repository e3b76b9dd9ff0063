#!/usr/bin/env python3
# Ends runs that are in the middle of a long check, or have many keys waiting.
import re, signal
from driver import RIGHT
from keeping import expect_kept, grid, run_with_keep

for is_spoiled, closes_terminal in [(True, True), (True, False), (False, True)]:
    with run_with_keep(grid(100, 100, 9999), is_spoiled) as run:
        run.press("c")
        run.pause(1)
        run.close() if closes_terminal else run.signal(signal.SIGTERM)
        kept = expect_kept(run, is_spoiled)
        if not closes_terminal:
            run.wait_for("message", lambda: b"also in d.json.rescued" in run.output, 10)
            assert b'"label": "KEEP"' in run.output and run.code == -signal.SIGTERM
            assert b"A bug" not in run.output  # Dropping the check isn't a fault.

    with run_with_keep(kept, is_spoiled=False):  # What was kept can be opened.
        pass

with run_with_keep(grid(1, 500, 2000), is_spoiled=True) as run:
    run.press(RIGHT * 60)
    run.pause(2)
    run.close()
    shown = re.findall(r"“KEEP”, a button, \d+×1 at column (\d+)", run.output.decode(errors="ignore"))
    keep = expect_kept(run, is_spoiled=True)["pages"][0]["controls"][-1]
    assert keep["across"]["position"] >= int(shown[-1])

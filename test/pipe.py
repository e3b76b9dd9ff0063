#!/usr/bin/env python3
# Puts a named pipe in the place of a saved design. Quitting has to print the design, and not wait
# for something to write to the pipe.
import os, stat
from driver import Run

with Run("design.json") as run:
    run.press("", "60×14")
    run.press("bOK\r")
    run.wait_for("save", lambda: os.path.exists("design.json"))
    os.remove("design.json")
    os.mkfifo("design.json")
    run.press("q")
    run.wait_for("message", lambda: b"can't save the design" in run.output)
    assert run.wait_for_exit() == 1 and b'"label": "OK"' in run.output

assert stat.S_ISFIFO(os.stat("design.json").st_mode)

#!/usr/bin/env python3
# Edits, checks and exports a large design at the widest range, through a terminal.
import json, time
from driver import Run, read, write_design

COUNT = 200


# Each button hangs on the one after it, and the last on the window's right edge.
def button(index):
    end = {"line": "end", "gap": 0} if index == COUNT - 1 else {"control": index + 1, "line": "start", "gap": 1}
    return {
        "kind": "button",
        "label": f"B{index}",
        "across": {"position": 0, "length": 9, "end": end},
        "down": {"position": 0, "length": 1},
    }


page = {"name": "Wide", "role": "screen", "controls": [button(index) for index in range(COUNT)]}
write_design("large.json", {"range": {"narrowest": 1, "widest": 9999, "height": 14}, "pages": [page]})

STEPS = [("", "60×14"), ("\tW", "10×1"), ("c", "at 1–1999"), ("\r", "1999×14"), ("x", "Exported")]
with Run("large.json") as run:
    for keys, expected in STEPS:
        started = time.monotonic()
        run.press(keys, expected)
        print(f"{expected}: {time.monotonic() - started:.2f} s")
    run.press("q")
    assert run.wait_for_exit() == 0

text = read("mockups.txt")
assert text.count("sticks out of the window") == COUNT
assert "[ B198  ] [ B199  ]│" in text
assert json.loads(read("large.json"))["pages"][0]["controls"][0]["across"]["length"] == 10

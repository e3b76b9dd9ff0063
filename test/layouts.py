#!/usr/bin/env python3
# Opens, edits and exports a screen that has a layout for every width, through a terminal.
import json
from driver import Run, read, write_design

WIDEST = 1000  # The export grows with the square of this, and takes a gigabyte at 9,999.


def place(column):
    return {"across": {"position": column, "length": 6}, "down": {"position": 0, "length": 1}}


# The button ends at the right of the window, in the layout for each width.
page = {
    "name": "Many",
    "role": "screen",
    "controls": [{"kind": "button", "label": "OK", "goes_to": "Many", **place(1 - 6)}],
    "wider_layouts": [{"above": last, "places": [place(last + 1 - 6)]} for last in range(1, 9999)],
}
write_design("many.json", {"range": {"narrowest": 1, "widest": WIDEST, "height": 14}, "pages": [page]})

with Run("many.json") as run:
    run.press("", "60 to 60")
    run.press("K", "Removed")
    run.press("\tz", "hidden")
    run.press("x", "Exported")
    run.press("A", "9,998")
    run.press("q")
    assert run.wait_for_exit() == 0

text = read("mockups.txt")
assert text.count("\nMany, widths ") == WIDEST - 1 and "\nMany, widths 60 to 61\n" in text
assert text.count("leads to") == WIDEST - 2 and f"“OK” at column {WIDEST - 6}," in text
assert "- at 1–5, #1 “OK” sticks out of the window\n\n" in text
places = [layout["places"][0] for layout in json.loads(read("many.json"))["pages"][0]["wider_layouts"]]
assert [each["across"]["position"] for each in places] == [61 - 6] * 9997

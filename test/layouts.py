#!/usr/bin/env python3
# Opens, edits and exports a screen that has a layout for every width, through a terminal.
import fcntl, json, os, pty, select, struct, subprocess, termios

WIDEST = 1000  # The export grows with the square of this, and takes a gigabyte at 9,999.


def place(column):
    return {"across": {"position": column, "length": 6}, "down": {"position": 0, "length": 1}}


# The button ends at the right of the window, in the layout for each width.
page = {
    "name": "Many",
    "role": "screen",
    "controls": [{"kind": "button", "label": "OK", "goes_to": "Many", **place(1 - 6)}],
    "wider_layouts": [{"above": last, "places": [place(last + 1 - 6)]} for last in range(1, 9999)],
}
with open("many.json", "w") as file:
    json.dump({"range": {"narrowest": 1, "widest": WIDEST, "height": 14}, "pages": [page]}, file)

terminal, child_end = pty.openpty()
fcntl.ioctl(child_end, termios.TIOCSWINSZ, struct.pack("HHHH", 24, 80, 0, 0))
child = subprocess.Popen([os.environ["PROGRAM"], "many.json"], stdin=child_end, stdout=child_end)


def press(keys, expected):
    output = b""
    os.write(terminal, keys.encode())
    while expected.encode() not in output:
        assert select.select([terminal], [], [], 60)[0], f"it didn't show {expected}"
        output += os.read(terminal, 1 << 16)


try:
    press("", "60 to 60")
    press("K", "Removed")
    press("\tz", "hidden")
    press("x", "Exported")
    press("A", "9,998")
    os.write(terminal, b"q")
    while child.poll() is None:
        if select.select([terminal], [], [], 0.1)[0]:
            os.read(terminal, 1 << 16)
    assert child.returncode == 0
finally:
    child.kill()

with open("mockups.txt", encoding="utf-8") as file:
    text = file.read()
assert text.count("\nMany, widths ") == WIDEST - 1 and "\nMany, widths 60 to 61\n" in text
assert text.count("leads to") == WIDEST - 2 and f"“OK” at column {WIDEST - 6}," in text
assert "- at 1–5, #1 “OK” sticks out of the window\n\n" in text
with open("many.json") as file:
    places = [layout["places"][0] for layout in json.load(file)["pages"][0]["wider_layouts"]]
assert [each["across"]["position"] for each in places] == [61 - 6] * 9997

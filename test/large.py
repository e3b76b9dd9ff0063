#!/usr/bin/env python3
# Edits, checks and exports a large design at the widest range, through a terminal.
import fcntl, json, os, pty, select, struct, subprocess, termios, time

COUNT = 200


# Each button hangs on the one after it, and the last on the window's right edge.
def button(index):
    end = {"line": "end", "gap": 0} if index == COUNT - 1 else {"control": index + 1, "line": "start", "gap": 1}
    return {
        "kind": "button",
        "label": f"B{index}",
        "across": {"position": 0, "length": 9, "end": end},
        "down": {"position": 0, "length": 1},
    }


page = {"name": "Wide", "role": "screen", "controls": [button(index) for index in range(COUNT)]}
with open("large.json", "w") as file:
    json.dump({"range": {"narrowest": 1, "widest": 9999, "height": 14}, "pages": [page]}, file)

terminal, child_end = pty.openpty()
fcntl.ioctl(child_end, termios.TIOCSWINSZ, struct.pack("HHHH", 24, 80, 0, 0))
child = subprocess.Popen([os.environ["PROGRAM"], "large.json"], stdin=child_end, stdout=child_end)


def press(keys, expected):
    started, output = time.monotonic(), b""
    os.write(terminal, keys.encode())
    while expected.encode() not in output:
        assert select.select([terminal], [], [], 60)[0], f"it didn't show {expected}"
        output += os.read(terminal, 1 << 16)
    print(f"{expected}: {time.monotonic() - started:.2f} s")


try:
    press("", "60×14")
    press("\tW", "10×1")
    press("c", "at 1–1999")
    press("\r", "1999×14")
    press("x", "Exported")
    os.write(terminal, b"q")
    while child.poll() is None:
        if select.select([terminal], [], [], 0.1)[0]:
            os.read(terminal, 1 << 16)
    assert child.returncode == 0
finally:
    child.kill()

with open("mockups.txt", encoding="utf-8") as file:
    text = file.read()
assert text.count("sticks out of the window") == COUNT
assert "[ B198  ] [ B199  ]│" in text
with open("large.json") as file:
    assert json.load(file)["pages"][0]["controls"][0]["across"]["length"] == 10

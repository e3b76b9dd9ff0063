#!/usr/bin/env python3
# Closes a real terminal on a design that can't be saved, and then quits from another. The design is
# outside the working folder, since only the built program is held to the limits in package.stet.
import os
from driver import Run, read, write

os.mkdir("designs")
os.mkdir("elsewhere")
DESIGN = os.path.abspath("designs/d.json")
os.chdir("elsewhere")


# Saves a button, replaces the file and ends the run. Returns the exit code and all that was shown.
def spoil_and_end(design, label, closes_terminal):
    with Run(design) as run:
        run.press("", "60×14")
        run.press(f"b{label}\r")
        run.wait_for("save", lambda: os.path.exists(design))
        write(design, "other")
        if closes_terminal:
            run.close()
        else:
            run.press("q")
            run.wait_for("message", lambda: b".rescued" in run.output and run.output.endswith(b"\n"))
        return run.wait_for_exit(), run.output.decode()


spoil_and_end(DESIGN, "OK", closes_terminal=True)
rescued = read("d.json.rescued")
assert read(DESIGN) == "other" and '"label": "OK"' in rescued

os.remove(DESIGN)
code, shown = spoil_and_end(DESIGN, "Again", closes_terminal=False)
assert code == 1 and '"label": "Again"' in shown and "also in d.json.rescued2" in shown
assert '"label": "Again"' in read("d.json.rescued2") and read("d.json.rescued") == rescued
assert os.listdir("../designs") == ["d.json"]

# The limits have to allow a rescue file for any name that a design can have.
os.mkdir("sub")
for name in [".hidden", "-d", "my 名前*.json", "d.json.rescued", os.fsdecode(b"caf\xe9")]:
    code, _ = spoil_and_end(f"sub/{name}", "OK", closes_terminal=False)
    assert code == 1 and read(f"{name}.rescued") == rescued
    assert os.listdir("sub") == [name] and read(f"sub/{name}") == "other"
    os.remove(f"sub/{name}")

# A link takes up a name too, even one that leads where the limits don't allow.
os.symlink(DESIGN, "linked.rescued")
os.symlink("../designs/missing", "linked.rescued2")
spoil_and_end("sub/linked", "OK", closes_terminal=False)
assert read("linked.rescued3") == rescued
assert os.listdir("../designs") == ["d.json"] and read(DESIGN) == "other"

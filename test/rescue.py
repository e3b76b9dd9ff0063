#!/usr/bin/env python3
# Closes a real terminal on a design that can't be saved, and then quits from another. The design is
# outside the working folder, since only the built program is held to the limits in package.stet.
import fcntl, os, pty, select, struct, termios, time

os.mkdir("designs")
os.mkdir("elsewhere")
DESIGN = os.path.abspath("designs/d.json")
os.chdir("elsewhere")


def read(path):
    with open(path) as file:
        return file.read()


# Returns the exit code and all that was shown.
def run(design, label, closes_terminal):
    child, terminal = pty.fork()
    if child == 0:
        fcntl.ioctl(0, termios.TIOCSWINSZ, struct.pack("HHHH", 24, 80, 0, 0))
        os.execv(os.environ["PROGRAM"], ["mockups", design])
    output, is_open, status = bytearray(), True, None

    def wait_for(what, has_happened):
        deadline = time.monotonic() + 30
        while not has_happened():
            assert time.monotonic() < deadline, f"there was no {what}"
            if select.select([terminal] if is_open else [], [], [], 0.05)[0]:
                try:
                    output.extend(os.read(terminal, 1 << 16))
                except OSError:  # The program has ended.
                    pass

    def has_ended():
        nonlocal status
        ended, code = os.waitpid(child, os.WNOHANG)
        status = code if ended else None
        return ended

    try:
        wait_for("preview", lambda: "60×14".encode() in output)
        os.write(terminal, f"b{label}\r".encode())
        wait_for("save", lambda: os.path.exists(design))
        with open(design, "w") as file:
            file.write("other")
        if closes_terminal:
            os.close(terminal)
            is_open = False
        else:
            os.write(terminal, b"q")
            wait_for("message", lambda: b".rescued" in output and output.endswith(b"\n"))
        wait_for("exit", has_ended)
    finally:
        if status is None:
            os.kill(child, 9)
    return os.waitstatus_to_exitcode(status), output.decode()


run(DESIGN, "OK", closes_terminal=True)
rescued = read("d.json.rescued")
assert read(DESIGN) == "other" and '"label": "OK"' in rescued

os.remove(DESIGN)
code, shown = run(DESIGN, "Again", closes_terminal=False)
assert code == 1 and '"label": "Again"' in shown and "also in d.json.rescued2" in shown
assert '"label": "Again"' in read("d.json.rescued2") and read("d.json.rescued") == rescued
assert os.listdir("../designs") == ["d.json"]

# The limits have to allow a rescue file for any name that a design can have.
os.mkdir("sub")
for name in [".hidden", "-d", "my 名前*.json", "d.json.rescued", os.fsdecode(b"caf\xe9")]:
    code, _ = run(f"sub/{name}", "OK", closes_terminal=False)
    assert code == 1 and read(f"{name}.rescued") == rescued
    assert os.listdir("sub") == [name] and read(f"sub/{name}") == "other"
    os.remove(f"sub/{name}")

# A link takes up a name too, even one that leads where the limits don't allow.
os.symlink(DESIGN, "linked.rescued")
os.symlink("../designs/missing", "linked.rescued2")
run("sub/linked", "OK", closes_terminal=False)
assert read("linked.rescued3") == rescued
assert os.listdir("../designs") == ["d.json"] and read(DESIGN) == "other"

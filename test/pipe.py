#!/usr/bin/env python3
# Puts a named pipe in the place of a saved design. Quitting has to print the design, and not wait
# for something to write to the pipe.
import fcntl, os, pty, select, stat, struct, subprocess, termios, time

terminal, child_end = pty.openpty()
fcntl.ioctl(child_end, termios.TIOCSWINSZ, struct.pack("HHHH", 24, 80, 0, 0))
command = [os.environ["PROGRAM"], "design.json"]
child = subprocess.Popen(command, stdin=child_end, stdout=child_end, stderr=child_end)
output = bytearray()


def wait_for(what, has_happened):
    deadline = time.monotonic() + 30
    while not has_happened():
        assert time.monotonic() < deadline, f"there was no {what}"
        if select.select([terminal], [], [], 0.1)[0]:
            output.extend(os.read(terminal, 1 << 16))


try:
    wait_for("preview", lambda: "60×14".encode() in output)
    os.write(terminal, b"bOK\r")
    wait_for("save", lambda: os.path.exists("design.json"))
    os.remove("design.json")
    os.mkfifo("design.json")
    os.write(terminal, b"q")
    wait_for("message", lambda: b"can't save the design" in output)
    wait_for("exit", lambda: child.poll() is not None)
finally:
    child.kill()

assert child.returncode == 1 and b'"label": "OK"' in output
assert stat.S_ISFIFO(os.stat("design.json").st_mode)

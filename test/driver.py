# Runs the built program on a terminal of its own, which has 80 columns and 24 rows.
import fcntl, json, os, pty, select, signal, struct, termios, time

RIGHT = "\x1b[C"


def read(path):
    with open(path, encoding="utf-8") as file:
        return file.read()


def write(path, text):
    with open(path, "w", encoding="utf-8") as file:
        file.write(text)


def write_design(path, design):
    write(path, json.dumps(design))


# Use it in a `with`, which kills the program if it's still running at the end.
class Run:
    def __init__(self, path):
        self.is_reading, self.code = True, None
        self.output = bytearray()
        self.terminal, self.child_end = pty.openpty()
        fcntl.ioctl(self.child_end, termios.TIOCSWINSZ, struct.pack("HHHH", 24, 80, 0, 0))
        self.pid = os.fork()
        if self.pid == 0:
            os.setsid()
            fcntl.ioctl(self.child_end, termios.TIOCSCTTY, 0)
            for stream in range(3):
                os.dup2(self.child_end, stream)
            os.execv(os.environ["PROGRAM"], ["mockups", path])

    def __enter__(self):
        return self

    def __exit__(self, *_):
        if not self.has_ended():
            self.signal(signal.SIGKILL)
            os.waitpid(self.pid, 0)
        self.close()
        os.close(self.child_end)

    # Adds what the program writes meanwhile to `output`, unless `is_reading` is false.
    def pause(self, seconds):
        end = time.monotonic() + seconds
        while time.monotonic() < end:
            if select.select([self.terminal] if self.is_reading else [], [], [], 0.002)[0]:
                self.output.extend(os.read(self.terminal, 1 << 16))

    def wait_for(self, what, has_happened, seconds=30):
        deadline = time.monotonic() + seconds
        while not has_happened():
            assert time.monotonic() < deadline, f"there was no {what} in {seconds} s"
            self.pause(0.002)

    # Types the keys, and waits until the program has written `expected` since then.
    def press(self, keys, expected=""):
        start = len(self.output)
        os.write(self.terminal, keys.encode())
        self.wait_for(expected, lambda: self.output.find(expected.encode(), start) >= 0, 60)

    def signal(self, number):
        os.kill(self.pid, number)

    # The terminal stays open, but takes no more output.
    def stall(self):
        termios.tcflow(self.child_end, termios.TCOOFF)

    def close(self):
        if self.terminal is not None:
            os.close(self.terminal)
        self.terminal, self.is_reading = None, False

    def has_ended(self):
        if self.code is None:
            ended, status = os.waitpid(self.pid, os.WNOHANG)
            self.code = os.waitstatus_to_exitcode(status) if ended else None
        return self.code is not None

    # Returns the exit code, which is negative if a signal ended the program.
    def wait_for_exit(self, seconds=30):
        self.wait_for("exit", self.has_ended, seconds)
        return self.code

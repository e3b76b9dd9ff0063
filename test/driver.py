# Runs the built program on d.json, in a new folder and on a terminal of its own.
import fcntl, json, os, pty, select, signal, struct, tempfile, termios, time

TOP = os.getcwd()
RIGHT = "\x1b[C"


def grid(screens, buttons, widest):
    controls = [
        {
            "kind": "button",
            "label": f"B{index}",
            "across": {"position": index % 10 * 8, "length": 7},
            "down": {"position": index // 10, "length": 1},
        }
        for index in range(buttons)
    ]
    pages = [{"name": f"S{at}", "role": "screen", "controls": controls} for at in range(screens)]
    return {"range": {"narrowest": 80, "widest": widest, "height": 60}, "pages": pages}


def read(path):
    with open(path, encoding="utf-8") as file:
        return file.read()


class Run:
    # Opens the design, and adds a button KEEP. To spoil its file is to replace that first.
    def __init__(self, design, is_spoiled):
        os.chdir(tempfile.mkdtemp(dir=TOP))
        with open("d.json", "w") as file:
            json.dump(design, file)

        self.is_spoiled, self.is_reading, self.code = is_spoiled, True, None
        self.output = bytearray()
        self.terminal, self.child_end = pty.openpty()
        fcntl.ioctl(self.child_end, termios.TIOCSWINSZ, struct.pack("HHHH", 24, 80, 0, 0))
        self.pid = os.fork()
        if self.pid == 0:
            os.setsid()
            fcntl.ioctl(self.child_end, termios.TIOCSCTTY, 0)
            for stream in range(3):
                os.dup2(self.child_end, stream)
            os.execv(os.environ["PROGRAM"], ["mockups", "d.json"])

    def __enter__(self):
        try:
            self.press("", "? keys")
            if self.is_spoiled:
                with open("d.json", "w") as file:
                    file.write("other")
            self.press("bKEEP\r", "Not saved" if self.is_spoiled else "“KEEP”")
        except BaseException:
            self.__exit__()
            raise
        return self

    def __exit__(self, *_):
        if not self.has_ended():
            self.signal(signal.SIGKILL)
            os.waitpid(self.pid, 0)
        self.close()
        os.close(self.child_end)

    def pause(self, seconds):
        end = time.monotonic() + seconds
        while time.monotonic() < end:
            if select.select([self.terminal] if self.is_reading else [], [], [], 0.002)[0]:
                self.output.extend(os.read(self.terminal, 1 << 16))

    def wait_for(self, what, has_happened, seconds):
        deadline = time.monotonic() + seconds
        while not has_happened():
            assert time.monotonic() < deadline, f"there was no {what} in {seconds} s"
            self.pause(0.002)

    def press(self, keys, expected=""):
        start = len(self.output)
        os.write(self.terminal, keys.encode())
        self.wait_for(expected, lambda: self.output.find(expected.encode(), start) >= 0, 60)

    def signal(self, number):
        os.kill(self.pid, number)

    def close(self):
        if self.terminal is not None:
            os.close(self.terminal)
        self.terminal, self.is_reading = None, False

    def has_ended(self):
        if self.code is None:
            ended, status = os.waitpid(self.pid, os.WNOHANG)
            self.code = os.waitstatus_to_exitcode(status) if ended else None
        return self.code is not None

    def kept_in(self):
        return "d.json.rescued" if self.is_spoiled else "d.json"

    # The run has to end in 10 s, with KEEP in the right file and no other left. Returns KEEP.
    def expect_kept(self):
        self.wait_for("exit", self.has_ended, 10)
        assert sorted(os.listdir()) == sorted({"d.json", self.kept_in()}), f"it left {os.listdir()}"
        assert not self.is_spoiled or read("d.json") == "other"
        button = json.loads(read(self.kept_in()))["pages"][0]["controls"][-1]
        assert button["label"] == "KEEP", "KEEP was lost"
        return button

# For the scripts that make a change, end the run in some way, and expect the change to be kept.
import contextlib, json, os, tempfile
from driver import Run, read, write, write_design

TOP = os.getcwd()


def grid(screens, buttons, widest):
    controls = [
        {
            "kind": "button",
            "label": f"B{index}",
            "across": {"position": index % 10 * 8, "length": 7},
            "down": {"position": index // 10, "length": 1},
        }
        for index in range(buttons)
    ]
    pages = [{"name": f"S{at}", "role": "screen", "controls": controls} for at in range(screens)]
    return {"range": {"narrowest": 80, "widest": widest, "height": 60}, "pages": pages}


# Opens the design as d.json in a new folder, and adds a button KEEP. To spoil its file is to
# replace that first.
@contextlib.contextmanager
def run_with_keep(design, is_spoiled):
    os.chdir(tempfile.mkdtemp(dir=TOP))
    write_design("d.json", design)
    with Run("d.json") as run:
        run.press("", "? keys")
        if is_spoiled:
            write("d.json", "other")
        run.press("bKEEP\r", "Not saved" if is_spoiled else "“KEEP”")
        yield run


# The run has to end in 10 s, with KEEP in the right file and no other left. Returns that design.
def expect_kept(run, is_spoiled):
    run.wait_for_exit(10)
    kept_in = "d.json.rescued" if is_spoiled else "d.json"
    assert sorted(os.listdir()) == sorted({"d.json", kept_in}), f"it left {os.listdir()}"
    assert not is_spoiled or read("d.json") == "other"
    kept = json.loads(read(kept_in))
    assert kept["pages"][0]["controls"][-1]["label"] == "KEEP", "KEEP was lost"
    return kept

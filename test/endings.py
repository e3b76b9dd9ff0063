#!/usr/bin/env python3
# However a run is asked to end, and whatever it's doing then, what was shown is kept: in the
# design's own file if that was left alone, and otherwise in a rescue file.
import itertools, multiprocessing, signal
from driver import RIGHT, Run
from keeping import expect_kept, grid, run_with_keep


# It takes a while to save, and much longer than a run has left to check, export or draw. Each piece
# uses the one before it twice, and the first has a label with no width, so that nothing collides.
def slow_design():
    design = grid(200, 100, 9999)
    edge = {"line": "start", "gap": 0}
    span = {"position": 0, "length": 1}
    controls = [{"kind": "text", "label": "T", "across": {**span, "start": edge, "end": edge}, "down": span}]
    for depth in range(18):
        design["pages"].append({"name": f"P{depth}", "role": "piece", "controls": controls})
        controls = 2 * [{"kind": "piece", "label": f"P{depth}", "across": span, "down": span}]
    return design


# The keys that set a run going, and whether its terminal has stopped taking output by then.
DOINGS = {
    "waiting for a key": ("", False),
    "checking": ("c", False),
    "exporting": ("x", False),
    "drawing": (",", False),
    "working through keys": (RIGHT * 300, False),
    "waiting for the terminal": ("]", True),
    "waiting for the terminal, to suspend": ("\x1a", True),
}


def again_and_again(run, ask):
    for _ in range(100):
        if not run.has_ended():
            ask()
            run.pause(0.01)


ENDINGS = {
    "closing": Run.close,
    "SIGTERM": lambda run: run.signal(signal.SIGTERM),
    "SIGQUIT": lambda run: run.signal(signal.SIGQUIT),
    "many SIGINTs": lambda run: again_and_again(run, lambda: run.signal(signal.SIGINT)),
    "many Ctrl-Cs and closing": lambda run: (again_and_again(run, lambda: run.press("\x03")), run.close()),
    "q and closing": lambda run: (run.press("q"), run.pause(0.01), run.close()),
    "q and SIGTERM": lambda run: (run.press("q"), run.pause(0.01), run.signal(signal.SIGTERM)),
}


# Returns what went wrong, if anything did.
def fault_in(doing, ending, is_spoiled):
    keys, is_stalled = DOINGS[doing]
    try:
        with run_with_keep(slow_design(), is_spoiled) as run:
            if is_stalled:
                run.stall()
            run.press(keys)
            run.pause(0.1)
            ENDINGS[ending](run)
            expect_kept(run, is_spoiled)
    except AssertionError as error:
        return f"{ending} while {doing}{', spoiled' if is_spoiled else ''}: {error}"


if __name__ == "__main__":
    cases = list(itertools.product(DOINGS, ENDINGS, [True, False]))
    with multiprocessing.Pool(6) as pool:
        faults = [fault for fault in pool.starmap(fault_in, cases, 1) if fault]
    assert not faults, f"{len(faults)} of {len(cases)} went wrong:\n" + "\n".join(faults)

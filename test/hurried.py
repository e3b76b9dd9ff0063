#!/usr/bin/env python3
# Holds Ctrl-C, or closes the terminal just after q, on a design that takes a while to save.
import itertools
from keeping import expect_kept, grid, run_with_keep

# A quick machine has saved it within 30 ms, so this tries a shorter gap too.
for is_spoiled, gap in itertools.product([True, False], [0.03, 0.01]):
    with run_with_keep(grid(200, 100, 120), is_spoiled) as run:
        for _ in range(300):
            if run.has_ended():
                break
            run.press("\x03")
            run.pause(gap)
        expect_kept(run, is_spoiled)

    with run_with_keep(grid(200, 100, 120), is_spoiled) as run:
        run.press("q")
        run.pause(gap)
        run.close()
        expect_kept(run, is_spoiled)

# Once the terminal is put back, Ctrl-C is a signal. This design takes many writes to print.
with run_with_keep(grid(200, 100, 120), is_spoiled=True) as run:
    run.press("q", '"pages"')
    run.press("\x03", "also in d.json.rescued")
    assert run.wait_for_exit() == 1

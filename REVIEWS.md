# Reviews

## 2027-01-06, at 5a235eb

I found two bugs. Both lose unsaved work as a run ends, and both need unusual conditions. Neither
damages what's already in the file. I found none in `A`, pins, layouts or undo.

### Bugs

**1. Closing the terminal during a long check loses unsaved work, with no rescue file.**

Make a design for which `c` takes well over 5 s. This one took 13 s:

```python
import json
controls = [{"kind": "button", "label": f"B{i}",
             "across": {"position": i % 10 * 8, "length": 7},
             "down": {"position": i // 10, "length": 1}} for i in range(100)]
pages = [{"name": f"S{k}", "role": "screen", "controls": controls} for k in range(100)]
with open("d.json", "w") as file:
    json.dump({"range": {"narrowest": 80, "widest": 9999, "height": 60}, "pages": pages}, file)
```

- Input: open d.json, and then replace its contents with `other` from outside. Press `b`, type
  `KEEP`, press Enter, and wait for "Not saved". Press `c`, and close the terminal a second later.
- Right answer: d.json.rescued holds the design, with KEEP. By rule 6 in NOTES.md, a changed design
  is in its file or in a rescue file when the run ends.
- What it did: it ended 5.3 s later and wrote no rescue file, so the design was nowhere (3 runs of
  3). SIGTERM did the same.
- It needs no outside change. Leave the file alone, press `c` as soon as the new button is shown,
  and close the terminal a second later: KEEP isn't in d.json, and there's no rescue file (3 of 3).
  NOTES.md also says that a change is saved within about a quarter of a second.
- Nothing was lost with Ctrl-C, or when the check finished within 5 s of the terminal closing.

**2. SIGTERM loses unsaved work if the terminal has stopped taking output,** as a hung connection
would.

- Input: open a copy of examples/mail.json on an 80×24 pseudo-terminal. Replace the file's contents
  with `other`, add a button KEEP, and wait for "Not saved". Stop reading from the terminal, but keep
  it open. Send `.` 200 times, 20 ms apart, to fill it with output, and then send SIGTERM.
- Right answer: a rescue file with KEEP, by rule 6. The working folder can be written.
- What it did: it ended by that signal, saying that the grace period ran out. There was no rescue
  file (4 of 4), and the design wasn't printed.
- Closing that terminal, in place of SIGTERM, did rescue the design.

### For the owner to decide

These follow README.md and NOTES.md, but could hurt a user. I saw each of them.

- **`S` keeps no copy of what it overwrites.** Open one file in two runs, add a button in the first
  and quit, and then edit in the second and press `S`. The first run's button is gone for good.
- **A rescue can go unnoticed.** If the file is replaced after the last edit, there's no warning.
  Closing the terminal then writes a rescue file, but nobody sees the message, and the next run
  doesn't mention it.
- **A private design's rescue file isn't private.** A design with mode 600 was rescued with mode
  644. That now goes in the working folder, which others may be able to read.
- **Breaks are only reported at one height.** In the example, set the range to `40 78 14`, press `-`
  seven times, and export. Compose's picture has lost its Message field, and below it is "Widths 40
  to 78, at height 14: nothing breaks."
- **Undo can change a layout that isn't shown, and says nothing.** Add a button, split at 40, move
  the button, and press `]` and `u`. Nothing is seen to happen, which invites another `u`.
- **Large designs fall behind the keys.** With 500 buttons and widths 80 to 2,000, 20 presses of →
  took 8 to 11 s. Pieces that double for 11 levels took 11 s to open.

### What else I tried, in the built program

- 250 random sessions of up to 120 steps, with each saved file compared with a model that I wrote
  for this review. They add, move, size, pin, free, hide, delete, split, remove layouts, undo and
  redo. About 1,000 presses of `A` had work to do, and 16 were refused as loops. All agreed.
- The ticket's first case, the help, and the words for a loop that `A` would make in another layout.
- Designs that are cut short, have unknown fields, are reached through links, or whose file or
  folder is replaced, moved or missing. Rescues with long and odd names, or names that are taken.
- Exports to the design itself, a link, a pipe and standard output.
- SIGTERM, SIGHUP, SIGINT and SIGQUIT just after an edit, and saving while a dialog is open or a key
  is held.
- Labels with emoji, joiners, combining marks, Persian and Hindi, and terminals from 0×0 to 500×200.

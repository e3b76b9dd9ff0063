# Reviews

## 2027-01-07, at f5974f5

I found four bugs. Three lose work, under unusual conditions, and one misplaces a new control. The
code hasn't changed since the review below, and I didn't try its two bugs again.

### Bugs

Bugs 2 and 3 use this script, with the values that each gives:

```python
import json
controls = [{"kind": "button", "label": f"B{i}",
             "across": {"position": i % 10 * 8, "length": 7},
             "down": {"position": i // 10, "length": 1}} for i in range(BUTTONS)]
pages = [{"name": f"S{k}", "role": "screen", "controls": controls} for k in range(SCREENS)]
with open("d.json", "w") as file:
    json.dump({"range": {"narrowest": 80, "widest": WIDEST, "height": 60}, "pages": pages}, file)
```

**1. A ← that arrives in two parts deletes the open page,** as it might on a poor connection.

- Input: open a copy of examples/mail.json on a pseudo-terminal, and press Tab twice. Send the bytes
  of two presses of ←, with a pause after the first byte: `ESC`, 100 ms, and then `[D ESC[D`
  (without the space). Press `q`.
- Right answer: the design still has its four pages. Only Tab, ← and `q` were pressed, and by rule 6
  in NOTES.md, what I drew is there the next time.
- What it did: it deleted the Inbox screen, saved that, and exited with 0 (5 runs of 5). The second
  ← cleared the notice "Deleted “Inbox”" before it was ever drawn. `u` brings the page back, but
  only until the run ends.
- A pause of 70 ms was enough, after either `ESC` or `ESC[`. One of 40 ms did no harm. I made the
  pauses myself, and didn't try a real network.

**2. Closing the terminal while keys are waiting loses unsaved work, with no rescue file.** Unlike
bug 1 of the review below, this needs no long check: each key takes about half a second or less.

- Input: BUTTONS = 500, SCREENS = 1, WIDEST = 2000. Open d.json, and replace its contents with
  `other` from outside. Add a button KEEP, and wait for "Not saved". Send → 60 times in one write,
  and close the terminal 8 s later.
- Right answer: d.json.rescued holds the design, with KEEP, by rule 6.
- What it did: it ended 5.3 s later and wrote no rescue file, so the design was nowhere (4 of 4).
- A held key can do it too. With WIDEST = 250, I held → for 20 s at 30 presses a second, and closed
  the terminal a second later. The design was lost in 2 runs of 3.
- Nothing is drawn or saved while a batch of waiting keys is worked through. With the file left
  alone, it had KEEP but none of the 60 moves after those 13 s (4 of 4). NOTES.md says that a change
  is saved within about a quarter of a second.

**3. Holding Ctrl-C, or closing the terminal just after `q`, cuts off the last save or the rescue.**

- Input: BUTTONS = 100, SCREENS = 200, WIDEST = 120. Open d.json, and replace its contents with
  `other`. Add a button KEEP, and wait for "Not saved". Then hold Ctrl-C, at 30 presses a second. Or
  press `q`, and close the terminal 30 ms later.
- Right answer: a rescue file with KEEP. NOTES.md promises one after `q`, Ctrl-C or a signal that
  the program handles.
- What it did: it died by SIGINT or SIGHUP, with no rescue file (5 of 5 each way). A single Ctrl-C
  rescued the design.
- It needs no outside change. Leave the file alone, and do the same as soon as KEEP is shown: KEEP
  was lost in 7 runs of 10, and a hidden `.d.json.….saving~` file was left behind.
- With 50 or 100 screens nothing was lost, but holding Ctrl-C still killed the run after it had
  written the rescue file. I saw nothing wrong with examples/mail.json.

**4. A new use of a piece is dropped on a control that's only in column 0.**

- Input: in a new design, press `N`, `Head`, Enter, `t`, `Title`, Enter and ←. Press `,` to go back
  to Home, and then `t`, `*`, Enter and ←. Press `i` and Enter.
- Right answer: the use goes in row 1, as it does if `*` is left in column 1. Thirteen rows are free.
- What it did: it put the use in row 0, where “Title” covers `*` and collides with it at every width.
- It goes in row 0 if `*` is hidden too, though NOTES.md says of a hidden control that "a new
  control isn't dropped on it".

### For the owner to decide

I saw each of these. README.md and NOTES.md don't rule them out, but they could hurt a user.

- **One key deletes a page, and quitting makes that final.** `D` doesn't ask, Alt-Shift-D does the
  same, and no copy is kept. That's what makes bug 1 costly.
- **A piece is edited at the preview's height, and not that of its uses.** On the example's Header,
  pin the bottom of #2 “Settings” with no gap typed. The gap is 13, and that page says "Nothing
  breaks at this size", but on Inbox the button is now squeezed to nothing at every width.
- **A new use can be too short for a piece inside it.** Put a list in Card, and use Card in Panel,
  pinned 0 from the top and bottom. A new use of Panel is 1 high, and the list sticks out of it.
- **Without color, the ruler's dot can cover its only ×.** With NO_COLOR, set the example's range to
  `35 400 14` and the preview to 38. The ruler looks clear, above "Nothing breaks at this size",
  though Inbox breaks at 35.
- **Two designs in one folder replace each other's export,** since both write mockups.txt.
- **Ctrl-Z doesn't save first.** An edit made just before it isn't in the file while the run is
  suspended. It was saved after `fg`, `kill`, `exit` and closing the terminal.

### What else I tried, in the built program

- 400 random sessions that use dialogs, pieces, walks, the report and the export, each typed once in
  a burst and once key by key, half with the terminal resized at random. None panicked, and the
  files reopened. The two ways of typing gave the same design and export, except where the terminal
  was resized, and 100 such sessions without Page Down all agreed. One session, which exported
  300 MB seven times, took a minute.
- 600 random screens of overlapping, hidden and cut-off controls with wide characters and stray
  marks, and 46 odd labels in each kind of control, previewed and exported.
- Suspending, `bg`, two signals in a row, and closing a shell that's running the program.
- Bursts of up to 3,000 arrows, other terminals' key codes, mouse reports, and a paste outside a
  dialog.
- Arguments in each order, file names with `*`, `[`, `$` and 255 bytes, and terminals of 5 to 9 rows.

## 2027-01-06, at 5a235eb

I found two bugs. Both lose unsaved work as a run ends, and both need unusual conditions. Neither
damages what's already in the file. I found none in `A`, pins, layouts or undo.

### Bugs

**1. Closing the terminal during a long check loses unsaved work, with no rescue file.**

Make a design for which `c` takes well over 5 s. This one took 13 s:

```python
import json
controls = [{"kind": "button", "label": f"B{i}",
             "across": {"position": i % 10 * 8, "length": 7},
             "down": {"position": i // 10, "length": 1}} for i in range(100)]
pages = [{"name": f"S{k}", "role": "screen", "controls": controls} for k in range(100)]
with open("d.json", "w") as file:
    json.dump({"range": {"narrowest": 80, "widest": 9999, "height": 60}, "pages": pages}, file)
```

- Input: open d.json, and then replace its contents with `other` from outside. Press `b`, type
  `KEEP`, press Enter, and wait for "Not saved". Press `c`, and close the terminal a second later.
- Right answer: d.json.rescued holds the design, with KEEP. By rule 6 in NOTES.md, a changed design
  is in its file or in a rescue file when the run ends.
- What it did: it ended 5.3 s later and wrote no rescue file, so the design was nowhere (3 runs of
  3). SIGTERM did the same.
- It needs no outside change. Leave the file alone, press `c` as soon as the new button is shown,
  and close the terminal a second later: KEEP isn't in d.json, and there's no rescue file (3 of 3).
  NOTES.md also says that a change is saved within about a quarter of a second.
- Nothing was lost with Ctrl-C, or when the check finished within 5 s of the terminal closing.

**2. SIGTERM loses unsaved work if the terminal has stopped taking output,** as a hung connection
would.

- Input: open a copy of examples/mail.json on an 80×24 pseudo-terminal. Replace the file's contents
  with `other`, add a button KEEP, and wait for "Not saved". Stop reading from the terminal, but keep
  it open. Send `.` 200 times, 20 ms apart, to fill it with output, and then send SIGTERM.
- Right answer: a rescue file with KEEP, by rule 6. The working folder can be written.
- What it did: it ended by that signal, saying that the grace period ran out. There was no rescue
  file (4 of 4), and the design wasn't printed.
- Closing that terminal, in place of SIGTERM, did rescue the design.

### For the owner to decide

These follow README.md and NOTES.md, but could hurt a user. I saw each of them.

- **`S` keeps no copy of what it overwrites.** Open one file in two runs, add a button in the first
  and quit, and then edit in the second and press `S`. The first run's button is gone for good.
- **A rescue can go unnoticed.** If the file is replaced after the last edit, there's no warning.
  Closing the terminal then writes a rescue file, but nobody sees the message, and the next run
  doesn't mention it.
- **A private design's rescue file isn't private.** A design with mode 600 was rescued with mode
  644. That now goes in the working folder, which others may be able to read.
- **Breaks are only reported at one height.** In the example, set the range to `40 78 14`, press `-`
  seven times, and export. Compose's picture has lost its Message field, and below it is "Widths 40
  to 78, at height 14: nothing breaks."
- **Undo can change a layout that isn't shown, and says nothing.** Add a button, split at 40, move
  the button, and press `]` and `u`. Nothing is seen to happen, which invites another `u`.
- **Large designs fall behind the keys.** With 500 buttons and widths 80 to 2,000, 20 presses of →
  took 8 to 11 s. Pieces that double for 11 levels took 11 s to open.

### What else I tried, in the built program

- 250 random sessions of up to 120 steps, with each saved file compared with a model that I wrote
  for this review. They add, move, size, pin, free, hide, delete, split, remove layouts, undo and
  redo. About 1,000 presses of `A` had work to do, and 16 were refused as loops. All agreed.
- The ticket's first case, the help, and the words for a loop that `A` would make in another layout.
- Designs that are cut short, have unknown fields, are reached through links, or whose file or
  folder is replaced, moved or missing. Rescues with long and odd names, or names that are taken.
- Exports to the design itself, a link, a pipe and standard output.
- SIGTERM, SIGHUP, SIGINT and SIGQUIT just after an edit, and saving while a dialog is open or a key
  is held.
- Labels with emoji, joiners, combining marks, Persian and Hindi, and terminals from 0×0 to 500×200.

# Notes

## Open questions
- After a signal, keeping the design and ending within 10 s clash if the disk is very slow. Rule 6
  wins, and the save gets up to a minute. Is that the right limit?

## Rules that must always hold
1. **No loops.** A pin that would make a position depend on itself in its layout is refused, and I'm
   shown the loop. No other pin is refused as a loop.
2. **Exact gaps.** In every layout, every gap that I pinned is exact at every size that fits.
3. **Looking changes nothing.** Shrinking the preview and stretching it back never changes my design.
4. **No missed break, and no false alarm.** The report names every width in my range at which a
   label is clipped or two controls collide, in that width's own layouts, and no other.
5. **Drawn once.** A shared piece is the same wherever I use it at one size, and a change to it
   shows everywhere.
6. **My work is kept.** A change that's refused changes nothing, and what I drew is there the next
   time that I open the file. When a run that changed my design ends, the design is in its file, or
   it has been printed and written to a rescue file, and I've been told which, or that it couldn't
   be written. However a run is asked to end, and whatever it's doing then, every change that I've
   been shown is in my file or a rescue file, if either can be written.
7. **My remarks are kept.** An export never destroys anything that I wrote.
8. **Shortening is only for show.** Shortening a label in a message never changes my design, or
   which breaks are found.
9. **One layout for each width.** Every width has exactly one layout of each page. Moving, sizing,
   pinning, freeing or hiding in one never changes another.
10. **Splitting changes nothing.** Splitting alone changes no picture and no break, at any size.
11. **Placing everywhere changes one control.** `A` changes no other control's pins, nothing's
    hiding, no other page, and nothing in the layout that's shown.
12. **Placed once, exact everywhere.** After `A` has done its work, each of that control's gaps is
    exact in every layout, at every size that fits.
13. **No page is deleted unless I've said yes.**
14. **Nothing new is dropped on a control** while there's a free row for it.

## Other rules
- A size is counted in character cells. A size, a place or a gap goes up to 9,999. There's no limit
  on the number of controls or pages.
- A size "fits" when no control is squeezed to nothing or sticks out of its window. The report lists
  those two as well as clipped labels and collisions.
- The range's widths are all tried at one height, which is set with the range. Other heights can be
  seen in the preview, but aren't in the report.
- An edge is pinned to an edge or the middle of the window, or of another control on its page. A
  middle that falls inside a cell rounds to the left or up.
- A positive gap puts a left or top edge after its target, and a right or bottom edge before it. A
  gap may be negative. If none is typed, the edge stays where it is in the preview.
- Two controls may be pinned to each other, so long as no edge depends on itself.
- A file may pin a control to itself if that makes no loop, though no key can. A loop's step through
  such a pin goes "by a pin".
- Freeing an edge makes it follow the opposite one. If that would make a loop, it's refused too.
- A refused loop or the list of keys that's taller than the terminal scrolls with ↑, ↓, Page Up and
  Page Down. A line that says how to scroll and close stays in view.
- Moving or resizing a pinned control changes its gaps. One that's pinned only at its right or
  bottom grows away from that pin.
- When a control is deleted, edges that were pinned to it are pinned to the same side of the window,
  where they are in the preview. Later controls' numbers go down by one. It goes from every layout,
  and each of the others is measured at whichever of its widths is nearest the preview's.
- A page starts with one layout, for all widths. `L` splits the layout that has a width N, from 1 to
  9,998, into two identical ones: up to N, and from N+1. It offers the preview's width, and the
  preview goes to N. It's refused if a layout already ends there.
- `K` removes the layout that's shown. Its widths go to the next wider one, or to the next narrower
  if it was the widest. A page's only layout can't be removed.
- A screen's layout goes by the window's width. A piece's goes by the width of each use, or by the
  preview's on its own page. A use that's squeezed to no width or no height takes the narrowest.
- Anything new goes in the highest row where the whole area that it gets fits the preview's height
  and overlaps no control of the layout that's shown, hidden or not. If there's none, it goes in the
  top row.
- A control's number, label and link are the same in every layout. A new control goes into them all,
  with the place, size and pins that it gets in the one that's shown.
- `A` gives the selected control, even a hidden one, the place, size and pins that it has in the
  layout that's shown, in every layout of the open page. Each pin keeps its target and its gap, and
  a free edge becomes free in all. For a use of a piece, only that use changes. It's one change to
  undo, and keeps the preview and the selection. I'm told how many layouts there are.
- `A` is refused if nothing is selected, or else if the page has only one layout. It does nothing in
  a walk.
- If `A` would make a loop in any layout, no layout changes. I'm shown a loop in the narrowest such
  layout, from an edge of the selected control, and told which layout that is. The control's four
  edges are judged together, as they'd end up.
- A control is already placed the same if it has the same pins, the same size where it doesn't
  stretch, and the same place where it has no pin. Then `A` leaves undo and redo as they were.
- `z` hides the selected control in the layout that's shown, or shows it again. A hidden control
  isn't drawn, has no breaks, covers nothing, isn't offered in a walk and has no link in an export
  of that width. Hiding a use of a piece hides all that's in it.
- A hidden control keeps its place, so pins to it hold. Tab still selects it, and then its area is
  marked and it's said to be hidden. It still takes up room: a new control isn't dropped on it, and
  a new use of its piece is tall enough for it.
- If the open page has several layouts, the top row says which is shown, as "up to 35", "36 to 50"
  or "from 51".
- Where two of a screen's own layouts meet inside the range, its ruler has a │ between the marks. If
  a mark stands for several widths, the │ follows the one that has the narrower layout's last width.
- The same break in several layouts is one entry in the report.
- Controls that only touch don't collide. A control may sit in a piece's blank space.
- The report names a control in a piece by every piece that it's in, from the inside out.
- On the screen, a break with more than 20 separate runs of widths takes several rows of the report.
- If the range is too long for the ruler, a mark stands for several widths, and is × if any breaks.
- The line below the ruler names one break at the preview's size: the selected control's, if it
  has one.
- Where a message, the report or a dialog on the screen names a control, a label wider than 24
  columns is cut to the whole characters that fit in 23, and "…". That goes for a use of a piece,
  but not for a name that stands for a page. The preview, the box for editing a label, the saved
  file and the export aren't shortened.
- A label that the window's edge cuts off is reported as its control sticking out.
- Inside a shared piece, "window" means the area of each use. A new use is pinned to both sides of
  the window. A piece may hold other pieces but not itself, and can't be deleted while it's used.
- Screens and pieces share one set of names. When a screen is deleted, buttons that led to it lead
  nowhere. The last screen can't be deleted.
- `D` asks first, naming the page, and only `y` deletes it. Any other key, even Ctrl-Z, or a paste
  closes the question and does nothing else, except that Ctrl-C still ends the run. A page that
  can't be deleted is refused with no question. Undoing a new page, or redoing a deletion, doesn't
  ask.
- A walk offers only the buttons that can be seen at the preview's size, at least in part. Where
  controls collide, the one that was added later is on top.
- Undo goes back to the start of the run. The preview's size isn't saved or undone.
- A save begins about a quarter of a second after a change is shown, or after the save before it has
  ended, even while the program is busy. It takes as long as the design's size and the disk need. A
  key that's still waiting hasn't changed anything yet, and nothing is saved during Ctrl-Z.
- If something else has changed the file, it's not overwritten until `S` is pressed.
- `q` and Ctrl-C wait their turn like other keys, behind a long check or a terminal that takes no
  output. Closing the terminal, SIGTERM, SIGINT and SIGQUIT don't. They drop the work in hand and the
  keys that are waiting, and the run ends within 10 s, unless keeping the design takes longer.
- Once a run has begun to end, more Ctrl-Cs or signals, or a closed terminal, don't stop it from
  keeping the design, or leave a temporary file. A run that ends with the design in its own file
  leaves no rescue file.
- After a signal, a terminal that takes no output, or an export that's being written, is waited for
  only 5 s. Then the run ends without printing the design or saying where it is.
- A run that has changed the design, even if it undid that, looks at the file when it ends by `q`,
  Ctrl-C or a signal that it handles. If the file is missing or empty, the design is written again.
  If something else has changed it, it's left alone. A design that can't be saved at the end is
  printed, with the reason, and the exit code is 1, unless a signal ended the run.
- That design is also written to a new file in the working folder, wherever its own file is. It has
  that file's name with `.rescued` added, or `.rescued2` and so on if that's taken, so it never
  replaces anything. The message names it, or says that it couldn't be written.
- The program may edit only the design, the export, and rescue files in the working folder.
- A run that never changed the design doesn't write or print it, whatever became of the file. So a
  missing file is created at the first change.
- A file that isn't a valid design, as with a flaw in any layout, is refused and left alone. An
  empty one starts a new design.
- An export has every screen at the preview's size, with its links and its breaks. It replaces only
  an empty file, or an export that's exactly as some run wrote it. Otherwise I'm told to move or
  delete the file.
- If a screen, or a piece in it that isn't hidden, changes layout within the range, an export adds a
  picture and links for each run of widths between changes. They follow the screen's breaks,
  narrowest first. Each is drawn at the run's narrowest width and the range's height, under a
  heading such as `Inbox, widths 30 to 34`.
- A link in an export gives its button's top left corner in the picture, counted from 0 inside the
  frame, even if the button is in a piece or outside the window. Links go by row and then by column,
  and those at one place go in the order in which they're drawn.

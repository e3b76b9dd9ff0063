# Notes

## Rules that must always hold
1. **No loops.** A pin that would make a position depend on itself in its layout is refused, and I'm
   shown the loop. No other pin is refused as a loop.
2. **Exact gaps.** In every layout, every gap that I pinned is exact at every size that fits.
3. **Looking changes nothing.** Shrinking the preview and stretching it back never changes my design.
4. **No missed break, and no false alarm.** The report names every width in my range at which a
   label is clipped or two controls collide, in that width's own layouts, and no other.
5. **Drawn once.** A shared piece is the same wherever I use it at one size, and a change to it
   shows everywhere.
6. **My work is kept.** A change that's refused changes nothing, and what I drew is there the next
   time that I open the file. When a run that changed my design ends, the design is in its file, or
   it has been printed and written to a rescue file, and I've been told which, or that it couldn't
   be written. However a run is asked to end, and whatever it's doing then, every change that I've
   been shown is in my file or a rescue file, if either can be written.
7. **My remarks are kept.** An export never destroys anything that I wrote.
8. **Shortening is only for show.** Shortening a label in a message never changes my design, or
   which breaks are found.
9. **One layout for each width.** Every width has exactly one layout of each page. Moving, sizing,
   pinning, freeing or hiding in one never changes another.
10. **Splitting changes nothing.** Splitting alone changes no picture and no break, at any size.
11. **Placing everywhere changes one control.** `A` changes no other control's pins, nothing's
    hiding, no other page, and nothing in the layout that's shown.
12. **Placed once, exact everywhere.** After `A` has done its work, each of that control's gaps is
    exact in every layout, at every size that fits.
13. **No page is deleted unless I've said yes.**
14. **Nothing new is dropped on a control** while there's a free row for it.

## Other rules
- **Sizes.** A size, a place or a gap is counted in character cells, and goes up to 9,999. A size
  "fits" when no control is squeezed to nothing or sticks out of its window.
- **Pins.** An edge is pinned to an edge or the middle of the window, or of another control on its
  page. A middle that falls inside a cell rounds to the left or up. A positive gap puts a left or
  top edge after its target, and a right or bottom edge before it. A gap may be negative. If none is
  typed, the edge stays where it is in the preview.
- **Loops.** Two controls may be pinned to each other, so long as no edge depends on itself. A file
  may even pin a control to itself, though no key can, and a loop's step through such a pin goes "by
  a pin". A freed edge follows the opposite one, so freeing can be refused as a loop too. The loop
  that I'm shown begins at an edge of the selected control.
- **Moving or sizing** a pinned control changes its gaps. One that's pinned only at its right or
  bottom grows away from that pin.
- **Adding.** Anything new goes in the highest row where the whole area that it gets fits the
  preview's height and overlaps no control of the layout that's shown, or else in the top row. It
  has that place, size and pins in every layout. A new use of a piece is pinned to both sides of the
  window.
- **Deleting a control** lowers the numbers of later ones. An edge that was pinned to it is pinned
  to the same side of the window, where it is in the preview. Each other layout is measured at
  whichever of its widths is nearest the preview's.
- **Layouts.** A page starts with one. `L` splits at a width from 1 to 9,998, unless a layout
  already ends there. It offers the preview's width, and the preview goes to the one that's chosen.
  `K` can't remove a page's only layout. If there are several, the top row names the one that's
  shown as "up to 35", "36 to 50" or "from 51".
- **`A`** is refused if nothing is selected, or else if the page has only one layout, and does
  nothing in a walk. Each pin keeps its target and its gap, and a free edge becomes free in all.
  It's one change to undo, and I'm told how many layouts there are. It leaves undo and redo as they
  were if the control already has the same pins, the same size where it doesn't stretch, and the
  same place where it has no pin. Loops are judged with all four edges as they'd end up, and I'm
  shown one in the narrowest layout that would have any.
- **A hidden control** isn't drawn, covers nothing, isn't offered in a walk and has no link in an
  export of that width. It keeps its place, so pins to it hold, `A` places it, nothing new is
  dropped on it, and a new use of its piece is tall enough for it. Tab still selects it, and then
  its area is marked and it's said to be hidden.
- **Pieces.** Inside a piece, "window" means the area of each use, or the preview on the piece's own
  page. A use that's squeezed to no width or no height takes the narrowest layout.
- **Pages.** Screens and pieces share one set of names. When a screen is deleted, buttons that led
  to it lead nowhere. `D` refuses the last screen, or a piece that's in use, with no question. Its
  question names the page. Any key but `y`, even Ctrl-Z, or a paste closes that and does nothing
  else, except that Ctrl-C still ends the run. Undoing a new page, or redoing a deletion, doesn't
  ask.
- **Undo** goes back to the start of the run. The preview's size isn't saved or undone.
- **Breaks.** Controls that only touch don't collide. A label that the window's edge cuts off is
  reported as its control sticking out. The line below the ruler names one break at the preview's
  size, which is the selected control's if it has one.
- **The report** has one entry for a break, however many layouts have it, and names a control by
  every piece that it's in, from the inside out. On the screen, a break with more than 20 separate
  runs of widths takes several rows.
- **The ruler** has a │ only where the screen's own layouts meet inside the range. If the range is
  too long for it, a mark stands for several widths, and the │ follows the mark that has the
  narrower layout's last width.
- **Long labels.** Where a message, the report or a dialog on the screen names a control, a label
  wider than 24 columns is cut to the whole characters that fit in 23, and "…". That goes for a use
  of a piece, but not for a name that stands for a page. The preview, the box for editing a label,
  the saved file and the export aren't shortened.
- **A loop or the list of keys** that's taller than the terminal scrolls with ↑, ↓, Page Up and Page
  Down. A line that says how to scroll and close stays in view.
- **A walk** offers only the buttons that can be seen at the preview's size, at least in part. Where
  controls collide, the one that was added later is on top.
- **Opening.** A file that isn't a valid design, as with a flaw in any layout, is refused and left
  alone. An empty one starts a new design.
- **Saving** begins about a quarter of a second after a change is shown, or after the save before it
  has ended, even while the program is busy. It takes as long as the design's size and the disk
  need. Nothing is saved during Ctrl-Z. A run that never changes the design doesn't write or print
  it, whatever becomes of the file, but a change that was undone still counts.
- **Ending.** `q` and Ctrl-C wait their turn like other keys, behind a long check or a terminal that
  takes no output. Closing the terminal, SIGTERM, SIGINT and SIGQUIT don't, and end the run within
  10 s. A stuck terminal, or an export that's being written, gets only 5 s of that, and then the run
  ends without printing the design or saying where it is. But keeping the design comes first, so a
  very slow disk gets a minute. Asking again to end doesn't stop that, or leave a temporary file.
- **A rescue** happens only if the design can't be saved at the end. It never replaces a file, and
  takes the first free name of `.rescued`, `.rescued2` and so on. I'm told why the design wasn't
  saved, and the exit code is 1, unless a signal ended the run.
- **An export** has every screen at the preview's size, with its links and then its breaks. If the
  screen, or a piece in it that isn't hidden, changes layout within the range, the runs of widths
  follow, narrowest first. Each has a heading such as `Inbox, widths 30 to 34`, and a picture and
  links at its narrowest width and the range's height.
- **A link in an export** gives its button's top left corner in the picture, counted from 0 inside
  the frame, even if the button is in a piece or outside the window. Links go by row and then by
  column, and those at one place go in the order in which they're drawn.

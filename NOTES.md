# Notes

## Open questions
- What is a size? Here it's counted in character cells, since the screens are exported as text.
- When does a size "fit"? Here, when no control is squeezed to nothing or sticks out of its window.

## Rules that must always hold
1. **No loops.** A pin that would make a position depend on itself is refused, and I'm shown the
   loop. No other pin is refused as a loop.
2. **Exact gaps.** Every gap that I pinned is exact at every size that fits.
3. **Looking changes nothing.** Shrinking the preview and stretching it back never changes my design.
4. **No missed break, and no false alarm.** The report names every width in my range at which a
   label is clipped or two controls collide, and no other.
5. **Drawn once.** A shared piece is the same wherever I use it, and a change to it shows everywhere.
6. **My work is kept.** A change that's refused changes nothing, and what I drew is there the next
   time that I open the file.

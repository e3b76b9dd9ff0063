// What's wrong with a screen across the design's range, in words.
import ./check
import ./design { Design }
import ./geometry { Extent, Length }
import ./scene
import ./wording

pub data Entry {
  text: Text,
  // Where to look: the widest width that has the problem, and a control of the page.
  page: Size,
  width: Length,
  control: Size,
}

// The problem that shows first as the window shrinks comes first.
pub fn of_page(design: Design, page: Size) -> List<Entry> {
  placed =
    scene.of(design, page, Extent { width: design.range.widest, height: design.range.height })
  entries = check.sweep(design, page).map((problem, runs) => Entry {
    text: "at {wording.widths_text(runs)}, {wording.problem_text(design, placed, problem)}",
    page,
    width: runs[runs.size - 1].end - 1,
    control: placed[problem.control()].owner,
  })

  entries.sorted_by(entry => -entry.width)
}

pub fn of_design(design: Design) -> List<Entry> {
  design.indexes_of(:screen).flat_map(page => of_page(design, page))
}

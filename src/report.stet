// What's wrong with a screen across the design's range, in words.
import ./check { Problem, covers, is_present, is_tidy }
import ./design { Design }
import ./geometry { Extent, Interval, Length }
import ./scene
import ./wording { Labels }

pub data Entry {
  page: Size,
  problem: Problem,
  widths: List<Interval>,
  // The problem in words, without its widths.
  description: Text,
  // Where to look: the widest width that has the problem, and a control of the page.
  width: Length,
  control: Size,
}

pub fn Entry.text(self) -> Text { "at {wording.widths_text(@widths)}, {@description}" }

spec fn names(entries: [Entry], page: Size, problem: Problem, width: Int) -> Bool {
  any entry in entries {
    entry.page == page and entry.problem == problem and covers(entry.widths, width)
  }
}

// Whether the entry has widths to show, and the one to look at is the widest of them.
spec fn is_well_formed(entry: Entry) -> Bool {
  is_tidy(entry.widths, entry.width + 1) and covers(entry.widths, entry.width)
}

// The problem that shows first as the window shrinks comes first.
pub fn of_page(design: Design, page: Size, labels: Labels = :shortened) -> List<Entry> {
  // **No missed break, and no false alarm,** whether or not labels are shortened.
  claim every problem: Problem {
    every width: Length {
      names(result, page, problem, width)
        == (design.range.narrowest <= width <= design.range.widest
          and is_present(
            scene.of(design, page, Extent { width, height: design.range.height }),
            problem,
          ))
    }
  }

  claim every entry in result { entry.page == page and is_well_formed(entry) }

  placed =
    scene.of(design, page, Extent { width: design.range.widest, height: design.range.height })
  entries = check.sweep(design, page).map((problem, runs) => Entry {
    page,
    problem,
    widths: runs,
    description: wording.problem_text(design, placed, problem, labels),
    width: runs[runs.size - 1].end - 1,
    control: placed[problem.control()].owner,
  })

  entries.sorted_by(entry => -entry.width)
}

pub fn of_design(design: Design) -> List<Entry> {
  // Every screen is covered.
  claim every page, each in design.pages {
    if each.role is :screen {
      every entry in of_page(design, page) { result.has(entry) }
    }
  }

  claim every entry in result {
    entry.page < design.pages.size
      and design.pages[entry.page].role is :screen
      and of_page(design, entry.page).has(entry)
  }

  design.indexes_of(:screen).flat_map(page => of_page(design, page))
}

// Cuts each entry into parts that have at most this many runs of widths.
pub fn in_parts(entries: [Entry], max_runs: Size) -> List<Entry> {
  require max_runs > 0

  // No width is lost or added.
  claim every page: Size {
    every problem: Problem {
      every width: Length {
        names(result, page, problem, width) == names(entries, page, problem, width)
      }
    }
  }

  entries.flat_map(entry => entry.parts(max_runs))
}

fn Entry.parts(self, max_runs: Size) -> List<Entry> {
  require max_runs > 0
  claim every part in result { part.page == @page and part.problem == @problem }
  claim every width: Length {
    names(result, @page, @problem, width) == covers(@widths, width)
  }

  var parts = List<Entry>(), done = 0
  while done < @widths.size {
    runs = @widths[done..].first_items(max_runs)
    parts.push(Entry { ..self, widths: runs, width: runs[runs.size - 1].end - 1 })
    done += runs.size
  }

  parts
}

// Finds where a design breaks.
import ./design { Design }
import ./geometry { Extent, Interval, Length }
import ./scene { Placed }

// Each number is a control's position in the scene.
pub type Problem = clipped(Size) | collision(Size, Size) | squeezed(Size) | sticks_out(Size)

// The control to look at first.
pub fn Problem.control(self) -> Size {
  match self {
    :clipped(at) | :collision(at, _) | :squeezed(at) | :sticks_out(at) => at
  }
}

pub fn Problem.controls(self) -> List<Size> {
  if self is :collision(first, second) { [first, second] } else { [@control()] }
}

// What each problem means. A piece has no ink of its own, so only the controls in it can collide.
// A hidden control has no problems.
pub spec fn is_present(placed: [Placed], problem: Problem) -> Bool {
  each = placed.get(problem.control()) else return false
  if each.is_hidden { return false }
  (across, down) = (each.area.across, each.area.down)
  has_cells = across.start < across.end and down.start < down.end
  match problem {
    :clipped(_) =>
      each.control.kind is not :piece and across.end - across.start < each.control.needed_width()
    :collision(at, other) => at < other < placed.size
      and each.control.kind is not :piece
      and placed[other].control.kind is not :piece
      and not placed[other].is_hidden
      and across.overlaps(placed[other].area.across)
      and down.overlaps(placed[other].area.down)
    :squeezed(_) => not has_cells
    :sticks_out(_) => has_cells
      and (across.start < each.bounds.across.start
        or across.end > each.bounds.across.end
        or down.start < each.bounds.down.start
        or down.end > each.bounds.down.end)
  }
}

// Returns all that's wrong at one size.
pub fn problems(placed: [Placed]) -> List<Problem> {
  // **No missed break, and no false alarm.**
  claim every problem: Problem { result.has(problem) == is_present(placed, problem) }

  var found = List<Problem>()
  for at, each in placed {
    invariant every problem: Problem {
      found.has(problem) == (problem.control() < at and is_present(placed, problem))
    }

    if each.is_hidden { continue }
    if each.area.is_empty() {
      found.push(:squeezed(at))
    } else if not each.area.is_inside(each.bounds) {
      found.push(:sticks_out(at))
    }

    if each.control.kind is :piece { continue }
    if each.area.width() < each.control.needed_width() { found.push(:clipped(at)) }
    found.append(collisions(placed, at))
  }

  found
}

// Returns the collisions of one control with those after it.
fn collisions(placed: [Placed], at: Size) -> List<Problem> {
  require at < placed.size, placed[at].is_drawn()
  claim every problem: Problem {
    result.has(problem)
      == (problem is :collision(first, _) and first == at and is_present(placed, problem))
  }

  var found = List<Problem>()
  for other in at + 1..placed.size {
    if placed[at].area.overlaps(placed[other].area) and placed[other].is_drawn() {
      found.push(:collision(at, other))
    }
  }

  found
}

// For each problem, the runs of widths at which it happens, from the narrowest.
pub type Findings = Map<Problem, List<Interval>>

pub spec fn covers(runs: [Interval], width: Int) -> Bool {
  any run in runs { run.start <= width < run.end }
}

pub spec fn is_reported(findings: Findings, problem: Problem, width: Int) -> Bool {
  findings.get(problem) is some(runs) and covers(runs, width)
}

// Whether there's at least one run, none is empty, and they rise with a gap between each two. They
// hold no width from `limit` up.
pub spec fn is_tidy(runs: [Interval], limit: Int) -> Bool {
  runs.size > 0 and every later, run in runs {
    1 <= run.start < run.end <= limit
      and every earlier in 0..later { runs[earlier].end < run.start }
  }
}

spec fn are_tidy(findings: Findings, limit: Int) -> Bool {
  every _, runs in findings { is_tidy(runs, limit) }
}

// Tries a page at each width in the design's range.
pub fn sweep(design: Design, page: Size) -> Findings {
  // **No missed break, and no false alarm,** over the whole range.
  claim every problem: Problem {
    every width: Length {
      is_reported(result, problem, width)
        == (design.range.narrowest <= width <= design.range.widest
          and is_present(
            scene.of(design, page, Extent { width, height: design.range.height }),
            problem,
          ))
    }
  }

  claim every _, runs in result { is_tidy(runs, design.range.widest + 1) }

  var findings = Findings()
  for width in design.range.narrowest..design.range.widest + 1 {
    record(
      edit findings,
      problems(scene.of(design, page, Extent { width, height: design.range.height })),
      width,
    )
  }

  findings
}

fn record(edit findings: Findings, found: [Problem], width: Length) {
  proved require are_tidy(findings, width + 1)
  claim are_tidy(findings, width + 1)
  claim every problem: Problem {
    every other: Int {
      is_reported(findings, problem, other)
        == (is_reported(old findings, problem, other) or other == width and found.has(problem))
    }
  }

  for problem in found { add_width(edit findings.get_or_insert(problem, []), width) }
}

fn add_width(edit runs: List<Interval>, width: Length) {
  proved require runs.size == 0 or is_tidy(runs, width + 1)
  claim is_tidy(runs, width + 1)
  claim every other: Int {
    covers(runs, other) == (covers(old runs, other) or other == width)
  }

  if runs.size > 0 and runs[runs.size - 1].end >= width {
    runs[runs.size - 1].end = width + 1
  } else {
    runs.push(Interval { start: width, end: width + 1 })
  }
}

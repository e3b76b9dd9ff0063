// The marks of the ruler, which shows at a glance which widths break.
import ./check { Findings, Problem, is_reported }
import ./design { Range }
import ./geometry { Interval }

// In a long range, each mark stands for several widths.
pub data Mark { widths: Interval, is_broken: Bool }

// Returns a mark for each width in the range, or `room` of them if that's fewer.
pub fn marks(range: Range, findings: Findings, room: Size) -> List<Mark> {
  claim result.size == min(range.widest - range.narrowest + 1, room)

  // Each width is under one mark, from the narrowest to the widest, and each mark has a width.
  claim if room > 0 {
    result[0].widths.start == range.narrowest
      and result[result.size - 1].widths.end == range.widest + 1
  }

  claim every at in 1..result.size { result[at].widths.start == result[at - 1].widths.end }
  claim every mark in result { mark.widths.start < mark.widths.end }

  // **No missed break, and no false alarm.**
  claim every mark in result { mark.is_broken == has_break(findings, mark.widths) }

  count = range.widest - range.narrowest + 1
  size = min(count, room)
  List.filled_by(size, at => {
    widths = Interval {
      start: range.narrowest + at * count / size,
      end: range.narrowest + (at + 1) * count / size,
    }

    Mark { widths, is_broken: is_broken(findings, widths) }
  })
}

spec fn has_break(findings: Findings, widths: Interval) -> Bool {
  any width in widths.start..widths.end {
    any problem: Problem { is_reported(findings, problem, width) }
  }
}

fn is_broken(findings: Findings, widths: Interval) -> Bool {
  claim result == has_break(findings, widths)

  findings.any((_, runs) => runs.any(run => run.overlaps(widths)))
}

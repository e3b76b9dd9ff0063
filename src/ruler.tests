const range = Range { narrowest: 10, widest: 19, height: 1 }

fn drawn(broken: Int, room: Size) -> Text {
  findings =
    Findings.of_pairs([(Problem.clipped(0), [Interval { start: broken, end: broken + 1 }])])
  marks(range, findings, room).map(mark => if mark.is_broken { "×" } else { "─" }).join("")
}

test drawn {
  10, 80 => "×─────────"
  19, 10 => "─────────×"
  15, 3  => "─×─"
  16, 3  => "──×"
  19, 1  => "×"
  19, 0  => ""
}

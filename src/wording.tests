import ./axis { Pin, to_control }
import ./model

// Returns the loop, if this pin is refused. With no pin, it tries to free the edge.
fn refusal(layout: Layout, index: Size, border: Border, tried: Pin?) -> Loop? {
  var changed = copy layout
  {
    if tried is some(pin) {
      changed.pin(index, border, pin)
    } else {
      changed.unpin(index, border, Extent { width: 40, height: 8 })
    }
  } catch Loop(found) {
    return found
  }

  none
}

// Reads each step of the refusal, and looks for it in the design as it would have been.
fn expect_true_steps(sheet: Sheet, layout: Layout, index: Size, border: Border, tried: Pin?) {
  found = refusal(layout, index, border, tried) else return
  var spans = copy layout.along(border.direction).spans
  spans[index] = spans[index].with_pin(border.side, tried)
  for step, line in loop_lines(sheet, found)[1..] {
    (edge, next) = (found.edges[step], found.edges[(step + 1) % found.edges.size])
    pin = spans[edge.control].pin(edge.side)
    if line.contains("by a pin") {
      expect pin?.target.control == next.control
    } else {
      expect line.contains(if border is :left | :right { "by its width" } else { "by its height" })
      expect pin is none and next.control == edge.control and next.side != edge.side
    }
  }
}

// The random designs have controls that are pinned to themselves.
test "each step of any refused loop goes by what it says" (seed: u64, line: Line) {
  for page in model.design_from(seed).pages {
    count = page.sheet.controls.size
    tries = List.filled_by(count, control => some(to_control(control, line, 0))) + [none]
    for layout in page.sheet.layouts {
      for index in 0..count {
        for border in Border.all {
          for tried in tries {
            expect_true_steps(page.sheet.value, layout, index, border, tried)
          }
        }
      }
    }
  }
}

// Undo and redo.
import ../app { App }
import ../view { Run, left }

test "undo and redo go to the page where the change was made" {
  var run = Run()
  expect run.press("u").contains("There's nothing to undo.")
  expect run.press("bKeep\rnOther\r.Dyu").contains("[ Keep ]")
  expect not run.press("U").contains("Home")
  expect run.press("uubNew\rU").contains("There's nothing to redo.")
}

test "looking around and refused changes leave nothing to undo" {
  var run = Run()
  _ = run.press("bA\r]]\t\rxx\x1bhDo{left}u")
  expect run.state.app.design.value == App.new().design.value
}

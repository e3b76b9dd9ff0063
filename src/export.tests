import ./app { App }
import ./sheet { Target }

test "every screen is drawn, with its pieces, its links and its breaks" {
  var app = App.new()
  app.add_page("Header", :piece)
  app.add_control(:button, "首页")
  app.pin(:right, Target { control: none, line: :end }, 0)
  app.link("Home")
  app.add_page("Search", :screen)
  app.add_piece(1)
  app.add_control(:field, "What are you looking for?")
  app.pin(:left, Target { control: none, line: :start }, 2)
  app.pin(:right, Target { control: none, line: :end }, 2)

  expect as_text(app.design.value, Extent { width: 20, height: 2 }) == """
    Screen mock-ups, 20 wide and 2 high

    Home
    ┌────────────────────┐
    │                    │
    │                    │
    └────────────────────┘
    Widths 30 to 78, at height 14: nothing breaks.

    Search
    ┌────────────────────┐
    │            [ 首页 ]│
    │  What are you…: _  │
    └────────────────────┘
    “首页” leads to “Home”.
    Widths 30 to 78, at height 14:
    - at 30–31, #2 “What are you looking for?” has its label clipped

    """
}

import ./geometry { Length }

const window = Extent { width: 40, height: 6 }

// Returns a sheet with a button of each height, ten columns wide.
fn buttons(heights: [Length]) -> Sheet {
  var sheet = Sheet.new()
  for height in heights {
    sheet.add(
      Control { kind: :button, label: "OK" },
      Span { position: 1, length: 10 },
      height,
      window,
    )
  }

  sheet
}

test "a new control goes below the others, or at the top if there's no room" {
  expect buttons([1, 3, 3, 2]).layouts[0].arrange(window).map(area => area.down.start)
    == [0, 1, 0, 4]
}

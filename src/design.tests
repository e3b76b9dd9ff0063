import ./axis { Span }
import ./control { Control }
import ./geometry { Extent }
import ./model
import ./samples { Few, few }

data Use { holder: Few, piece: Few }

fn name_of(piece: Few) -> Label { "Piece {piece}" }

fn design_with(uses: [Use]) -> Design {
  (across, window) = (Span { position: 0, length: 9 }, Extent { width: 9, height: 1 })
  pieces = List.filled_by(few, holder => {
    var sheet = Sheet.new()
    for use in uses.filter(each => each.holder == holder) {
      sheet.add(Control { kind: :piece, label: name_of(use.piece) }, across, 1, window)
    }

    Page { name: name_of(holder), role: :piece, sheet: Frozen.of(sheet) }
  })

  Design.of(Design.new().pages + pieces, Design.new().range)
}

// Whether this many uses can be followed, each inside the last.
fn goes_deeper(uses: [Use], piece: Few, depth: Size) -> Bool {
  depth == 0
    or Set.of(uses).any(use => use.holder == piece and goes_deeper(uses, use.piece, depth - 1))
}

test "pieces are refused just if one would hold itself, and the loop is real" (uses: List<Use>) {
  has_loop = uses.any(use => goes_deeper(uses, use.holder, few))
  _ = design_with(uses) catch Flaw.piece_loop(names) {
    expect has_loop and not names.is_empty()
    for step, name in names {
      next = names[(step + 1) % names.size]
      expect uses.any(use => name_of(use.holder) == name and name_of(use.piece) == next)
    }

    return
  }

  expect not has_loop
}

// Some controls have a page's name as their label. Pages go until none can, which leaves one screen
// and the pieces that it uses.
test "a page's removal is foreseen to be refused just when it is, and for the same flaw" (
  seed: u64,
) {
  var design = model.design_from(seed, ["Go", "Logo", "Home"])
  loop {
    var smaller: Design? = none
    for page in 0..design.pages.size {
      var foreseen: Flaw? = none, found: Flaw? = none
      design.check_removal(page) catch flaw { foreseen = flaw }
      { smaller = design.without_page(page) } catch flaw { found = flaw }
      expect foreseen == found
    }

    design = smaller else break
  }

  expect design.indexes_of(:screen).size == 1
}

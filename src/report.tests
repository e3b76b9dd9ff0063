import ./model

test "the report's words name just the widths at which the model sees each break" (seed: u64) {
  design = model.design_from(seed)
  entries = of_design(design)
  for page, each in design.pages {
    lines = entries.filter(entry => entry.page == page).map(entry => entry.text())
    expect model.read_breaks(lines)
      == if each.role is :screen { model.breaks(design, page) } else { model.Breaks() }
  }
}

test "an entry leads to its control, at the widest width that it names" (seed: u64) {
  design = model.design_from(seed)
  for page in design.indexes_of(:screen) {
    entries = of_page(design, page)
    expect entries.map(entry => -entry.width).is_sorted()
    for entry in entries {
      expect model.breaks_at(design, page, Extent {
        width: entry.width,
        height: design.range.height,
      }).has(entry.description)

      first = entry.description.cut_text(" collides").0
      expect first[first.find_last('#') else 0..].starts_with("#{entry.control + 1} ")
    }
  }
}

test "shortening a label changes nothing else in the report" (seed: u64) {
  (label, named) = model.long_label(seed)
  design = model.design_from(seed, [label])
  entries = of_design(design)
  for page in design.indexes_of(:screen) {
    lines = entries.filter(entry => entry.page == page).map(entry => entry.text())
    expected =
      model.breaks(design, page).map((said, widths) => (said.replace(label, named), copy widths))
    expect model.read_breaks(lines) == Map.of_pairs(expected)
  }
}

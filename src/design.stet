// A whole design: its pages, which refer to each other by name.
import graph
import ./control { Label }
import ./geometry { Length }
import ./sheet { Sheet }

pub type Role = screen | piece

// A shared piece is drawn like a screen. Wherever it's used, its window is the area of that use.
pub data Page {
  name: Label,
  role: Role = :screen,
  // Versions of a design share the sheets that they have in common.
  sheet: Frozen<Sheet> = Frozen.of(Sheet.new()),
}

// The widths that the screens have to work at, and the height at which they're tried.
pub data Range { narrowest: Length, widest: Length, height: Length }
  where narrowest <= widest, "the narrowest width is above the widest"

pub type Design {
  pub readonly pages: List<Page>,
  pub readonly range: Range,
  indexes: Map<Text, Size>,
}
  // **Drawn once.** A name stands for just one page, and every name that's used has its page.
  claim has_unique_names(@pages)
  claim every page in @pages {
    has_its_pieces(page, @pages) and has_its_screens(page, @pages)
  }
  claim is_index(@indexes, @pages)

pub spec fn has_unique_names(pages: [Page]) -> Bool {
  every later, page in pages {
    every earlier in 0..later { pages[earlier].name != page.name }
  }
}

spec fn has_page(pages: [Page], name: Label, role: Role) -> Bool {
  any page in pages { page.name == name and page.role == role }
}

spec fn has_its_pieces(page: Page, pages: [Page]) -> Bool {
  every control in page.sheet.controls {
    if control.kind is :piece { has_page(pages, control.label, :piece) }
  }
}

spec fn has_its_screens(page: Page, pages: [Page]) -> Bool {
  every control in page.sheet.controls {
    if control.goes_to is some(name) { control.kind is :button and has_page(pages, name, :screen) }
  }
}

spec fn is_index(indexes: Map<Text, Size>, pages: [Page]) -> Bool {
  (every index, page in pages { indexes.get(page.name) == index })
    and (every name, index in indexes { index < pages.size and pages[index].name == name })
}

pub type Flaw =
  | no_screen
  | name_taken(Label)
  | missing_piece(page: Label, piece: Label)
  | missing_screen(page: Label, screen: Label)
  | link_without_button
  // Each piece holds the next, and the last holds the first.
  | piece_loop(List<Label>)

pub Flaw is Shown {
  fn text(self) -> Text {
    match self {
      :no_screen => "A design needs at least one screen."
      :name_taken(name) => "The name “{name}” is taken."
      :missing_piece(page, piece) => "“{page}” needs the shared piece “{piece}”."
      :missing_screen(page, screen) => "“{page}” leads to “{screen}”, which isn't a screen."
      :link_without_button => "Only a button can lead to a screen."
      :piece_loop(names) => "A piece can't hold itself: {(names + names[..1]).join(" → ")}."
    }
  }
}

pub fn Design.new() -> Design {
  Design {
    pages: [Page { name: "Home" }],
    range: Range { narrowest: 30, widest: 78, height: 14 },
    indexes: Map.of_pairs([("Home", 0)]),
  }
}

// Every change goes through here, and so does a design that's read from a file.
pub fn Design.of(take pages: List<Page>, range: Range) -> Design {
  claim if succeeds { result.pages == old pages and result.range == range }

  if not pages.any(page => page.role is :screen) { fail Flaw.no_screen }

  var indexes = Map<Text, Size>()
  for index, page in pages {
    // The map has just the earlier pages, so a name that's in it is taken.
    invariant is_index(indexes, pages[..index])

    if indexes.has(page.name) { fail Flaw.name_taken(page.name) }
    indexes[page.name] = index
  }

  for page in pages { check_links(page, pages, indexes) }

  held = pages.map(page => held_pieces(page, pages, indexes))
  _ = graph.Graph.of_lists(held).reverse_toposort() catch cycle {
    fail Flaw.piece_loop(cycle.nodes.map(node => copy pages[node].name))
  }

  Design { pages, range, indexes }
}

fn check_links(page: Page, pages: [Page], indexes: Map<Text, Size>) {
  proved require is_index(indexes, pages)
  claim succeeds == has_its_screens(page, pages)

  for control in page.sheet.controls {
    name = control.goes_to else continue
    if control.kind is not :button { fail Flaw.link_without_button }
    is_screen = indexes.get(name) is some(index) and pages[index].role is :screen
    if not is_screen { fail Flaw.missing_screen(page.name, name) }
  }
}

fn held_pieces(page: Page, pages: [Page], indexes: Map<Text, Size>) -> List<Int> {
  proved require is_index(indexes, pages)
  claim succeeds == has_its_pieces(page, pages)

  var held = List<Int>()
  for control in page.sheet.controls {
    if control.kind is not :piece { continue }
    if indexes.get(control.label) is some(index) and pages[index].role is :piece {
      held.push(index)
    } else {
      fail Flaw.missing_piece(page.name, control.label)
    }
  }

  held
}

// Returns the page that a control of this design names.
pub fn Design.index_of(self, name: Str) -> Size {
  claim result < @pages.size and @pages[result].name == name

  @indexes.get(name) else panic("Design.of has checked every name that's used")
}

pub fn Design.indexes_of(self, role: Role) -> List<Size> {
  claim every index: Size {
    result.has(index) == (index < @pages.size and @pages[index].role == role)
  }

  var found = List<Size>()
  for index, page in @pages {
    if page.role == role { found.push(index) }
  }

  found
}

pub fn Design.with_range(self, range: Range) -> Design { Design { ..self, range } }

pub fn Design.with_sheet(self, page: Size, take sheet: Sheet) -> Design {
  // **Drawn once.** The change is made in one place, which is where every use looks.
  claim if succeeds {
    result.pages.size == @pages.size
      and result.range == @range
      and every index, after in result.pages {
        before = @pages[index]
        after.name == before.name
          and after.role == before.role
          and after.sheet.value == if index == page { old sheet } else { before.sheet.value }
      }
  }

  var pages = copy @pages
  pages[page].sheet = Frozen.of(sheet)
  Design.of(pages, @range)
}

pub fn Design.with_page(self, take page: Page) -> Design { Design.of(@pages + [page], @range) }

pub fn Design.with_name(self, page: Size, name: Label) -> Design {
  // **Drawn once.** Each use of a piece is still a use of the same page.
  claim if succeeds {
    result.pages.size == @pages.size and every index, after in result.pages {
      after.name == (if index == page { name } else { @pages[index].name })
        and after.sheet.is_renamed(@pages[index].sheet.value, @pages[page].name, name)
    }
  }

  var pages = copy @pages
  pages[page].name = name
  for edit each in pages {
    each.sheet.edit_value(sheet => sheet.rename_uses(@pages[page].name, name))
  }

  Design.of(pages, @range)
}

// Fails as `without_page` would, but makes no new design.
pub fn Design.check_removal(self, page: Size) {
  removed = @pages[page]
  match removed.role {
    :screen => if @indexes_of(:screen).size == 1 { fail Flaw.no_screen }
    :piece => for user in @pages {
      if user.sheet.controls.any(each => each.kind is :piece and each.label == removed.name) {
        fail Flaw.missing_piece(user.name, removed.name)
      }
    }
  }
}

// Buttons that led to the page lead nowhere afterwards. A piece that's in use can't be removed.
pub fn Design.without_page(self, page: Size) -> Design {
  var pages = @pages[..page] + @pages[page + 1..]
  for edit each in pages {
    each.sheet.edit_value(sheet => sheet.unlink_from(@pages[page].name))
  }

  Design.of(pages, @range)
}

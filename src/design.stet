// A whole design: its pages, which refer to each other by name.
import ./control { Label }
import ./sheet { Sheet }

pub data Page { name: Label, sheet: Sheet = Sheet.new() }

pub type Design { pub readonly pages: List<Page> }

pub type Flaw = no_screen | name_taken(Label)

pub Flaw is Shown {
  fn text(self) -> Text {
    match self {
      :no_screen => "A design needs at least one screen."
      :name_taken(name) => "The name “{name}” is taken."
    }
  }
}

pub fn Design.new() -> Design { Design { pages: [Page { name: "Home" }] } }

// Every change goes through here, and so does a design that's read from a file.
pub fn Design.of(take pages: List<Page>) -> Design {
  if pages.is_empty() { fail Flaw.no_screen }

  var indexes = Map<Text, Size>()
  for index, page in pages {
    if indexes.has(page.name) { fail Flaw.name_taken(page.name) }
    indexes[page.name] = index
  }

  Design { pages }
}

pub fn Design.with_sheet(self, page: Size, take sheet: Sheet) -> Design {
  var pages = copy @pages
  pages[page].sheet = sheet
  Design.of(pages)
}

pub fn Design.with_page(self, take page: Page) -> Design { Design.of(@pages + [page]) }

pub fn Design.with_name(self, page: Size, name: Label) -> Design {
  var pages = copy @pages
  pages[page].name = name
  Design.of(pages)
}

pub fn Design.without_page(self, page: Size) -> Design {
  Design.of(@pages[..page] + @pages[page + 1..])
}

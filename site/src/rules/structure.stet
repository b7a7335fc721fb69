// A site as a screen reader meets it: a list of elements, in reading order. Everywhere in this
// program, a "place" is a position in that list. The place of the field that an element is inside
// is called its "host" (see hosts.stet).

pub type Level = Int where 1 <= it <= 6
pub type Kind = heading(Level) | landmark | dialog | plain

pub data Element {
  page: Text = "",  // The name of its page. A site's only page needn't have one.
  id: Text,
  role: Text,
  name: Text,
  kind: Kind = :plain,
  is_focusable: Bool = false,
  is_field: Bool = false,  // It takes letters and arrows for itself, until Escape leaves it.
  is_item: Bool = false,   // It's in a menu, a radio group or the like, whose arrows may go round.
  parent: Size? = none,    // The place of the element that this one is directly inside.
  dialog: Size? = none,    // The place of the modal dialog that it belongs to, which may be itself.
  target: Size? = none,    // Where Enter leads or, for a dialog, where Escape does.
  opens: Text? = none,     // The page that Enter opens, which is then the target's.
}

// A page without its dialogs, or one of those dialogs. The keys that travel never leave a layer.
pub data Layer { page: Text, dialog: Size? }

pub fn Element.layer(self) -> Layer { Layer { page: @page, dialog: @dialog } }

pub fn Element.label(self) -> Str {
  if @name.is_empty() { @id } else { @name }
}

// A page's elements come together, from the place `first` on.
pub data Page { name: Text, first: Size, count: Size }

pub fn pages_of(site: [Element]) -> List<Page> {
  var pages = List<Page>()
  for place, element in site {
    if place == 0 or element.page != site[place - 1].page {
      pages.push(Page { name: element.page, first: place, count: 0 })
    }

    pages[pages.size - 1].count += 1
  }

  pages
}

// An element's role in plain words of the reader's language, to be shown or spoken.
import messages
import ./rules/structure { Element }

// The cases are named after the roles, apart from those that `role_text` lists.
table Role         | text: Literal? {
  alert            | `alert`
  alertdialog      | `alert dialog`
  application      | `application`
  article          | `article`
  banner           | `header`
  blockquote       | `quotation`
  button           | `button`
  caption          | `caption`
  cell             | `cell`
  checkbox         | `checkbox`
  code             | `code`
  columnheader     | `column heading`
  combobox         | `drop-down list`
  complementary    | `sidebar`
  contentinfo      | `footer`
  definition       | `definition`
  deletion         | `deleted text`
  dialog           | `dialog`
  directory        | `list of contents`
  document         | `document`
  emphasis         | `emphasized text`
  feed             | `stream of articles`
  figure           | `figure`
  form             | `form`
  generic          | `container`
  grid             | `interactive table`
  gridcell         | `interactive cell`
  group            | `group`
  heading          | `heading level`
  image            | `image`
  insertion        | `added text`
  link             | `link`
  list             | `list`
  listbox          | `list of options`
  listitem         | `list item`
  log              | `message log`
  main             | `main content`
  marquee          | `scrolling text`
  math             | `formula`
  menu             | `menu`
  menubar          | `menu bar`
  menuitem         | `menu item`
  menuitemcheckbox | `menu checkbox`
  menuitemradio    | `menu choice`
  meter            | `gauge`
  navigation       | `navigation`
  note             | `note`
  option           | `option`
  paragraph        | `paragraph`
  presentation     | `decoration`
  progressbar      | `progress bar`
  radio            | `radio button`
  radiogroup       | `group of radio buttons`
  region           | `section`
  row              | `row`
  rowgroup         | `group of rows`
  rowheader        | `row heading`
  scrollbar        | `scroll bar`
  search           | `search area`
  searchbox        | `search field`
  separator        | `separator`
  slider           | `slider`
  spinbutton       | `number field`
  status           | `status message`
  strong           | `important text`
  subscript        | `subscript`
  superscript      | `superscript`
  switch           | `switch`
  tab              | `tab`
  table            | `table`
  tablist          | `row of tabs`
  tabpanel         | `tab's content`
  term             | `term`
  plain_text       | `text`
  textbox          | `text field`
  time             | `date or time`
  timer            | `timer`
  toolbar          | `toolbar`
  tooltip          | `tooltip`
  tree             | `expandable list`
  treegrid         | `expandable table`
  treeitem         | `expandable list's item`
}

Role is translated

pub fn role_text(element: Element) -> Text {
  if element.kind is :heading(level) { return "{say(:heading)} {level}" }
  say(match element.role {
    "img" => Role.image
    "text" => Role.plain_text
    "none" => Role.presentation
    else => Role.from_name(element.role) else panic("the sheet refuses any other role")
  })
}

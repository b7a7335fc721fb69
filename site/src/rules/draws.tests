// The keys and the pages that generated tests are drawn from.

// A test draws from just some of these by a type such as `Press where it is :tab | :escape`. One
// that includes `tab_again` draws Tab twice as often, since it takes a few Tabs to make a lap.
pub table Press | label: Str {
  tab           | "Tab"
  tab_again     | "Tab"
  back_tab      | "Shift+Tab"
  down          | "Down"
  up            | "Up"
  heading       | "H"
  back_heading  | "Shift+H"
  one           | "1"
  back_one      | "Shift+1"
  two           | "2"
  back_two      | "Shift+2"
  landmark      | "D"
  back_landmark | "Shift+D"
  escape        | "Esc"
  home          | "Ctrl+Home"
  enter         | "Enter"
  next_pane     | "F6"
  space         | "Space"
  click         | "Click"
  no_key        | ""
}

// The keys that make and break laps, and an element of a page that has four.
pub type LapKey = Press where it is :tab | :tab_again | :back_tab | :escape | :home | :no_key
pub type OneOfFour = Int where 0 <= it < 4

// An element of a made-up page.
pub table Part | role_and_level: Str {
  link         | "link;"
  field        | "textbox;"
  text         | "text;"
  title        | "heading;1"
  subtitle     | "heading;2"
  landmark     | "navigation;"
}

pub type Parts = List<Part> where 1 <= it.size <= 9

// The element order of a page whose ids are e0, e1 and so on.
pub fn parts_sheet(parts: [Part]) -> Text {
  var sheet = "id;role;level\n"
  for place, part in parts { sheet.add("e{place};{part.role_and_level}\n") }
  sheet
}

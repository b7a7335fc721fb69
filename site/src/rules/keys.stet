// The keys in a log, and their names. The letters are those of NVDA's browse mode.
import unicode
import ./moves { Move, Stop, all_moves }

pub type Key =
  | move(Move)
  | next_pane  // F6, which should take the focus out of anything
  | click
  | back(Text)  // It goes up the page, by something that the page's structure doesn't give.
  | other(Text)

pub fn Key.label(self) -> Text {
  match self {
    :move(:next(:element)) => "↓"
    :move(:previous(:element)) => "↑"
    :move(:next(stop)) => letter(stop)
    :move(:previous(stop)) => "Shift+{letter(stop)}"
    :move(:enter) => "Enter"
    :move(:escape) => "Esc"
    :move(:top) => "Ctrl+Home"
    :next_pane => "F6"
    :click => "Click"
    :back(name) | :other(name) => name
  }
}

fn letter(stop: Stop) -> Text {
  match stop {
    :element => "↓"
    :control => "Tab"
    :heading => "H"
    :landmark => "D"
    :level(level) => "{level}"
  }
}

const keys_by_name = known_keys()

fn known_keys() -> Map<Text, Key> {
  keys = all_moves.map(move => Key.move(move)) + [Key.next_pane, Key.click]
  Map.of(keys, key => (key.label().lower_ascii(), key))
}

pub fn Key.named(name: Str) -> Key {
  plain = unicode.words(name).join("").lower_ascii()
  match plain {
    "down" | "arrowdown" | "downarrow" => :move(:next(:element))
    "up" | "arrowup" | "uparrow" => :move(:previous(:element))
    "return" => :move(:enter)
    "escape" => :move(:escape)
    "control+home" => :move(:top)
    "clic" | "mouse" => :click
    else => keys_by_name.get(plain) else if goes_back(plain) { :back(name) } else { :other(name) }
  }
}

// Shift with a letter goes to the previous link, button and so on, and with F3 to the previous
// match. The rest go back whatever is held with them.
fn goes_back(plain: Str) -> Bool {
  if plain.strip_prefix("shift+") is some(rest) and rest.size == 1 { return true }
  (before, after) = plain.cut_last('+')
  last = after else before
  last.replace("arrow", "") is "left" | "up" | "pageup" | "home" or plain.ends_with("shift+f3")
}

pub type Direction = forward | backward

// Only the moves that travel along the page have a direction.
pub fn Key.direction(self) -> Direction? {
  match self {
    :move(:next(_)) => :forward
    :move(:previous(_)) => :backward
    else => none
  }
}

pub fn Key.is_tab(self) -> Bool { self is :move(:next(:control) | :previous(:control)) }
pub fn Key.is_arrow(self) -> Bool { self is :move(:next(:element) | :previous(:element)) }

// A field takes the arrows, H, D and the digits for itself.
pub fn Key.can_be_typing(self) -> Bool { @direction() is not none and not @is_tab() }

test "a move's label reads back as that move" (move: Move) {
  expect Key.named(Key.move(move).label()) == :move(move)
}

// Reading a label back would miss two that were swapped, and a client would press the wrong key.
test "each move is shown as the key that makes it" {
  expect all_moves.map(move => Key.move(move).label()).join(" ")
    == "Tab H D ↓ Enter Esc Shift+Tab Shift+H Shift+D ↑ 1 2 3 4 5 6 "
      + "Shift+1 Shift+2 Shift+3 Shift+4 Shift+5 Shift+6 Ctrl+Home"
}

test Key.named {
  "SHIFT + tab"  => :move(:previous(:control))
  "downArrow"    => :move(:next(:element))
  "Arrow Up"     => :move(:previous(:element))
  "Return"       => :move(:enter)
  "Escape"       => :move(:escape)
  "Control+Home" => :move(:top)
  "Clic"         => :click
  "Mouse"        => :click
  "Left Arrow"   => :back("Left Arrow")
  "Shift+Enter"  => :other("Shift+Enter")
  "Space"        => :other("Space")
}

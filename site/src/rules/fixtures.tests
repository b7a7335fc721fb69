import ../sheets/log_sheet { read_session }
import ./keys { Key }
import ./session { Session, Step }
import ./structure { Element, Level }

pub fn link(id: Str) -> Element { Element { id, role: "link", name: id, is_focusable: true } }
pub fn text(id: Str) -> Element { Element { id, role: "text", name: id } }
pub fn landmark(id: Str) -> Element { Element { id, role: "region", name: id, kind: :landmark } }

pub fn heading(id: Str, level: Level) -> Element {
  Element { id, role: "heading", name: id, kind: :heading(level) }
}

pub fn shop() -> List<Element> {
  [
    landmark("menu"),                                                                          // 0
    link("home"),                                                                              // 1
    link("news"),                                                                              // 2
    link("about"),                                                                             // 3
    landmark("main"),                                                                          // 4
    heading("title", 1),                                                                       // 5
    text("intro"),                                                                             // 6
    heading("basket", 2),                                                                      // 7
    link("pears"),                                                                             // 8
    Element { ..link("pay"), target: 11 },                                                     // 9
    Element { id: "box", role: "dialog", name: "box", kind: :dialog, dialog: 10, target: 9 },  // 10
    Element { ..link("yes"), parent: 10, dialog: 10 },                                         // 11
    Element { ..link("no"), parent: 10, dialog: 10 },                                          // 12
    link("legal"),                                                                             // 13
  ]
}

pub fn session_of(take site: List<Element>, take steps: List<Step>) -> Session {
  Session.of(site, steps) else panic("the test's steps don't make a session")
}

// Makes a session on the shop from a line such as ":home Tab:news", which has a key and an element
// for each step. A step comes every second, and says its element's id in half a second.
pub fn walk(line: Str) -> Session {
  site = shop()
  var steps = List<Step>()
  for word in line.words() {
    (name, some(id)) = word.cut(':') else panic("a step needs a colon")
    place = site.find_where(element => element.id == id) else panic("the shop has no such element")
    key = if name.is_empty() { none } else { some(Key.named(name)) }
    steps.push(Step { at_ms: steps.size * 1000, key, place, speech: id, length_ms: 500 })
  }

  session_of(site, steps)
}

// A page with a cookie banner at its top, some fields, and a dialog that has two more.
pub const form_sheet = """
  id;role;name;level;inside;target
  yes;button;Accept
  no;button;Refuse
  home;link;Home
  find;searchbox;Search
  n1;link;News
  n2;link;Taxes
  title;heading;Apply;1
  name;textbox;Name
  hint;text;Hint
  cnp;textbox;CNP
  open;button;Address;;;street
  help;heading;Help;2
  faq;link;FAQ
  legal;link;Legal
  box;dialog;Address;;;open
  street;textbox;Street;;box
  city;textbox;City;;box
  save;button;Save;;box
  """

// Four pages, of which nothing opens the last.
pub const town_sheet = """
  page;id;role;name;level;inside;target;opens
  Front;logo;link;Town hall;;;;Front
  ;news;link;News
  ;tax;link;Taxes;;;;Taxes
  ;title;heading;Welcome;1
  ;legal;link;Legal
  Taxes;logo;link;Town hall;;;;Front
  ;news;link;News
  ;tax;link;Taxes;;;;Taxes
  ;title;heading;Local taxes;1
  ;pay;link;Pay;;;cnp;Form
  ;legal;link;Legal
  Form;logo;link;Town hall;;;;Front
  ;title;heading;Payment;1
  ;cnp;textbox;CNP
  ;hint;text;Hint
  ;send;button;Send
  ;legal;link;Legal
  Done;title;heading;Paid;1
  ;logo;link;Town hall;;;;Front
  """

pub const paying_a_tax = """
  :Front/logo Tab:news Tab:tax Enter:Taxes/logo Tab:news Tab:tax Tab:pay Enter:Form/cnp Tab:send
  Enter:send :Done/title Tab:logo Enter:Front/logo
  """

pub const two_page_sheet = """
  page;id;role;name;opens
  Front;logo;link;Town hall
  ;news;link;News
  ;tax;link;Taxes;Taxes
  ;legal;link;Legal
  Taxes;logo;link;Town hall
  ;news;link;News
  ;tax;link;Taxes
  ;pay;link;Pay
  """

// A player, and a dialog with two listboxes, on the first of two pages.
pub const address_sheet = """
  page;id;role;name;inside;target;opens
  Home;logo;link;Town hall
  ;play;button;Play
  ;mute;button;Mute
  ;contact;link;Contact;;;Contact
  ;open;button;Address;;street
  ;legal;link;Legal
  ;box;dialog;Address;;open
  ;street;textbox;Street;box
  ;county;listbox;County;box
  ;cj;option;Cluj;county
  ;town;listbox;Town;box
  ;dej;option;Dej;town
  ;save;button;Save;box;open
  Contact;logo;link;Town hall
  ;contact;link;Contact;;;Contact
  """

// Tab goes round the player, and two Escapes change nothing.
pub const held = ":play Tab:mute Tab:play Esc:play Esc:play"

// A log of the `two_page_sheet`, in which a message is read out and the tester checks the time.
pub const distracted_log = """
  time;key;page;element;speech;duration;ignore
  0;;;logo;logo;0,5
  1;Tab;;news;news;0,5;no
  2;;;;New message;2;yes
  5;Insert+F12;Front;news;10:42;1;da
  7;Tab;;tax;tax;0,5
  """

// The log sheet for a line like `walk`'s. A step such as "Enter:Taxes/logo" names its page too, and
// "Esc!closed" is an ignored row that speaks that word.
pub fn log_sheet(line: Str) -> Text {
  optional = if line.has('!') { ";page;ignore" } else if line.has('/') { ";page" } else { "" }
  var sheet = "time;key;element;speech;duration{optional}\n"
  for second, word in line.words().list() {
    if word.cut('!') is (pressed, some(speech)) {
      sheet.add("{second};{pressed};;{speech};0.5;;yes\n")
      continue
    }

    (key, some(reached)) = word.cut(':') else panic("a step needs a colon")
    sheet.add(match reached.cut('/') {
      (page, some(id)) => "{second};{key};{id};{id};0.5;{page}\n"
      (id, none) => "{second};{key};{id};{id};0.5\n"
    })
  }

  sheet
}

pub fn walk_on(sheet: Str, line: Str) -> Session {
  read_session(sheet, log_sheet(line)) catch _ { panic("the line isn't a log of that site") }
}

pub fn walk_form(line: Str) -> Session { walk_on(form_sheet, line) }
pub fn walk_address(line: Str) -> Session { walk_on(address_sheet, line) }
pub fn walk_town(line: Str) -> Session { walk_on(town_sheet, line) }

// A step for each phrase in a line such as "a,b,a", which takes a second in full.
pub fn saying(phrases: Str) -> List<Step> {
  phrases.split(',')
    .list()
    .map(speech => Step { at_ms: 0, key: none, place: 0, speech, length_ms: 1000 })
}

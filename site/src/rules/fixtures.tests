// The sites that tests share, and the two ways that they write a log.
import ../sheets/log_sheet { read_session }
import ../sheets/site_sheet { read_site }
import ../sheets/sheet { Problem }
import ./audit { Audit }
import ./session { Session, Step }
import ./structure { Element }

// A page with a menu, two headings and a dialog. The first column is only a note, for the tests
// that give an element by its place.
const shop_sheet = """
  place;id;role;name;level;inside;target
  0;menu;region;menu
  1;home;link;home
  2;news;link;news
  3;about;link;about
  4;main;region;main
  5;title;heading;title;1
  6;intro;text;intro
  7;basket;heading;basket;2
  8;pears;link;pears
  9;pay;link;pay;;;yes
  10;box;dialog;box;;;pay
  11;yes;link;yes;;box
  12;no;link;no;;box
  13;legal;link;legal
  """

pub fn shop() -> List<Element> {
  read_site(shop_sheet) catch _ { panic("the shop is well formed") }
}

pub const four_links_sheet = "id,role\na,link\nb,link\nc,link\nd,link"

// A page with a cookie banner at its top, some fields, and a dialog that has two more.
pub const form_sheet = """
  id;role;name;level;inside;target
  yes;button;Accept
  no;button;Refuse
  home;link;Home
  find;searchbox;Search
  n1;link;News
  n2;link;Taxes
  title;heading;Apply;1
  name;textbox;Name
  hint;text;Hint
  cnp;textbox;CNP
  open;button;Address;;;street
  help;heading;Help;2
  faq;link;FAQ
  legal;link;Legal
  box;dialog;Address;;;open
  street;textbox;Street;;box
  city;textbox;City;;box
  save;button;Save;;box
  """

// Four pages, of which nothing opens the last.
pub const town_sheet = """
  page;id;role;name;level;inside;target;opens
  Front;logo;link;Town hall;;;;Front
  ;news;link;News
  ;tax;link;Taxes;;;;Taxes
  ;title;heading;Welcome;1
  ;legal;link;Legal
  Taxes;logo;link;Town hall;;;;Front
  ;news;link;News
  ;tax;link;Taxes;;;;Taxes
  ;title;heading;Local taxes;1
  ;pay;link;Pay;;;cnp;Form
  ;legal;link;Legal
  Form;logo;link;Town hall;;;;Front
  ;title;heading;Payment;1
  ;cnp;textbox;CNP
  ;hint;text;Hint
  ;send;button;Send
  ;legal;link;Legal
  Done;title;heading;Paid;1
  ;logo;link;Town hall;;;;Front
  """

pub const paying_a_tax = """
  :Front/logo Tab:news Tab:tax Enter:Taxes/logo Tab:news Tab:tax Tab:pay Enter:Form/cnp Tab:send
  Enter:send :Done/title Tab:logo Enter:Front/logo
  """

pub const two_page_sheet = """
  page;id;role;name;opens
  Front;logo;link;Town hall
  ;news;link;News
  ;tax;link;Taxes;Taxes
  ;legal;link;Legal
  Taxes;logo;link;Town hall
  ;news;link;News
  ;tax;link;Taxes
  ;pay;link;Pay
  """

// A player, and a dialog with two listboxes, on the first of two pages.
pub const address_sheet = """
  page;id;role;name;inside;target;opens
  Home;logo;link;Town hall
  ;play;button;Play
  ;mute;button;Mute
  ;contact;link;Contact;;;Contact
  ;open;button;Address;;street
  ;legal;link;Legal
  ;box;dialog;Address;;open
  ;street;textbox;Street;box
  ;county;listbox;County;box
  ;cj;option;Cluj;county
  ;town;listbox;Town;box
  ;dej;option;Dej;town
  ;save;button;Save;box;open
  Contact;logo;link;Town hall
  ;contact;link;Contact;;;Contact
  """

// Tab goes round the player, and two Escapes change nothing.
pub const held = ":play Tab:mute Tab:play Esc:play Esc:play"

// A log of the `two_page_sheet`, in which a message is read out and the tester checks the time.
pub const distracted_log = """
  time;key;page;element;speech;duration;ignore
  0;;;logo;logo;0,5
  1;Tab;;news;news;0,5;no
  2;;;;New message;2;yes
  5;Insert+F12;Front;news;10:42;1;da
  7;Tab;;tax;tax;0,5
  """

// A log whose rows are written out, under these columns.
pub fn full_log(rows: Str) -> Text { "time;key;page;element;speech;duration;ignore\n{rows}" }

// A log from a line such as ":home Tab:news", which has a key and an element for each row. A row
// such as "Enter:Taxes/logo" names its page too, and "Esc!closed" is an ignored row that speaks
// that word. Rows are a second apart, and each speaks its element's id for half a second, unless
// the log is silent.
pub fn short_log(line: Str, is_silent: Bool = false) -> Text {
  var rows = List<Text>()
  for second, word in line.words().list() {
    if word.cut('!') is (pressed, some(speech)) {
      rows.push("{second};{pressed};;;{speech};0.5;yes")
      continue
    }

    (key, some(reached)) = word.cut(':') else panic("a step needs a colon")
    (page, id) = if reached.cut('/') is (named, some(on_it)) {
      (named, on_it)
    } else {
      ("", reached)
    }

    rows.push("{second};{key};{page};{id};{if is_silent { "" } else { id }};0.5")
  }

  full_log(rows.join("\n"))
}

// The session of a short log on that site.
pub fn walk_on(sheet: Str, line: Str) -> Session {
  read_session(sheet, short_log(line)) catch _ { panic("the line isn't a log of that site") }
}

pub fn walk(line: Str) -> Session { walk_on(shop_sheet, line) }
pub fn walk_form(line: Str) -> Session { walk_on(form_sheet, line) }
pub fn walk_address(line: Str) -> Session { walk_on(address_sheet, line) }
pub fn walk_town(line: Str) -> Session { walk_on(town_sheet, line) }

pub fn audit_of(site: Str, log: Str) -> Audit { Audit(read_session(site, log)) }

// Why the two sheets are refused, if they are.
pub fn problem_of(site: Str, log: Str) -> Problem? {
  _ = read_session(site, log) catch problem { return problem }
  none
}

pub fn session_of(take site: List<Element>, take steps: List<Step>) -> Session {
  Session.of(site, steps) else panic("the test's steps don't make a session")
}

// A step for each phrase in a line such as "a,b,a", which takes a second in full.
pub fn saying(phrases: Str) -> List<Step> {
  phrases.split(',')
    .list()
    .map(speech => Step { at_ms: 0, key: none, place: 0, speech, length_ms: 1000 })
}

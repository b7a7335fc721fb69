import ./findings { Mark }
import ./fixtures { audit_of, held, short_log, walk, walk_address, walk_form, walk_on, walk_town }
import ./returns { find_returns }

fn loops_in(line: Str) -> List<Text> { loops_of(walk(line)) }
fn loops_on_form(line: Str) -> List<Text> { loops_of(walk_form(line)) }
fn loops_by_address(line: Str) -> List<Text> { loops_of(walk_address(line)) }
fn loops_in_town(line: Str) -> List<Text> { loops_of(walk_town(line)) }

// Each loop's first and last steps, and the steps that failed to leave it.
fn loops_of(session: Session) -> List<Text> {
  find_loops(session).map(found => {
    name = if found.is_trap() { "trap" } else { "loop" }
    "{name} {found.first}-{found.last}{found.failed_exits.map(at => " !{at}").join("")}"
  })
}

test "going round and round is only a loop" {
  expect loops_in(":about Tab:pears Tab:pay Tab:pears Tab:pay Tab:pears Tab:pay") == ["loop 1-6"]
}

test "the key that goes round isn't an attempt, even if another key closes the lap" {
  expect loops_in(":pay Tab:pears Down:pay Tab:pears") == ["loop 0-3"]
  expect loops_in(":pears Shift+Tab:pay Up:pears Shift+Tab:pay") == ["loop 0-3"]
}

test "turning back isn't a loop, and nor is a key that finds nothing" {
  expect loops_in(":news Tab:about Tab:pears Shift+Tab:about Tab:pears H:pears").is_empty()
  expect loops_in(":pay Tab:legal Tab:legal Esc:legal Esc:legal").is_empty()
}

test "being thrown to the top once isn't a loop" {
  expect loops_in(":home Tab:news Tab:about :home Tab:news Tab:about").is_empty()
}

test "a dialog that Escape closes is no trap" {
  expect loops_in(":pay Enter:yes Tab:no Tab:yes Tab:no Esc:pay") == ["loop 1-4"]
}

test "one failed attempt isn't enough, and two are" {
  expect loops_in(":pay Enter:yes Tab:no Tab:yes Esc:yes Esc:pay") == ["loop 1-4 !4"]
  expect loops_in(":pay Enter:yes Tab:no Tab:yes Esc:yes F6:yes Click:pay") == ["trap 1-5 !4 !5"]
}

test "an Escape that works a moment later didn't fail" {
  expect loops_in(":pay Enter:yes Tab:no Tab:yes Esc:yes Esc:yes :pay") == ["loop 1-4 !4"]
}

test "attempts count from when the listener came in" {
  expect loops_in(":pay Enter:yes Esc:yes Tab:no Tab:yes Up:box Esc:box") == ["trap 1-6 !2 !6"]
}

test "another key is an attempt only if the page says that it leads out" {
  lap = ":pears Tab:pay Tab:pears"
  expect loops_in("{lap} Shift+Tab:pay Shift+H:pay") == ["trap 0-4 !3 !4"]
  expect loops_in("{lap} Tab:pay Shift+Tab:pears H:pears Space:pears") == ["loop 0-6"]
}

test "a field that pulls the focus back is a ring too" {
  expect loops_in(":pears Tab:pay :pears Shift+Tab:about :pears Esc:pears") == ["trap 0-5 !3 !5"]
}

test "a place that the focus was pulled back from is outside the ring" {
  expect loops_in(":pears Tab:pay :pears Tab:pay Esc:pay Esc:pay") == ["loop 0-2"]
  expect loops_in(":pears Esc:pay :pears Tab:pay :pears Esc:pears") == ["trap 0-5 !1 !5"]
}

test "an Escape that closes a dialog didn't fail, even if the lap went through its opener" {
  expect loops_in(":pay Tab:yes Tab:no Tab:pay Enter:yes Esc:pay Enter:yes Esc:pay") == ["loop 0-7"]
  expect loops_in(":pay Enter:yes Tab:pay :yes Esc:pay Enter:yes Esc:pay") == ["loop 1-3"]
}

test "an Escape that frees the Tab key didn't fail" {
  expect loops_in(":pears Tab:pears Esc:pears Esc:pears Tab:pay") == ["loop 0-3"]
  expect loops_in(":pears Tab:pears Esc:pears Esc:pears Tab:pears F6:pears Tab:pay")
    == ["trap 0-5 !2 !3"]
}

test "a key hasn't freed Tab if a click came after it" {
  expect loops_by_address("{held} Click:mute Tab:contact") == ["trap 0-5 !3 !4"]
  expect loops_by_address("{held} Tab:mute Click:mute Tab:contact") == ["trap 0-6 !3 !4"]
  expect loops_by_address("{held} Click:play Esc:play Tab:mute Tab:contact") == ["trap 0-7 !3 !4"]
}

test "it may have if there was no click, or the click came first" {
  expect loops_by_address("{held} Tab:mute Tab:contact") == ["loop 0-5"]
  expect loops_by_address(
    ":play Tab:mute Tab:play Click:play Esc:play Esc:play Tab:mute Tab:contact"
  ) == ["loop 0-6"]
}

test "nor has it if the site, and not Tab, then took the listener out" {
  out = each("Tab:play :Contact/logo", "Tab:play :logo", "Tab:mute :Contact/logo")
  expect loops_by_address("{held} Tab:mute {out}") == ["trap 0-5 !3 !4"]
  expect find_returns(walk_address("{held} Tab:mute {out}")).size
    == if out == "Tab:play :logo" { 1 } else { 0 }
}

test "that's so even if Tab was pulled back first, or the site brings the listener back" {
  out = each("Tab:contact :play :Contact/logo", "Tab:play :Contact/logo :Home/play")
  expect loops_by_address("{held} Tab:mute {out}") == ["trap 0-5 !3 !4"]
}

test "a Tab has got out if it takes effect late, or before the site moves the listener" {
  out = each("Tab:mute :contact", "Tab:contact :Contact/logo", "Tab:mute :contact :Contact/logo")
  expect loops_by_address("{held} Tab:mute {out}") == ["loop 0-5"]
}

test "so has one that comes round from the page's end a moment late" {
  expect loops_by_address(":legal Tab:open Tab:legal Esc:legal Esc:legal Tab:legal :logo")
    == ["loop 0-4"]
}

test "a lap of the whole page is never a trap" {
  line = ":pay Tab:legal Esc:legal Tab:home Esc:home H:title Tab:pears Tab:pay Esc:pay"
  expect loops_in(line) == ["loop 0-7"]
  expect find_loops(walk(line))[0].lap.is_whole_page
}

test "nor is a lap that gets round the page through a dialog, or in the site's own order" {
  lap = each(
    ":home H:title Tab:pears Tab:pay Tab:legal Tab:yes Tab:home",
    ":home Tab:legal Tab:news Tab:about Tab:pears Tab:pay Tab:home",
  )
  expect loops_in("{lap} Esc:home Esc:home") == ["loop 0-6"]
}

test "a ring that only touches an end of the page can still be a trap" {
  expect loops_in(":home Tab:legal :news Tab:home Esc:home F6:home") == ["trap 0-5 !4 !5"]
  expect loops_in(":pay Tab:legal Tab:pay Esc:pay F6:pay") == ["trap 0-4 !3 !4"]
}

test "two loops are told apart" {
  line = ":news Tab:about Tab:news Click:pay Enter:yes Tab:no Tab:yes"
  expect loops_in(line) == ["loop 0-2", "loop 4-6"]
}

test "a key that finds nothing anywhere hasn't gone round the page" {
  expect loops_in(":pears Tab:pay 6:pay Tab:pears Esc:pears Esc:pears") == ["trap 0-5 !4 !5"]
}

test "a key that skips a control, on its way through the ring, hasn't failed to leave" {
  lap = ":news Tab:pears Tab:news"  // Tab skips "about", as it would a radio that isn't chosen.
  expect loops_in("{lap} Tab:pears Shift+Tab:news Tab:pears Shift+Tab:news") == ["loop 0-6"]
  expect loops_in("{lap} Shift+Tab:pears Shift+Tab:news Shift+Tab:pears") == ["trap 0-5 !3 !5"]
}

test "a banner at the page's end that pulls the focus back from the top can be a trap" {
  expect loops_in(":pay Tab:legal Tab:home :pay Esc:pay Esc:pay") == ["trap 0-5 !4 !5"]
}

test "leaving two fields on the way round a sound dialog is no trap" {
  line = ":open Enter:street Esc:street Tab:city Esc:city Tab:save Tab:street Tab:city Tab:save"
  expect loops_on_form("{line} Esc:open") == ["loop 1-8"]
}

test "on a field, only the Escapes after the first are attempts" {
  lap = ":open Enter:street Tab:city Tab:save Tab:street"
  expect loops_on_form("{lap} Esc:street Esc:street Esc:street Click:faq") == ["trap 1-7 !6 !7"]
  expect loops_on_form("{lap} Esc:street Esc:street Click:faq") == ["loop 1-6 !6"]
}

test "an announcement between two Escapes doesn't put the listener back in the field, but a key does" {
  lap = ":open Enter:street Tab:city Tab:save Tab:street"
  expect loops_on_form("{lap} Esc:street :street Esc:street") == ["loop 1-7 !7"]
  expect loops_on_form("{lap} Esc:street Space:street Esc:street") == ["loop 1-7"]
  expect loops_on_form("{lap} Esc:street :city Esc:city") == ["loop 1-7"]
  expect loops_on_form("{lap} Tab:city Tab:save Esc:city Esc:city") == ["loop 1-8 !7"]
}

const back_on_save = ":open Enter:street Tab:county Tab:town Tab:save Tab:street Shift+Tab:save"

test "a form that refuses a mistake twice, and shows the field to mend, is no trap" {
  (at_once, late) = ("Enter:street Shift+Tab:save", "Enter:save :street Shift+Tab:save")
  expect loops_by_address("{back_on_save} {at_once} {at_once} Esc:open") == ["loop 1-10"]
  expect loops_by_address("{back_on_save} {late} {late} Esc:open") == ["loop 1-12"]
  expect loops_by_address("{back_on_save} Enter:save :street") == ["loop 1-8"]
}

test "an Enter that leaves the listener on its button has still failed" {
  expect loops_by_address("{back_on_save} Enter:save Enter:save Click:legal") == ["trap 1-8 !7 !8"]
  expect loops_by_address("{back_on_save} Enter:street :save") == ["loop 1-8 !7"]
}

test "so has one that's pressed on a field, and stays there" {
  site = "id;role;target\ntop;link\nfind;searchbox;end\ngo;button\nend;link"
  expect loops_of(walk_on(site, ":find Tab:go Tab:find Enter:find Enter:find"))
    == ["trap 0-4 !3 !4"]
}

const back_on_cluj = ":open Enter:street Tab:cj Tab:dej Tab:save Tab:street Tab:cj"

test "a first Escape on a listbox's option only leaves the listbox" {
  expect loops_by_address("{back_on_cluj} Esc:cj Tab:dej Esc:dej Esc:open") == ["loop 1-9"]
  expect loops_by_address("{back_on_cluj} Esc:cj Esc:cj Esc:cj Click:legal") == ["trap 1-9 !8 !9"]
  expect loops_by_address("{back_on_cluj} Esc:county Esc:cj Esc:county") == ["trap 1-9 !8 !9"]
}

test "an Enter onto an option is onto its field" {
  refused = "Enter:dej Tab:save"
  expect loops_by_address("{back_on_save} {refused} {refused} Esc:open") == ["loop 1-10"]
}

// A search box with a suggestion, a listbox whose options lead on, and a date with parts of its
// own.
const nested_fields_sheet = """
  id;role;inside;target
  find;combobox
  hint;option;find
  news;link
  county;listbox
  cj;option;county;end
  db;option;county;find
  date;combobox
  day;textbox;date
  pick;button;date;d1
  box;dialog;date;pick
  d1;button;box
  d2;button;box
  clear;button;date
  end;link
  """

fn loops_in_fields(line: Str) -> List<Text> { loops_of(walk_on(nested_fields_sheet, line)) }

test "going through a field's options or parts is neither a lap nor a throw to the top" {
  session = walk_on(
    nested_fields_sheet,
    each(
      ":cj Down:db Down:cj Down:db Up:cj",
      ":find Down:hint Down:find Down:hint Esc:find",
      ":date Tab:day Tab:pick Tab:clear Shift+Tab:pick Shift+Tab:day Shift+Tab:date",
      ":db Enter:find",
    ),
  )
  expect find_loops(session).is_empty() and find_returns(session).is_empty()
}

test "a ring has the whole of a field, whose arrows aren't attempts" {
  expect loops_in_fields(":news Tab:cj Tab:news Tab:db Up:cj Up:cj Up:cj") == ["loop 0-6"]
  expect loops_in_fields(":cj Tab:date Tab:db Up:cj Up:cj Shift+Tab:cj Shift+Tab:cj")
    == ["trap 0-6 !5 !6"]
}

test "an option keeps its own target" {
  expect loops_in_fields(":news Tab:cj Tab:news Tab:cj Enter:cj Enter:cj") == ["trap 0-5 !4 !5"]
}

test "a Tab onto an option, or through a field's parts, hasn't gone astray" {
  expect loops_in_fields(":news Tab:cj Tab:news Esc:news Esc:news Tab:cj Tab:date") == ["loop 0-5"]
  expect loops_in_fields(":clear Tab:day F6:day F6:day Tab:pick Tab:clear Tab:end") == ["loop 0-5"]
}

test "a dialog inside a field is judged by itself" {
  expect loops_in_fields(":pick Enter:d1 Tab:d2 Tab:d1 Esc:d1 Esc:d1") == ["trap 1-5 !4 !5"]
}

test "a Ctrl+Home that goes nowhere isn't an attempt" {
  expect loops_in(":pears Tab:pay Tab:pears Ctrl+Home:pears Ctrl+Home:pears") == ["loop 0-4"]
}

fn marks_by_a_menu(line: Str) -> List<Mark> {
  site = "id;role\nlogo;link\npay;menuitem\nask;menuitem\nform;textbox"
  audit_of(site, short_log(line, is_silent: true)).findings.map(finding => finding.mark())
}

test "looking through a menu with both arrows, and then choosing from it, is no trap" {
  expect marks_by_a_menu(":logo Tab:pay Down:ask Down:pay Up:ask Up:pay Up:ask Enter:form")
    == [Mark.focus_loop]
}

test "a menu can still hold the listener, or throw them to the top" {
  expect marks_by_a_menu(":pay Down:ask Down:pay {each("Esc", "Shift+Tab")}:pay Esc:pay")
    == [Mark.trap]
  expect marks_by_a_menu(":pay Down:logo") == [Mark.sudden_return]
}

const pulled_back_twice = ":yes Tab:no Tab:home :yes Tab:no Tab:home :yes"

test "a banner that pulls the listener back to the top twice running is a loop, and can be a trap" {
  expect loops_on_form("{pulled_back_twice} Click:name") == ["loop 0-6"]
  expect loops_on_form("{pulled_back_twice} Esc:yes Esc:yes Click:name") == ["trap 0-8 !7 !8"]
}

test "each of those pull-backs is still a sudden return" {
  line = "{pulled_back_twice} {each("", "Esc:yes Esc:yes")} Click:name"
  expect find_returns(walk_form(line)).map(found => found.step) == [3, 6]
}

test "a single throw to the top is no loop, though the listener passes the same place again" {
  line = ":yes Tab:no Tab:home Tab:find :yes Tab:no Tab:home Tab:find Tab:n1"
  expect loops_on_form(line).is_empty() and find_returns(walk_form(line)).size == 1
}

test "two throws are a loop only if they're running, from one element, and on the way onward" {
  between = each(
    "Tab:no Tab:home Tab:find :yes",
    "Tab:no Tab:home Tab:find :yes Tab:no Tab:home :yes",
    "H:title :yes Tab:no Tab:home :yes",
    "Tab:no Shift+Tab:yes Tab:no Tab:home :yes",
    "Click:no Tab:home :yes",
    "Tab:no Tab:home Enter:home :yes",
  )
  expect loops_on_form(":yes Tab:no Tab:home :yes {between}").is_empty()
}

test "an earlier throw from elsewhere is outside the banner's loop" {
  expect loops_on_form(":n1 Tab:n2 {pulled_back_twice}") == ["loop 2-8"]
}

test "a banner can also pull the listener back from the page's end" {
  line = ":yes Shift+Tab:legal :yes Shift+Tab:legal :yes"
  expect loops_on_form("{line} Esc:yes F6:yes") == ["trap 0-6 !5 !6"]
}

test "the whole page is the one that the listener is on" {
  lap = ":Taxes/logo Tab:news Tab:tax Tab:pay Tab:legal Tab:logo Esc:logo Esc:logo"
  expect loops_in_town(lap) == ["loop 0-5"] and find_loops(walk_town(lap))[0].lap.is_whole_page
  expect find_returns(walk_town(lap)).is_empty()
  expect loops_in_town(":Taxes/logo Tab:legal Tab:news Tab:logo Esc:logo Esc:logo") == ["loop 0-3"]
}

test "coming back from another page isn't a lap" {
  line = each(
    ":Front/logo Tab:news Tab:Taxes/logo Tab:news Tab:Front/logo",
    ":Taxes/tax Tab:pay Tab:Form/cnp :Taxes/tax",
    ":Taxes/tax Tab:pay Tab:tax :Form/cnp :Taxes/tax",
    ":Taxes/tax Tab:pay Enter:Form/cnp :Taxes/pay Tab:tax",
  )
  expect loops_in_town(line).is_empty() and find_returns(walk_town(line)).is_empty()
}

const pay_twice = ":Taxes/tax Tab:pay Tab:tax Tab:pay Enter:pay Enter:pay"

test "a link that doesn't open its page has failed, unless another page comes before the next key" {
  expect loops_in_town("{pay_twice} Click:Front/news") == ["trap 0-5 !4 !5"]
  expect loops_in_town("{pay_twice} :Form/cnp") == ["loop 0-4 !4"]
  expect loops_in_town("{pay_twice} :Form/cnp :Taxes/pay Esc:pay Esc:pay") == ["loop 0-4 !4"]
}

test "a loop takes nothing from an earlier visit" {
  expect loops_in_town(":Taxes/tax Esc:tax Esc:tax :Form/cnp :Taxes/tax Tab:pay Tab:tax")
    == ["loop 4-6"]
  expect loops_in_town(":Form/cnp Esc:cnp :Done/title :Form/cnp Esc:cnp Tab:send Tab:cnp")
    == ["loop 3-6"]
}

test "two throws to the top are a loop only if they're in one visit" {
  expect loops_in_town(":Form/logo Tab:cnp Tab:send :logo Tab:cnp Tab:send").is_empty()
  thrown = "Tab:news Tab:tax :logo"
  expect loops_in_town(":Taxes/logo {thrown} {thrown} :Form/cnp") == ["loop 0-4"]
  away = each("Tab:Form/logo Tab:Taxes/logo", "Enter:Front/logo :Taxes/logo")
  expect loops_in_town(":Taxes/logo {thrown} {away} {thrown}").is_empty()
}

import ../rules/fixtures { distracted_log, problem_of, short_log, town_sheet, two_page_sheet }
import ./sheet { Fault, Problem }

fn steps_in(rows: Str) -> List<Step> {
  read_session("id,role\na,link\nb,link", "time;key;element;speech;duration;stopped\n{rows}").steps
}

test "times may have a decimal comma or a point" {
  expect steps_in("1,001;Tab;b;Acasă, link;2.5;1,75") == [
    Step {
      at_ms: 1001,
      key: :move(:next(:control)),
      place: 1,
      speech: "Acasă, link",
      length_ms: 2500,
      stopped_ms: 1750,
    },
  ]
}

test "empty cells mean no key, the same element and an estimated length" {
  expect steps_in("0;;b\n1;;;one two three")[1] == Step {
    at_ms: 1000,
    key: none,
    place: 1,
    speech: "one two three",
    length_ms: 1000,
    is_estimated: true,
  }
}

test "silence takes no time, whatever its duration says" {
  expect steps_in("0;Tab;a;;4")[0].length_ms == 0
}

test "a no-break space is a space, in a key, between words and in a cell of its own" {
  steps = steps_in("0;Shift +\u{a0}Tab\u{a0};a\u{a0};214\u{a0}de\u{a0}lei\n1;\u{a0};;\u{a0}")
  expect steps[0].key == :move(:previous(:control)) and steps[0].length_ms == 1000
  expect steps[1] == Step { at_ms: 1000, key: none, place: 0 }
}

test "a mistake is reported with its sheet and line" {
  expect steps_in("2;;a\n1;Tab;b") fails Problem { sheet: :log, line: 3, fault: :time_goes_back }
  expect steps_in("0;;c") fails Problem { line: 2, fault: :unknown_element("c"), .. }
  expect steps_in("0;Tab;") fails Problem { fault: :empty_cell("element"), .. }
  expect steps_in(";Tab;a") fails Problem { fault: :empty_cell("time"), .. }
  expect steps_in("5;;a;hi;1;4") fails Problem { fault: :stops_before_start, .. }
  expect steps_in("{each("-1", "soon", "NaN", "1e99", "0:05")};;a") fails Problem {
    fault: :not_seconds(_),
    ..,
  }
}

test "a digit in a field is typing, unless it lands on a heading" {
  site = "id,role,level\nday,textbox\nyear,textbox\nend,heading,2"
  log = "time,key,element,speech\n0,,day\n1,2,day\n2,1,year\n3,Tab,year\n4,2,end"
  keys = read_session(site, log).steps.filter_map(step => step.key)
  expect keys == [:other("2"), :other("1"), :move(:next(:control)), :move(:next(:level(2)))]
}

test "in any kind of field, an arrow that stays there is typing and not a way out that failed" {
  role = each("textbox", "searchbox", "combobox", "listbox", "spinbutton", "slider")
  log = "time,key,element,speech\n0,,field\n1,Down,field\n2,Down,end\n3,Up,end"
  keys = read_session("id,role\nfield,{role}\nend,link", log).steps.filter_map(step => step.key)
  expect keys == [:other("Down"), :move(:next(:element)), :move(:previous(:element))]
}

fn pasted(rows: [Text]) -> List<Step> {
  read_session("id\trole\na\ttextbox", "time\tkey\telement\tspeech\n{rows.join("\n")}").steps
}

test "a quotation mark in a pasted cell is just a quotation mark" {
  typing = pasted(["0\t\"\ta\tghilimele", "1\tx\ta\tics", "2\t\"\ta\tghilimele"])
  expect typing.map(step => step.speech) == ["ghilimele", "ics", "ghilimele"]
  expect pasted(["0\t\ta\tȘcoala \"Ion Creangă\""])[0].speech == "Școala \"Ion Creangă\""
}

table Cell | text: Str {
  plain    | "Liceul"
  inner    | "Liceul \"Unirea\", link"
  leading  | "\"Unirea\", link"
  opening  | "\"Unirea"
  closing  | "Unirea\""
  lone     | "\""
}

type Cells = List<(Cell, Cell)> where it.size > 0

// A spreadsheet quotes a cell like this in a file, but on the clipboard only if it has two lines.
fn quoted(text: Str) -> Text { "\"{text.replace("\"", "\"\"")}\"" }

test "cells between tabs read back as they were, whether they're copied or saved" (cells: Cells) {
  copied = pasted(cells.map(((key, speech)) => "0\t{key.text}\ta\t{speech.text}"))
  expect copied.map(step => step.key) == cells.map(((key, _)) => some(Key.other(key.text)))
  expect copied.map(step => step.speech) == cells.map(((_, speech)) => "{speech.text}")

  saved =
    pasted(cells.map(((key, speech)) => "0\t{quoted(key.text)}\ta\t{quoted("{speech.text}\nx")}"))
  expect saved.map(step => step.key) == copied.map(step => step.key)
  expect saved.map(step => step.speech) == copied.map(step => "{step.speech}\nx")
}

fn places_in_town(line: Str) -> List<Size> {
  read_session(town_sheet, short_log(line)).steps.map(step => step.place)
}

test "an empty page is the one above, or in the first row the site's first" {
  expect places_in_town(":tax Enter:Taxes/logo Tab:news Space:Taxes/ Space:") == [2, 5, 6, 6, 6]
  expect places_in_town(":Form/logo Tab:legal") == [11, 16]
  expect places_in_town(":legal") == [4]
}

test "a row is refused unless it names a page of the site, and an element of that page" {
  expect places_in_town(":Front/logo Tab:pay") fails Problem {
    sheet: :log,
    line: 3,
    fault: :not_on_page("pay", "Front"),
  }

  expect places_in_town(":Front/logo Enter:Nowhere/logo") fails Problem {
    sheet: :log,
    line: 3,
    fault: :unknown_page("Nowhere"),
  }

  expect places_in_town(":Front/tax Enter:Taxes/") fails Problem {
    sheet: :log,
    line: 3,
    fault: :no_arrival("Taxes"),
  }

  expect read_session("id,role\na,link", short_log(":Front/a")) fails Problem {
    sheet: :log,
    line: 2,
    fault: :unknown_page("Front"),
  }
}

test "a letter in a field hasn't jumped to a heading if that's on another page" {
  expect read_session(town_sheet, short_log(":Form/cnp H:Done/title")).steps[1].key == :other("H")
}

fn distracted_with(cells: Str, instead: Str) -> Session {
  read_session(two_page_sheet, distracted_log.replace(cells, instead))
}

test "ignore takes the words that focusable does, and empty means no" {
  for word in ["yes", "Da", "TRUE"] { expect distracted_with("yes", word).ignored_rows == 2 }
  for word in ["no", "Nu", "FALSE", ""] { expect distracted_with("yes", word).ignored_rows == 1 }
}

test "an ignored row may name the listener's page, their element, both or neither" {
  session = distracted_with("Front;news", each("Front;", ";news", "Front;news", ";"))
  expect session.steps.map(step => step.place) == [0, 1, 2] and session.ignored_rows == 2
}

test "an ignored row is refused if it moves the listener, and is otherwise checked like any row" {
  mistakes: List<(Text, Text, Size, Fault)> = [
    ("yes", "maybe", 4, :not_yes_or_no("maybe")),
    (";;;New", ";;tax;New", 4, :ignored_row_moves),
    (";;;New", ";Taxes;;New", 4, :ignored_row_moves),
    (";;;New", ";Taxes;news;New", 4, :ignored_row_moves),
    (";;;New", ";Nowhere;;New", 4, :ignored_row_moves),
    ("logo;0,5", "logo;0,5;yes", 2, :ignored_before_start),
    (";logo;logo;0,5", "Front;;logo;0,5;yes", 2, :ignored_before_start),
    ("logo;logo;0,5\n1;Tab;;news", ";logo;0,5;yes\n1;Tab;;", 3, :empty_cell("element")),
    ("2;;;;New", "0,5;;;;New", 4, :time_goes_back),
    ("5;Insert", "1,5;Insert", 5, :time_goes_back),
    ("7;Tab", "4;Tab", 6, :time_goes_back),
    ("2;;;;New", ";;;;New", 4, :empty_cell("time")),
    ("message;2", "message;long", 4, :not_seconds("long")),
  ]
  for (cells, instead, line, fault) in mistakes {
    expect problem_of(two_page_sheet, distracted_log.replace(cells, instead))
      == Problem { sheet: :log, line, fault }
  }

  stops_early = "time;key;element;speech;stopped;ignore\n0;;logo\n5;;;chat;4;yes"
  expect read_session(two_page_sheet, stops_early) fails Problem {
    line: 3,
    fault: :stops_before_start,
    ..,
  }
}

test "a log with every row ignored is refused as that, whatever its rows name" {
  rows = each("0;;;;New message;2;yes", "0;;;logo;logo;1;yes\n1;Tab;;news;news;1;da")
  expect read_session(two_page_sheet, "{distracted_log.lines()[0]}\n{rows}") fails Problem {
    sheet: :log,
    line: 2,
    fault: :all_ignored,
  }
}

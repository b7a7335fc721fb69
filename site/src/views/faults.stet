// What's wrong with a sheet, and how to mend it.
import messages
import ../sheets/sheet { Fault, Problem }

table Say                           | text: Literal? {
  line(number: Int, fault: Text)    | `Line {number}: {fault}`
  no_rows                           | `This needs a row of column names, and at least one row under it.`
  not_csv                           | `The cells don't fit the columns. Look for a stray quote or separator.`
  missing_column(name: Text)        | `There's no column named “{name}”.`
  repeated_column(name: Text)       | `More than one column is named “{name}”.`
  empty_cell(name: Text)            | `The “{name}” cell can't be empty.`
  duplicate_id(id: Text)            | `An earlier element on the same page already has the id “{id}”.`
  unknown_role(role: Text)          | `“{role}” isn't a role that this page knows. For plain content, use “text”.`
  unknown_element(id: Text)         | `The element order has no element with the id “{id}”.`
  not_on_page(id: Text, page: Text) | `The page “{page}” has no element with the id “{id}”.`
  unnamed_first_page                | `A later row names its page, so the first row has to name one too.`
  split_page(page: Text)            | `The rows of “{page}” have to come together, with no other page between them.`
  unknown_page(page: Text)          | `The element order has no page named “{page}”.`
  only_dialogs(page: Text)          | `Everything on “{page}” is in a dialog, so “target” has to say where Enter leads.`
  dialog_opens                      | `A dialog's own row can't have “opens”. Put it on the link or button that opens the page.`
  no_arrival(page: Text)            | `This row moves to the page “{page}”, so it has to name its element.`
  not_a_container(id: Text)         | `To be inside “{id}”, a row has to come straight after it or its other contents.`
  bad_level                         | `A heading needs a level from 1 to 6.`
  not_yes_or_no(cell: Text)         | `Write yes or no in place of “{cell}”.`
  not_seconds(cell: Text)           | `“{cell}” isn't a usable number of seconds, such as 12.5.`
  time_goes_back                    | `This row's time is earlier than the one above it.`
  stops_before_start                | `The speech stops before it starts. “stopped” is on the same clock as “time”.`
  ignored_row_moves                 | `An ignored row can't move the listener. Its “page” and “element” have to be empty, or say where the listener already is.`
  ignored_before_start              | `This row is ignored and comes before the first step, so its “page” and “element” have to be empty.`
  all_ignored                       | `Every row is ignored, so there's nothing to measure.`
}

Say is translated

pub fn problem_text(problem: Problem) -> Text {
  say(:line(problem.line, say(advice(problem.fault))))
}

fn advice(fault: Fault) -> Say {
  match fault {
    :no_rows => :no_rows
    :not_csv => :not_csv
    :missing_column(name) => :missing_column(name)
    :repeated_column(name) => :repeated_column(name)
    :empty_cell(name) => :empty_cell(name)
    :duplicate_id(id) => :duplicate_id(id)
    :unknown_role(role) => :unknown_role(role)
    :unknown_element(id) => :unknown_element(id)
    :not_on_page(id, page) => :not_on_page(id, page)
    :unnamed_first_page => :unnamed_first_page
    :split_page(page) => :split_page(page)
    :unknown_page(page) => :unknown_page(page)
    :only_dialogs(page) => :only_dialogs(page)
    :dialog_opens => :dialog_opens
    :no_arrival(page) => :no_arrival(page)
    :not_a_container(id) => :not_a_container(id)
    :bad_level => :bad_level
    :not_yes_or_no(cell) => :not_yes_or_no(cell)
    :not_seconds(cell) => :not_seconds(cell)
    :time_goes_back => :time_goes_back
    :stops_before_start => :stops_before_start
    :ignored_row_moves => :ignored_row_moves
    :ignored_before_start => :ignored_before_start
    :all_ignored => :all_ignored
  }
}

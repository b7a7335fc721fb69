// Reads the log of keys pressed, elements reached and words spoken.
import ../rules/keys { Key }
import ../rules/listening { estimated_ms }
import ../rules/recording { Entry, without_ignored }
import ../rules/session { Session, Step }
import ../rules/structure { Element }
import ./site_sheet { Places, read_page_name, read_reference, read_site, read_yes_or_no }
import ./sheet { Row, read_rows }

// A time may be a Unix timestamp, but no announcement lasts longer than a day.
const latest_time = 10_000_000_000.0
const longest_duration = 86_400.0

pub fn read_session(site_text: Str, log_text: Str) -> Session {
  site = read_site(site_text)
  var places: Places = Map()
  for place, element in site {
    places.get_or_insert(element.page, Map())[element.id] = place
  }

  rows = read_rows(:log, log_text, ["time", "key", "element", "speech"])
  if rows.all(row => is_ignored(row)) { fail rows[0].problem(:all_ignored) }

  var log = List<Entry>(), place: Size? = none
  for row in rows {
    entry = Entry { step: read_step(row, site, places, place), is_ignored: is_ignored(row) }
    if log.last() is some(before) and entry.step.at_ms < before.step.at_ms {
      fail row.problem(:time_goes_back)
    }

    if not entry.is_ignored { place = entry.step.place }
    log.push(entry)
  }

  without_ignored(site, log) else panic("each step was checked as it was read")
}

fn is_ignored(row: Row) -> Bool { read_yes_or_no(row, "ignore") else false }

fn read_step(row: Row, site: [Element], places: Places, place_before: Size?) -> Step {
  at_ms = read_ms(row, "time", latest_time) else fail row.problem(:empty_cell("time"))
  stopped_ms = read_ms(row, "stopped", latest_time)
  if stopped_ms is some(stop) and stop < at_ms { fail row.problem(:stops_before_start) }

  place = if is_ignored(row) {
    read_ignored_place(row, site, place_before)
  } else {
    read_place(row, site, places, place_before)
  }

  speech = row.cell("speech")
  duration = read_ms(row, "duration", longest_duration)
  Step {
    at_ms,
    key: read_key(row.cell("key"), site[place_before else place], site[place]),
    place,
    speech,
    length_ms: if speech.is_empty() { 0 } else { duration else estimated_ms(speech) },
    stopped_ms,
    is_estimated: duration is none and not speech.is_empty(),
  }
}

// In a field, H, D, the digits and the arrows are typing, unless the log shows that they jumped.
// Otherwise someone who typed a year would seem to be failing to leave.
//
// This goes by the very element that the key was pressed on, so on a field's option it stays a
// move. `is_working_field` in rules/attempts.stet keeps that from being an attempt.
fn read_key(name: Str, from: Element, to: Element) -> Key? {
  if name.is_empty() { return none }
  key = Key.named(name)
  :move(:next(stop) | :previous(stop)) = key else return key
  has_jumped = from.id != to.id and stop.finds(to, from)
  if from.is_field and key.can_be_typing() and not has_jumped { :other(name) } else { key }
}

// An empty cell means that the listener stayed on their page, or on their element.
fn read_place(row: Row, site: [Element], places: Places, place_before: Size?) -> Size {
  page = read_page_name(row, "page", places) else site[place_before else 0].page
  if read_reference(row, "element", page, places) is some(place) { return place }
  stayed = place_before else fail row.problem(:empty_cell("element"))
  if site[stayed].page != page { fail row.problem(:no_arrival(page)) }
  stayed
}

// An ignored row can't move the listener. Before the first step they're nowhere, and any place will
// do, since the row never becomes a step.
fn read_ignored_place(row: Row, site: [Element], place_before: Size?) -> Size {
  (page, id) = (row.cell("page"), row.cell("element"))
  if page.is_empty() and id.is_empty() { return place_before else 0 }
  stayed = place_before else fail row.problem(:ignored_before_start)
  if not page.is_empty() and page != site[stayed].page { fail row.problem(:ignored_row_moves) }
  if not id.is_empty() and id != site[stayed].id { fail row.problem(:ignored_row_moves) }
  stayed
}

// Reads seconds, written with a decimal point or a decimal comma, to the nearest millisecond.
fn read_ms(row: Row, column: Str, most_seconds: F64) -> Size? {
  text = row.cell(column)
  if text.is_empty() { return none }
  seconds = text.replace(",", ".").to_float() else fail row.problem(:not_seconds(text))
  if not (0.0 <= seconds <= most_seconds) { fail row.problem(:not_seconds(text)) }
  (seconds * 1000.0).round().to_int() else panic("it's in range")
}

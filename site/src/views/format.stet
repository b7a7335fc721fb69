// Times and counts, as the reader's language writes them.
import locale
import messages

table Say           | text: Literal? {
  keys(count: Int)  | `{count, plural, one {# key} other {# keys}}`
  about(time: Text) | `about {time}`
}

Say is translated

pub fn keys_text(count: Int) -> Text { say(:keys(count)) }

// Tenths of a second matter in one announcement, and not in a whole task.
pub fn time_text(ms: Int) -> Text {
  tenths = (ms + 50) / 100
  if tenths < 600 { return "{locale.number(F64(tenths) / 10.0, decimals: 1)} s" }
  seconds = (ms + 500) / 1000
  "{seconds / 60} min {seconds % 60} s"
}

// For a route, which nobody has listened to.
pub fn rough_time_text(ms: Int) -> Text { say(:about(time_text(ms))) }

// A point on the timeline, such as 1:05 or 1:05.5.
pub fn clock_text(ms: Int) -> Text {
  tenths = if ms % 1000 < 100 { "" } else { "{locale.decimal_mark()}{ms % 1000 / 100}" }
  "{ms / 60_000}:{(ms / 1000 % 60).zero_pad(2)}{tenths}"
}

test "a time is rounded once, and carries into minutes" with Intl = messages.English {} {
  expect time_text(0) == "0.0 s"
  expect time_text(59_949) == "59.9 s"
  expect time_text(59_950) == "1 min 0 s"
  expect time_text(119_500) == "2 min 0 s"
}

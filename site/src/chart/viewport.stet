// The part of the timeline that's in view, in milliseconds.
import ./layout { Span }

const narrowest_ms = 500

pub type Viewport { pub readonly start: Int, pub readonly width: Int, pub readonly total: Int }
  // No zoom or drag can lose the timeline.
  claim 0 <= @start and narrowest_ms <= @width and @start + @width <= @total

pub fn Viewport.whole(total_ms: Int) -> Viewport {
  total = max(total_ms, narrowest_ms)
  Viewport { start: 0, width: total, total }
}

fn Viewport.place(edit self, start: Int, width: Int) {
  @width = width.clamp(narrowest_ms, @total)
  @start = start.clamp(0, @total - @width)
}

// Zooms about a point, and then drags. Both are fractions of the view's width.
pub fn Viewport.follow(edit self, anchor: F64, scale: F64, drag: F64) {
  width = (F64(@width) / scale).round().to_int_clamped(narrowest_ms, @total)
  start = F64(@start) + anchor * F64(@width) - (anchor + drag) * F64(width)
  @place(start.round().to_int_clamped(0, @total), width)
}

// Fills the view with a span, and a little on each side.
pub fn Viewport.frame(edit self, span: Span) {
  width = max((span.end - span.start) * 5 / 4, narrowest_ms)
  @place((span.start + span.end - width) / 2, width)
}

// Turns the page, if none of a span is showing.
pub fn Viewport.bring_into_view(edit self, span: Span) {
  if span.end <= @start or span.start >= @end() { @place(span.start - @width / 10, @width) }
}

pub fn Viewport.end(self) -> Int { @start + @width }
pub fn Viewport.is_whole(self) -> Bool { @width == @total }
pub fn Viewport.is_closest(self) -> Bool { @width == narrowest_ms }
pub fn Viewport.touches(self, span: Span) -> Bool { span.end >= @start and span.start <= @end() }

// How far across the view a time is. It's under 0 or over 100 for a time that's out of view.
pub fn Viewport.percent(self, ms: Int) -> F64 { F64(ms - @start) * 100.0 / F64(@width) }

// The left edge and the width of the part of a span that's in view, as percentages.
pub fn Viewport.clip(self, span: Span) -> (F64, F64) {
  left = @percent(span.start).clamp(0.0, 100.0)
  (left, @percent(span.end).clamp(0.0, 100.0) - left)
}

pub fn Viewport.time_at(self, fraction: F64) -> Int {
  (F64(@start) + fraction * F64(@width)).to_int_clamped(0, @total)
}

// Round times to label, of which there are at most seven.
pub fn Viewport.ticks(self) -> List<Int> {
  gaps = [100, 200, 500, 1000, 2000, 5000, 10_000, 15_000, 30_000, 60_000, 120_000, 300_000]
  gap = gaps.first_where(ms => ms * 7 > @width) else (@width / 7 / 600_000 + 1) * 600_000
  var ticks = List<Int>()
  for count in @start.ceil_div(gap)..=@end() / gap { ticks.push(count * gap) }
  ticks
}

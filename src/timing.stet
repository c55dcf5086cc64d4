// Decides when a caption is due, and how long it stays up.

// These two limits only keep the arithmetic from overflowing.
pub const max_time_ms = 1 << 60
pub const max_span_ms = 0x7fff_ffff

pub type Time = Int where 0 <= it <= max_time_ms
pub type Span = Int where 0 <= it <= max_span_ms
pub type Positive = Int where 1 <= it <= max_span_ms

pub data Timing {
  characters_per_second: Positive,
  min_display: Positive,
  pause: Span,
  max_wait: Span,
  catch_up_from: Span,
  catch_up_full: Span,
  turn_gap: Span,
} where catch_up_from <= catch_up_full

// Returns true if the captioner has typed nothing for long enough that their last word is complete.
pub fn Timing.has_paused(self, idle: Int) -> Bool { idle >= @pause }

// A caption is due when the captioner has paused, its first word has `waited` long enough, or no
// more would fit in it. That last is a function, since it takes the most work to find out.
pub inline fn Timing.is_due(self, has_paused: Bool, waited: Int, is_full: fn() -> Bool) -> Bool {
  has_paused or waited >= @max_wait or is_full()
}

pub fn Timing.is_behind(self, delay: Int) -> Bool { delay > @catch_up_from }

// Returns how long a caption of this many columns takes to read.
pub fn Timing.reading_time(self, columns: u16) -> Positive {
  claim result >= @min_display and result * @characters_per_second >= columns * 1000
  claim result == @min_display or (result - 1) * @characters_per_second < columns * 1000

  max(@min_display, (Int(columns) * 1000).ceil_div(@characters_per_second))
}

// Returns how long to show a caption that's `delay` late and is holding up the next. The time falls
// in a straight line from `reading` to the minimum, so the pace never jumps.
pub fn Timing.shortened(self, reading: Positive, delay: Int) -> Positive {
  require reading >= @min_display
  claim @min_display <= result <= reading
  claim if delay <= @catch_up_from { result == reading }
  claim if delay > @catch_up_from and delay >= @catch_up_full { result == @min_display }

  if not @is_behind(delay) { return reading }
  if delay >= @catch_up_full { return @min_display }
  reading - (reading - @min_display) * (delay - @catch_up_from) / (@catch_up_full - @catch_up_from)
}

// Falling further behind never makes a caption stay up longer.
pub proof fn later_is_never_slower(
  timing: Timing,
  reading: Positive,
  delay: Int,
  longer_delay: Int,
) {
  require reading >= timing.min_display, delay <= longer_delay
  claim timing.shortened(reading, longer_delay) <= timing.shortened(reading, delay)
}

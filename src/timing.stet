// Decides when a caption is due, and how long it stays up.

// These two limits only keep the arithmetic from overflowing.
pub const max_time_ms = 1 << 60
pub const max_span_ms = 0x7fff_ffff

pub type Time = Int where 0 <= it <= max_time_ms
pub type Span = Int where 0 <= it <= max_span_ms
pub type Positive = Int where 1 <= it <= max_span_ms

pub data Timing {
  characters_per_second: Positive,
  min_display: Positive,
  pause: Span,
  max_wait: Span,
}

// Returns how long a caption of this many columns takes to read.
pub fn Timing.reading_time(self, columns: u16) -> Positive {
  max(@min_display, (Int(columns) * 1000).ceil_div(@characters_per_second))
}

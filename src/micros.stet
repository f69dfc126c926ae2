// Times are whole microseconds, so every sum and difference is exact.
import decimal

// This is about 31 years. Thousands of such times can be added up without overflowing an Int.
pub const max_micros = 1_000_000_000_000_000

// A moment, counted from the start of the run, or a length of time that may be zero.
pub type Micros = Int where 0 <= it <= max_micros

pub type Span = Int where 1 <= it <= max_micros

// Reads a time such as 250us, 2.5ms or 1s. A fraction of a microsecond is refused, not rounded.
pub fn parse(text: Str) -> Micros? {
  // Seconds come last, since the other units end in s too.
  for (unit, places) in [("us", 0), ("ms", 3), ("s", 6)] {
    number = text.strip_suffix(unit) else continue
    return Micros.of(try decimal.read(number, places))
  }

  none
}

// Writes a time in milliseconds, without rounding.
pub fn format(time: Int) -> Text { "{decimal.text(time, 3).without_trailing_zeros()}ms" }

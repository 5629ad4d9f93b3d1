// A time exactly as the lab wrote it. A Moment keeps only microseconds, and dropping the rest could
// move a run into a calibration's validity period.
import time

const billion = 1_000_000_000
const most_nanos: i128 = 400_000_000_000 * billion  // That's past the year 9999 in any zone.

// Nanoseconds since 1970.
pub type Instant = distinct i128 where -most_nanos <= i128(it) <= most_nanos

pub Instant is Shown, FromText {
  misfit = "must be a date and time, such as 2026-01-02T03:04:05Z, no finer than a nanosecond"

  fn text(self) -> Text {
    second = Moment.from_seconds(Int(i128(self).floor_div(billion)))
    nanos = Int(i128(self).floor_mod(billion))
    if nanos == 0 { "{second}" } else { "{second}".replace(".000Z", ".{nanos.zero_pad(9)}Z") }
  }

  fn read(text: Str) -> Instant? {
    moment = try time.parse_moment(text)
    places = fraction_of(text).pad_end(9, '0')
    if places[9..].bytes.any(digit => digit != '0') { return none }
    nanos = places[6..9].to_int() else panic("a fraction has only digits")
    Instant.of(i128(moment.micros()) * 1000 + nanos)
  }
}

// The digits after the point, if there is one.
fn fraction_of(text: Str) -> Str {
  (_, some(rest)) = text.cut('.') else return ""
  rest[..rest.bytes.find_where(byte => not byte.is_digit()) else rest.size]
}

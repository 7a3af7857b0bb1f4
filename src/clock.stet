// Times of day as the inspector writes and reads them, on the 24-hour clock.
must not panic

import ./day { TimeOfDay, Window }

// Reads a time such as 8:30 or 08:30, up to 24:00.
pub fn parse_time(text: Str) -> TimeOfDay? {
  (hour_digits, some(minute_digits)) = text.cut(':') else return none
  if hour_digits.size > 2 or minute_digits.size != 2 { return none }
  hour = try hour_digits.parse_digits(10)
  minute = try minute_digits.parse_digits(10)
  if hour > 24 or minute > 59 { return none }
  TimeOfDay.of(60 * hour + minute)
}

// Reads two times in order, as in 08:30-12:00.
pub fn parse_window(text: Str) -> Window? {
  (first, some(second)) = text.cut('-') else return none
  opens = try parse_time(first)
  closes = try parse_time(second)
  if opens <= closes { Window { opens, closes } } else { none }
}

pub fn format_time(time: TimeOfDay) -> Text {
  "{(time / 60).zero_pad(2)}:{(time % 60).zero_pad(2)}"
}

pub fn format_window(window: Window) -> Text {
  "{format_time(window.opens)}-{format_time(window.closes)}"
}

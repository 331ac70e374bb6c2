// Simulated time, in whole seconds.

// A night shift goes on counting hours past midnight, so a scenario spans two days at most.
pub const horizon = 48 * 3600

// A length of time that fits in a scenario.
pub type Seconds = Int where 0 <= it <= horizon

// Seconds since the midnight before the shifts.
pub type Time = Int where it >= 0

pub type ClockText = Text where parse(it) is not none, "must be a time from 00:00 to 47:59"

pub fn time_of(text: ClockText) -> Time { parse(text) else panic("a ClockText is a time") }

// Reads HH:MM, from 00:00 to 47:59.
fn parse(text: Str) -> Time? {
  (hour_digits, some(minute_digits)) = text.cut(':') else return none
  if hour_digits.size != 2 or minute_digits.size != 2 { return none }
  hours = try hour_digits.parse_digits(10)
  minutes = try minute_digits.parse_digits(10)
  if hours >= 48 or minutes >= 60 { return none }
  Int(hours) * 3600 + Int(minutes) * 60
}

pub fn format(time: Time) -> Text {
  "{(time / 3600).zero_pad(2)}:{(time / 60 % 60).zero_pad(2)}:{(time % 60).zero_pad(2)}"
}

pub fn format_length(length: Seconds) -> Text { "{length / 60}m{(length % 60).zero_pad(2)}s" }

expect parse("06:30") == 23_400
expect parse("47:59") == horizon - 60
expect parse(each("", "6:30", "06:60", "48:00", "06:30:00", "-1:00", "0630")) is none
expect format(26 * 3600 + 61) == "26:01:01"
expect format_length(3725) == "62m05s"

// Times of day, as the files and the report write them. Hours go on past 24 after midnight.
import ./day { Time }

// Reads "8:05" or "08:05". It also reads "08:05:00", since spreadsheets add the seconds.
pub fn parse(text: Str) -> Time? {
  (hours, some(rest)) = text.cut(':') else return none
  (minutes, seconds) = rest.cut(':')
  if hours.size > 2 or minutes.size != 2 or (seconds else "00") != "00" { return none }

  hour = try hours.parse_digits(10)
  minute = try minutes.parse_digits(10)
  if minute < 60 { Time.of(Int(hour) * 60 + Int(minute)) } else { none }
}

pub fn show(time: Int) -> Text { "{(time / 60).zero_pad(2)}:{(time % 60).zero_pad(2)}" }

// The time that a command works from, which is 00:00 unless the dispatcher gave one.
pub data Now { time: Time = 0, is_given: Bool = false }

pub fn Now.at(time: Time) -> Now { Now { time, is_given: true } }

// A time on the command line.
pub data Argument { time: Time }

pub Argument is Shown {
  fn text(self) -> Text { show(@time) }
}

pub Argument is FromText {
  misfit = "must be a time such as 08:30"

  fn read(text: Str) -> Argument? { Argument { time: try parse(text) } }
}

expect parse("8:05") == 485 and parse("08:05:00") == 485 and parse("25:30") == 1530
expect parse(each("", "8", "8:5", ":05", "8:60", "-1:00", "100:00", "8:05:30", "8:05 pm")) is none
expect show(485) == "08:05" and show(1530) == "25:30"

test "every time reads back as it's shown" {
  for time in 0..6000 { expect parse(show(time)) == time }
}

// Rounds times, and puts them into words.
import ../rules/parade { Parade }
import ../rules/units { Time, minute, second }

const first_hour = 7
const hour = 60 * minute

pub fn nearest_minute(time: Int) -> Int { (time + minute / 2) / minute }

expect [0, 29_999, 30_000, 89_999].map(nearest_minute) == [0, 0, 1, 1]

pub fn time_of_day(time: Time) -> Text {
  minutes = time / minute
  "{first_hour + minutes / 60}:{(minutes % 60).zero_pad(2)}"
}

expect time_of_day(0) == "7:00" and time_of_day(125 * minute + 59_999) == "9:05"

pub fn time_with_pm(time: Time) -> Text { "{time_of_day(time)} pm" }

// When the page says that the last band leaves, which is to the nearest minute.
pub fn rounded_end(march: Parade) -> Time { nearest_minute(march.ends()) * minute }

// A loss, as a house's card gives it.
pub fn in_words(time: Int) -> Text {
  if time < 2 * minute { return time.ceil_div(second).with_noun("second", "seconds") }
  "{nearest_minute(time)} minutes"
}

expect [1, 119_000, 149_000, 150_000].map(in_words)
  == ["1 second", "119 seconds", "2 minutes", "3 minutes"]

// Less than an hour is given in tenths, so that a short parade doesn't seem to cost nothing.
pub fn hours_in(time: Int) -> Text {
  tenths = (10 * time + hour / 2) / hour
  if time > 0 and tenths < 10 { "0.{tenths}" } else { ((time + hour / 2) / hour).with_commas() }
}

expect [0, 2, 3, 56, 57, 89, 90, 60_000].map(minutes => hours_in(minutes * minute))
  == ["0", "0.0", "0.1", "0.9", "1", "1", "2", "1,000"]

pub fn hours_with_noun(time: Int) -> Text {
  hours = hours_in(time)
  if hours == "1" { "1 hour" } else { "{hours} hours" }
}

pub fn signed_hours(change: Int) -> Text {
  if change < 0 { "−{hours_in(-change)}" } else { "+{hours_in(change)}" }
}

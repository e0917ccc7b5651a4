// How figures are written for people to read.
import time { Date }
import ./credit { Credits }
import ./design { Design }

pub fn minutes(count: Int) -> Text { count.with_noun("minute", "minutes") }

pub fn people(count: Int) -> Text { count.with_noun("person", "people") }

// As in "1,200" for 12,000 tenths, and "1.5" for 15.
spec fn written_tenths(tenths: Int) -> [u8] {
  decimal_with_commas(tenths / 10)
    + if tenths % 10 == 0 { "".bytes } else { ".".bytes + signed_decimal(tenths % 10) }
}

// It's rounded up to a tenth, so that a request never asks for too few hours.
pub fn hours(minutes: Int) -> Text {
  require minutes >= 0
  claim any tenths: Int {
    (tenths - 1) * 6 < minutes <= tenths * 6 and result == written_tenths(tenths)
  }

  tenths = minutes.ceil_div(6)
  whole = (tenths / 10).with_commas()
  if tenths % 10 == 0 { whole } else { "{whole}.{tenths % 10}" }
}

pub fn credit_count(amount: Credits) -> Text { "{amount}".without_trailing_zeros().with_commas() }

pub fn credits(amount: Credits) -> Text {
  if amount == 1 { "1 credit" } else { "{credit_count(amount)} credits" }
}

// Joins items as in "tea, coffee and cola", where `last` is "and".
pub fn listed(items: [Text], last: Str) -> Text {
  if items.size <= 1 { return items.join("") }
  "{items[..items.size - 1].join(", ")} {last} {items[items.size - 1]}"
}

// As in "7 days after session 1", for the session at index 1.
pub fn gap(design: Design, index: Size) -> Text? {
  if index == 0 { return none }
  days = try design.sessions[index].gap
  "{days.with_noun("day", "days")} after session {index}"
}

pub fn date(day: Date) -> Text { "{day.day} {time.month_names[day.month - 1]} {day.year}" }

// As in "1 to 17 February 2027". What the two dates share is said once.
pub fn dates(from: Date, to: Date) -> Text {
  if from == to { return date(to) }
  if from.year != to.year { return "{date(from)} to {date(to)}" }
  month = if from.month == to.month { "" } else { " {time.month_names[from.month - 1]}" }
  "{from.day}{month} to {date(to)}"
}

// As in "09:05", for the minutes since midnight.
pub fn clock(minutes: Int) -> Text { "{(minutes / 60).zero_pad(2)}:{(minutes % 60).zero_pad(2)}" }

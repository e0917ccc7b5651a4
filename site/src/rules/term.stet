// When a study is tested, and when the lab can be had.
import time { Date }

// The minutes since midnight.
pub type ClockTime = Int where 0 <= it < 1440
pub type Reset = Int where 0 <= it <= 120

pub const reset_allowed = "Enter a whole number of minutes from 0 to 120."

pub data Opening { opens: ClockTime, closes: ClockTime } where opens < closes

// Both ends are included, so for a single day they're the same.
pub data Closure { from: Date, to: Date } where from.day_number() <= to.day_number()

// It starts with Monday, and has none for a day when the lab is closed.
pub type Week = List<Opening?> where it.size == 7

pub const weekdays: List<Text> = [
  "Monday", "Tuesday", "Wednesday", "Thursday", "Friday", "Saturday", "Sunday",
]

pub const office_hours = Opening { opens: 9 * 60, closes: 17 * 60 }

pub data Term {
  first_day: Date? = none,
  last_day: Date? = none,
  week: Week = on_weekdays(office_hours),
  closures: List<Closure> = [],
  reset: Reset = 0,
  on_quarter_hour: Bool = false,
}

// What keeps one slot from the next.
pub data Spacing { reset: Reset, on_quarter_hour: Bool }

pub const back_to_back = Spacing { reset: 0, on_quarter_hour: false }

pub fn Term.spacing(self) -> Spacing {
  Spacing { reset: @reset, on_quarter_hour: @on_quarter_hour }
}

// The first time, at or after this one, when a slot may start.
pub fn Spacing.next_start(self, time: Int) -> Int {
  if @on_quarter_hour { time.ceil_div(15) * 15 } else { time }
}

// The minutes from the start of a slot of this length to the start of the next.
pub fn Spacing.stride(self, minutes: Int) -> Int { @next_start(minutes + @reset) }

// The part of that which comes after the slot: its reset, and any wait for a quarter hour.
pub fn Spacing.pause_after(self, minutes: Int) -> Int { @stride(minutes) - minutes }

// The minutes from a day's first start until closing.
pub fn Spacing.usable_minutes(self, hours: Opening) -> Size {
  max(hours.closes - @next_start(hours.opens), 0)
}

pub fn on_weekdays(opening: Opening) -> Week {
  [opening, opening, opening, opening, opening, none, none]
}

pub fn Closure.covers(self, date: Date) -> Bool {
  @from.day_number() <= date.day_number() <= @to.day_number()
}

pub fn Term.opening_on(self, date: Date) -> Opening? {
  // The lab is open only in that weekday's hours, and never on a closed date.
  claim if result is not none {
    result == @week[date.weekday() - 1] and every it in @closures {
      time.days_between(date, it.from) > 0 or time.days_between(it.to, date) > 0
    }
  }

  if @closures.any(closure => closure.covers(date)) { none } else { @week[date.weekday() - 1] }
}

pub fn Term.close(edit self, closure: Closure) {
  if @closures.has(closure) { return }
  @closures.push(closure)
  @closures.sort_by(it => it.from)
}

// Studies for tests of the timetable.
import time { Date }
import ../rules/credit { Offer }
import ../rules/design { Condition, Design, Gap, Session, Task }
import ../rules/example
import ../rules/study { Study }
import ../rules/template
import ../rules/term { Closure, Opening }

pub fn february(day: Int) -> Date { Date.of(2027, 2, day) else panic("no such day") }

// It pays the pool's rate.
pub fn lab_session(id: Int, minutes: Int, seats: Int = 1, gap: Gap? = none) -> Session {
  credits = Offer.of(credit.owed(:half_per_30, minutes)) else panic("the session is too long")
  Session { id, seats, gap, credits, tasks: [Task { id: 1, name: "Puzzles", minutes }] }
}

// Four people, in a lab that's open from 09:00 to 11:00 on weekdays, from 1 February to 30 April.
pub fn morning_study(conditions: Int, sessions: [Session]) -> Study {
  var study = Study { ..example.nap_study(), goal: 4, dropout: 0 }
  study.design = Design { conditions: List.filled_by(conditions, id => Condition { id }), sessions }
  study.term.week = term.on_weekdays(Opening { opens: 9 * 60, closes: 11 * 60 })
  study.term.reset = 0
  Study { ..study, sheet: template.sheet(study) }
}

// Two conditions come back after a week, and 8 February is closed.
pub fn follow_up_study() -> Study {
  var study = morning_study(2, [lab_session(1, 60), lab_session(2, 30, gap: 7)])
  study.term.closures.push(Closure { from: february(8), to: february(8) })
  study
}

// The first session seats four, but only two can come back the next day.
pub fn pair_study() -> Study {
  morning_study(1, [lab_session(1, 60, seats: 4), lab_session(2, 60, gap: 1)])
}

pub fn on_quarter_hour(take study: Study) -> Study {
  study.term.on_quarter_hour = true
  study
}

pub fn only_mondays(take study: Study) -> Study {
  for weekday in 1..7 { study.term.week[weekday] = none }

  study
}

// The lab keeps its opening time, and closes at this minute of every weekday.
pub fn closing_at(take study: Study, closes: Int) -> Study {
  monday = study.term.week[0] else panic("the lab is closed on Monday")
  study.term.week = term.on_weekdays(Opening { opens: monday.opens, closes })
  study
}

// The most recruits, conditions and sessions, in a lab that's always open. Its 100,000 recruits
// come two at a time for a minute.
pub fn largest_study() -> Study {
  sessions =
    List.filled_by(8, id => Session { ..lab_session(id, 1, seats: 2, gap: 1), own_length: 1 })
  var study = Study { ..morning_study(8, sessions), goal: 10_000, dropout: 90 }
  study.term.week = List.filled(7, some(Opening { opens: 0, closes: 1439 }))
  study
}

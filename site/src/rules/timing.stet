// How long a study takes, and how long it's advertised as taking.
import ./design { Condition, Design, Session }

// A length that the page chooses is a multiple of this many minutes.
const rounding = 5

pub fn minutes_in(session: Session, condition: Condition) -> Int {
  claim result
    == session.tasks.sum(task => if task.skipped_by.has(condition.id) { 0 } else { task.minutes })
  claim result >= 0

  session.tasks.sum(task => if task.is_done_in(condition) { task.minutes } else { 0 })
}

pub fn total_minutes_in(design: Design, condition: Condition) -> Int {
  // Other claims lean on this total, so it's tied to the tasks themselves.
  claim result
    == design.sessions.sum(
      session => session.tasks.sum(task => if task.skipped_by.has(condition.id) {
        0
      } else {
        task.minutes
      })
    )
  claim result >= 0

  design.sessions.sum(session => minutes_in(session, condition))
}

// The minutes that a session takes in whichever condition has most to do.
pub fn needed(design: Design, session: Session) -> Int {
  claim every condition in design.conditions { minutes_in(session, condition) <= result }
  claim any condition in design.conditions { minutes_in(session, condition) == result }

  design.conditions.map(condition => minutes_in(session, condition)).max()
    else panic("no conditions")
}

// This can be less than the sum of what the sessions need, since a different condition may be the
// longest in each.
pub fn total_needed(design: Design) -> Int {
  claim every condition in design.conditions { total_minutes_in(design, condition) <= result }
  claim any condition in design.conditions { total_minutes_in(design, condition) == result }

  design.conditions.map(condition => total_minutes_in(design, condition)).max()
    else panic("no conditions")
}

// People sign up before they're given a condition, so one length has to cover them all.
pub fn advertised(design: Design, session: Session) -> Int {
  // Nobody's tasks run over the time that they signed up for.
  claim every condition in design.conditions { minutes_in(session, condition) <= result }

  // The researcher's own length is used if it's long enough. Otherwise under five minutes are
  // added.
  claim if session.own_length is some(own) and own >= needed(design, session) {
    result == own
  } else {
    result < needed(design, session) + 5 and result % 5 == 0
  }

  least = needed(design, session)
  if session.own_length is some(own) and own >= least { return own }
  least.ceil_div(rounding) * rounding
}

pub fn total_advertised(design: Design) -> Int {
  claim every condition in design.conditions { total_minutes_in(design, condition) <= result }

  design.sessions.sum(session => advertised(design, session))
}

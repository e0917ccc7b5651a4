// What a study asks of the pool and of the lab. Nobody knows when the dropouts will leave, so every
// recruit is counted in every session.
import ./credit { Credits }
import ./design { Design, Session }
import ./recruiting { Target }
import ./timetable { Timetable }
import ./timing

pub data Budget {
  booked_minutes: Int,  // The time that the recruits sign up for.
  task_minutes: Int,    // The part of that which they spend on tasks.
  lab_slots: Int,
  lab_minutes: Int,
  credits: Credits,
}

pub fn Budget.lab_weeks(self, hours_a_week: Int) -> Int {
  require hours_a_week >= 1

  // The lab's hours fit in these weeks, and wouldn't in one fewer.
  claim (result - 1) * hours_a_week * 60 < @lab_minutes <= result * hours_a_week * 60

  @lab_minutes.ceil_div(hours_a_week * 60)
}

// A timetable may have to leave seats empty, so its slots take the place of the fewest possible.
pub fn Budget.with_timetable(self, laid_out: Timetable?) -> Budget {
  claim result == Budget { ..self, lab_slots: result.lab_slots, lab_minutes: result.lab_minutes }
  claim match laid_out {
    some(it) => result.lab_slots == it.slot_counts.sum() and result.lab_minutes == it.lab_minutes()
    none => result == self
  }

  table = laid_out else return self
  Budget { ..self, lab_slots: table.lab_slots(), lab_minutes: table.lab_minutes() }
}

pub fn total_offered(design: Design) -> Credits {
  claim result.units == design.sessions.sum(session => session.credits.units)

  Credits.units(design.sessions.sum(session => session.credits.units))
}

// People who are run together are all in the same condition.
pub fn lab_slots(design: Design, session: Session, target: Target) -> Int {
  spec slots_each = result / design.conditions.size
  claim result == slots_each * design.conditions.size

  // Each condition's slots seat all of its recruits, and one fewer wouldn't.
  claim if session.place == :lab {
    (slots_each - 1) * session.seats < target.recruits_each <= slots_each * session.seats
  } else {
    result == 0
  }

  if session.place == :online { return 0 }
  target.recruits_each.ceil_div(session.seats) * design.conditions.size
}

pub fn budget(design: Design, target: Target) -> Budget {
  // Every recruit is booked for the advertised length of every session, and is paid for each.
  claim result.booked_minutes
    == target.recruits * design.sessions.sum(session => timing.advertised(design, session))
  claim result.credits.units
    == target.recruits * design.sessions.sum(session => session.credits.units)
  claim result.task_minutes
    == target.recruits_each
      * design.conditions.sum(condition => timing.total_minutes_in(design, condition))

  // The lab is booked for the advertised length of every slot.
  claim result.lab_slots == design.sessions.sum(session => lab_slots(design, session, target))
  claim result.lab_minutes == design.sessions.sum(
    session => lab_slots(design, session, target) * timing.advertised(design, session)
  )

  // The hours that are asked for never run out before the recruits have done their tasks.
  claim if target.recruits == target.recruits_each * design.conditions.size
      and target.recruits_each >= 0 {
    result.task_minutes <= result.booked_minutes
  }

  minutes_across_conditions =
    design.conditions.sum(condition => timing.total_minutes_in(design, condition))
  Budget {
    booked_minutes: target.recruits * timing.total_advertised(design),
    task_minutes: target.recruits_each * minutes_across_conditions,
    lab_slots: design.sessions.sum(session => lab_slots(design, session, target)),
    lab_minutes: design.sessions.sum(
      session => lab_slots(design, session, target) * timing.advertised(design, session)
    ),
    credits: total_offered(design) * target.recruits,
  }
}

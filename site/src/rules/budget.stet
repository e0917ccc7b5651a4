// What a study asks of the pool and of the lab. Nobody knows when the dropouts will leave, so every
// recruit is counted in every session.
import ./credit { Credits }
import ./design { Design, Session }
import ./recruiting { Target }
import ./timing

pub data Budget {
  booked_minutes: Int,  // The time that the recruits sign up for.
  task_minutes: Int,    // The part of that which they spend on tasks.
  lab_slots: Int,
  lab_minutes: Int,
  credits: Credits,
}

pub fn Budget.lab_weeks(self, hours_a_week: Int) -> Int { @lab_minutes.ceil_div(hours_a_week * 60) }

pub fn total_offered(design: Design) -> Credits {
  Credits.units(design.sessions.sum(session => session.credits.units))
}

// People who are run together are all in the same condition.
pub fn lab_slots(design: Design, session: Session, target: Target) -> Int {
  if session.place == :online { return 0 }
  target.recruits_each.ceil_div(session.seats) * design.conditions.size
}

pub fn budget(design: Design, target: Target) -> Budget {
  minutes_across_conditions =
    design.conditions.sum(condition => timing.total_minutes_in(design, condition))
  Budget {
    booked_minutes: target.recruits * timing.total_advertised(design),
    task_minutes: target.recruits_each * minutes_across_conditions,
    lab_slots: design.sessions.sum(session => lab_slots(design, session, target)),
    lab_minutes: design.sessions.sum(
      session => lab_slots(design, session, target) * timing.advertised(design, session)
    ),
    credits: total_offered(design) * target.recruits,
  }
}

// Holds each figure in a consent sheet against the design.
import ../reading/figures { Amount }
import ../reading/statements { Statement }
import ../reading/subjects { Subject }
import ./budget
import ./credit { Credits }
import ./design { Design }
import ./timing

pub type Verdict =
  | agrees
  | not_a_promise
  | too_short(needed: Int, advertised: Int)
  | too_long(advertised: Int)
  | wrong_credits(offered: Credits)
  | uneven_credits  // It gives one figure for each session, but their credits differ.
  | wrong_session_count
  | no_such_subject

// Whether someone who trusted a promise of this many minutes could be kept longer.
pub spec fn overruns(design: Design, subject: Subject, minutes: Int) -> Bool {
  any condition in design.conditions {
    match subject {
      :whole_study => timing.total_minutes_in(design, condition) > minutes
      :each_session => any session in design.sessions {
        timing.minutes_in(session, condition) > minutes
      }
      :session(number) => 1 <= number <= design.sessions.size
        and timing.minutes_in(design.sessions[number - 1], condition) > minutes
      :task(name) => any session in design.sessions {
        any task in session.tasks { task.is_called(name) and task.minutes > minutes }
      }
      :other => false
    }
  }
}

pub spec fn is_in_design(design: Design, subject: Subject) -> Bool {
  match subject {
    :session(number) => 1 <= number <= design.sessions.size
    :task(name) => any session in design.sessions {
      any task in session.tasks { task.is_called(name) }
    }
    else => true
  }
}

// Whether this is just the credit that's offered. A task earns none of its own.
spec fn earns(design: Design, subject: Subject, credits: Credits) -> Bool {
  match subject {
    :whole_study => design.sessions.sum(session => session.credits.units) == credits.units
    :each_session => every session in design.sessions { session.credits == credits }
    :session(number) =>
      1 <= number <= design.sessions.size and design.sessions[number - 1].credits == credits
    else => false
  }
}

// Whether a participant could rely on this figure. Finishing early does them no harm.
pub spec fn is_kept(design: Design, amount: Amount, subject: Subject) -> Bool {
  subject == :other or match amount {
    :minutes(minutes) => is_in_design(design, subject) and not overruns(design, subject, minutes)
    :under(minutes) => is_in_design(design, subject) and not overruns(design, subject, minutes - 1)
    :credits(credits) => earns(design, subject, credits)
    :sessions(count) => count == design.sessions.size
  }
}

pub fn judge(design: Design, amount: Amount, subject: Subject) -> Verdict {
  // Every promise that's too short is caught, and no other is called that.
  claim if amount is :minutes(minutes) {
    (result is :too_short(_, _)) == overruns(design, subject, minutes)
  }

  // A time that follows "less than" is too short unless the tasks need less than it.
  claim if amount is :under(minutes) {
    (result is :too_short(_, _)) == overruns(design, subject, minutes - 1)
  }

  // Every wrong credit and count of sessions is caught too, and a figure that's right always
  // passes.
  claim (result is :agrees | :not_a_promise | :too_long(_)) == is_kept(design, amount, subject)

  if subject == :other { return :not_a_promise }
  match amount {
    :minutes(minutes) | :under(minutes) => judge_time(design, subject, minutes, amount is :under(_))
    :credits(credits) => judge_credits(design, subject, credits)
    :sessions(count) => if count == design.sessions.size { :agrees } else { :wrong_session_count }
  }
}

// The figure that a fix puts in the sheet is one that the checks have no quarrel with.
pub proof fn suggested_figures_agree(design: Design, amount: Amount, subject: Subject) {
  claim if judge(design, amount, subject) is :too_short(_, minutes) | :too_long(minutes) {
    judge(design, :minutes(minutes), subject) == :agrees
  }

  claim if judge(design, amount, subject) is :wrong_credits(offered) {
    judge(design, :credits(offered), subject) == :agrees
  }
}

fn judge_time(design: Design, subject: Subject, minutes: Int, is_under: Bool) -> Verdict {
  (needed, advertised) = lengths(design, subject) else return :no_such_subject
  if minutes < needed or (is_under and minutes == needed) { return :too_short(needed, advertised) }
  if minutes > advertised { :too_long(advertised) } else { :agrees }
}

// The minutes that a subject needs, and those that are advertised for it.
fn lengths(design: Design, subject: Subject) -> (Int, Int)? {
  match subject {
    :whole_study => (timing.total_needed(design), timing.total_advertised(design))
    :each_session => (
      try design.sessions.map(session => timing.needed(design, session)).max(),
      try design.sessions.map(session => timing.advertised(design, session)).max(),
    )
    :session(number) => {
      session = try design.session_numbered(number)
      (timing.needed(design, session), timing.advertised(design, session))
    }
    :task(name) => {
      longest = try design.tasks().filter(task => task.is_called(name)).max_by(task => task.minutes)
      (longest.minutes, longest.minutes)
    }
    :other => none
  }
}

fn judge_credits(design: Design, subject: Subject, credits: Credits) -> Verdict {
  first = design.sessions[0].credits
  offered: Credits = match subject {
    :whole_study => budget.total_offered(design)
    :each_session if design.sessions.all(session => session.credits == first) => first
    :each_session => return :uneven_credits
    :session(number) => design.session_numbered(number)?.credits else return :no_such_subject
    else => return :no_such_subject
  }

  if credits == offered { :agrees } else { :wrong_credits(offered) }
}

// The least time that the sheet promises for the session with this number, if that's too short, and
// whether it's a promise to stay under it.
pub fn broken_for_session(design: Design, stated: [Statement], number: Int) -> (Int, Bool)? {
  stated
    .filter_map(statement => {
      (:minutes(minutes) | :under(minutes)) = statement.amount else return none
      is_about_it = statement.subject == :each_session
        or statement.subject == :session(number)
        or (statement.subject == :whole_study and design.sessions.size == 1)
      is_broken =
        is_about_it and judge(design, statement.amount, :session(number)) is :too_short(_, _)
      if is_broken { some((minutes, statement.amount is :under(_))) } else { none }
    })
    .min_by(((minutes, is_under)) => (minutes, not is_under))
}

// What it takes for a request to be ready, said without the checks, which are proved to agree.
// None of this runs. It takes the figures as they were read, which is only tested.
import email { Email }
import unicode
import ../reading/statements { Statement }
import ../rules/credit
import ../rules/design { Condition, Design, Session }
import ../rules/promises
import ../rules/study { Study }
import ../rules/timetable
import ../rules/timing
import ../rules/topics { Topic }
import ./rulings

// `eligible` is how many of the pool meet the study's requirements.
pub spec fn is_sound(study: Study, eligible: Int) -> Bool {
  design_is_complete(study.design)
    and pays_the_rate(study)
    and fits_the_term(study)
    and eligible >= study.target().recruits
    and texts_are_sound(study)
    and has_details(study)
}

pub spec fn texts_are_sound(study: Study) -> Bool {
  figures_are_kept(study.design, study.statements())
    and leaves_nothing_out(study, study.statements())
    and figures_are_kept(study.design, study.listing_statements())
}

pub spec fn does_something(session: Session, condition: Condition) -> Bool {
  any task in session.tasks { not task.skipped_by.has(condition.id) }
}

pub spec fn has_tasks(design: Design, condition: Condition) -> Bool {
  any session in design.sessions { does_something(session, condition) }
}

pub spec fn repeats_a_name(design: Design, index: Size) -> Bool {
  index < design.conditions.size and any earlier in 0..index {
    unicode.equals_no_case(design.condition_title(earlier), design.condition_title(index))
  }
}

pub spec fn session_is_complete(design: Design, session: Session) -> Bool {
  (any condition in design.conditions { does_something(session, condition) })
    and every task in session.tasks { not task.name.is_blank() }
}

pub spec fn design_is_complete(design: Design) -> Bool {
  (every session in design.sessions { session_is_complete(design, session) })
    and every index, condition in design.conditions {
      has_tasks(design, condition) and not repeats_a_name(design, index)
    }
}

pub spec fn pays_the_rate(study: Study) -> Bool {
  every session in study.design.sessions {
    session.credits >= credit.owed(study.rate, timing.advertised(study.design, session))
  }
}

// With a date, there's a timetable that keeps to both. With none, a week's hours hold each lab
// session.
pub spec fn fits_the_term(study: Study) -> Bool {
  if study.term.first_day is none and study.term.last_day is none {
    lab_sessions_fit(study.design, study.lab_hours_a_week * 60)
  } else {
    timetable.lay_out(study) is some(table) and table.keeps_to_its_dates()
  }
}

pub spec fn lab_sessions_fit(design: Design, minutes: Int) -> Bool {
  every session in design.sessions {
    if session.place == :lab { timing.advertised(design, session) <= minutes }
  }
}

pub spec fn has_details(study: Study) -> Bool {
  not (study.title.is_blank()
      or study.researcher.is_blank()
      or study.supervisor.is_blank()
      or study.approval.is_blank())
    and Email.read(study.email.trim()) is not none
}

pub spec fn figures_are_kept(design: Design, stated: [Statement]) -> Bool {
  every it in stated {
    promises.is_kept(design, it.amount, it.subject) and not rulings.needs_an_answer(design, it)
  }
}

pub spec fn speaks_of(statement: Statement, session_number: Int) -> Bool {
  statement.subject is :whole_study | :each_session or statement.subject == :session(session_number)
}

pub spec fn times_every_session(design: Design, stated: [Statement]) -> Bool {
  every number in 1..=design.sessions.size {
    any it in stated { it.amount.is_time() and speaks_of(it, number) }
  }
}

pub spec fn credits_every_session(design: Design, stated: [Statement]) -> Bool {
  every number in 1..=design.sessions.size {
    any it in stated { it.amount is :credits(_) and speaks_of(it, number) }
  }
}

pub spec fn mentions_every_topic(study: Study) -> Bool {
  every topic: Topic {
    if topics.is_owed(topic, study.design) { topics.is_mentioned(topic, study.sheet) }
  }
}

pub spec fn leaves_nothing_out(study: Study, stated: [Statement]) -> Bool {
  not study.sheet.is_blank()
    and times_every_session(study.design, stated)
    and credits_every_session(study.design, stated)
    and mentions_every_topic(study)
}

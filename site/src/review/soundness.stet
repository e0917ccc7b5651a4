// What it takes for a request to be ready, said without the checks, which are proved to agree.
// None of this runs. It takes the sheet's figures as they were read, which is only tested.
import ../reading/statements { Statement }
import ../rules/design { Design }
import ../rules/promises
import ../rules/study { Study }
import ../rules/topics { Topic }

pub spec fn figures_are_kept(design: Design, stated: [Statement]) -> Bool {
  every it in stated { promises.is_kept(design, it.amount, it.subject) }
}

pub spec fn speaks_of(statement: Statement, session_number: Int) -> Bool {
  statement.subject is :whole_study | :each_session or statement.subject == :session(session_number)
}

pub spec fn times_every_session(design: Design, stated: [Statement]) -> Bool {
  every number in 1..=design.sessions.size {
    any it in stated { it.amount is :minutes(_) and speaks_of(it, number) }
  }
}

pub spec fn credits_every_session(design: Design, stated: [Statement]) -> Bool {
  every number in 1..=design.sessions.size {
    any it in stated { it.amount is :credits(_) and speaks_of(it, number) }
  }
}

pub spec fn mentions_every_topic(study: Study) -> Bool {
  every topic: Topic {
    if topics.is_owed(topic, study.design) { topics.is_mentioned(topic, study.sheet) }
  }
}

pub spec fn leaves_nothing_out(study: Study, stated: [Statement]) -> Bool {
  not study.sheet.is_blank()
    and times_every_session(study.design, stated)
    and credits_every_session(study.design, stated)
    and mentions_every_topic(study)
}

pub spec fn no_time_is_short(design: Design, stated: [Statement]) -> Bool {
  every it in stated {
    if it.amount is :minutes(minutes) { not promises.overruns(design, it.subject, minutes) }
  }
}

// No correction applies to the listing's words.
pub spec fn description_is_long_enough(study: Study) -> Bool {
  no_time_is_short(study.design, statements.read(study.summary, study.task_names(), []))
}

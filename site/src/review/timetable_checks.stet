// Checks that the study fits its term and its lab.
import time
import ../rules/design { Design }
import ../rules/study { Study }
import ../rules/timetable
import ../rules/timing
import ../rules/wording
import ./findings { Finding, fixes_only_append, has_problem, problem }
import ./soundness

pub fn check(study: Study) -> List<Finding> {
  claim if has_problem(result) { not soundness.fits_the_term(study) }

  // A session that nobody does is left to the checks of the design.
  claim if not has_problem(result) and soundness.design_is_complete(study.design) {
    soundness.fits_the_term(study)
  }

  claim fixes_only_append(result)

  match (study.term.first_day, study.term.last_day) {
    (none, none) => check_weekly_hours(study)
    (some(_), none) => [problem(:timetable, "Testing has a first day, but no last day.")]
    (none, some(_)) => [problem(:timetable, "Testing has a last day, but no first day.")]
    (some(first), some(last)) => if time.days_between(first, last) < 0 {
      [problem(:timetable, "The last day of testing is before the first.")]
        + check_gaps(study.design)
    } else {
      check_gaps(study.design) + check_layout(study)
    }
  }
}

fn check_weekly_hours(study: Study) -> List<Finding> {
  hours = study.lab_hours_a_week.with_noun("lab hour", "lab hours")
  longer_than(study.design, study.lab_hours_a_week * 60)
    .map(it => problem(:recruits, "{it}, which is longer than your {hours} a week."))
}

// Names each lab session that's longer than this, as in "Session 1 lasts 180 minutes".
fn longer_than(design: Design, limit: Int) -> List<Text> {
  claim result.is_empty() == soundness.lab_sessions_fit(design, limit)

  var named = List<Text>()
  for index, session in design.sessions {
    minutes = timing.advertised(design, session)
    if session.place == :lab and minutes > limit {
      named.push("Session {index + 1} lasts {wording.minutes(minutes)}")
    }
  }

  named
}

fn check_gaps(design: Design) -> List<Finding> {
  claim has_problem(result) == any session in design.sessions[1..] { session.gap is none }
  claim fixes_only_append(result)

  var found = List<Finding>()
  for index in 1..design.sessions.size {
    if design.sessions[index].gap is none {
      found.push(
        problem(:timetable, "Session {index + 1} needs its gap, in days after session {index}.")
      )
    }
  }

  found
}

// If there's too little to go on, other checks say why.
fn check_layout(study: Study) -> List<Finding> {
  if not timetable.can_be_tried(study) { return [] }
  table = timetable.lay_out(study) else return [problem(:timetable, why_unplaced(study))]
  late = table.late_recruits()
  if late == 0 { return [] }
  [
    problem(
      :timetable,
      "The timetable ends on {wording.date(table.ends())}, after the last day of testing. {late.with_noun("recruit", "recruits")} would finish late.",
    ),
  ]
}

fn why_unplaced(study: Study) -> Text {
  openings = study.term.week.filter_map(day => day)
  longest = openings.map(it => study.term.spacing().usable_minutes(it)).max()
  why = if longest is none {
    "but the lab is never open"
  } else if openings.any(it => it.closes - it.opens > (longest else 0)) {
    "which is longer than every opening, counting from its first quarter hour"
  } else {
    "which is longer than every opening"
  }

  reasons = longer_than(study.design, longest else 0).map(it => "{it}, {why}.")
  if reasons.is_empty() {
    "Not every recruit can be placed within {timetable.max_days} days, with these openings, closed dates and gaps."
  } else {
    "The recruits can't be placed. {reasons.join(" ")}"
  }
}

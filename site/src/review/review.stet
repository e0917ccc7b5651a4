// Runs every check on a study.
import ../reading/statements { Statement }
import ../rules/credit
import ../rules/promises
import ../rules/screening { Screening }
import ../rules/study { Study }
import ../rules/timetable
import ../rules/timing
import ./consent_checks
import ./findings { Finding, has_problem }
import ./rulings
import ./soundness
import ./study_checks
import ./timetable_checks

// A study with its own screening and all that the checks found in it. Only this file can make one,
// so a request can't be stamped by other findings, or by a count for other requirements.
pub type Review {
  pub readonly study: Study,
  pub readonly screened: Screening,
  pub readonly found: List<Finding>,
}
  claim @screened.requirements == @study.requirements
  claim @found == review(@study, @screened.eligible, @screened.minors)
  claim is_ready(@found) == soundness.is_sound(@study, @screened.eligible)

// The screening is passed in so that the page needn't screen the pool again at every keystroke.
pub fn Review.new(study: Study, screened: Screening) -> Review {
  require screened.requirements == study.requirements
  claim result.study == study and identical(result.screened, screened)

  Review { study, screened, found: review(study, screened.eligible, screened.minors) }
}

pub fn is_ready(found: [Finding]) -> Bool {
  claim result == not has_problem(found)

  found.all(finding => finding.severity != :problem)
}

// The heading of the checks.
pub fn verdict(found: [Finding]) -> Text {
  claim (result == "Ready to send") == is_ready(found)

  problems = found.count(finding => finding.severity == :problem)
  if problems == 0 { "Ready to send" } else { "{problems.with_noun("problem", "problems")} to fix" }
}

spec fn fix_is_confined(study: Study, stated: [Statement], finding: Finding) -> Bool {
  fix = finding.fix else return true
  match fix.change {
    :reword(from, quote, _) => any it in stated {
      it.from == from
        and it.quote == quote
        and fix.sentence == it.sentence
        and (it.is_answered() or rulings.stands_alone(study.design, stated, it))
    }
    :append(_) => true
    :offer(id, credits) => any session in study.design.sessions {
      session.id == id
        and credits == credit.owed(study.rate, timing.advertised(study.design, session))
    }
  }
}

// `eligible` is how many of the pool meet the study's requirements, and `minors` is how many of
// those are under 18.
fn review(study: Study, eligible: Int, minors: Int) -> List<Finding> {
  // Anything unsound keeps a request a draft, and a sound one always passes.
  claim is_ready(result) == soundness.is_sound(study, eligible)

  // A request is never ready while its sheet or listing is read as promising too short a time.
  claim if is_ready(result) {
    every it in study.statements() + study.listing_statements() {
      if it.amount is :minutes(minutes) { not promises.overruns(study.design, it.subject, minutes) }
    }
  }

  // Nor while anyone's tasks would fill a time that the study is said to stay under.
  claim if is_ready(result) {
    every it in study.statements() + study.listing_statements() {
      if it.amount is :under(minutes) and it.subject == :whole_study {
        every condition in study.design.conditions {
          timing.total_minutes_in(study.design, condition) < minutes
        }
      }
    }
  }

  // A guess can't hide a time that's too short for the study. Unless she has answered for it, a
  // time that's taken for a task's is that task's very length, or else is enough for the whole
  // study.
  claim if is_ready(result) {
    every it in study.statements() + study.listing_statements() {
      if it.amount is :minutes(minutes) and it.subject is :task(name) and not it.is_answered() {
        not promises.overruns(study.design, :whole_study, minutes)
          or any session in study.design.sessions {
            any task in session.tasks { task.is_called(name) and task.minutes == minutes }
          }
      }
    }
  }

  // The next three follow from `is_sound` today. They stay because that changes along with the
  // checks, so a rule that was dropped from both would break no other claim.

  // A request isn't ready while a session pays less than the pool's rate, or the pool has too few
  // people.
  claim if is_ready(result) {
    every session in study.design.sessions {
      session.credits >= credit.owed(study.rate, timing.advertised(study.design, session))
    }
  }

  claim if is_ready(result) { eligible >= study.target().recruits }

  // A request with a date is ready only if every recruit's sessions fall within its dates.
  claim if is_ready(result)
      and (study.term.first_day is not none or study.term.last_day is not none) {
    timetable.lay_out(study) is some(table) and table.keeps_to_its_dates()
  }

  // Every mention of minutes or hours that wasn't read as a figure is reported.
  claim consent_checks.reports_unread_times(result, study)

  // If any who could take part are under 18, a caution gives their number.
  claim minors == 0 or any it in result {
    it.severity == :caution and decimal_with_commas(minors).is_prefix_of(it.message)
  }

  // Whichever check offers a fix, it rewrites no words but a figure's, and offers only what's owed.
  // One that rewords a figure comes with its sentence, and acts on a guess only if that figure
  // stands alone.
  claim every finding in result { fix_is_confined(study, study.statements(), finding) }

  design = study.design
  credit_findings = design.sessions.filter_map(session => study_checks.check_credit(study, session))
  minor_findings = study_checks.check_minors(minors)
  unread_findings = consent_checks.check_unread(study)

  var found = study_checks.check_design(design)
  found.extend(credit_findings)
  found.extend(timetable_checks.check(study))
  found.extend(study_checks.check_pool(study.target().recruits, eligible))
  found.extend(minor_findings)
  found.extend(check_texts(study))
  found.extend(unread_findings)
  found.extend(study_checks.check_details(study))
  prove has_problem(credit_findings) == not soundness.pays_the_rate(study)
  prove every it in minor_findings { found.has(it) }
  prove every it in unread_findings { found.has(it) }

  found
}

// The sheet, the title and the description.
fn check_texts(study: Study) -> List<Finding> {
  claim has_problem(result) == not soundness.texts_are_sound(study)
  claim every finding in result { fix_is_confined(study, study.statements(), finding) }

  stated = study.statements()
  listed = study.listing_statements()
  promise_findings =
    stated.filter_map(statement => consent_checks.check_statement(study, stated, statement))
  listing_findings =
    listed.filter_map(statement => consent_checks.check_statement(study, listed, statement))
  prove has_problem(promise_findings) == not soundness.figures_are_kept(study.design, stated)
  prove has_problem(listing_findings) == not soundness.figures_are_kept(study.design, listed)

  promise_findings + consent_checks.omissions(study, stated) + listing_findings
}

// Runs every check on a study.
import ../rules/credit
import ../rules/promises
import ../rules/study { Study }
import ../rules/timing
import ./consent_checks
import ./findings { Finding }
import ./study_checks

pub fn is_ready(found: [Finding]) -> Bool { found.all(finding => finding.severity != :problem) }

// `eligible` is how many of the pool meet the study's requirements.
pub fn review(study: Study, eligible: Int) -> List<Finding> {
  // A request is never ready while its sheet is read as promising too short a time.
  claim if is_ready(result) {
    every it in study.statements() {
      if it.amount is :minutes(minutes) and minutes >= 0 {
        not promises.overruns(study.design, it.subject, minutes)
      }
    }
  }

  // Nor while a session pays less than the pool's rate, or the pool has too few people.
  claim if is_ready(result) {
    every session in study.design.sessions {
      session.credits >= credit.owed(study.rate, timing.advertised(study.design, session))
    }
  }

  claim if is_ready(result) { eligible >= study.target().recruits }

  design = study.design
  stated = study.statements()
  credit_findings = design.sessions.filter_map(session => study_checks.check_credit(study, session))
  pool_findings = study_checks.check_pool(study.target().recruits, eligible)
  promise_findings =
    stated.filter_map(statement => consent_checks.check_statement(design, statement))

  var found = study_checks.check_design(design)
  found.extend(credit_findings)
  found.extend(pool_findings)
  found.extend(promise_findings)
  found.extend(consent_checks.omissions(study, stated))
  found.extend(consent_checks.check_listing(study))
  found.extend(study_checks.check_details(study))
  prove if is_ready(found) {
    is_ready(credit_findings) and is_ready(pool_findings) and is_ready(promise_findings)
  }

  found
}

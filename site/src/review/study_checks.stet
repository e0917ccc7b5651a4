// Checks the design, the credit, the pool and the researcher's details.
import email { Email }
import unicode
import ../rules/credit { Offer }
import ../rules/design { Design, Session }
import ../rules/study { Study }
import ../rules/timing
import ../rules/wording
import ./findings { Finding, Fix, caution, fixes_only_append, has_problem, problem }
import ./soundness

pub fn check_design(design: Design) -> List<Finding> {
  claim has_problem(result) == not soundness.design_is_complete(design)
  claim fixes_only_append(result)

  var found = List<Finding>()
  for index in 0..design.conditions.size {
    invariant has_problem(found) == any earlier in 0..index { is_at_fault(design, earlier) }

    if check_condition(design, index) is some(finding) { found.push(finding) }
  }

  spec has_faulty_condition = has_problem(found)
  for index in 0..design.sessions.size {
    invariant has_problem(found)
      == (has_faulty_condition or any earlier in 0..index {
        not soundness.session_is_complete(design, design.sessions[earlier])
      })

    found.append(check_session(design, index))
  }

  found
}

fn check_session(design: Design, index: Size) -> List<Finding> {
  claim has_problem(result) == not soundness.session_is_complete(design, design.sessions[index])
  claim fixes_only_append(result)

  session = design.sessions[index]
  name = "Session {index + 1}"
  needed = timing.needed(design, session)
  if needed == 0 {
    return [problem(:design, "{name} has no task that anyone does.")]
  }

  var found = List<Finding>()
  if session.own_length is some(own) and own < needed {
    advertised = wording.minutes(timing.advertised(design, session))
    found.push(
      caution(
        :design,
        "{name} doesn't fit in {wording.minutes(own)}, so it's advertised as {advertised}.",
      )
    )
  }

  if session.tasks.any(task => task.name.is_blank()) {
    found.push(problem(:design, "{name} has a task with no name."))
  }

  for task in session.tasks {
    if not design.conditions.any(condition => task.is_done_in(condition)) {
      found.push(caution(:design, "No condition does “{task.title()}” in session {index + 1}."))
    }
  }

  found
}

// If no condition has any tasks, that's left to the checks of the sessions.
spec fn is_at_fault(design: Design, index: Size) -> Bool {
  soundness.repeats_a_name(design, index)
    or (index < design.conditions.size
      and not soundness.has_tasks(design, design.conditions[index])
      and any other in design.conditions { soundness.has_tasks(design, other) })
}

fn check_condition(design: Design, index: Size) -> Finding? {
  claim (result?.severity == :problem) == is_at_fault(design, index)
  claim result?.fix is none

  title = design.condition_title(index)
  for earlier in 0..index {
    if unicode.equals_no_case(design.condition_title(earlier), title) {
      return problem(:design, "Conditions {earlier + 1} and {index + 1} are both called “{title}”.")
    }
  }

  is_idle = timing.total_minutes_in(design, design.conditions[index]) == 0
  if is_idle and timing.total_needed(design) > 0 {
    problem(:design, "“{title}” has no tasks.")
  } else {
    none
  }
}

pub fn check_credit(study: Study, session: Session) -> Finding? {
  claim (result?.severity == :problem)
    == (session.credits < credit.owed(study.rate, timing.advertised(study.design, session)))

  // A fix offers this session just what it's owed.
  claim if result?.fix is some(fix) {
    fix.change is :offer(id, credits)
      and id == session.id
      and credits == credit.owed(study.rate, timing.advertised(study.design, session))
  }

  minutes = timing.advertised(study.design, session)
  owed = credit.owed(study.rate, minutes)
  if minutes == 0 or session.credits == owed { return none }

  message = "Session {study.design.number_of(session)} offers {wording.credits(session.credits)}, but the pool's rate for {wording.minutes(minutes)} is {wording.credits(owed)}."
  fix = Offer.of(owed)
    .map(offer => Fix { label: "Offer {wording.credits(owed)}", change: :offer(session.id, offer) })
  if session.credits < owed {
    problem(:recruits, message, fix)
  } else {
    caution(:recruits, message, fix)
  }
}

pub fn check_pool(recruits: Int, eligible: Int) -> List<Finding> {
  claim has_problem(result) == (eligible < recruits)
  claim fixes_only_append(result)

  need = "You need {wording.people(recruits)}"
  count = eligible.with_commas()
  if eligible < recruits {
    return [problem(:eligibility, "{need}, but only {count} in the pool could take part.")]
  }

  if eligible >= recruits * 2 { return [] }
  [caution(:eligibility, "{need}, which is over half of the {count} who could take part.")]
}

pub fn check_minors(minors: Int) -> List<Finding> {
  claim not has_problem(result) and fixes_only_append(result)
  claim result.is_empty() == (minors == 0)
  claim every it in result { decimal_with_commas(minors).is_prefix_of(it.message) }

  if minors == 0 { return [] }
  who =
    "{minors.with_commas()} of those who could take part {if minors == 1 { "is" } else { "are" }}"
  [caution(:eligibility, "{who} under 18, and may need a parent's permission.")]
}

pub fn check_details(study: Study) -> List<Finding> {
  claim has_problem(result) == not soundness.has_details(study)
  claim fixes_only_append(result)

  var missing = List<Text>()
  if study.title.is_blank() { missing.push("a title") }
  if study.researcher.is_blank() { missing.push("your name") }
  if Email.read(study.email.trim()) is none { missing.push("a valid email address") }
  if study.supervisor.is_blank() { missing.push("your supervisor") }
  if study.approval.is_blank() { missing.push("an ethics approval number") }

  if missing.is_empty() { return [] }
  [problem(:request, "The request needs {wording.listed(missing, "and")}.")]
}

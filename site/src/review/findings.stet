// Something that the checks have found, and the change that would mend it.
import ../rules/credit { Offer }
import ../rules/design { Session }
import ../rules/study { Study }

pub table Step | label: Str {
  design       | "Design"
  recruits     | "Recruits"
  timetable    | "Timetable"
  eligibility  | "Eligibility"
  consent      | "Consent"
  request      | "Request"
}

// A problem keeps the request a draft. A caution is only passed on to the coordinator.
pub type Severity = problem | caution

pub type Change =
  | reword(from: Int, quote: Text, replacement: Text)
  | append(Text)
  | offer(session_id: Int, credits: Offer)

// A fix that rewords the sheet has the sentence that it would change.
pub data Fix { label: Text, change: Change, sentence: Text? = none }
pub data Finding { severity: Severity, step: Step, message: Text, fix: Fix? = none }

pub spec fn has_problem(found: [Finding]) -> Bool {
  any finding in found { finding.severity == :problem }
}

pub spec fn fixes_only_append(found: [Finding]) -> Bool {
  every finding in found {
    finding.fix is none or finding.fix?.change is some(:append(_))
  }
}

pub fn problem(step: Step, message: Str, fix: Fix? = none) -> Finding {
  Finding { severity: :problem, step, message, fix }
}

pub fn caution(step: Step, message: Str, fix: Fix? = none) -> Finding {
  Finding { severity: :caution, step, message, fix }
}

// A change that has been made already, or whose words have moved since, does nothing.
pub fn Change.apply(self, edit study: Study) {
  spec was = old study

  // A change to the sheet touches nothing else, but for the corrections that follow a rewording. A
  // change of credit doesn't touch the sheet.
  claim match self {
    :reword(_, _, _) =>
      identical(study, Study { ..was, sheet: study.sheet, corrections: study.corrections })
    :append(_) => identical(study, Study { ..was, sheet: study.sheet })
    :offer(_, _) => identical(study, Study { ..was, design: study.design })
  }

  // Just the quoted words are replaced, and only if they're still where they were.
  claim if self is :reword(from, quote, replacement) {
    if was.sheet.slice(from, from + quote.size) == quote {
      study.sheet.bytes
        == was.sheet.bytes[..from] + replacement + was.sheet.bytes[from + quote.size..]
    } else {
      study.sheet == was.sheet
    }
  }

  // An addition comes after all that was written, down to its spaces, and is made only once.
  claim if self is :append(text) {
    if was.sheet.contains(text) {
      study.sheet == was.sheet
    } else if was.sheet.is_blank() {
      study.sheet == text
    } else {
      any gap in ["", "\n", "\n\n"] { study.sheet.bytes == was.sheet.bytes + gap + text }
    }
  }

  // An offer changes only the credits of its own session.
  claim if self is :offer(id, credits) {
    study.design.conditions == was.design.conditions
      and study.design.sessions == match was.design.sessions.find_where(it => it.id == id) {
        some(at) =>
          was.design.sessions.with_item_at(at, Session { ..was.design.sessions[at], credits })
        none => was.design.sessions
      }
  }

  match self {
    :reword(from, quote, replacement) => if study.sheet.slice(from, from + quote.size) == quote {
      study.reword(from, from + quote.size, replacement)
    }
    :append(text) => if not study.sheet.contains(text) { study.add_paragraph(text) }
    :offer(id, credits) => study.design.change_session(id, it => it.credits = credits)
  }
}

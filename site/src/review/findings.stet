// Something that the checks have found, and the change that would mend it.
import ../rules/credit { Offer }
import ../rules/study { Study }

pub table Step | label: Str {
  design       | "Design"
  recruits     | "Recruits"
  eligibility  | "Eligibility"
  consent      | "Consent"
  request      | "Request"
}

// A problem keeps the request a draft. A caution is only passed on to the coordinator.
pub type Severity = problem | caution

pub type Change =
  | reword(from: Int, quote: Text, replacement: Text)
  | append(Text)
  | offer(session_id: Int, credits: Offer)

pub data Fix { label: Text, change: Change }
pub data Finding { severity: Severity, step: Step, message: Text, fix: Fix? = none }

pub spec fn has_problem(found: [Finding]) -> Bool {
  any finding in found { finding.severity == :problem }
}

pub fn problem(step: Step, message: Str, fix: Fix? = none) -> Finding {
  Finding { severity: :problem, step, message, fix }
}

pub fn caution(step: Step, message: Str, fix: Fix? = none) -> Finding {
  Finding { severity: :caution, step, message, fix }
}

// A change that has been made already, or whose words have moved since, does nothing.
pub fn Change.apply(self, edit study: Study) {
  match self {
    :reword(from, quote, replacement) => if study.sheet.slice(from, from + quote.size) == quote {
      study.sheet = "{study.sheet[..from]}{replacement}{study.sheet[from + quote.size..]}"
    }
    :append(text) => if not study.sheet.contains(text) {
      study.sheet = "{study.sheet.trim()}\n\n{text}".trim()
    }
    :offer(id, credits) => study.design.change_session(id, it => it.credits = credits)
  }
}

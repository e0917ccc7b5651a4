// Decides how serious each figure is, whether she's asked what it's about, and whether it may have
// a button. The findings, the marks in the sheet and the list of readings all follow `rule_on`.
import ../reading/sentences
import ../reading/statements { Statement }
import ../reading/subjects { Subject }
import ../rules/design { Design }
import ../rules/promises { Verdict, is_in_design, is_kept, judge, overruns }
import ./findings { Severity }

// Why the guess of a figure's subject isn't acted on. If the guess is wrong, a button would make a
// true sheet false. Where several apply, the first is given.
pub type Doubt =
  | between_task_and_study  // It's longer than its guessed task, and too short for the whole study.
  | crowded                 // Another time or credit in the sheet could be mixed up with it.
  | longer_than_task        // It's longer than its guessed task, but enough for the whole study.

pub data Ruling {
  verdict: Verdict,     // How it compares with the design, if its subject is right.
  severity: Severity?,  // It's none if the figure passes.
  doubt: Doubt?,        // With one, she's asked what the figure is about.
  allows_button: Bool,  // There's still none unless words can be found that would pass.
}

// Every doubt shows as "Choose…" among the readings, and these are in the finding's message too.
pub fn Ruling.asks_in_words(self) -> Bool { @doubt is some(:between_task_and_study | :crowded) }

// `stated` has every figure in the same text.
pub fn rule_on(design: Design, stated: [Statement], figure: Statement) -> Ruling {
  claim result.verdict == judge(design, figure.amount, figure.subject)
  claim (result.severity is none) == (result.verdict is :agrees | :not_a_promise)
  claim (result.severity == :problem)
    == (not is_kept(design, figure.amount, figure.subject) or needs_an_answer(design, figure))

  // She's asked about just the times that outlast a guessed task, and the crowded guesses that
  // don't pass.
  claim (result.doubt == :between_task_and_study) == needs_an_answer(design, figure)
  claim (result.doubt is not none)
    == (outlasts_guessed_task(design, figure)
      or (result.severity is not none and is_crowded_guess(design, stated, figure)))

  // A button is only for the sheet, and never for a figure that she's asked about.
  claim result.allows_button
    == (figure.source == :sheet and result.severity is not none and result.doubt is none)

  verdict = judge(design, figure.amount, figure.subject)
  if verdict is :agrees | :not_a_promise {
    return Ruling { verdict, severity: none, doubt: none, allows_button: false }
  }

  is_too_long = verdict is :too_long(_)
  outlasts_task = is_too_long and figure.subject is :task(_) and not figure.is_answered()
  doubt: Doubt? = if outlasts_task
      and judge(design, figure.amount, :whole_study) is :too_short(_, _) {
    :between_task_and_study
  } else if is_crowded_guess(design, stated, figure) {
    :crowded
  } else if outlasts_task {
    :longer_than_task
  } else {
    none
  }

  Ruling {
    verdict,
    severity: if is_too_long and doubt != :between_task_and_study { :caution } else { :problem },
    doubt,
    // The title and the description are short, so they're left to be mended by hand.
    allows_button: doubt is none and figure.source == :sheet,
  }
}

// Whether a time or a credit of the sheet is only guessed at, and doesn't stand alone.
pub fn is_crowded_guess(design: Design, stated: [Statement], figure: Statement) -> Bool {
  claim result
    == (figure.source == :sheet
      and figure.amount is not :sessions(_)
      and not (figure.is_answered() or stands_alone(design, stated, figure)))

  if figure.source != :sheet or figure.is_answered() or figure.amount is :sessions(_) {
    return false
  }

  figure.is_beside_unread_time or stated.any(other => crowds(design, other, figure))
}

fn crowds(design: Design, other: Statement, figure: Statement) -> Bool {
  if other.from == figure.from or other.amount is :sessions(_) { return false }
  other.shares_sentence(figure)
    or (other.amount.is_like(figure.amount) and are_the_same(design, other.subject, figure.subject))
}

// A task's name may be typed in two ways, and a study's only session is all of it.
fn are_the_same(design: Design, left: Subject, right: Subject) -> Bool {
  match (left, right) {
    (:task(name), :task(other)) => sentences.words_of(name) == sentences.words_of(other)
    (:whole_study | :each_session | :session(1), :whole_study | :each_session | :session(1)) =>
      left == right or design.sessions.size == 1
    else => left == right
  }
}

// The rest says what the claims mean, and never runs.

// Whether a time that's only guessed to be about a task is longer than that task.
pub spec fn outlasts_guessed_task(design: Design, statement: Statement) -> Bool {
  :task(name) = statement.subject else return false
  (:minutes(minutes) | :under(minutes)) = statement.amount else return false
  not statement.is_answered()
    and is_in_design(design, statement.subject)
    and (every session in design.sessions {
      every task in session.tasks { not task.is_called(name) or task.minutes < minutes }
    })
}

// Whether such a time is shorter than the whole study's tasks, too.
pub spec fn needs_an_answer(design: Design, statement: Statement) -> Bool {
  most = match statement.amount {
    :minutes(minutes) => minutes
    :under(minutes) => minutes - 1
    else => return false
  }

  outlasts_guessed_task(design, statement) and overruns(design, :whole_study, most)
}

// Whether nothing else in the sheet casts doubt on the guess of what this figure is about.
pub spec fn stands_alone(design: Design, stated: [Statement], figure: Statement) -> Bool {
  not figure.is_beside_unread_time and every other in stated {
    if other.from != figure.from and other.amount is not :sessions(_) {
      not other.shares_sentence(figure)
        and not (other.amount.is_like(figure.amount)
          and are_the_same(design, other.subject, figure.subject))
    }
  }
}

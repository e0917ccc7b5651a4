// The request that a first visit shows. Its consent sheet has three mistakes for the page to catch.
import time { Date }
import ./design { Condition, Design, Session, Task }
import ./screening { AgeLimits, AnswerRule }
import ./study { Study }
import ./term { Opening, Term }

pub const title = "Does a short nap protect new memories?"

const nap = 1
const rest = 2
const puzzles = 3

const sheet = """
  You are invited to take part in a study of how rest affects memory. You will learn pairs of words, take a break, and then be asked what you remember.

  There are two sessions. The first session is in the lab and takes about 45 minutes. The second session is online the next day, and takes 15 minutes. Please avoid caffeine for 4 hours before you come in.

  You will receive 1 credit for the study.

  Taking part is voluntary, and you may withdraw at any time without penalty. The risks are no greater than those of daily life. Your answers are confidential. If you have questions, contact Maya Okafor.
  """

pub fn nap_study() -> Study {
  Study {
    title,
    description: "Learn some word pairs, take a break, and find out how many stayed with you overnight.",
    researcher: "Maya Okafor",
    email: "m.okafor@example.edu",
    supervisor: "Dr. Lena Brandt",
    approval: "PSY-0412",
    design: nap_design(),
    goal: 90,
    dropout: 15,
    term: Term {
      first_day: Date { year: 2027, month: 2, day: 1 },
      last_day: Date { year: 2027, month: 4, day: 30 },
      week: term.on_weekdays(Opening { opens: 13 * 60, closes: 17 * 60 }),
      reset: 15,
    },
    requirements: [
      :age(AgeLimits { youngest: 18, oldest: 30 }),
      :answer(AnswerRule { question: :english, refused: [:learning] }),
      :answer(AnswerRule { question: :sleep, refused: [:short_sleep] }),
      :answer(AnswerRule { question: :caffeine, refused: [:much_caffeine] }),
      :answer(AnswerRule { question: :medication, refused: [:medicated] }),
    ],
    sheet,
  }
}

// The example with no dates and no gap, as an earlier version of the page may have saved it.
pub fn undated_nap_study() -> Study {
  var study = Study { ..nap_study(), term: Term {} }
  study.design.sessions[1].gap = none
  study
}

fn nap_design() -> Design {
  in_lab = [
    Task { id: 1, name: "Intro", minutes: 5 },
    Task { id: 2, name: "Word learning", minutes: 12 },
    Task { id: 3, name: "EEG setup", minutes: 10, skipped_by: [rest, puzzles], involves: :sensors },
    Task { id: 4, name: "Lights out", minutes: 25, skipped_by: [puzzles] },
    Task { id: 5, name: "Jigsaw", minutes: 20, skipped_by: [nap, rest] },
    Task { id: 6, name: "Recall test", minutes: 6 },
  ]
  next_day = [
    Task { id: 1, name: "Delayed recall", minutes: 9 },
    Task { id: 2, name: "Sleep diary", minutes: 4 },
  ]
  Design {
    conditions: [
      Condition { id: nap, name: "Nap" },
      Condition { id: rest, name: "Quiet rest" },
      Condition { id: puzzles, name: "Puzzles" },
    ],
    sessions: [
      Session { id: 1, seats: 3, tasks: in_lab, credits: 1 },
      Session { id: 2, place: :online, tasks: next_day, credits: 0.5, gap: 1 },
    ],
  }
}

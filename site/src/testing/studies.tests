// Studies for tests of the consent sheet and its checks.
import ../review/rulings
import ../rules/design { Condition, Design, Session, Task }
import ../rules/example
import ../rules/screening { AgeLimits }
import ../rules/study { Study }
import ../rules/topics

// One session of 55 minutes, for 1 credit. Its sheet starts with these words, and has all that it
// needs but a time.
pub fn stroop_study(words: Str) -> Study {
  tasks: List<Task> = [
    Task { id: 1, name: "Consent", minutes: 5 },
    Task { id: 2, name: "Survey", minutes: 20 },
    Task { id: 3, name: "Stroop task", minutes: 25 },
    Task { id: 4, name: "Debriefing", minutes: 5 },
  ]
  Study {
    ..example.nap_study(),
    title: "Colors and words",
    description: "Name some colors.",
    design: Design {
      conditions: [Condition { id: 1 }],
      sessions: [Session { id: 1, tasks, credits: 1 }],
    },
    requirements: [:age(AgeLimits { youngest: 18, oldest: 30 })],
    sheet: "{words}\n\nYou get 1 credit. Voluntary; withdraw; risks; anonymous; contact.",
  }
}

// She confirms each crowded guess, so that its figure can have a button.
pub fn with_guesses_confirmed(take study: Study) -> Study {
  stated = study.statements()
  for it in stated {
    if rulings.is_crowded_guess(study.design, stated, it) { study.correct(it, it.subject) }
  }

  study
}

pub const the_times = "The first session is in the lab and takes about 60 minutes. The second session is online the next day, and takes 15 minutes."

pub const the_credit = "You will receive 1.5 credits for the study."

// The example as its three buttons leave it, which is ready. Its tasks take 58 and 13 minutes.
pub fn mended_example() -> Study {
  study = example.nap_study()
  sheet = study.sheet.replace("45 minutes", "60 minutes").replace("1 credit", "1.5 credits")
  Study { ..study, sheet: "{sheet}\n\n{topics.standard_sentence(:sensors)}" }
}

pub fn example_replacing(words: Str, others: Str) -> Study {
  study = mended_example()
  if not study.sheet.contains(words) { panic("the sheet doesn't say that") }
  Study { ..study, sheet: study.sheet.replace(words, others) }
}

pub fn example_adding(line: Str) -> Study {
  study = mended_example()
  Study { ..study, sheet: "{study.sheet}\n{line}" }
}

import ../rules/example
import ../rules/template
import ../testing/recipes { SoundRecipe }
import ../testing/studies { stroop_study, with_guesses_confirmed }

fn sound_study() -> Study {
  study = example.nap_study()
  Study { ..study, sheet: template.sheet(study) }
}

fn findings_outside_sheet(study: Study, eligible: Int = 600) -> List<Text> {
  review(study, eligible, 0)
    .filter(it => it.step != :consent)
    .map(it => "{it.severity.name}: {it.message}")
}

test "a sound study is ready, and the example isn't" {
  expect review(sound_study(), 600, 0) == []
  expect not is_ready(review(example.nap_study(), 600, 0))
}

test "a blank study says what it needs" {
  expect findings_outside_sheet(Study()) == [
    "problem: Session 1 has no task that anyone does.",
    "problem: The request needs a title, your name, a valid email address, your supervisor and an ethics approval number.",
  ]
}

test "the pool has to hold the recruits, and should hold twice as many" {
  expect findings_outside_sheet(sound_study(), eligible: 107)
    == ["problem: You need 108 people, but only 107 in the pool could take part."]
  expect findings_outside_sheet(sound_study(), eligible: 108)
    == ["caution: You need 108 people, which is over half of the 108 who could take part."]
  expect is_ready(review(sound_study(), 108, 0))
  expect findings_outside_sheet(sound_study(), eligible: 216) == []
}

test "too little credit is a problem, and too much is a caution" {
  var study = sound_study()
  study.design.sessions[0].own_length = 61
  study.design.sessions[1].credits = 1
  expect findings_outside_sheet(study) == [
    "problem: Session 1 offers 1 credit, but the pool's rate for 61 minutes is 1.5 credits.",
    "caution: Session 2 offers 1 credit, but the pool's rate for 15 minutes is 0.5 credits.",
  ]
}

test "slips in the design" {
  var study = sound_study()
  study.design.conditions[1].name = " NAP"
  study.design.sessions[0].own_length = 45
  study.design.sessions[1].tasks[0].name = ""
  for edit session in study.design.sessions {
    for edit task in session.tasks { task.set_done_in(3, false) }
  }

  expect findings_outside_sheet(study) == [
    "problem: Conditions 1 and 2 are both called “NAP”.",
    "problem: “Puzzles” has no tasks.",
    "caution: Session 1 doesn't fit in 45 minutes, so it's advertised as 60 minutes.",
    "caution: No condition does “Jigsaw” in session 1.",
    "problem: Session 2 has a task with no name.",
  ]
}

test "the listing's words can't promise too short a time either" {
  study = Study {
    ..sound_study(),
    title: "A 20-minute nap",
    description: "A quick 30-minute study!",
  }

  expect findings_outside_sheet(study) == [
    "problem: The title says “20-minute” for the whole study, but the tasks take up to 71 minutes.",
    "problem: The description says “30-minute” for the whole study, but the tasks take up to 71 minutes.",
  ]
  expect findings_outside_sheet(Study { ..sound_study(), description: "Session 1 takes an hour." })
    == []
}

fn problems(study: Study) -> List<Text> {
  review(study, 600, 0).filter(it => it.severity == :problem).map(it => it.message)
}

// The proofs take the reading of a sheet as given, so these tests start from its words.
test "any sound design is ready with its drafted sheet" (recipe: SoundRecipe) {
  expect problems(recipe.study()) == []
}

test "a minute too few keeps any design a draft, in the sheet or the description" (
  recipe: SoundRecipe,
) {
  sound = recipe.study()
  longest = sound.design.conditions
      .map(
        condition => sound.design.tasks()
          .filter(it => it.is_done_in(condition))
          .sum(it => it.minutes)
      )
      .max()
    else panic("no conditions")
  for minutes in [longest - 1, longest] {
    promise = "The study takes {minutes} minutes."
    expect is_ready(review(Study { ..sound, sheet: "{sound.sheet} {promise}" }, 600, 0))
      == (minutes == longest)
    expect is_ready(review(Study { ..sound, description: promise }, 600, 0)) == (minutes == longest)
  }
}

test "one slip in a sound sheet is enough to keep the request a draft" {
  (right, wrong, problem) = each(
    (
      "1.5 credits",
      "2 credits",
      "says “2 credits” for the whole study, but you offer 1.5 credits.",
    ),
    ("1.5 credits", "our thanks", "doesn't say what credit the study earns."),
    ("2 sessions", "3 sessions", "says “3 sessions”, but the design has 2 sessions."),
    (
      "Session 2 takes up to 15 minutes. That is 75 minutes in total.",
      "",
      "doesn't say how long all of the study takes.",
    ),
    ("voluntary", "fun", "doesn't mention that taking part is voluntary."),
    ("sensors", "a hat", "doesn't mention the body sensors."),
  )
  study = sound_study()
  expect problems(Study { ..study, sheet: study.sheet.replace(right, wrong) })
    == ["The consent sheet {problem}"]
}

test "two sessions that are described in the same words can each be corrected" {
  var study = sound_study()
  study.sheet += "\n\nIn the lab\nThis takes 60 minutes.\n\nAt home\nThis takes 15 minutes."
  stated = study.statements()
  study.correct(stated[stated.size - 2], :session(1))
  study.correct(stated[stated.size - 1], :session(2))
  expect review(study, 600, 0) == []
}

test "a promise about a task covers every task of that name, however it's typed" {
  var study = sound_study()
  study.design.sessions[1].tasks[0].name = each("recall test", "Recall test ", "Recall  Test")
  study.sheet += " The recall test takes 6 minutes."
  expect problems(study) == [
    "The consent sheet says “6 minutes” for the task “Recall test”, but the tasks take up to 9 minutes.",
  ]
}

test "a listing that promises what the study doesn't give keeps the request a draft" {
  words = each(
    "Earn 3 credits!",
    "Just one session.",
    "Session 3 takes 5 minutes.",
    "A quick 10-minute memory study",
  )
  expect problems(Study { ..sound_study(), description: words }).size == 1
  expect problems(Study { ..sound_study(), title: words }).size == 1
}

test "a false promise isn't let off for the words around it" {
  promise = each(
    "You will receive 3 credits even if you withdraw.",
    "Even if you leave early, you will receive 3 credits.",
    "You will receive 3 credits, and if you leave early you keep them.",
    "There are three sessions, and you may stop if you wish.",
    "The session ends 30 minutes after you arrive.",
    "Session 1 will end about 30 minutes after it starts.",
    "The study will be over 30 minutes later.",
    "You will get credit for each 15-minute lab session.",
  )
  study = sound_study()
  expect problems(Study { ..study, sheet: "{study.sheet} {promise}" }).size == 1
}

test "a promise about several things isn't held against just the last of them" {
  promise = each(
    "Session 1 and session 2 each take 15 minutes.",
    "The total time for session 1 and session 2 is 20 minutes.",
    "Session 1, like session 2, takes 15 minutes.",
    "Session 1, which is followed by session 2 the next day, takes 15 minutes.",
    "Word learning and recall test take 10 minutes.",
  )
  study = sound_study()
  expect problems(Study { ..study, sheet: "{study.sheet} {promise}" }).size == 1
}

test "a promise about two sessions is refused just when it's too short for them" (
  recipe: SoundRecipe,
) {
  var design = recipe.study().design
  if design.sessions.size < 2 { return }
  design.sessions.truncate(2)
  pair = Study { ..recipe.study(), design }
  sound = Study { ..pair, sheet: template.sheet(pair) }
  longer = max(timing.needed(design, design.sessions[0]), timing.needed(design, design.sessions[1]))

  for names in [
    "Session 1 and session 2",
    "Session 2 and session 1",
    "The first visit and the second",
  ] {
    for (words, needed) in [
      ("each take # minutes", longer),
      ("take # minutes each", longer),
      ("take # minutes in total", timing.total_needed(design)),
      ("together take # minutes", timing.total_needed(design)),
    ] {
      for minutes in [needed - 1, needed] {
        promise = "{names} {words.replace("#", "{minutes}")}."
        found = problems(Study { ..sound, sheet: "{sound.sheet} {promise}" })
        expect (promise, found.is_empty()) == (promise, minutes == needed)
      }
    }
  }
}

test "a false promise in everyday words isn't overlooked" {
  promise = each(
    "Welcome to this hour-long study.",
    "Session 1 takes ___30___ minutes.",
    "Session 1 takes 2/3 of an hour.",
    "Session 1 takes 0.5 of an hour.",
    "You get 3 psychology credits.",
    "You get 3 SONA points.",
    "Credits: 3",
    "This is a three-session study.",
    "This is a three-part study.",
    "There are three testing sessions.",
  )
  study = sound_study()
  expect problems(Study { ..study, sheet: "{study.sheet} {promise}" }).size == 1
}

test "less than the tasks need is too short, and its fix leaves a true sentence" {
  time = each("less than 55 minutes", "under half an hour")
  var study = stroop_study("The study takes {time}.")
  found = review(study, 600, 0)
  expect found.map(it => (it.severity, it.message)) == [
    (
      :problem,
      "The consent sheet says “{time}” for the whole study, but the tasks take up to 55 minutes.",
    ),
  ]

  fix = found[0].fix else panic("there's no fix")
  fix.change.apply(edit study)
  expect study == stroop_study("The study takes up to 55 minutes.")
  expect review(study, 600, 0) == []
}

test "a bound that the tasks keep to is ready" {
  time = each("less than an hour", "no more than 55 minutes", "no less than 55 minutes")
  expect problems(stroop_study("The study takes {time}.")) == []
}

// Each has a way to put a time, and whether it rules out that many minutes.
const bounds: List<(Text, Bool)> = [
  ("less than # minutes", true),
  ("Fewer Than # mins", true),
  ("under # minutes", true),
  ("just under #\nminutes", true),
  ("a little less than about # minutes", true),
  ("less than **# minutes**", true),
  ("less than ___#___ minutes", true),
  ("under 0-# minutes", true),
  ("up to # minutes", false),
  ("no more than # minutes", false),
  ("no less than # minutes", false),
  ("never much under # minutes", false),
  ("# minutes or less", false),
]

test "a time is ready just when it's true of the tasks, and so is what its button leaves" (
  recipe: SoundRecipe,
) {
  set_time_limit(120s)
  sound = recipe.study()
  needed = timing.total_needed(sound.design)
  for (words, is_ruled_out) in bounds {
    for minutes in [needed - 1, needed, needed + 1, needed + 40] {
      promise = "The study takes {words.replace("#", "{minutes}")}."
      is_true = if is_ruled_out { needed < minutes } else { needed <= minutes }
      expect (promise, is_ready(review(Study { ..sound, description: promise }, 600, 0)))
        == (promise, is_true)

      var study = with_guesses_confirmed(Study { ..sound, sheet: "{promise}\n\n{sound.sheet}" })
      found = review(study, 600, 0).filter(it => it.step == :consent)
      expect (promise, is_ready(found)) == (promise, is_true)

      fix = found.first()?.fix else continue
      fix.change.apply(edit study)
      expect review(study, 600, 0).filter(it => it.step == :consent) == []
    }
  }
}

test "a time that's guessed to be a task's is in doubt just when it's between that and the study" {
  (frame, task) = each(("If you consent it takes #.", 5), ("The survey takes #.", 20))
  sound = stroop_study("The study takes 55 minutes.")
  for minutes in task..=60 {
    for (time, is_short) in [
      ("{minutes} minutes", minutes < 55),
      ("under {minutes + 1} minutes", minutes < 55),
    ] {
      words = frame.replace("#", time)
      is_longer = minutes > task or time.starts_with("under")
      for study in [
        Study { ..sound, sheet: "{words} {sound.sheet}" },
        Study { ..sound, title: words },
        Study { ..sound, description: words },
      ] {
        doubts = review(study, 600, 0).filter(it => it.severity == :problem)
        expect (words, doubts.size) == (words, Int(is_longer and is_short))
        expect doubts.all(it => it.fix is none and it.message.ends_with("Choose what it's about."))
      }
    }
  }
}

test "minors are a caution, even if there's only one" {
  expect review(sound_study(), 600, 1).map(it => (it.severity, it.message)) == [
    (:caution, "1 of those who could take part is under 18, and may need a parent's permission."),
  ]
}

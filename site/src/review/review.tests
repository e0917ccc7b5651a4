import ../rules/example
import ../rules/template

fn sound_study() -> Study {
  study = example.nap_study()
  Study { ..study, sheet: template.sheet(study) }
}

fn summary(study: Study, eligible: Int = 600) -> List<Text> {
  review(study, eligible)
    .filter(it => it.step != :consent)
    .map(it => "{it.severity.name}: {it.message}")
}

test "a sound study is ready, and the example isn't" {
  expect review(sound_study(), 600) == []
  expect not is_ready(review(example.nap_study(), 600))
}

test "a blank study says what it needs" {
  expect summary(Study()) == [
    "problem: Session 1 has no task that anyone does.",
    "problem: The request needs a title, your name, a valid email address, your supervisor and an ethics approval number.",
  ]
}

test "the pool has to hold the recruits, and should hold twice as many" {
  expect summary(sound_study(), eligible: 107)
    == ["problem: You need 108 people, but only 107 in the pool could take part."]
  expect summary(sound_study(), eligible: 108)
    == ["caution: You need 108 people, which is over half of the 108 who could take part."]
  expect is_ready(review(sound_study(), 108))
  expect summary(sound_study(), eligible: 216) == []
}

test "too little credit is a problem, and too much is a caution" {
  var study = sound_study()
  study.design.sessions[0].slot = 61
  study.design.sessions[1].credits = 1
  expect summary(study) == [
    "problem: Session 1 offers 1 credit, but the pool's rate for 61 minutes is 1.5 credits.",
    "caution: Session 2 offers 1 credit, but the pool's rate for 15 minutes is 0.5 credits.",
  ]
}

test "slips in the design" {
  var study = sound_study()
  study.design.conditions[1].name = " NAP"
  study.design.sessions[0].slot = 45
  study.design.sessions[1].tasks[0].name = ""
  for edit session in study.design.sessions {
    for edit task in session.tasks { task.set_done_in(3, false) }
  }

  expect summary(study) == [
    "problem: Conditions 1 and 2 are both called “NAP”.",
    "problem: “Puzzles” has no tasks.",
    "caution: Session 1 doesn't fit in 45 minutes, so it's advertised as 60 minutes.",
    "caution: No condition does “Jigsaw” in session 1.",
    "problem: Session 2 has a task with no name.",
  ]
}

test "the listing's words can't promise too short a time either" {
  study = Study { ..sound_study(), title: "A 20-minute nap", summary: "A quick 30-minute study!" }
  expect summary(study) == [
    "caution: The title seems to promise “20-minute” for the whole study, but the tasks take up to 71 minutes.",
    "problem: The description seems to promise “30-minute” for the whole study, but the tasks take up to 71 minutes.",
  ]
  expect summary(Study { ..sound_study(), summary: "Session 1 takes an hour." }) == []
}

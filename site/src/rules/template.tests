import ./design { Minutes, Task }
import ./example
import ./promises

test "the example's sheet is read as a person would read it" {
  expect example.nap_study().statements().map(it => (it.amount, it.subject)) == [
    (:sessions(2), :whole_study),
    (:minutes(45), :session(1)),
    (:minutes(15), :session(2)),
    (:minutes(240), :other),
    (:credits(1), :whole_study),
  ]
}

test "a drafted sheet agrees with any design" (first: Minutes, later: List<Minutes>) {
  var study = Study()
  study.design.sessions[0].tasks = [Task { id: 1, minutes: first }]
  for minutes in later {
    study.design.add_session()
    study.design.sessions[study.design.sessions.size - 1].tasks = [Task { id: 1, minutes }]
  }

  study.sheet = sheet(study)
  count = study.design.sessions.size
  verdicts = study.statements().map(it => promises.judge(study.design, it.amount, it.subject))
  expect verdicts == List.filled(if count == 1 { 3 } else { count + 3 }, promises.Verdict.agrees)
}

test "a drafted sheet states just the gaps that are given" {
  var study = example.nap_study()
  for _ in 0..2 { study.design.add_session() }

  study.design.sessions[0].gap = 5
  study.design.sessions[3].gap = 7
  expect sheet(study).contains(
    " in total. Session 2 is 1 day after session 1. Session 4 is 7 days after session 3.\n"
  )
}

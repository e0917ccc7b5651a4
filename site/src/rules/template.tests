import ./design { Minutes, Task }
import ./example
import ./promises

test "the example's sheet is read as a person would read it" {
  expect example.nap_study().statements().map(it => (it.amount, it.subject)) == [
    (:sessions(2), :whole_study),
    (:minutes(45), :session(1)),
    (:minutes(15), :session(2)),
    (:minutes(240), :other),
    (:credits(1), :whole_study),
  ]
}

test "a drafted sheet agrees with any design" (first: Minutes, later: List<Minutes>) {
  var study = Study()
  study.design.sessions[0].tasks = [Task { id: 1, minutes: first }]
  for minutes in later {
    study.design.add_session()
    study.design.sessions[study.design.sessions.size - 1].tasks = [Task { id: 1, minutes }]
  }

  study.sheet = sheet(study)
  count = study.design.sessions.size
  verdicts = study.statements().map(it => promises.judge(study.design, it.amount, it.subject))
  expect verdicts == List.filled(if count == 1 { 3 } else { count + 3 }, promises.Verdict.agrees)
}

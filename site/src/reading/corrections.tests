fn subjects_in(sheet: Str, corrections: [Correction]) -> List<Subject> {
  read(corrections, :sheet, sheet, []).map(it => it.subject)
}

test "a correction outlasts a new number, but not new words" {
  [first, _] = figures_in(:sheet, "Rest for 5 minutes, then 10 minutes.") else panic("two figures")
  corrections = [correction_of(first, :other)]
  expect subjects_in("Hello. Rest for half an hour, then 9 minutes.", corrections)
    == [:other, :whole_study]
  expect subjects_in("It takes 5 minutes, then 10 minutes.", corrections)
    == [:whole_study, :whole_study]
}

const forms: List<Text> = [
  "It takes # minutes.",
  "It takes # credits.",
  "Rest for # minutes, then # minutes.",
]

type Form = Int where 0 <= it < 3
type Forms = List<(Form, u8)> where it.size <= 6

test "a correction changes its own figure, and no other" (picks: Forms) {
  sheet = picks.map(((at, number)) => forms[at].replace("#", "{number}")).join(" ")
  stated = figures_in(:sheet, sheet)
  for at, statement in stated {
    var expected = stated.map(it => (it.subject, false))
    expected[at] = (:session(7), true)
    corrections = [correction_of(statement, :session(7))]
    expect read(corrections, :sheet, sheet, []).map(it => (it.subject, it.is_corrected()))
      == expected
  }
}

test "a correction isn't handed on when a sentence in the same words comes or goes" {
  stated = figures_in(:sheet, "It takes 5 minutes. It takes 9 minutes.")
  corrections = [correction_of(stated[0], :other)]
  expect subjects_in("It takes 9 minutes.", corrections) == [:whole_study]
  expect subjects_in("It takes 1 minute. It takes 5 minutes. It takes 9 minutes.", corrections)
    == [:whole_study, :whole_study, :whole_study]
}

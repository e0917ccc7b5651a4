import ../testing/saved_requests { opened, without_term }
import ./example
import ./screening { AnswerRule }

test "a study reads back, unless it has a requirement twice" {
  var study = example.nap_study()
  expect Study.read(json.encode(study)) == study
  study.requirements.push(study.requirements[0])
  expect Study.read(json.encode(study)) is none
}

test "a study reads back with every requirement that the page offers" {
  study = Study { ..example.nap_study(), requirements: screening.suggestions() }
  expect Study.read(json.encode(study)) == study
}

// The request would list every answer about English as accepted, and still count 193 people out.
test "a file can't hide a refused answer under another question" {
  hidden = AnswerRule { question: :english, refused: [:medicated] }
  study = Study { ..example.nap_study(), requirements: [:answer(hidden)] }
  expect Study.read(json.encode(study)) is none
}

test "a request that was saved with no term opens with its correction, no dates and no gap" {
  study = opened(without_term)
  expect (study.term.first_day, study.term.last_day) == (none, none)
  expect study.design.sessions[1].gap is none
  expect study.statements().filter(it => it.is_corrected()).map(it => it.quote) == ["two sessions"]
  expect Study { ..study, corrections: [] } == example.undated_nap_study()
}

test "a file isn't opened with a term or a gap that the page would refuse" {
  (right, wrong) = each(
    (`"closes":1020`, `"closes":780`),
    (`"closes":1020`, `"closes":1440`),
    (`"reset":15`, `"reset":121`),
    (`"gap":1`, `"gap":0`),
    (`null,null]`, `null]`),
    (`"closures":[]`, `"closures":[{"from":"2027-02-09","to":"2027-02-08"}]`),
  )
  expect Study.read(json.encode(example.nap_study()).replace(right, wrong)) is none
}

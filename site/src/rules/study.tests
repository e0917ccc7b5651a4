import ../review/helpers { old_example }
import ./example
import ./screening { AnswerRule }

test "a study reads back, unless it has a requirement twice" {
  var study = example.nap_study()
  expect Study.read(json.encode(study)) == study
  study.requirements.push(study.requirements[0])
  expect Study.read(json.encode(study)) is none
}

test "a study reads back with every requirement that the page offers" {
  study = Study { ..example.nap_study(), requirements: screening.suggestions() }
  expect Study.read(json.encode(study)) == study
}

// The request would list every answer about English as accepted, and still count 193 people out.
test "a file can't hide a refused answer under another question" {
  hidden = AnswerRule { question: :english, refused: [:medicated] }
  study = Study { ..example.nap_study(), requirements: [:answer(hidden)] }
  expect Study.read(json.encode(study)) is none
}

test "a sheet is read with the study's own task names, and its latest correction" {
  var study = Study { ..example.nap_study(), sheet: "Word learning takes 10 minutes." }
  expect study.statements().map(it => it.subject) == [:task("Word learning")]

  context = study.statements()[0].context
  study.correct(Correction { context, subject: :other })
  study.correct(Correction { context, subject: :session(2) })
  expect study.statements().map(it => (it.subject, it.is_corrected)) == [(:session(2), true)]
}

test "any figure can be corrected by itself, even if the sheet and the listing use the same words" {
  words = "It takes 20 minutes. It takes 30 minutes."
  var study = Study { ..example.nap_study(), sheet: words, title: words, summary: words }
  at = each(0..6)
  context = (study.statements() + study.listing_statements())[at].context
  study.correct(Correction { context, subject: :other })
  expect (study.statements() + study.listing_statements()).map(it => it.is_corrected)
    == List.filled_by(6, other => other == at)
}

test "a request that was saved before bounds were read opens with its corrections" {
  saved = `{"title":"","summary":"","researcher":"","email":"","supervisor":"","approval":"","design":{"conditions":[{"id":1,"name":""}],"sessions":[{"id":1,"place":"lab","seats":1,"tasks":[],"credits":0.50}]},"goal":40,"dropout":10,"rate":"half_per_30","lab_hours_a_week":10,"requirements":[],"untested_requirements":"","sheet":"You rest for less than 5 minutes. You wait under 2-3 minutes.","corrections":[{"context":"you rest for less than <this> .","subject":"other"},{"context":"you wait under 2 - <this> .","subject":"other"}]}`
  study = Study.read(saved) else panic("it didn't open")
  expect study.statements().map(it => (it.amount, it.subject, it.is_corrected))
    == [(:under(5), :other, true), (:under(3), :other, true)]
}

test "the example that was saved before timetables opens with its correction, no dates and no gap" {
  study = Study.read(old_example) else panic("it didn't open")
  expect (study.term.first_day, study.term.last_day) == (none, none)
  expect study.design.sessions[1].gap is none
  expect study.statements().filter(it => it.is_corrected).map(it => it.quote) == ["two sessions"]
  expect Study { ..study, corrections: [] } == example.undated_nap_study()
}

test "a file isn't opened with a term or a gap that the page would refuse" {
  (right, wrong) = each(
    (`"closes":1020`, `"closes":780`),
    (`"closes":1020`, `"closes":1440`),
    (`"reset":15`, `"reset":121`),
    (`"gap":1`, `"gap":0`),
    (`null,null]`, `null]`),
    (`"closures":[]`, `"closures":[{"from":"2027-02-09","to":"2027-02-08"}]`),
  )
  expect Study.read(json.encode(example.nap_study()).replace(right, wrong)) is none
}

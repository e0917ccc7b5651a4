import ../rules/example

fn findings_in(study: Study) -> List<Finding> {
  stated = study.statements()
  stated.filter_map(it => check_statement(study.design, it)) + omissions(study, stated)
}

fn with_sheet(sheet: Str) -> Study { Study { ..example.nap_study(), sheet } }

fn after_first_fix(sheet: Str) -> Text {
  var study = with_sheet(sheet)
  fix = findings_in(study)[0].fix else panic("there's no fix")
  fix.change.apply(edit study)
  fix.change.apply(edit study)
  study.sheet
}

test "the example's three mistakes are found" {
  expect findings_in(example.nap_study()).map(it => it.message) == [
    "The consent sheet says “45 minutes” for session 1, but the tasks take up to 58 minutes.",
    "The consent sheet says “1 credit” for the whole study, but you offer 1.5 credits.",
    "The consent sheet doesn't mention the body sensors.",
  ]
}

test "a fix changes just its figure, even if it's made twice" {
  expect after_first_fix("Café: session 1 takes half an\nhour.")
    == "Café: session 1 takes 60 minutes."
  expect after_first_fix("It takes 20–30 minutes.") == "It takes 75 minutes."
  expect after_first_fix("A half-hour study.") == "A 75-minute study."
  expect after_first_fix("Hello.\n").count("Session 1 takes up to 60 minutes.") == 1
}

test "a sheet has to give a time for every session" {
  unsaid = "The consent sheet doesn't say how long all of the study takes."
  expect findings_in(with_sheet("Session 1 takes an hour."))[0].message == unsaid
  expect findings_in(with_sheet("Session 1 takes an hour, and session 2 15 minutes."))
    .all(it => it.message != unsaid)
}

test "a blank sheet is one problem, and its draft has none" {
  expect findings_in(with_sheet(" \n")).size == 1
  expect findings_in(with_sheet(after_first_fix(" \n"))) == []
}

test "too long a promise is a caution, and the other mismatches are problems" {
  sheet =
    "It takes 2 hours. There are 3 visits. You get 1 credit per session. Session 4 takes 5 minutes."
  expect findings_in(with_sheet(sheet))[..4].map(it => "{it.severity.name}: {it.message}") == [
    "caution: The consent sheet says “2 hours” for the whole study, which is longer than the 75 minutes advertised.",
    "problem: The consent sheet says “3 visits”, but the design has 2 sessions.",
    "problem: The consent sheet says “1 credit” for each session, but the sessions earn different amounts.",
    "problem: The consent sheet says “5 minutes” for session 4, which isn't in the design.",
  ]
}

test "an addition leaves the sheet's own spacing as it was" {
  (sheet, gap) = each(
    ("\n    CONSENT", "\n\n"),
    ("Sign: ____  ", "\n\n"),
    ("Hello.\n", "\n"),
    ("Hello.\n\n\n", ""),
  )
  expect after_first_fix(sheet).starts_with("{sheet}{gap}The study has 2 sessions.")
}

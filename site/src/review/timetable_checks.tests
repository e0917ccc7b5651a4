import ../rules/example
import ../rules/pool
import ../rules/screening
import ../rules/term { Opening, Term }
import ../testing/lab_studies {
  february, follow_up_study, lab_session, morning_study, on_quarter_hour, only_mondays, pair_study,
}
import ../testing/recipes { CrowdedRecipe }
import ./review { Review }

// Every study here has the example's requirements.
fn problems(study: Study) -> List<Text> {
  Review(study, screening.screen(pool.synthetic(), study.requirements)).found
    .filter(it => it.severity == :problem)
    .map(it => it.message)
}

test "the example fits if testing ends on 17 February, but not a day sooner" {
  var study = example.nap_study()
  usual = problems(study)
  expect usual.size == 3 and problems(example.undated_nap_study()) == usual

  study.term.last_day = february(17)
  expect problems(study) == usual
  study.term.last_day = february(16)
  expect problems(study)
    == [
      "The timetable ends on 17 February 2027, after the last day of testing. 9 recruits would finish late.",
    ] + usual
  expect study.target().recruits == 108
}

test "a study whose follow-ups fit is ready, with its drafted sheet" {
  var online_first = only_mondays(pair_study())
  online_first.design.sessions[0].place = :online
  for study in [follow_up_study(), pair_study(), online_first] { expect problems(study) == [] }

  expect follow_up_study().sheet.contains("Session 2 is 7 days after session 1.")
}

test "testing may begin and end on one day" {
  var study = morning_study(1, [lab_session(1, 30)])
  study.term.last_day = february(1)
  expect problems(study) == []
}

fn expect_no_timetable(study: Study, message: Str) {
  expect problems(study) == [message]
  expect timetable.lay_out(study) is none
}

test "there's no timetable if someone can't be placed, and each lab session that's too long is named" {
  expect_no_timetable(
    only_mondays(pair_study()),
    "Not every recruit can be placed within 366 days, with these openings, closed dates and gaps.",
  )
  expect_no_timetable(
    morning_study(1, [lab_session(1, 180)]),
    "The recruits can't be placed. Session 1 lasts 180 minutes, which is longer than every opening.",
  )

  var study = morning_study(1, [125, 120, 200, 180].map(it => lab_session(it, it, gap: 1)))
  study.design.sessions[2].place = :online
  expect_no_timetable(
    study,
    "The recruits can't be placed. Session 1 lasts 125 minutes, which is longer than every opening. Session 4 lasts 180 minutes, which is longer than every opening.",
  )

  study = only_mondays(morning_study(1, [lab_session(1, 30)]))
  study.term.week[0] = none
  expect_no_timetable(
    study,
    "The recruits can't be placed. Session 1 lasts 30 minutes, but the lab is never open.",
  )
}

test "a session is named if it only fits an opening by starting off the quarter hour" {
  var study = morning_study(1, [lab_session(1, 60)])
  study.term.week = term.on_weekdays(Opening { opens: 13 * 60 + 5, closes: 14 * 60 + 14 })
  expect problems(study) == []
  expect_no_timetable(
    on_quarter_hour(study),
    "The recruits can't be placed. Session 1 lasts 60 minutes, which is longer than every opening, counting from its first quarter hour.",
  )
}

test "a study that fitted is a problem if the waits make it late" {
  var study = morning_study(1, [lab_session(1, 40)])
  study.goal = 3
  study.term.last_day = february(1)
  expect problems(study) == []
  expect problems(on_quarter_hour(study)) == [
    "The timetable ends on 2 February 2027, after the last day of testing. 1 recruit would finish late.",
  ]
}

test "there's no timetable with one date, dates the wrong way round, or a blank gap" {
  var study = pair_study()
  study.term.last_day = none
  expect_no_timetable(study, "Testing has a first day, but no last day.")
  study.term.first_day = none
  study.term.last_day = february(1)
  expect_no_timetable(study, "Testing has a last day, but no first day.")
  study.term.first_day = february(2)
  expect_no_timetable(study, "The last day of testing is before the first.")

  study = pair_study()
  study.design.sessions[1].gap = none
  expect_no_timetable(study, "Session 2 needs its gap, in days after session 1.")
}

test "a session that nobody does leaves no timetable, even if it has a length" {
  var study = pair_study()
  study.design.sessions[1].own_length = 60
  study.design.sessions[1].tasks.clear()
  expect_no_timetable(study, "Session 2 has no task that anyone does.")
}

test "the weekly hours have to hold each lab session, but only while there are no dates" {
  long = Study { ..morning_study(1, [lab_session(1, 180)]), lab_hours_a_week: 2, term: Term {} }
  expect_no_timetable(
    long,
    "Session 1 lasts 180 minutes, which is longer than your 2 lab hours a week.",
  )

  dated = morning_study(1, [lab_session(1, 120)])
  expect problems(Study { ..dated, lab_hours_a_week: 2, term: Term {} }) == []
  expect problems(Study { ..dated, lab_hours_a_week: 1 }) == []
}

test "a study with dates is ready just when every recruit's sessions fall within them" (
  recipe: CrowdedRecipe,
) {
  study = recipe.study()
  var within = 0
  if timetable.lay_out(study) is some(table) {
    for day, _ in table.first_day.through(table.last_day) {
      within += table.slots_on(day).sum(it => it.group.people)
        + table.online_on(day).sum(it => it.people)
    }
  }

  expect problems(study).is_empty()
    == (within == study.target().recruits * study.design.sessions.size)
}

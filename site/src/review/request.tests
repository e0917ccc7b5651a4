import ../rules/example
import ../rules/pool
import ../rules/screening
import ../rules/term { Closure, Opening, Term }
import ../testing/lab_studies { february, follow_up_study, pair_study }
import ../testing/recipes { SoundRecipe }
import ../testing/saved_requests { opened, without_term }

fn request_for(study: Study) -> Request {
  write(Review(study, screening.screen(pool.synthetic(), study.requirements)))
}

test "the example's request, in full" {
  sheet =
    "It takes 75 minutes, for 1.5 credits. Voluntary; withdraw; risks; anonymous; contact; EEG."
  study = Study {
    ..example.nap_study(),
    description: "Rest.",
    untested_requirements: "Owns a phone",
    sheet,
  }

  expect request_for(study).text() == """
    PARTICIPANT STUDY REQUEST
    Does a short nap protect new memories?
    Ready to send

    RESEARCHER
    Name: Maya Okafor
    Email: m.okafor@example.edu
    Supervisor: Dr. Lena Brandt
    Ethics approval: PSY-0412

    REQUESTED
    Recruits: 108, 36 in each of 3 conditions
    Expected to finish: 90 after 15% dropout, for a goal of 90
    Participant hours: 135
    Credits: 162, where the pool's rate is 0.5 credits per 30 minutes
    Lab hours: 36 in 36 slots, 1 to 17 February 2027

    LISTING
    Description: Rest.
    Session 1: 60 minutes in the lab, for 1 credit
    Session 2: 15 minutes online, 1 day after session 1, for 0.5 credits
    In all: 75 minutes, for 1.5 credits

    DESIGN
    Nap: Session 1, 58 minutes: Intro (5), Word learning (12), EEG setup (10), Lights out (25), Recall test (6)
    Session 2, 13 minutes: Delayed recall (9), Sleep diary (4)
    Quiet rest: Session 1, 48 minutes: Intro (5), Word learning (12), Lights out (25), Recall test (6)
    Session 2, 13 minutes: Delayed recall (9), Sleep diary (4)
    Puzzles: Session 1, 43 minutes: Intro (5), Word learning (12), Jigsaw (20), Recall test (6)
    Session 2, 13 minutes: Delayed recall (9), Sleep diary (4)
    Body sensors: EEG setup (session 1)

    TIMETABLE
    Days of testing: 1 February to 30 April 2027
    First session: 1 February 2027
    Last session: 17 February 2027
    Lab openings: Monday to Friday, 13:00 to 17:00
    Closed dates: None
    Reset: 15 minutes between slots

    ELIGIBILITY
    Could take part: 563 of a synthetic pool of 1,200
    Age: 18 to 30 (excludes 124)
    English: First language; Fluent (excludes 81)
    Usual sleep: 7 hours or more; 6 to 7 hours (excludes 214)
    Caffeine: None; 1 or 2 cups a day (excludes 297, the most)
    Medication: Nothing psychoactive (excludes 193)
    Not counted: Owns a phone

    CONSENT SHEET
    {sheet}

    """
}

test "figures that the example happens to have equal are told apart" {
  var study = Study { ..example.undated_nap_study(), goal: 100 }
  study.design.sessions[0].own_length = 90
  text = request_for(study).text()
  expect text.contains("Expected to finish: 102 after 15% dropout, for a goal of 100\n")
  expect text.contains("Lab hours: 63 in 42 slots, over at least 7 weeks\n")
}

test "the coordinator is told of open problems, and of a promise that was explained away" {
  var study = example.nap_study()
  study.correct(study.statements()[1], :other)
  text = request_for(study).text()
  expect text.contains("Draft, with open problems")
  expect text.contains("Problem: The consent sheet doesn't say how long all of the study takes.")
  expect text.contains(
    "Corrected: The researcher says that “45 minutes” is about something else in: The first session"
  )
}

test "the coordinator is told of a figure that was guessed to promise nothing" {
  study = Study { ..example.nap_study(), description: "Earn 2 credits per 30 minutes." }
  expect request_for(study).text().lines().filter(line => line.starts_with("Not checked")) == [
    "Not checked: “4 hours” in: Please avoid caffeine for 4 hours before you come in.",
    "Not checked: “2 credits” in: Earn 2 credits per 30 minutes.",
    "Not checked: “30 minutes” in: Earn 2 credits per 30 minutes.",
  ]
}

test "the design names just the tasks that involve each thing, in order" (recipe: SoundRecipe) {
  var design = recipe.study().design
  for edit session in design.sessions { session.id = 20 - session.id }

  var expected = List<Entry>()
  for (involves, label) in [
    (Involves.recording, "Audio or video"),
    (:sensors, "Body sensors"),
    (:distress, "Upsetting content"),
    (:deception, "Deception"),
  ] {
    var names = List<Text>()
    for at, session in design.sessions {
      for task in session.tasks {
        if task.involves == involves { names.push("{task.name} (session {at + 1})") }
      }
    }

    if not names.is_empty() { expected.push(Entry { label, value: names.join(", ") }) }
  }

  expect disclosures(design) == expected
}

test "the lab's hours are the timetable's, and without one the weeks say “at least”" {
  expect request_for(pair_study())
    .text()
    .contains("Lab hours: 6 in 6 slots, 1 to 4 February 2027\n")
  for term in [Term {}, Term { ..pair_study().term, last_day: none }] {
    text = request_for(Study { ..pair_study(), term }).text()
    expect text.contains("Lab hours: 5 in 5 slots, over at least 1 week\n")
    expect not text.contains("TIMETABLE")
  }

  saved = opened(without_term)
  expect request_for(saved).text().contains("Lab hours: 36 in 36 slots, over at least 4 weeks\n")
  expect request_for(saved).text().contains("Session 2: 15 minutes online, for 0.5 credits\n")
}

test "the request gives the sessions' own dates, the openings, the closed dates and each gap" {
  var study = follow_up_study()
  study.term.closures.push(Closure { from: february(15), to: february(19) })
  study.term.week[3] = none
  study.term.week[6] = Opening { opens: 605, closes: 1439 }
  text = request_for(study).text()
  expect text.contains(
    "Session 2: 30 minutes in the lab, 7 days after session 1, for 0.5 credits\n"
  )
  expect text.contains("""
    First session: 2 February 2027
    Last session: 10 February 2027
    Lab openings: Monday to Wednesday, 09:00 to 11:00; Friday, 09:00 to 11:00; Sunday, 10:05 to 23:59
    Closed dates: 8 February 2027; 15 to 19 February 2027
    Reset: 0 minutes between slots
    """)
}

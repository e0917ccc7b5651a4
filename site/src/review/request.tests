import ../reading/statements { Correction }
import ../rules/example
import ../rules/pool
import ../rules/screening
import ./helpers { Plan }

fn request_for(study: Study) -> Request {
  write(Review(study, screening.screen(pool.synthetic(), study.requirements)))
}

test "the example's request, in full" {
  sheet =
    "It takes 75 minutes, for 1.5 credits. Voluntary; withdraw; risks; anonymous; contact; EEG."
  study = Study {
    ..example.nap_study(),
    summary: "Rest.",
    untested_requirements: "Owns a phone",
    sheet,
  }

  expect request_for(study).text() == """
    PARTICIPANT STUDY REQUEST
    Does a short nap protect new memories?
    Ready to send

    RESEARCHER
    Name: Maya Okafor
    Email: m.okafor@example.edu
    Supervisor: Dr. Lena Brandt
    Ethics approval: PSY-0412

    REQUESTED
    Recruits: 108, 36 in each of 3 conditions
    Expected to finish: 90 after 15% dropout, for a goal of 90
    Participant hours: 135
    Credits: 162, where the pool's rate is 0.5 credits per 30 minutes
    Lab hours: 36 in 36 slots, over 4 weeks

    LISTING
    Description: Rest.
    Session 1: 60 minutes in the lab, for 1 credit
    Session 2: 15 minutes online, 1 day after session 1, for 0.5 credits
    In all: 75 minutes, for 1.5 credits

    DESIGN
    Nap: Session 1, 58 minutes: Intro (5), Word learning (12), EEG setup (10), Lights out (25), Recall test (6)
    Session 2, 13 minutes: Delayed recall (9), Sleep diary (4)
    Quiet rest: Session 1, 48 minutes: Intro (5), Word learning (12), Lights out (25), Recall test (6)
    Session 2, 13 minutes: Delayed recall (9), Sleep diary (4)
    Puzzles: Session 1, 43 minutes: Intro (5), Word learning (12), Jigsaw (20), Recall test (6)
    Session 2, 13 minutes: Delayed recall (9), Sleep diary (4)
    Body sensors: EEG setup (session 1)

    ELIGIBILITY
    Could take part: 563 of a synthetic pool of 1,200
    Age: 18 to 30 (excludes 124)
    English: First language; Fluent (excludes 81)
    Usual sleep: 7 hours or more; 6 to 7 hours (excludes 214)
    Caffeine: None; 1 or 2 cups a day (excludes 297, the most)
    Medication: Nothing psychoactive (excludes 193)
    Not counted: Owns a phone

    CONSENT SHEET
    {sheet}

    """
}

test "figures that the example happens to have equal are told apart" {
  var study = Study { ..example.nap_study(), goal: 100 }
  study.design.sessions[0].slot = 90
  text = request_for(study).text()
  expect text.contains("Expected to finish: 102 after 15% dropout, for a goal of 100\n")
  expect text.contains("Lab hours: 63 in 42 slots, over 7 weeks\n")
}

test "the coordinator is told of open problems, and of a promise that was explained away" {
  var study = example.nap_study()
  study.correct(Correction { context: study.statements()[1].context, subject: :other })
  text = request_for(study).text()
  expect text.contains("Draft, with open problems")
  expect text.contains("Problem: The consent sheet doesn't say how long all of the study takes.")
  expect text.contains(
    "Corrected: The researcher says that “45 minutes” is about something else in: The first session"
  )
}

test "the coordinator is told of a figure that was guessed to promise nothing" {
  study = Study { ..example.nap_study(), summary: "Earn 2 credits per 30 minutes." }
  expect request_for(study).text().lines().filter(line => line.starts_with("Not checked")) == [
    "Not checked: “4 hours” in: Please avoid caffeine for 4 hours before you come in.",
    "Not checked: “2 credits” in: Earn 2 credits per 30 minutes.",
    "Not checked: “30 minutes” in: Earn 2 credits per 30 minutes.",
  ]
}

test "the design names just the tasks that involve each thing, in order" (plan: Plan) {
  var design = plan.study().design
  for edit session in design.sessions { session.id = 20 - session.id }

  var expected = List<Entry>()
  for (involves, label) in [
    (Involves.recording, "Audio or video"),
    (:sensors, "Body sensors"),
    (:distress, "Upsetting content"),
    (:deception, "Deception"),
  ] {
    var names = List<Text>()
    for at, session in design.sessions {
      for task in session.tasks {
        if task.involves == involves { names.push("{task.name} (session {at + 1})") }
      }
    }

    if not names.is_empty() { expected.push(Entry { label, value: names.join(", ") }) }
  }

  expect disclosures(design) == expected
}

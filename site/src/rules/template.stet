// A first draft of a consent sheet, whose figures come from the design.
import ./budget
import ./design { Design }
import ./study { Study }
import ./timing
import ./topics
import ./wording

pub fn sheet(study: Study) -> Text {
  paragraphs = [
    "You are invited to take part in a psychology study.",
    time_paragraph(study.design) + gap_sentences(study.design),
    credit_sentence(study.design),
    topics.required(study.design).map(topic => Text(topics.standard_sentence(topic))).join(" "),
  ]
  paragraphs.join("\n\n")
}

pub fn time_paragraph(design: Design) -> Text {
  total = wording.minutes(timing.total_advertised(design))
  if design.sessions.size == 1 {
    return "The study is a single session, and takes up to {total}."
  }

  var lines: List<Text> = ["The study has {design.sessions.size} sessions."]
  for index, session in design.sessions {
    lines.push(
      "Session {index + 1} takes up to {wording.minutes(timing.advertised(design, session))}."
    )
  }

  lines.push("That is {total} in total.")
  lines.join(" ")
}

fn gap_sentences(design: Design) -> Text {
  var sentences = ""
  for index in 0..design.sessions.size {
    if wording.gap(design, index) is some(gap) { sentences.add(" Session {index + 1} is {gap}.") }
  }

  sentences
}

pub fn credit_sentence(design: Design) -> Text {
  "You will receive {wording.credits(budget.total_offered(design))} for the study."
}

import ../testing/saved_requests { opened, without_bounds, without_term }
import ./example
import ./screening { AnswerRule }

test "a study reads back, unless it has a requirement twice" {
  var study = example.nap_study()
  expect Study.read(json.encode(study)) == study
  study.requirements.push(study.requirements[0])
  expect Study.read(json.encode(study)) is none
}

test "a study reads back with every requirement that the page offers" {
  study = Study { ..example.nap_study(), requirements: screening.suggestions() }
  expect Study.read(json.encode(study)) == study
}

// The request would list every answer about English as accepted, and still count 193 people out.
test "a file can't hide a refused answer under another question" {
  hidden = AnswerRule { question: :english, refused: [:medicated] }
  study = Study { ..example.nap_study(), requirements: [:answer(hidden)] }
  expect Study.read(json.encode(study)) is none
}

test "a sheet is read with the study's own task names, and its latest correction" {
  var study = Study { ..example.nap_study(), sheet: "Word learning takes 10 minutes." }
  expect study.statements().map(it => it.subject) == [:task("Word learning")]

  for subject in [Subject.other, :session(2)] { study.correct(study.statements()[0], subject) }

  expect study.statements().map(it => (it.subject, it.is_corrected())) == [(:session(2), true)]
}

test "any figure can be corrected by itself, even if the sheet and the listing use the same words" {
  words = "It takes 20 minutes. It takes 30 minutes."
  var study = Study { ..example.nap_study(), sheet: words, title: words, description: words }
  at = each(0..6)
  study.correct((study.statements() + study.listing_statements())[at], :other)
  expect (study.statements() + study.listing_statements()).map(it => it.is_corrected())
    == List.filled_by(6, other => other == at)
}

test "an old correction to a time after “less than” or “under” still applies" {
  study = opened(without_bounds)
  expect study.statements().map(it => (it.amount, it.subject, it.is_corrected()))
    == [(:under(5), :other, true), (:under(3), :other, true)]
}

test "a request that was saved with no term opens with its correction, no dates and no gap" {
  study = opened(without_term)
  expect (study.term.first_day, study.term.last_day) == (none, none)
  expect study.design.sessions[1].gap is none
  expect study.statements().filter(it => it.is_corrected()).map(it => it.quote) == ["two sessions"]
  expect Study { ..study, corrections: [] } == example.undated_nap_study()
}

test "a file isn't opened with a term or a gap that the page would refuse" {
  (right, wrong) = each(
    (`"closes":1020`, `"closes":780`),
    (`"closes":1020`, `"closes":1440`),
    (`"reset":15`, `"reset":121`),
    (`"gap":1`, `"gap":0`),
    (`null,null]`, `null]`),
    (`"closures":[]`, `"closures":[{"from":"2027-02-09","to":"2027-02-08"}]`),
  )
  expect Study.read(json.encode(example.nap_study()).replace(right, wrong)) is none
}

// The rest follows each line of a sheet through a series of edits, knowing which line is which.

const frames: List<Text> = ["It takes # minutes.", "Rest for # minutes.", "# minutes is plenty."]

type Pick = Int where 0 <= it < 3

type Edit =
  | add(at: Pick, frame: Pick, by_keys: Bool)
  | remove(at: Pick, by_keys: Bool)
  | paste_over(at: Pick, frame: Pick)
  | clear_number(at: Pick)
  | retype_number(at: Pick)
  | correct(at: Pick)
  | reload

type Edits = List<Edit> where it.size <= 12

// A line's correction says that it's about the session whose number is the line's id. It's sure to
// last until the lines in the same words change, or any line does while a number is missing.
data Line { id: Int, frame: Pick, number: Text, is_sure: Bool = false }

fn new_line(id: Int, frame: Pick) -> Line { Line { id, frame, number: "{id + 10}" } }

fn Line.text(self) -> Text { "Topic {@id}! {frames[@frame].replace("#", @number)}\n" }

fn sheet_of(lines: [Line]) -> Text { lines.map(it => it.text()).join("") }

// Types these words where the sheet has `old_size` bytes from `from`, after backspacing over them.
fn type_keys(edit study: Study, from: Int, old_size: Int, words: Str) {
  for at in reverse from..from + old_size {
    study.set_text(:sheet, "{study.sheet[..at]}{study.sheet[at + 1..]}")
  }

  for at in 0..words.size {
    study.set_text(
      :sheet,
      "{study.sheet[..from + at]}{words[at..at + 1]}{study.sheet[from + at..]}",
    )
  }
}

fn take_step(edit study: Study, edit lines: List<Line>, step: Edit, id: Int) {
  match step {
    :add(pick, frame, by_keys) => {
      at = min(pick, lines.size)
      unsettle(edit lines, frame)
      lines.insert(at, new_line(id, frame))
      if by_keys {
        type_keys(edit study, sheet_of(lines[..at]).size, 0, lines[at].text())
      }
    }
    :remove(at, by_keys) if at < lines.size => {
      gone = lines.remove(at)
      unsettle(edit lines, gone.frame)
      if by_keys {
        type_keys(edit study, sheet_of(lines[..at]).size, gone.text().size, "")
      }
    }
    :paste_over(at, frame) if at < lines.size => {
      unsettle(edit lines, lines[at].frame)
      unsettle(edit lines, frame)
      lines[at] = new_line(id, frame)
    }
    :clear_number(at) | :retype_number(at) if at < lines.size => {
      line = copy lines[at]
      number = if step is :clear_number(_) { "" } else { "{id + 10}" }
      start = sheet_of(lines[..at]).size + "Topic {line.id}! ".size
      type_keys(edit study, start + frames[line.frame].cut('#').0.size, line.number.size, number)
      lines[at].number = number
    }
    :correct(at) if at < lines.size and lines.all(it => not it.number.is_empty()) => {
      study.correct(study.statements()[at], :session(lines[at].id))
      lines[at].is_sure = true
    }
    :reload => study = opened(json.encode(study))
    else => {}
  }

  study.set_text(:sheet, sheet_of(lines))
}

fn unsettle(edit lines: List<Line>, frame: Pick) {
  is_retyping = lines.any(it => it.number.is_empty())
  for edit it in lines {
    if it.frame == frame or is_retyping { it.is_sure = false }
  }
}

test "whatever she edits, a correction stays with its own figure, and outlasts a new number" (
  first: [Pick; 2],
  edits: Edits,
) {
  set_time_limit(120s)
  var study = Study(), lines = List<Line>()
  start: List<Edit> = [:add(0, first[0], false), :add(1, first[1], false), :correct(0)]
  for id, step in start + edits {
    take_step(edit study, edit lines, step, id)
    numbered = lines.filter(it => not it.number.is_empty())
    for at, it in study.statements() {
      if it.is_answered() {
        expect (study.sheet, it.subject) == (study.sheet, :session(numbered[at].id))
      }

      if numbered[at].is_sure and numbered.size == lines.size {
        expect (study.sheet, at, it.is_answered()) == (study.sheet, at, true)
      }
    }
  }
}

// Which figures are answered, after a correction of the first figure and then these sheets.
fn answers_after(first: Str, later: [Text]) -> List<Bool> {
  var study = Study { ..Study(), sheet: first }
  study.correct(study.statements()[0], :other)
  for sheet in later { study.set_text(:sheet, sheet) }

  study.statements().map(it => it.is_answered())
}

test "a correction lasts however its number is retyped" {
  times = each(
    ["minutes.", "1minutes.", "10 minutes."],
    ["1 minutes.", "1. minutes.", "1.5 minutes."],
    ["t minutes.", "te minutes.", "ten minutes.", "h.", "half an hour."],
    [" minutes.", "2 minutes.", "2- minutes.", "2-3 minutes."],
    ["5 minutes", "5 ", "", "1", "1 hour", "1 hour."],
    ["1", "10 minutes."],
    ["½ minutes.", "¼ minutes.", "¼ hour."],
  )
  expect answers_after("Café. It takes 5 minutes.", times.map(it => Text("Café. It takes {it}")))
    == [true]
  expect answers_after("Credits: 2", ["Credits: ", "Credits: 3"]) == [true]
}

test "it outlasts a slip in its sentence, and a paste that leaves the sentence as it was" {
  first = "Hello. A tour. It takes 5 minutes. Bye."
  expect answers_after(first, [first.replace("takes", "taks"), first]) == [true]
  expect answers_after(first, ["Hi. A tour. It takes 5 minutes. Thanks."]) == [true]
  expect answers_after(first, ["Hi. A study. It takes 5 minutes. Thanks."]) == [false]
}

test "it doesn't come back on a figure that's typed in its place, or beside it" {
  first = "A tour. It takes 5 minutes."
  expect answers_after(first, ["", "A study. It takes 30 minutes."]) == [false]
  expect answers_after(first, [
    "A tour. It takes  minutes.",
    "A tour. It takes  minutes. It takes 30 minutes.",
  ]) == [false]
  expect answers_after(first, ["A tour. It takes a few minutes. It takes 30 minutes."]) == [false]
}

test "a correction follows its figure when a button rewords one before it" {
  var study = Study { ..Study(), sheet: "It takes half an hour. Rest for 5 minutes." }
  study.correct(study.statements()[1], :other)
  study.reword(9, 21, "1 hour")
  expect study.statements().map(it => (it.quote, it.is_answered()))
    == [("1 hour", false), ("5 minutes", true)]
}

test "a saved correction that had lapsed, or is placed outside the sheet, is dropped" {
  var study = Study { ..Study(), sheet: "It takes 5 minutes. It takes 30 minutes." }
  span = each(none, some(spans.Span { source: :sheet, from: 9, to: 99 }))
  study.corrections = [Correction { context: "it takes <this> .", subject: :other, span }]
  expect Study.read(json.encode(study))?.corrections == []
}

// Each context is as an earlier version of the page saved it, with nothing to say where it was.
test "an old correction stays with its figure, though the figure is now read differently" {
  (sheet, context, corrected) = each(
    (
      "Rest for three-fourths of an hour.",
      "rest for three - fourths of <this> .",
      "three-fourths of an hour",
    ),
    (
      "Nap one and one-half hours, or 5 minutes.",
      "nap one and <figure> , or <this> .",
      "5 minutes",
    ),
    (
      "Nap two fifths of an hour, or 5 minutes.",
      "nap two fifths of <figure> , or <this> .",
      "5 minutes",
    ),
    ("Tour 1\t1/2 hour", "tour <this>", "1/2 hour"),
    ("Nap: 1 hour\n15 minutes for 3 credits", "nap : <figure> for <this>", "3 credits"),
    ("It takes 5 minutes. It takes 9 minutes.", "it takes <this> . <2 of 2>", "9 minutes"),
    ("It takes a third of an hour. It takes 5 minutes.", "it takes <this> .", "5 minutes"),
    ("There are two 30-minute sessions.", "there are <this> <figure> sessions .", "two"),
    // These had lapsed, or were given for a sum that's no longer read.
    ("It takes a third of an hour.", "it takes <this> .", ""),
    ("It takes about 30 minutes.", "it takes <this> .", ""),
    ("It takes 30 minutes.", "it takes <this> . <1 of 2>", ""),
    ("It takes 30 minutes.", "it takes <this> . <title>", ""),
    ("Nap: 1 hour\n15 minutes", "nap : <this>", ""),
  )
  saved = Study { ..Study(), sheet, corrections: [Correction { context, subject: :session(7) }] }
  study = opened(json.encode(saved))
  expect study.statements().filter(it => it.is_corrected()).map(it => it.quote).join(", ")
    == corrected
  expect Study.read(json.encode(study)) == study
}

test "so does an old correction in the title or the description" {
  words = "It takes 5 minutes. It takes 9 minutes."
  contexts = ["it takes <this> . <title> <2 of 2>", "it takes <this> . <description> <1 of 2>"]
  corrections = contexts.map(context => Correction { context, subject: :other })
  saved = Study { ..Study(), sheet: words, title: words, description: words, corrections }
  study = opened(json.encode(saved))
  expect (study.statements() + study.listing_statements()).map(it => it.is_corrected())
    == [false, false, false, true, true, false]
}

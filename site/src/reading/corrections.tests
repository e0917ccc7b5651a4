import ../rules/example
import ../rules/study { Study }
import ../testing/saved_requests { opened }

fn subjects_in(sheet: Str, corrections: [Correction]) -> List<Subject> {
  read(corrections, :sheet, sheet, []).map(it => it.subject)
}

test "a correction outlasts a new number, but not new words" {
  [first, _] = figures_in(:sheet, "Rest for 5 minutes, then 10 minutes.") else panic("two figures")
  corrections = [correction_of(first, :other)]
  expect subjects_in("Hello. Rest for half an hour, then 9 minutes.", corrections)
    == [:other, :whole_study]
  expect subjects_in("It takes 5 minutes, then 10 minutes.", corrections)
    == [:whole_study, :whole_study]
}

const forms: List<Text> = [
  "It takes # minutes.",
  "It takes # credits.",
  "Rest for # minutes, then # minutes.",
]

type Form = Int where 0 <= it < 3
type Forms = List<(Form, u8)> where it.size <= 6

test "a correction changes its own figure, and no other" (picks: Forms) {
  sheet = picks.map(((at, number)) => forms[at].replace("#", "{number}")).join(" ")
  stated = figures_in(:sheet, sheet)
  for at, statement in stated {
    var expected = stated.map(it => (it.subject, false))
    expected[at] = (:session(7), true)
    corrections = [correction_of(statement, :session(7))]
    expect read(corrections, :sheet, sheet, []).map(it => (it.subject, it.is_corrected()))
      == expected
  }
}

test "a correction isn't handed on when a sentence in the same words comes or goes" {
  stated = figures_in(:sheet, "It takes 5 minutes. It takes 9 minutes.")
  corrections = [correction_of(stated[0], :other)]
  expect subjects_in("It takes 9 minutes.", corrections) == [:whole_study]
  expect subjects_in("It takes 1 minute. It takes 5 minutes. It takes 9 minutes.", corrections)
    == [:whole_study, :whole_study, :whole_study]
}

test "a sheet is read with the study's own task names, and its latest correction" {
  var study = Study { ..example.nap_study(), sheet: "Word learning takes 10 minutes." }
  expect study.statements().map(it => it.subject) == [:task("Word learning")]

  for subject in [Subject.other, :session(2)] { study.correct(study.statements()[0], subject) }

  expect study.statements().map(it => (it.subject, it.is_corrected())) == [(:session(2), true)]
}

test "any figure can be corrected by itself, even if the sheet and the listing use the same words" {
  words = "It takes 20 minutes. It takes 30 minutes."
  var study = Study { ..example.nap_study(), sheet: words, title: words, description: words }
  at = each(0..6)
  study.correct((study.statements() + study.listing_statements())[at], :other)
  expect (study.statements() + study.listing_statements()).map(it => it.is_corrected())
    == List.filled_by(6, other => other == at)
}

// Which figures are answered, after a correction of the first figure and then these sheets.
fn answers_after(first: Str, later: [Text]) -> List<Bool> {
  var study = Study { ..Study(), sheet: first }
  study.correct(study.statements()[0], :other)
  for sheet in later { study.set_text(:sheet, sheet) }

  study.statements().map(it => it.is_answered())
}

test "a correction lasts however its number is retyped" {
  times = each(
    ["minutes.", "1minutes.", "10 minutes."],
    ["1 minutes.", "1. minutes.", "1.5 minutes."],
    ["t minutes.", "te minutes.", "ten minutes.", "h.", "half an hour."],
    [" minutes.", "2 minutes.", "2- minutes.", "2-3 minutes."],
    ["5 minutes", "5 ", "", "1", "1 hour", "1 hour."],
    ["1", "10 minutes."],
    ["½ minutes.", "¼ minutes.", "¼ hour."],
  )
  expect answers_after("Café. It takes 5 minutes.", times.map(it => Text("Café. It takes {it}")))
    == [true]
  expect answers_after("Credits: 2", ["Credits: ", "Credits: 3"]) == [true]
}

test "it outlasts a slip in its sentence, and a paste that leaves the sentence as it was" {
  first = "Hello. A tour. It takes 5 minutes. Bye."
  expect answers_after(first, [first.replace("takes", "taks"), first]) == [true]
  expect answers_after(first, ["Hi. A tour. It takes 5 minutes. Thanks."]) == [true]
  expect answers_after(first, ["Hi. A study. It takes 5 minutes. Thanks."]) == [false]
}

test "it doesn't come back on a figure that's typed in its place, or beside it" {
  first = "A tour. It takes 5 minutes."
  expect answers_after(first, ["", "A study. It takes 30 minutes."]) == [false]
  expect answers_after(first, [
    "A tour. It takes  minutes.",
    "A tour. It takes  minutes. It takes 30 minutes.",
  ]) == [false]
  expect answers_after(first, ["A tour. It takes a few minutes. It takes 30 minutes."]) == [false]
}

test "a correction follows its figure when a button rewords one before it" {
  var study = Study { ..Study(), sheet: "It takes half an hour. Rest for 5 minutes." }
  study.correct(study.statements()[1], :other)
  study.reword(9, 21, "1 hour")
  expect study.statements().map(it => (it.quote, it.is_answered()))
    == [("1 hour", false), ("5 minutes", true)]
}

test "a saved correction that had lapsed, or is placed outside the sheet, is dropped" {
  var study = Study { ..Study(), sheet: "It takes 5 minutes. It takes 30 minutes." }
  span = each(none, some(Span { source: :sheet, from: 9, to: 99 }))
  study.corrections = [Correction { context: "it takes <this> .", subject: :other, span }]
  expect Study.read(json.encode(study))?.corrections == []
}

// The rest follows each line of a sheet through a series of edits, knowing which line is which.

const frames: List<Text> = ["It takes # minutes.", "Rest for # minutes.", "# minutes is plenty."]

type Pick = Int where 0 <= it < 3

type Action =
  | add(at: Pick, frame: Pick, by_keys: Bool)
  | remove(at: Pick, by_keys: Bool)
  | paste_over(at: Pick, frame: Pick)
  | clear_number(at: Pick)
  | retype_number(at: Pick)
  | correct(at: Pick)
  | reload

type Actions = List<Action> where it.size <= 12

// A line's correction says that it's about the session whose number is the line's id. It's sure to
// last until the lines in the same words change, or any line does while a number is missing.
data Line { id: Int, frame: Pick, number: Text, is_sure: Bool = false }

fn new_line(id: Int, frame: Pick) -> Line { Line { id, frame, number: "{id + 10}" } }

fn Line.text(self) -> Text { "Topic {@id}! {frames[@frame].replace("#", @number)}\n" }

fn sheet_of(lines: [Line]) -> Text { lines.map(it => it.text()).join("") }

// Types these words where the sheet has `old_size` bytes from `from`, after backspacing over them.
fn type_keys(edit study: Study, from: Int, old_size: Int, words: Str) {
  for at in reverse from..from + old_size {
    study.set_text(:sheet, "{study.sheet[..at]}{study.sheet[at + 1..]}")
  }

  for at in 0..words.size {
    study.set_text(
      :sheet,
      "{study.sheet[..from + at]}{words[at..at + 1]}{study.sheet[from + at..]}",
    )
  }
}

fn take_step(edit study: Study, edit lines: List<Line>, step: Action, id: Int) {
  match step {
    :add(pick, frame, by_keys) => {
      at = min(pick, lines.size)
      unsettle(edit lines, frame)
      lines.insert(at, new_line(id, frame))
      if by_keys {
        type_keys(edit study, sheet_of(lines[..at]).size, 0, lines[at].text())
      }
    }
    :remove(at, by_keys) if at < lines.size => {
      gone = lines.remove(at)
      unsettle(edit lines, gone.frame)
      if by_keys {
        type_keys(edit study, sheet_of(lines[..at]).size, gone.text().size, "")
      }
    }
    :paste_over(at, frame) if at < lines.size => {
      unsettle(edit lines, lines[at].frame)
      unsettle(edit lines, frame)
      lines[at] = new_line(id, frame)
    }
    :clear_number(at) | :retype_number(at) if at < lines.size => {
      line = copy lines[at]
      number = if step is :clear_number(_) { "" } else { "{id + 10}" }
      start = sheet_of(lines[..at]).size + "Topic {line.id}! ".size
      type_keys(edit study, start + frames[line.frame].cut('#').0.size, line.number.size, number)
      lines[at].number = number
    }
    :correct(at) if at < lines.size and lines.all(it => not it.number.is_empty()) => {
      study.correct(study.statements()[at], :session(lines[at].id))
      lines[at].is_sure = true
    }
    :reload => study = opened(json.encode(study))
    else => {}
  }

  study.set_text(:sheet, sheet_of(lines))
}

fn unsettle(edit lines: List<Line>, frame: Pick) {
  is_retyping = lines.any(it => it.number.is_empty())
  for edit it in lines {
    if it.frame == frame or is_retyping { it.is_sure = false }
  }
}

test "whatever she edits, a correction stays with its own figure, and outlasts a new number" (
  first: [Pick; 2],
  actions: Actions,
) {
  set_time_limit(120s)
  var study = Study(), lines = List<Line>()
  start: List<Action> = [:add(0, first[0], false), :add(1, first[1], false), :correct(0)]
  for id, step in start + actions {
    take_step(edit study, edit lines, step, id)
    numbered = lines.filter(it => not it.number.is_empty())
    for at, it in study.statements() {
      if it.is_answered() {
        expect (study.sheet, it.subject) == (study.sheet, :session(numbered[at].id))
      }

      if numbered[at].is_sure and numbered.size == lines.size {
        expect (study.sheet, at, it.is_answered()) == (study.sheet, at, true)
      }
    }
  }
}

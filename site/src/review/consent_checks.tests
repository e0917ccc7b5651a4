import ../reading/sentences
import ../rules/example
import ../testing/recipes { SoundRecipe }
import ../testing/studies {
  example_adding, example_replacing, stroop_study, the_credit, the_times, with_guesses_confirmed,
}

fn with_sheet(sheet: Str) -> Study { Study { ..example.nap_study(), sheet } }

fn quotes_in(study: Study) -> List<Text> { study.statements().map(it => it.quote) }

fn findings_in(study: Study) -> List<Finding> {
  stated = study.statements()
  stated.filter_map(it => check_statement(study, stated, it)) + omissions(study, stated)
}

fn finding_at(study: Study, at: Int) -> Finding? {
  stated = study.statements()
  check_statement(study, stated, stated[at])
}

fn after_first_fix(sheet: Str) -> Text {
  var study = with_sheet(sheet)
  fix = findings_in(study)[0].fix else panic("there's no fix")
  fix.change.apply(edit study)
  fix.change.apply(edit study)
  study.sheet
}

// The sheet after the button of its only finding, which has this message.
fn mended(take study: Study, message: Str) -> Text {
  found = findings_in(study)
  expect found.map(it => (it.severity, it.message)) == [(:problem, Text(message))]
  (found[0].fix else panic("there's no fix")).change.apply(edit study)
  study.sheet
}

// What each button would turn these words into, in the study of 55 minutes, once she has confirmed
// its guess.
fn rewordings(words: Str) -> List<Text> {
  study = with_guesses_confirmed(stroop_study(words))
  rest = study.sheet[words.size..]
  findings_in(study).filter_map(finding => {
    fix = try finding.fix
    if fix.change is not :reword(_, _, _) { return none }
    var fixed = copy study
    fix.change.apply(edit fixed)
    Text(fixed.sheet.strip_suffix(rest) else panic("the rest was changed"))
  })
}

// Figures that disagree with the design.

test "the example's three mistakes are found" {
  expect findings_in(example.nap_study()).map(it => it.message) == [
    "The consent sheet says “45 minutes” for session 1, but the tasks take up to 58 minutes.",
    "The consent sheet says “1 credit” for the whole study, but you offer 1.5 credits.",
    "The consent sheet doesn't mention the body sensors.",
  ]
}

test "too long a promise is a caution, and the other mismatches are problems" {
  sheet =
    "It takes 2 hours. There are 3 visits. You get 1 credit per session. Session 4 takes 5 minutes."
  expect findings_in(with_sheet(sheet))[..4].map(it => "{it.severity.name}: {it.message}") == [
    "caution: The consent sheet says “2 hours” for the whole study, which is longer than the 75 minutes advertised.",
    "problem: The consent sheet says “3 visits”, but the design has 2 sessions.",
    "problem: The consent sheet says “1 credit” for each session, but the sessions earn different amounts.",
    "problem: The consent sheet says “5 minutes” for session 4, which isn't in the design.",
  ]
}

// Fractions, lines and cells.

test "a fraction of an hour is read whole, and so its button replaces all of it" {
  (time, minutes) = each(
    ("three-fourths of an hour", 45),
    ("two thirds of an hour", 40),
    ("a third of an hour", 20),
    ("half of one hour", 30),
    ("1\u{2044}2 hour", 30),
  )
  study = example_replacing("about 60 minutes", time)
  expect study.statements()[1].amount == :minutes(minutes)
  expect mended(
    study,
    "The consent sheet says “{time}” for session 1, but the tasks take up to 58 minutes.",
  ) == example_replacing("about 60 minutes", "60 minutes").sheet
}

test "any other fraction of an hour isn't read, and the coordinator is told" {
  study = example_replacing("about 60 minutes", "two fifths of an hour")
  expect quotes_in(study) == ["two sessions", "15 minutes", "4 hours", "1.5 credits"]
  expect findings_in(study).map(it => it.severity) == [:problem]
  expect check_unread(study).size == 1
}

test "a whole number and its fraction are one figure" {
  study = each(
    example_replacing("1.5 credits", "one and one-half credits"),
    example_replacing("1.5 credits", "1 and 1/2 credits"),
    example_replacing("1.5 credits", "1-1/2 credits"),
    example_adding("The study takes one and one-quarter hours."),
  )
  expect findings_in(study) + check_unread(study) == []
}

test "one and one-half credits don't pass for half a credit" {
  credit = "Session 1 earns 1 credit. Session 2 earns one and one-half credits."
  expect mended(
    example_replacing(the_credit, credit),
    "The consent sheet says “one and one-half credits” for session 2, but you offer 0.5 credits.",
  ) == example_replacing(the_credit, credit.replace("one and one-half", "0.5")).sheet
}

test "a time on the next line isn't added to the hour before it" {
  study = example_replacing(the_times, "\nTotal time: 1 hour\n15 minutes of this is online.\n")
  expect quotes_in(study)[1..3] == ["1 hour", "15 minutes"]
  expect finding_at(study, 1)?.message
    == "The consent sheet says “1 hour” for the whole study, but the tasks take up to 71 minutes. Choose what it's about."
}

test "a session's number isn't added to the fraction in the next cell" {
  table = "\nSession 1\t1/2 hour\nSession 2\t15 minutes\n"
  expect mended(
    example_replacing(the_times, table),
    "The consent sheet says “1/2 hour” for session 1, but the tasks take up to 58 minutes.",
  ) == example_replacing(the_times, table.replace("1/2 hour", "60 minutes")).sheet
}

test "a true table passes, and so does a time that wraps" {
  lines = each(
    "Session 1\t60 minutes\t1 credit\nSession 2\t1/4 hour\t1/2 credit",
    "The study takes 75\nminutes.",
    "The study takes 1 hour and\n15 minutes.",
  )
  study = example_replacing(the_times, "\n{lines}\n")
  expect findings_in(study) + check_unread(study) == []
}

// What the sheet leaves out, and the buttons that add it.

test "a sheet has to give a time for every session" {
  unsaid = "The consent sheet doesn't say how long all of the study takes."
  expect findings_in(with_sheet("Session 1 takes an hour."))[0].message == unsaid
  expect findings_in(with_sheet("Session 1 takes an hour, and session 2 15 minutes."))
    .all(it => it.message != unsaid)
}

test "a blank sheet is one problem, and its draft has none" {
  expect findings_in(with_sheet(" \n")).size == 1
  expect findings_in(with_sheet(after_first_fix(" \n"))) == []
}

test "an addition leaves the sheet's own spacing as it was" {
  (sheet, gap) = each(
    ("\n    CONSENT", "\n\n"),
    ("Sign: ____  ", "\n\n"),
    ("Hello.\n", "\n"),
    ("Hello.\n\n\n", ""),
  )
  expect after_first_fix(sheet).starts_with("{sheet}{gap}The study has 2 sessions.")
}

test "no fix is offered that would do nothing" {
  var study = with_sheet(after_first_fix(""))
  for it in study.statements() { study.correct(it, :other) }

  expect findings_in(study).map(it => (it.message, it.fix)) == [
    ("The consent sheet doesn't say how long all of the study takes.", none),
    ("The consent sheet doesn't say what credit the study earns.", none),
  ]
}

// Which figures are asked about before they get a button.

test "no button spoils a true sheet whose figures were guessed wrongly" {
  study = each(
    example_replacing(the_times, "Day 1 takes 60 minutes. Day 2 takes 15 minutes."),
    example_replacing(the_credit, "For every 30 minutes, you will receive 0.5 credits."),
    example_replacing(the_credit, "You get 1 credit per hour."),
    example_replacing(
      the_credit,
      "You will receive 1 credit for the lab and 0.5 credits for the online test.",
    ),
    example_adding("If you do not show up, you will lose 1 credit."),
    example_adding("The study takes 1 hour, 15 minutes."),
  )
  found = findings_in(study)
  expect not found.is_empty()
  for it in found {
    expect (it.severity, it.fix) == (:problem, none)
    expect it.message.ends_with(". Choose what it's about.")
  }
}

// Each sentence has its figures, as their kinds and subjects, and whether it has an unread time.
// Every figure is wrong for the example, and would have a button if it were confirmed.
const wrong_sentences: List<(Text, List<Text>, Bool)> = [
  ("The study takes 9 minutes.", ["time, study"], false),
  ("Day 2 takes less than an hour.", ["time, study"], false),
  ("Session 1 takes 3 hours.", ["time, 1"], false),
  ("Of the 2 sessions, session 2 takes 5 minutes.", ["time, 2"], false),
  ("You get 4 credits.", ["credit, study"], false),
  ("Session 1 earns 3 credits.", ["credit, 1"], false),
  ("Session 2 earns 2 credits per hour.", ["credit, 2"], true),
  ("Session 1 takes 20 minutes, give or take a few minutes.", ["time, 1"], true),
  ("Session 2 takes 6 minutes and earns 5 credits.", ["time, 2", "credit, 2"], false),
  ("Session 1 takes 7 minutes and session 2 takes 8 minutes.", ["time, 1", "time, 2"], false),
]

type WrongSentence = Int where 0 <= it < 10
type WrongSheet = List<(WrongSentence, Bool)> where it.size <= 4

test "a figure has its button just when it stands alone, or she has confirmed it" (
  picks: WrongSheet,
) {
  var study = with_sheet(picks.map(it => wrong_sentences[it.0].0).join(" "))
  all = picks.flat_map(it => wrong_sentences[it.0].1)
  stated = study.statements().filter(it => it.amount is not :sessions(_))
  var expected = List<Bool>()
  for (pick, is_confirmed) in picks {
    (_, own, has_unread) = wrong_sentences[pick]
    for figure in own {
      it = stated[expected.size]
      if is_confirmed { study.correct(it, it.subject) }

      is_alone = own.size == 1 and not has_unread and all.count(other => other == figure) == 1
      expected.push(is_confirmed or is_alone)
    }
  }

  found = findings_in(study)[..expected.size]
  expect (study.sheet, found.map(it => it.fix is not none)) == (study.sheet, expected)
  expect found.map(it => not it.message.ends_with("Choose what it's about.")) == expected
}

test "two figures are about the same thing, however it's named" {
  var study = stroop_study("The study takes 55 minutes. In the session you rest for 5 minutes.")
  expect findings_in(study).map(it => it.fix) == [none]

  study = stroop_study("It takes 55 minutes. The survey takes 9 minutes. Rest for 20 minutes.")
  study.design.sessions[0].tasks[3].name = "SURVEY "
  study.correct(study.statements()[2], :task("Consent"))
  expect finding_at(study, 1)?.fix?.label == "Say “20 minutes”"
  for name in ["Survey", "SURVEY "] {
    study.correct(study.statements()[2], :task(name))
    expect findings_in(study).map(it => it.fix) == [none]
  }
}

test "the title and the description hold back no button, and aren't asked about" {
  study = Study { ..example.nap_study(), description: "Session 1 takes 5 minutes, for 1 credit." }
  expect finding_at(study, 1)?.fix?.label == "Say “60 minutes”"
  listed = study.listing_statements()
  expect listed.map(it => rulings.rule_on(study.design, listed, it).doubt) == [none, none]
}

test "a drafted sheet that the design has outgrown has its buttons at once" {
  var study = with_sheet(template.sheet(example.nap_study()))
  study.design.sessions[0].tasks[0].minutes += 7
  expect findings_in(study).map(it => it.fix?.label) == ["Say “65 minutes”", "Say “80 minutes”"]
}

// What a button writes in place of a figure.

test "a fix changes just its figure, even if it's made twice" {
  expect after_first_fix("Café: session 1 takes half an\nhour.")
    == "Café: session 1 takes 60 minutes."
  expect after_first_fix("It takes 20–30 minutes.") == "It takes 75 minutes."
  expect after_first_fix("A half-hour study.") == "A 75-minute study."
  expect after_first_fix("Hello.\n").count("Session 1 takes up to 60 minutes.") == 1
}

test "a fix changes the figure's value, and loses nothing else" {
  (sheet, fixed) = each(
    ("Trial 2 - 30 minutes", "Trial 2 - 75 minutes"),
    ("1 - 30 minutes of tasks", "1 - 75 minutes of tasks"),
    ("You get 1 research credit.", "You get 1.5 research credits."),
    ("You get 1 SONA point.", "You get 1.5 SONA credits."),
    ("It is an hour-long study.", "It is a 75-minute-long study."),
    ("It is a 30-min study.", "It is a 75-minute study."),
  )
  expect after_first_fix(sheet) == fixed
}

test "a button keeps the words that lead to its figure, unless they make it a range or a bound" {
  (words, subject, fixed) = each(
    (
      "The study takes less than approx. 71 minutes.",
      Subject.whole_study,
      "The study takes up to approx. 75 minutes.",
    ),
    (
      "The session ends within 30 minutes after you arrive.",
      :each_session,
      "The session ends within 60 minutes after you arrive.",
    ),
    (
      "The study takes roughly 20 to 30 minutes.",
      :whole_study,
      "The study takes roughly 75 minutes.",
    ),
    (
      "The study takes perhaps 20 to 30 minutes.",
      :whole_study,
      "The study takes perhaps 20 to 75 minutes.",
    ),
    ("Join this hourlong study.", :whole_study, "Join this 75-minute study."),
    ("The study takes seventy-\nfive minutes.", :whole_study, "The study takes 75 minutes."),
  )
  var study = example_adding(words)
  expect study.statements().last()?.subject == subject
  found = findings_in(study) + check_unread(study)
  expect found.map(it => it.severity) == [:problem]
  (found[0].fix else panic("there's no fix")).change.apply(edit study)
  expect study.sheet == example_adding(fixed).sheet
}

test "a wrong credit that has no unit is left to be mended by hand" {
  finding = findings_in(with_sheet("Credits: 1"))[0]
  expect (finding.message, finding.fix)
    == ("The consent sheet says “1” for the whole study, but you offer 1.5 credits.", none)
}

test "a fix to a time that's ruled out says “up to”, or isn't offered" {
  (words, fixed) = each(
    ("It takes less than an hour.", "It takes up to 55 minutes."),
    ("It takes a little under 55 minutes.", "It takes up to 55 minutes."),
    ("Fewer than 20 minutes are needed.", "Up to 55 minutes are needed."),
    ("It takes less than about **30 minutes**.", "It takes up to about **55 minutes**."),
    ("Join this less-than-30-minute study.", "Join this up to 55-minute study."),
    ("It won't take less than 30 minutes.", "It won't take less than 55 minutes."),
  )
  expect rewordings(words) == [fixed]
}

test "there's no button where “up to” could be false" {
  words = each("Nobody is done in under 30 minutes.", "It takes less than 20 to 30 minutes.")
  expect findings_in(stroop_study(words)).map(it => (it.severity, it.fix)) == [(:problem, none)]
}

// Each has the words before a figure, the figure, and the words after it.
const phrases: List<(Text, Text, Text)> = [
  ("  Café hours: the study takes ", "half an\nhour", " (we hope).\n"),
  ("Session 1 - ", "20–30 minutes", "\n\n"),
  ("Each session lasts ", "1h30", ". "),
  ("It’s a ", "45-minute", " study! "),
  ("You earn ", "one (1) credit", ", with our thanks. "),
  ("The first session earns ", "½ credit", ".\t"),
]

type Phrase = Int where 0 <= it < 6
type Phrases = List<Phrase> where it.size <= 5

test "fixes in any order mend every figure, and keep all the words around them" (
  recipe: SoundRecipe,
  picks: Phrases,
  is_backward: Bool,
) {
  used = picks.map(at => phrases[at])
  var study = Study { ..recipe.study(), sheet: used.map(it => it.0 + it.1 + it.2).join("") }
  study = with_guesses_confirmed(study)
  for turn in 0..used.size {
    at = if is_backward { used.size - 1 - turn } else { turn }
    fix = finding_at(study, at)?.fix else continue
    fix.change.apply(edit study)
  }

  stated = study.statements()
  expect stated.size == used.size
  expect study.sheet
    == List.filled_by(used.size, at => used[at].0 + stated[at].quote + used[at].2).join("")
  expect stated.filter_map(it => check_statement(study, stated, it)) == []
}

// Buttons beside a range, or a number that only looks like the start of one.

test "a fix still replaces the whole of a range" {
  lead = each("It takes ", "It lasts about ", "Time: ", "The study (", "Allow ", "")
  for range in ["20-30", "20–30", "20 to 30", "80 to 90", "between 20 and 30"] {
    expect after_first_fix("{lead}{range} minutes") == "{lead}75 minutes"
  }
}

test "a fix doesn't turn a range upside down" {
  expect findings_in(stroop_study("Please expect 60 to 90 minutes.")).map(it => it.severity)
    == [:caution]
  expect rewordings("Please expect 60 to 90 minutes.") == []
  expect rewordings("The study takes 60 to 90 minutes.") == ["The study takes 55 minutes."]
  expect rewordings("Trial 2 - 30 minutes") == ["Trial 2 - 55 minutes"]
}

// The ends of a range are # and %.
const range_forms: List<Text> = [
  "# to %",
  "#-%",
  "# – %",
  "#—%",
  "#--%",
  "#~%",
  "# or %",
  "#- to %",
  "# through %",
  "# up to %",
  "# to about %",
  "**#** to **%**",
  "#+ to %",
  "# to as much as %",
  "# to less than %",
  "# to as many as %",
  "# to a maximum of %",
  "# to no more than %",
  "between about # and %",
  "at least # and at most %",
]

type End = Int where 1 <= it <= 120

fn numbers_in(text: Str) -> List<Int> {
  sentences.words_of(text).filter_map(word => word.parse_digits(10))
}

test "a range that a fix leaves always rises" (first: End, second: End) {
  set_time_limit(120s)
  for lead in ["Please expect", "It takes", "Time for the study"] {
    for form in range_forms {
      for unit in ["minutes", "credits"] {
        for (first_unit, second_unit) in [
          ("", " {unit}"),
          (" {unit}", " {unit}"),
          (" {unit}", ""),
        ] {
          range = form.replace("#", "{first}{first_unit}").replace("%", "{second}{second_unit}")
          for fixed in rewordings("{lead} {range}.") {
            if numbers_in(fixed) is [low, high] { expect (fixed, low < high) == (fixed, true) }
          }
        }
      }
    }
  }
}

test "a fix never leaves the start of a range of hours to be read as minutes" (
  low: End,
  more: End,
) {
  for form in range_forms {
    range = form.replace("#", "{low}").replace("%", "{low + more}")
    expect rewordings("Please expect {range} hours.").filter(it => numbers_in(it) != [55]) == []
  }
}

test "a number nearby that starts no range doesn't cost the button" {
  (words, fixed) = each(
    ("Please expect 20 to 30 minutes.", "Please expect 20 to 55 minutes."),
    ("Session 1 - 2 hours", "Session 1 - 55 minutes"),
    ("Session 1 - 2 credits", "Session 1 - 1 credit"),
    ("Trial 2 - 1 hour", "Trial 2 - 55 minutes"),
    ("Come to room 101 and stay 30 minutes.", "Come to room 101 and stay 55 minutes."),
    ("It takes 30 minutes - 25 questions.", "It takes 55 minutes - 25 questions."),
    ("It takes 30 minutes - 1 credit.", "It takes 55 minutes - 1 credit."),
  )
  expect rewordings(words) == [fixed]
}

test "a fix keeps the number of a day or a task that comes before the time" {
  label = each("Day 2", "Week 1", "Task 3", "Step 2", "Phase 1", "Block 2", "Study 1")
  expect after_first_fix("{label} - 30 minutes") == "{label} - 75 minutes"
}

type Letter = u8 where 'a' <= it <= 'z'
type Letters = List<Letter> where it.size <= 8

test "a fix keeps the number of anything that's named before the time" (
  letters: Letters,
  number: u8,
) {
  label = "X{letters.map(letter => "{Char(letter)}").join("")} {number}"
  for dash in [" - ", " – ", "-", "–", ": "] {
    // From 75 up, what's left could be taken for a range that fails to rise.
    if number < 75 or dash == ": " {
      expect after_first_fix("{label}{dash}30 minutes") == "{label}{dash}75 minutes"
    } else {
      expect findings_in(with_sheet("{label}{dash}30 minutes"))[0].fix is none
    }
  }
}

// How the sheet is read after a button.

test "no button is offered whose time would be read as another, or as about something else" {
  expect rewordings("It takes 1 hour and 90 minutes.") == ["It takes 55 minutes and 90 minutes."]

  var study = stroop_study("There is a 5-minute break.")
  study.design.sessions[0].tasks[1].name = "5-minute break"
  expect findings_in(study)[0].fix is none
}

test "a correction outlasts a fix that changes the words around its number" {
  var study = stroop_study("You answer a half-hour quiz.")
  study.correct(study.statements()[0], :task("Survey"))
  fix = findings_in(study)[0].fix else panic("there's no fix")
  fix.change.apply(edit study)
  expect study.sheet.starts_with("You answer a 20-minute quiz.")
  expect finding_at(study, 0) is none
}

const leads: List<Text> = [
  "It takes ",
  "The survey takes ",
  "Survey\n",
  "Session 1.",
  "If you consent it takes ",
  "Expect 60 to ",
  "1 hour and ",
  "",
]

const times: List<Text> = [
  "5 minutes",
  "less than 30 minutes",
  "Under an hour",
  "30 minutes",
  "90 minutes",
  "Half an hour",
  "a half-hour",
  "an hour-long",
  "5-minute",
  "30 min. or so",
]

const endings: List<Text> = [". ", " break. ", " survey. ", ", ", " or ", " and ", "\n", "\n\n"]

const answers: List<Subject> = [
  :whole_study, :session(1), :task("Survey"), :task("Consent"), :other,
]

type Choice = Int where 0 <= it < 8
type TimeChoice = Int where 0 <= it < 10
type Pieces = List<(Choice, TimeChoice, Choice, Choice)> where it.size <= 4

test "a button leaves a time that passes, and every correction as it was" (pieces: Pieces) {
  var study = stroop_study(pieces.map(it => leads[it.0] + times[it.1] + endings[it.2]).join(""))
  study.design.sessions[0].tasks[2].name = "5-minute break"
  for at, it in study.statements() {
    subject = answers.get(pieces.get(at)?.3 else continue) else continue
    study.correct(it, subject)
  }

  study = with_guesses_confirmed(study)
  before = study.statements()
  for at, it in before {
    fix = check_statement(study, before, it)?.fix else continue
    var fixed = copy study
    fix.change.apply(edit fixed)
    after = fixed.statements()
    expect after.size == before.size
    expect (fixed.sheet, finding_at(fixed, at)) == (fixed.sheet, none)
    for other, was in before {
      if was.is_corrected() { expect after[other].subject == was.subject }
    }
  }
}

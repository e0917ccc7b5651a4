import test_tabs { BrowserTab, css, open_tab }
import ../testing/studies {
  example_adding, example_replacing, mended_example, stroop_study, the_times,
}
import ./helpers {
  checks_heading, download, open_mended, open_step, open_with, press_example_buttons,
}

with test_tabs

test "the example's figures are marked by their verdicts" {
  tab = open_step("Consent")
  expect tab.texts(css("mark.problem")) == ["45 minutes", "1 credit"]
  expect tab.texts(css("mark.agrees")) == ["two sessions", "15 minutes"]
  expect tab.texts(css("mark.aside")) == ["4 hours"]
  expect tab.texts(css(".topic.problem")) == ["the body sensors (missing)"]
}

test "a short promise is mended in the text itself" {
  tab = open_step("Consent")
  tab.type("Consent sheet", "Voilà: the study takes about an hour. Thanks!")
  expect tab.texts(css(".verdict p")) == [
    "The consent sheet says “an hour” for the whole study, but the tasks take up to 71 minutes.",
  ]
  tab.click(css(".verdict button"))
  expect tab.value("Consent sheet") == "Voilà: the study takes about 75 minutes. Thanks!"
  expect tab.texts(css(".marks")) == [tab.value("Consent sheet")]
  expect tab.texts(css(".verdict p")) == ["Agrees with the design."]
}

test "a wrong guess can be corrected, and the correction is kept" {
  tab = open_step("Consent")
  tab.type("Consent sheet", "You will lie down for 20 minutes.")
  tab.type("Subject of figure 1", "the task “Lights out”")
  tab.click(css(".verdict button", text: "Say “25 minutes”"))
  tab.reload()
  tab.click("Consent")
  expect tab.texts(css("mark.agrees")) == ["25 minutes"]
  expect tab.is_visible("Corrected")
}

test "an empty sheet can start from a draft, which passes" {
  tab = open_step("Consent")
  tab.type("Consent sheet", "")
  expect tab.is_visible("No figures have been found yet.")
  tab.click("Start from a draft")
  expect tab.texts(css("mark.agrees"))
    == ["2 sessions", "60 minutes", "15 minutes", "75 minutes", "1.5 credits"]
  expect tab.count(css(".topic.agrees")) == 6 and tab.count(css(".topic.problem")) == 0
}

test "a short promise is found at the end of a sheet of 2,500 words" {
  tab = open_step("Consent")
  tab.type("Consent sheet", "")
  filler = "You’re free to ask us about anything on this sheet.\n".repeat(250)
  tab.paste("Consent sheet", "{filler}Session 2 takes ten minutes.")
  expect tab.texts(css("mark.problem")) == ["ten minutes"]
}

// The new third session takes 5 minutes, and the second takes 13.
fn open_with_correction(number: Int) -> BrowserTab {
  tab = open_tab("/")
  tab.click("Add a session")
  tab.click("Add a task to session 3")
  tab.click("Consent")
  tab.type("Consent sheet", "The follow-up takes 5 minutes.")
  tab.type("Subject of figure 1", "session {number}")
  tab
}

fn remove_session(tab: BrowserTab, number: Int) {
  tab.click("Design")
  tab.click("Remove session {number}")
  tab.click("Consent")
}

test "a short promise is still caught after an earlier session is removed" {
  tab = open_with_correction(2)
  remove_session(tab, 1)
  expect tab.texts(css(".verdict p"))
    == ["The consent sheet says “5 minutes” for session 1, but the tasks take up to 13 minutes."]
}

test "whichever session is removed, a correction stays with its own, or goes with it" {
  (corrected, removed) = (each(1..=3), each(1..=3))
  tab = open_with_correction(corrected)
  remove_session(tab, removed)

  left = [1, 2, 3].filter(number => number != removed)
  subject = left.find(corrected).map(at => "session {at + 1}") else "the whole study"
  expect tab.texts(css(".figure option:checked")) == [subject]
  expect tab.is_visible("Corrected") == (corrected != removed)
}

fn open_with_sentence(sentence: Str) -> BrowserTab {
  tab = open_with(stroop_study("{sentence} The study takes 55 minutes."), step: "Consent")
  tab
}

test "a time in doubt has no button until she says that it's about the whole study" {
  (time, fixed) = each(("30 minutes", "55 minutes"), ("under 55 minutes", "up to 55 minutes"))
  tab = open_with_sentence("If you consent the study will take {time}.")
  expect tab.texts(css(".message")) == [
    "The consent sheet says “{time}”, which is longer than the task “Consent” but too short for the whole study. Choose what it's about.",
  ]
  expect checks_heading(tab) == "1 problem to fix" and tab.texts(css("mark.problem")) == [time]
  expect tab.texts(css(".figure option:checked"))[0] == "Choose…"
  expect tab.count(css("button.small")) == 0

  tab.type("Subject of figure 1", "the whole study")
  expect tab.texts(css(".message"))
    == ["The consent sheet says “{time}” for the whole study, but the tasks take up to 55 minutes."]
  tab.click(css(".checks button.small", text: "Say “{fixed}”"))
  expect tab.value("Consent sheet").starts_with("If you consent the study will take {fixed}.")
  expect checks_heading(tab) == "Ready to send" and tab.count(css(".message")) == 0
}

test "a task's own length needs no answer" {
  tab = open_with_sentence("The survey takes 20 minutes.")
  expect checks_heading(tab) == "Ready to send" and tab.count(css(".message")) == 0
  expect tab.texts(css(".figure option:checked"))[0] == "the task “Survey”"
}

test "she may answer that the guess was right, which is saved and listed until it lapses" {
  tab = open_with_sentence("The survey takes 25 minutes.")
  expect checks_heading(tab) == "1 problem to fix"
  tab.type("Subject of figure 1", "the task “Survey”")
  expect tab.texts(css(".figure option:checked"))[0] == "the task “Survey”"
  expect tab.texts(css(".figure .badge")) == ["Confirmed"]
  tab.click("Undo")
  expect tab.texts(css(".figure option:checked"))[0] == "Choose…"
  tab.click("Redo")

  for _ in 0..2 {
    tab.click("Request")
    expect tab.texts(css(".stamp")) == ["Ready to send"]
    expect tab.texts(css(".letter dt")).reversed()[..2] == ["Confirmed", "Caution"]
    expect tab.texts(css(".letter dd")).reversed()[..2] == [
      "The researcher says that “25 minutes” is about the task “Survey” in: The survey takes 25 minutes.",
      "The consent sheet says “25 minutes” for the task “Survey”, which is longer than the 20 minutes advertised.",
    ]
    tab.reload()
  }

  tab.click("Consent")
  tab.type(
    "Consent sheet",
    stroop_study("Our survey lasts 25 minutes. The study takes 55 minutes.").sheet,
  )
  expect checks_heading(tab) == "1 problem to fix"
}

test "a time that's enough for the study isn't cut down to a guessed task until she answers" {
  tab = open_with(
    stroop_study("The study takes 55 minutes. If you consent the study will take 55 minutes.")
  )
  tab.click("Consent")
  expect checks_heading(tab) == "Ready to send"
  expect tab.texts(css(".checks .caution .message")) == [
    "The consent sheet says “55 minutes” for the task “Consent”, which is longer than the 5 minutes advertised.",
  ]
  expect tab.count(css("button.small")) == 0
  expect tab.texts(css(".figure option:checked"))[1] == "Choose…"

  tab.type("Subject of figure 2", "the whole study")
  expect tab.count(css(".message")) == 0

  tab.click("Undo")
  tab.type("Subject of figure 2", "the task “Consent”")
  expect tab.texts(css(".checks button.small")) == ["Say “5 minutes”"]
  tab.click("Request")
  expect tab.texts(css(".letter dt")).last() == "Confirmed"
  expect tab.texts(css(".letter dd")).last()
    == "The researcher says that “55 minutes” is about the task “Consent” in: If you consent the study will take 55 minutes."
}

// This is one edit, where typing would erase the field and then make an edit at each key.
fn paste_over(tab: BrowserTab, field: Str, text: Str) {
  tab.press_in(field, "ctrl+a")
  tab.paste(field, text)
  expect tab.value(field) == text
}

test "a true total has no button on any step, and no finding once she says what it's about" {
  tab = open_mended()
  times = "Session 1 takes 60 minutes and session 2 takes 15 minutes, totaling 75 minutes."
  paste_over(tab, "Consent sheet", example_replacing(the_times, times).sheet)
  for step in ["Design", "Recruits", "Timetable", "Eligibility", "Request", "Consent"] {
    tab.click(step)
    expect tab.count(css(".checks button.small, .readings button")) == 0
    expect tab.texts(css(".checks .caution .message")) == [
      "The consent sheet says “75 minutes” for session 2, which is longer than the 15 minutes advertised. Choose what it's about.",
    ]
  }

  tab.type("Subject of figure 4", "the whole study")
  expect tab.count(css(".message")) == 0
}

test "a guess that she confirms gets its button, and is saved and listed until it lapses" {
  tab = open_mended()
  times = "Session 1 takes 45 minutes and session 2 takes 15 minutes."
  paste_over(tab, "Consent sheet", example_replacing(the_times, times).sheet)
  expect checks_heading(tab) == "1 problem to fix" and tab.count(css("button.small")) == 0
  expect tab.texts(css(".figure option:checked"))[1..3] == ["Choose…", "session 2"]

  tab.type("Subject of figure 2", "session 1")
  expect tab.texts(css(".figure .badge")) == ["Confirmed"]
  for _ in 0..2 {
    expect tab.texts(css(".checks button.small")) == ["Say “60 minutes”"]
    tab.click("Request")
    expect tab.texts(css(".letter dt")).has("Confirmed")
    expect tab.texts(css(".letter dd"))
      .has("The researcher says that “45 minutes” is about session 1 in: {times}")
    tab.reload()
  }

  tab.click("Say “60 minutes”")
  expect checks_heading(tab) == "Ready to send"
  tab.click("Undo")
  tab.click("Consent")
  paste_over(
    tab,
    "Consent sheet",
    example_replacing(the_times, times.replace("1 takes", "1 lasts")).sheet,
  )
  expect checks_heading(tab) == "1 problem to fix" and tab.count(css("button.small")) == 0
}

fn add_lines(tab: BrowserTab, lines: [Str]) {
  paste_over(tab, "Consent sheet", example_adding(lines.join("\n")).sheet)
}

// The lines of the request under "For your attention".
fn notes(tab: BrowserTab) -> List<Text> {
  download(tab, "Download", "study-request.txt")
    .lines()
    .filter(
      line => line.cut(':').0 is "Problem" | "Caution" | "Corrected" | "Confirmed" | "Not checked"
    )
    .map(line => Text(line))
}

test "a guess that she chooses again is listed only if it's a time or a credit that's checked" {
  tab = open_mended()
  for (number, other, guess) in [
    (1, "something else", "the whole study"),
    (3, "session 1", "session 2"),
    (4, "the whole study", "something else"),
  ] {
    tab.type("Subject of figure {number}", other)
    tab.type("Subject of figure {number}", guess)
  }

  expect tab.texts(css(".figure:has(.badge) strong")) == ["“15 minutes”"]
  expect tab.texts(css(".figure .badge")) == ["Confirmed"]
  tab.click("Request")
  expect tab.texts(css(".stamp")) == ["Ready to send"]
  expect notes(tab) == [
    "Confirmed: The researcher says that “15 minutes” is about session 2 in: The second session is online the next day, and takes 15 minutes.",
    "Not checked: “4 hours” in: Please avoid caffeine for 4 hours before you come in.",
  ]
}

// The task takes 25 minutes, and the whole study's tasks take 71.
test "a time that's taken for a task's has a button only if it's too short for that task" {
  (minutes, tone, subject, message, buttons) = each(
    (
      20,
      "problem",
      "the task “Lights out”",
      " for the task “Lights out”, but the tasks take up to 25 minutes.",
      "Say “25 minutes”",
    ),
    (
      30,
      "problem",
      "Choose…",
      ", which is longer than the task “Lights out” but too short for the whole study. Choose what it's about.",
      "",
    ),
    (
      80,
      "caution",
      "Choose…",
      " for the task “Lights out”, which is longer than the 25 minutes advertised.",
      "",
    ),
  )
  tab = open_mended()
  add_lines(tab, ["Lights out takes {minutes} minutes."])
  expect tab.texts(css("mark.{tone}")) == ["{minutes} minutes"]
  expect tab.texts(css(".readings li.{tone} option:checked")) == [Text(subject)]
  expect tab.texts(css(".checks .{tone} .message"))
    == ["The consent sheet says “{minutes} minutes”{message}"]
  expect tab.texts(css(".checks button.small")).join("") == buttons
  expect tab.texts(css(".readings button")).join("") == buttons
}

test "beside a time that wasn't read, each of those is asked about once, and has no button" {
  (minutes, tone, message) = each(
    (20, "problem", " for the task “Lights out”, but the tasks take up to 25 minutes."),
    (
      30,
      "problem",
      ", which is longer than the task “Lights out” but too short for the whole study.",
    ),
    (80, "caution", " for the task “Lights out”, which is longer than the 25 minutes advertised."),
  )
  sentence = "Lights out takes {minutes} minutes, or a few minutes more."
  tab = open_mended()
  add_lines(tab, [sentence])
  expect tab.texts(css("mark.{tone}")) == ["{minutes} minutes"]
  expect tab.texts(css(".readings li.{tone} option:checked")) == ["Choose…"]
  expect tab.count(css("button.small")) == 0
  expect tab.texts(css(".message")) == [
    "The consent sheet says “{minutes} minutes”{message} Choose what it's about.",
    "The consent sheet says “{sentence}” This time wasn't checked.",
  ]
}

test "corrections in the sheet and the description outlast the example's buttons and a reload" {
  tab = open_step("Consent")
  tab.type("Subject of figure 4", "the task “Lights out”")
  tab.click("Request")
  tab.type("Description for the listing", "A tour takes 5 minutes.")
  tab.type("Subject of figure 1", "something else")
  press_example_buttons(tab)
  tab.reload()
  tab.click("Request")
  expect tab.texts(css(".stamp")) == ["Ready to send"]
  expect notes(tab).filter(it => it.starts_with("Corrected")) == [
    "Corrected: The researcher says that “4 hours” is about the task “Lights out” in: Please avoid caffeine for 4 hours before you come in.",
    "Corrected: The researcher says that “5 minutes” is about something else in: A tour takes 5 minutes.",
  ]
}

test "a correction lasts while its number is retyped, and never moves to another figure" {
  (tour, short) = (
    "A tour of the lab is optional. It takes 5 minutes.",
    "The study is short. It takes 30 minutes.",
  )
  tab = open_mended()
  add_lines(tab, [tour])
  tab.type("Subject of figure 6", "something else")
  for number in ["", "1", "10"] { add_lines(tab, [tour.replace("5", number)]) }

  expect checks_heading(tab) == "Ready to send"
    and tab.texts(css(".figure .badge")) == ["Corrected"]

  add_lines(tab, [tour])
  add_lines(tab, [tour, short])
  expect tab.texts(css("mark.problem")) == ["5 minutes", "30 minutes"]
  if each(false, true) {
    tab.reload()
    tab.click("Consent")
  }

  add_lines(tab, [short])
  expect tab.texts(css("mark.problem")) == ["30 minutes"]
  tab.click("Request")
  expect tab.texts(css(".stamp")) == ["Draft, with open problems"]
  expect not tab.texts(css(".letter dt")).has("Corrected")
}

test "nor does a correction in the title or the description" {
  field = each("Study title", "Description for the listing")
  tab = open_mended()
  tab.click("Request")
  paste_over(tab, field, "A tour. It takes 5 minutes.")
  tab.type("Subject of figure 1", "something else")
  for words in [
    "tour. It takes  minutes",
    "long tour. It takes  minutes",
    "long tour. It takes 9 minutes",
  ] {
    paste_over(tab, field, "A {words}.")
  }

  expect tab.texts(css(".letter dt")).has("Corrected") and checks_heading(tab) == "Ready to send"
  paste_over(tab, field, "A study. It takes 30 minutes.")
  expect not tab.texts(css(".letter dt")).has("Corrected")
    and checks_heading(tab) == "1 problem to fix"
}

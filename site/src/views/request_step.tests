import test_tabs { css, open_tab }
import ../testing/studies { stroop_study }
import ./helpers { download, open_mended, open_step, open_with }

with test_tabs

test "what's copied and downloaded is what the page shows" {
  tab = open_step("Request")
  tab.type("Your name", "Ada Byron")
  tab.type("Supervisor", " ")
  expect tab.texts(css(".letter dd"))[..4]
    == ["Ada Byron", "m.okafor@example.edu", "Not given", "PSY-0412"]
  expect tab.has_text(css(".stamp"), "Draft, with open problems")

  tab.click("Copy as text")
  text = tab.copied() else panic("nothing was copied")
  flat = text.words().list().join(" ")
  labels = tab.texts(css(".letter dt"))
  for at, value in tab.texts(css(".letter dd")) { expect flat.contains("{labels[at]}: {value}") }

  expect download(tab, "Download", "study-request.txt") == text
}

test "only the request is printed" {
  tab = open_step("Request")
  tab.type("Description for the listing", "It takes 75 minutes.")
  controls = [".bar", ".steps", ".details", ".readings", ".exports", ".checks"]
  expect controls.all(selector => tab.is_visible(css(selector)))
  tab.set_printing(true)
  expect tab.is_visible(css(".letter"))
    and not controls.any(selector => tab.is_visible(css(selector)))
}

test "a figure in the listing that promises nothing can be corrected, and the coordinator is told" {
  field = each("Study title", "Description for the listing")
  tab = open_mended()
  tab.click("Request")
  tab.type(field, "Does a 20-minute walk help?")
  expect tab.texts(css(".stamp")) == ["Draft, with open problems"]

  tab.type("Subject of figure 1", "something else")
  expect tab.texts(css(".stamp")) == ["Ready to send"]
  expect tab.texts(css(".letter dd")).has(
    "The researcher says that “20-minute” is about something else in: Does a 20-minute walk help?"
  )
}

test "a time in doubt in the listing is answered here" {
  field = each("Study title", "Description for the listing")
  tab = open_with(stroop_study("The study takes 55 minutes."), step: "Request")
  tab.type(field, "A 30-minute survey")
  expect tab.texts(css(".stamp")) == ["Draft, with open problems"]

  tab.type("Subject of figure 1", "the task “Survey”")
  expect tab.texts(css(".stamp")) == ["Ready to send"]
  expect tab.texts(css(".letter dd")).last()
    == "The researcher says that “30-minute” is about the task “Survey” in: A 30-minute survey"
}

test "a time that wasn't read is passed on to the coordinator" {
  sheet =
    "The study takes 55 minutes. Duration (minutes): 30. A reminder comes from the administrator."
  var study = stroop_study(sheet)
  study.description = "It only takes a few minutes!"
  tab = open_with(study, step: "Request")
  cautions: List<Text> = [
    "The consent sheet says “Duration (minutes): 30.” This time wasn't checked.",
    "The description says “It only takes a few minutes!” This time wasn't checked.",
  ]
  expect tab.texts(css(".stamp")) == ["Ready to send"]
  expect tab.texts(css(".checks .caution .message")) == cautions
  expect tab.texts(css(".letter dd")).reversed()[..2] == cautions.reversed()

  tab.type("Study title", "Spare a minute?")
  expect tab.texts(css(".checks .caution .message"))[1]
    == "The title says “Spare a minute?” This time wasn't checked."
}

test "the coordinator is told of those under 18, who still count" {
  tab = open_with(stroop_study("The study takes 55 minutes."))
  expect tab.count(css(".message")) == 0

  tab.click("Eligibility")
  tab.click("Drop Age")
  tab.click("Request")
  caution = "43 of those who could take part are under 18, and may need a parent's permission."
  expect tab.texts(css(".checks .caution .message")) == [caution]
  expect tab.texts(css(".stamp")) == ["Ready to send"]
  expect tab.texts(css(".letter dd")).reversed()[..2]
    == [caution, "1,200 of a synthetic pool of 1,200"]
}

test "the design says what the tasks involve, on the page and in the copy" {
  tab = open_with(
    stroop_study("The study takes 55 minutes. There is a recording and a debriefing.")
  )
  tab.type("To disclose about task 2 of session 1", "Deception")
  tab.type("To disclose about task 3 of session 1", "Audio or video")
  tab.type("To disclose about task 4 of session 1", "Audio or video")
  tab.click("Request")
  expect tab.texts(css(".stamp")) == ["Ready to send"]

  design = ".letter section:nth-of-type(4)"
  recorded = "Stroop task (session 1), Debriefing (session 1)"
  expect tab.texts(css("{design} h3")) == ["Design"]
  expect tab.texts(css("{design} dt")) == ["Condition 1", "Audio or video", "Deception"]
  expect tab.texts(css("{design} dd"))[1..] == [recorded, "Survey (session 1)"]

  tab.click("Copy as text")
  text = tab.copied() else panic("nothing was copied")
  expect text.contains(
    "(5)\nAudio or video: {recorded}\nDeception: Survey (session 1)\n\nTIMETABLE"
  )
}

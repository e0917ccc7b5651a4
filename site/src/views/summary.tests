import test_tabs { BrowserTab, css, open_tab }
import ../testing/studies { stroop_study, with_guesses_confirmed }
import ./helpers { checks_heading, enter, open_mended, open_with, press_example_buttons }

with test_tabs

// README.md walks through this.
test "the example is ready after its three fixes" {
  tab = open_tab("/")
  expect tab.texts(css(".figures dd")) == ["108", "563", "75", "135"]
  expect checks_heading(tab) == "3 problems to fix"
  expect tab.texts(css("[role=tab]:has(.dot)")) == ["Consent"]

  press_example_buttons(tab)
  expect checks_heading(tab) == "Ready to send" and tab.count(css(".dot")) == 0
  tab.click("See the request")
  expect tab.has_text(css(".stamp"), "Ready to send")
  expect tab.texts(css(".letter dd"))[4..8].map(it => Text(it.cut(',').0))
    == ["108", "90 after 15% dropout", "135", "162"]
  expect tab.has_text(css(".sheet"), "in the lab and takes about 60 minutes. The second")
}

test "a longer task is caught by the credit and the consent sheet together" {
  tab = open_tab("/")
  enter(tab, "Minutes for task 1 of session 2", "27")
  expect tab.texts(css(".figures dd")) == ["108", "563", "95", "171"]
  messages = tab.texts(css(".message"))
  expect messages.has(
    "Session 2 offers 0.5 credits, but the pool's rate for 35 minutes is 1 credit."
  )
  expect messages.has(
    "The consent sheet says “15 minutes” for session 2, but the tasks take up to 31 minutes."
  )

  tab.click("Go to Recruits")
  tab.click("Offer 1 credit")
  expect tab.value("Credits offered for session 2") == "1.00"
  expect tab.is_visible("Say “2 credits”")
}

test "a caution comes after the problems, and isn't counted as one" {
  tab = open_tab("/")
  enter(tab, "Length to advertise for session 1", "50")
  expect checks_heading(tab) == "3 problems to fix"
  expect tab.texts(css(".message"))[3]
    == "Session 1 doesn't fit in 50 minutes, so it's advertised as 60 minutes."
}

test "a goal that the pool can't meet is a problem" {
  tab = open_tab("/")
  tab.click("Next: Recruits")
  enter(tab, "People who must finish", "510")

  // At nine people a weekday, 576 start by Thursday 29 April, and the last on Tuesday 4 May.
  expect tab.texts(css(".message"))[..2] == [
    "The timetable ends on 5 May 2027, after the last day of testing. 24 recruits would finish late.",
    "You need 600 people, but only 563 in the pool could take part.",
  ]
}

test "a stricter requirement turns a ready request back into a draft" {
  tab = open_mended()
  tab.click("Eligibility")
  tab.click("English: accept First language")
  tab.click("Usual sleep: accept 7 hours or more")
  expect checks_heading(tab) == "1 problem to fix"
  tab.click("Request")
  expect tab.texts(css(".stamp")) == ["Draft, with open problems"]
  tab.click("Undo")
  tab.click("Undo")
  expect tab.texts(css(".stamp")) == ["Ready to send"]
}

test "the checks show the sentence that a button would reword" {
  sentence = "You will have a 5-minute break halfway."
  tab = open_with(with_guesses_confirmed(stroop_study("The study takes 55 minutes. {sentence}")))
  expect checks_heading(tab) == "1 problem to fix"
  expect tab.texts(css(".checks li button.small")) == ["Say “55-minute”"]
  expect tab.texts(css(".checks li q")) == [sentence]
}

// The first two get the same message and the same button.
const faulty: List<Text> = [
  "You rest for 5 minutes.",
  "You wait for 5 minutes.",
  "It takes 2 hours.",
  "You earn 3 credits.",
]

test "on every step, each button that rewords the sheet has beside it the sentence that it changes" {
  (step, list) = each(
    ("Design", ".checks"),
    ("Recruits", ".checks"),
    ("Timetable", ".checks"),
    ("Eligibility", ".checks"),
    ("Consent", ".checks"),
    ("Consent", ".readings"),
    ("Request", ".checks"),
  )
  tab = open_with(with_guesses_confirmed(stroop_study(faulty.join(" "))))
  tab.click(step)
  for number in 1..=faulty.size {
    row = "{list} li:nth-child({number})"
    shown = tab.texts(css("{row} q"))
    tab.click(css("{row} button.small"))
    saved = tab.stored(:local, "study") else panic("nothing was saved")
    expect faulty.filter(sentence => not saved.contains(sentence)) == shown
    tab.click("Undo")
  }
}

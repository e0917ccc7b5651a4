import test_tabs { BrowserTab, css, open_tab }
import ../testing/lab_studies { pair_study }
import ../rules/example
import ./helpers { enter, open_step, open_with }

with test_tabs

test "the example's recruits, hours and credits" {
  tab = open_step("Recruits")
  expect tab.texts(css(".answer")) == [
    "Recruit 108 people, 36 in each condition. With 15% dropout, that leaves 90 for your goal of 90.",
    "Ask for 162 credits, at 1.5 for each recruit.",
  ]
  expect (tab.count(css(".people i")), tab.count(css(".people .spare"))) == (108, 18)

  // 108 people book 75 minutes. The conditions' tasks take 71, 61 and 56 minutes, for 36 people
  // each.
  expect tab.texts(css(".hours dd"))[..5] == [
    "135",
    "112.8 of them on tasks",
    "36",
    "36 slots, one condition in each",
    "1 to 17 February 2027",
  ]
  expect not tab.is_visible("lab hours a week")
}

test "the figures follow the goal, the dropout and the lab's hours" {
  tab = open_with(example.undated_nap_study(), step: "Recruits")
  enter(tab, "People who must finish", "1000")
  tab.type("Expected dropout", "30")
  enter(tab, "lab hours a week", "40")

  // Each condition needs 334, and 477 would leave 333.9.
  expect tab.texts(css(".answer"))[0]
    == "Recruit 1,434 people, 478 in each condition. With 30% dropout, that leaves 1,002 for your goal of 1,000."
  expect tab.texts(css("figcaption .muted")) == List.filled(3, "334 finish, 144 spare")
  expect tab.texts(css(".hours dd"))[2..5]
    == ["480", "480 slots, one condition in each", "at least 12"]
}

test "a study that's all online needs no lab" {
  tab = open_tab("/")
  tab.type("Place of session 1", "Online")
  tab.click("Recruits")
  expect tab.texts(css(".hours dt")) == ["Participant hours"]
}

test "credit is compared with the pool's rate" {
  tab = open_step("Recruits")
  tab.type("Pool's rate", "1 credit per 30 minutes")
  enter(tab, "Credits offered for session 2", "1.25")
  expect tab.texts(css(".owed"))
    == ["The rate for 60 minutes is 2 credits.", "The rate for 15 minutes is 1 credit."]
  expect tab.texts(css(".owed.danger")) == ["The rate for 60 minutes is 2 credits."]
  expect tab.texts(css(".answer"))[1] == "Ask for 243 credits, at 2.25 for each recruit."
}

test "running more people at a time takes fewer lab hours" {
  tab = open_tab("/")
  enter(tab, "People at a time in session 1", "5")
  tab.click("Recruits")

  // Each of the three conditions has 36 recruits, who fill eight slots of an hour.
  expect tab.texts(css(".hours dd"))[2..4] == ["24", "24 slots, one condition in each"]
}

test "the lab's hours are the timetable's, even where that's more" {
  tab = open_with(pair_study(), step: "Recruits")
  expect tab.texts(css(".hours dd"))[2..5]
    == ["6", "6 slots, one condition in each", "1 to 4 February 2027"]
}

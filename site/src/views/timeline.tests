import test_tabs { css, open_tab }
import ./helpers { enter, open_step }

with test_tabs

test "each condition's row has its own tasks and its length" {
  tab = open_tab("/")
  expect tab.texts(css(".timeline .length"))
    == ["58 min", "48 min", "43 min", "13 min", "13 min", "13 min"]
  expect tab.texts(css(".block"))[..9] == [
    "Intro", "Word learning", "EEG setup", "Lights out", "Recall test",
    "Intro", "Word learning", "Lights out", "Recall test",
  ]
}

test "the tasks and the broken promise are drawn to the same scale" {
  tab = open_tab("/")
  expect tab.texts(css(".mark"))
    == ["Advertised: 60 min", "Consent sheet: 45 min", "Advertised: 15 min"]
  expect tab.attribute(css(".overrun"), "style") == "left: 75%;"
  expect tab.attribute(css(`.track:nth-child(2) [data-tip^="Word"]`), "style") == "width: 20%;"

  enter(tab, "Minutes for task 4 of session 1", "12")
  expect tab.texts(css(".mark")) == ["Advertised: 45 min", "Advertised: 15 min"]
}

test "a promise about each session is drawn, and so is one about a study of one session" {
  tab = open_step("Consent")
  tab.type("Consent sheet", "Each session takes 30 minutes. In total it's 10 minutes.")
  tab.click("Design")
  expect tab.texts(css(".overrun")) == ["Consent sheet: 30 min"]
  tab.click("Remove session 2")
  expect tab.texts(css(".overrun")) == ["Consent sheet: 10 min"]
}

test "a promise to stay under what the tasks need is drawn too" {
  tab = open_step("Consent")
  tab.type("Consent sheet", "Session 1 takes less than 58 minutes. Session 2 is under 14 minutes.")
  expect tab.texts(css("mark.problem")) == ["less than 58 minutes"]
  tab.click("Design")
  expect tab.texts(css(".overrun")) == ["Consent sheet: under 58 min"]
}

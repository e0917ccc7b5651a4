import test_tabs { BrowserTab, css, open_tab }
import ./helpers { enter }

with test_tabs

fn first_length(tab: BrowserTab) -> Text { tab.texts(css(".advertised"))[0] }

test "the advertised length follows the longest condition" {
  tab = open_tab("/")
  expect first_length(tab) == "Advertised as 60 minutes. The tasks take up to 58."
  enter(tab, "Minutes for task 5 of session 1", "38")
  expect first_length(tab) == "Advertised as 65 minutes. The tasks take up to 61."
  tab.click("Nap does task 5 of session 1")
  expect first_length(tab) == "Advertised as 100 minutes. The tasks take up to 96."
  tab.click("Remove condition 1")
  tab.click("Remove task 1 of session 1")
  expect first_length(tab) == "Advertised as 60 minutes. The tasks take up to 56."
}

test "a length that's too short isn't advertised" {
  tab = open_tab("/")
  enter(tab, "Length to advertise for session 1", "45")
  expect first_length(tab)
    == "Advertised as 60 minutes. Your 45 won't do, since the tasks take up to 58."
  enter(tab, "Length to advertise for session 1", "75")
  expect first_length(tab) == "Advertised as 75 minutes. The tasks take up to 58."
  enter(tab, "Length to advertise for session 1", "")
  expect first_length(tab) == "Advertised as 60 minutes. The tasks take up to 58."
}

test "minutes that make no sense aren't stored" {
  tab = open_tab("/")
  for text in ["0", "-5", "ten", "1441", ""] { enter(tab, "Minutes for task 1 of session 1", text) }

  tab.reload()
  expect tab.value("Minutes for task 1 of session 1") == "5"
}

test "a new session takes tasks, and the sessions are renumbered when one goes" {
  tab = open_tab("/")
  tab.click("Add a session")
  tab.click("Add a task to session 3")
  expect tab.is_focused("Name of task 1 of session 3")
  tab.type("Name of task 1 of session 3", "Survey")
  tab.click("Remove session 1")
  tab.click("Remove session 1")
  expect tab.value("Name of task 1 of session 1") == "Survey"
  expect tab.count("Remove session 1") == 0
}

test "a task is moved by the keys, and a move that's canceled changes nothing" {
  tab = open_tab("/")
  for last_key in ["escape", "space"] {
    expect tab.value("Name of task 1 of session 1") == "Intro"
    tab.press_in("Move Intro", "space")
    tab.press("down")
    tab.press(last_key)
  }

  expect tab.texts(css(".block"))[..2] == ["Word learning", "Intro"]
}

test "a double click removes one task" {
  tab = open_tab("/")
  tab.double_click("Remove task 1 of session 1")
  expect tab.value("Name of task 1 of session 1") == "Word learning"
}

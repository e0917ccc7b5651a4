import test_tabs { BrowserTab, css, open_tab }
import ../testing/saved_requests { opened, without_term }
import ./helpers { checks_heading, enter, open_saved, open_step }

with test_tabs

fn dates(tab: BrowserTab) -> Text { tab.texts(css(".answer strong")).join("") }

test "an old request starts blank, and gets a timetable once it has its dates and its gap" {
  tab = open_saved(without_term, step: "Timetable")
  fields = ["First day", "Last day", "Days from session 1 to session 2"]
  expect fields.all(field => tab.value(field) == "") and dates(tab) == ""
  expect checks_heading(tab) == "3 problems to fix"

  tab.type("First day", "2027-02-01")
  tab.type("Last day", "2027-04-30")
  expect tab.texts(css(".alert")) == ["Session 2 needs its gap, in days after session 1."]

  // From 09:00 to 17:00 there are eight slots a day, so the 36th is on Friday.
  enter(tab, "Days from session 1 to session 2", "2")
  expect dates(tab) == "1 to 7 February 2027" and tab.count(css(".alert")) == 0

  enter(tab, "Days from session 1 to session 2", "")
  expect dates(tab) == ""
  tab.type("Last day", "")
  expect tab.texts(css(".alert")) == ["Testing has a first day, but no last day."]
}

test "each entry moves the timetable, is undone, and is saved" {
  (field, text, expected) = each(
    ("First day", "2027-02-02", "2 to 18 February 2027"),
    ("Last day", "2027-01-31", ""),
    ("Days from session 1 to session 2", "180", "1 February to 15 August 2027"),
    ("Minutes to reset the room", "120", "1 to 25 February 2027"),
    ("Monday opens", "16:00", "1 to 19 February 2027"),
    ("Friday closes", "16:29", "1 to 18 February 2027"),
  )
  tab = open_step("Timetable")
  before = tab.value(field)
  enter(tab, field, text)
  expect dates(tab) == expected
  tab.click("Undo")
  expect (tab.value(field), dates(tab)) == (before, "1 to 17 February 2027")
  tab.click("Redo")
  tab.reload()
  tab.click("Timetable")
  expect (tab.value(field), dates(tab)) == (text, expected)
}

test "a day of the week is opened with the others' hours, or closed" {
  tab = open_step("Timetable")
  tab.click("Saturday")
  expect (tab.value("Saturday opens"), dates(tab)) == ("13:00", "1 to 14 February 2027")
  tab.click("Monday")
  expect dates(tab) == "2 to 18 February 2027"
}

test "closed dates are added as a range or a day, and removed" {
  tab = open_step("Timetable")
  for (from, to) in [("2027-02-09", "2027-02-12"), ("2027-02-01", ""), ("2027-02-01", "")] {
    tab.type("Closed from", from)
    tab.type("Through (optional)", to)
    tab.click("Add closed dates")
  }

  tab.reload()
  tab.click("Timetable")
  expect tab.texts(css(".closures span")) == ["1 February 2027", "9 to 12 February 2027"]
  tab.click("Remove 1 February 2027")
  expect dates(tab) == "1 to 23 February 2027"
  tab.click("Undo")
  expect dates(tab) == "2 to 24 February 2027"
}

test "closed dates with no start, or that end before it, are refused" {
  tab = open_step("Timetable")
  tab.type("Closed from", each("", "2027-02-10"))
  tab.type("Through (optional)", "2027-02-09")
  tab.click("Add closed dates")
  expect tab.is_visible("Enter one closed day, or a range that doesn't end before it begins.")
  expect tab.is_disabled("Undo")
}

test "a number that's refused says what's allowed" {
  (field, text, allowed) = each(
    ("Minutes to reset the room", "121", "minutes from 0 to 120"),
    ("Minutes to reset the room", "-1", "minutes from 0 to 120"),
    ("Minutes to reset the room", "ten", "minutes from 0 to 120"),
    ("Days from session 1 to session 2", "0", "days from 1 to 180"),
    ("Days from session 1 to session 2", "181", "days from 1 to 180"),
    ("Days from session 1 to session 2", "1.5", "days from 1 to 180"),
  )
  tab = open_step("Timetable")
  tab.type(field, text)
  tab.focus("First day")
  expect tab.screen().contains("Enter a whole number of {allowed}.")
  expect tab.is_disabled("Undo")
}

test "closing that isn't after opening is refused, even by way of a time that's allowed" {
  tab = open_step("Timetable")
  tab.type("Monday opens", "01:00")
  tab.type("Monday opens", "17:00")
  expect tab.texts(css(".refusal"))
    == ["Closing has to be after opening, on the same day. Monday is still 13:00 to 17:00."]
  expect dates(tab) == "1 to 17 February 2027"

  tab.type("Monday closes", "18:00")
  expect tab.count(css(".refusal")) == 0 and dates(tab) == "1 to 19 February 2027"

  tab.type("Monday opens", "19:00")
  tab.click("Undo")
  expect tab.count(css(".refusal")) == 0 and tab.value("Monday opens") == "13:00"
}

test "a date that's typed a key at a time is kept only if there's such a day" {
  (last_key, saved) = each(("0", "2027-06-30"), ("1", ""))
  tab = open_step("Timetable")
  tab.focus("Last day")
  for key in ["0", "6", "3", last_key] { tab.press(key) }

  tab.click("Study title")
  tab.reload()
  tab.click("Timetable")
  expect tab.value("Last day") == saved
}

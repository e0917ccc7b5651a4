import json
import test_tabs { BrowserTab, css, open_blank_tab, wait }
import ../rules/example
import ../rules/study { Study }
import ./helpers { enter, open_with }

with test_tabs

// `ends` are the least and the most that it takes, and `refused` are just beyond them.
data Field { step: Text, label: Text, ends: List<Text>, refused: List<Text>, allowed: Text }

const fields = [
  Field {
    step: "Design",
    label: "Minutes for task 1 of session 1",
    ends: ["1", "1,440"],
    refused: ["0", "1441", "12.5", ""],
    allowed: "Enter a whole number of minutes from 1 to 1,440.",
  },
  Field {
    step: "Design",
    label: "Length to advertise for session 1",
    ends: ["1", "1,440"],
    refused: ["0", "1441", "12.5"],
    allowed: "Enter a whole number of minutes from 1 to 1,440.",
  },
  Field {
    step: "Design",
    label: "People at a time in session 1",
    ends: ["1", "500"],
    refused: ["0", "501", ""],
    allowed: "Enter a whole number from 1 to 500.",
  },
  Field {
    step: "Recruits",
    label: "People who must finish",
    ends: ["1", "10,000"],
    refused: ["0", "10001", "99999999999999999999", ""],
    allowed: "Enter a whole number from 1 to 10,000.",
  },
  Field {
    step: "Recruits",
    label: "lab hours a week",
    ends: ["1", "168"],
    refused: ["0", "169", ""],
    allowed: "Enter a whole number of hours from 1 to 168.",
  },
  Field {
    step: "Recruits",
    label: "Credits offered for session 1",
    ends: ["0", "100"],
    refused: ["-0.01", "100.01", "1.255", ""],
    allowed: "Enter a number of credits from 0 to 100. It may have two decimal places.",
  },
  Field {
    step: "Timetable",
    label: "Days from session 1 to session 2",
    ends: ["1", "180"],
    refused: ["0", "181"],
    allowed: "Enter a whole number of days from 1 to 180.",
  },
  Field {
    step: "Timetable",
    label: "Minutes to reset the room",
    ends: ["120", "0"],
    refused: ["-1", "121", ""],
    allowed: "Enter a whole number of minutes from 0 to 120.",
  },
]

// The weekly hours are only asked for without dates.
const undated = example.undated_nap_study()

test "a field that refuses an entry says what's allowed, and goes back to its number" {
  set_time_limit(120s)
  field = fields[each(0..fields.size)]
  tab = open_with(undated, step: field.step)
  before = tab.value(field.label)
  for text in field.refused + ["ten"] {
    enter(tab, field.label, text)
    expect (text, tab.texts(css(".toast"))) == (text, ["{field.allowed} ×"])
    expect tab.value(field.label) == before and tab.is_disabled("Undo")
    expect not tab.screen().contains("isn't valid")
    wait(10s)
  }
}

test "a field takes both ends of its range as they're written, and follows Undo" {
  set_time_limit(120s)
  field = fields[each(0..fields.size)]
  tab = open_with(undated, step: field.step)
  var shown: List<Text> = []
  for text in field.ends {
    shown.push(tab.value(field.label))
    enter(tab, field.label, text)
    expect tab.value(field.label).without_trailing_zeros() == text.replace(",", "")
  }

  expect tab.count(css(".toast")) == 0
  for earlier in reverse shown {
    tab.click("Undo")
    expect tab.value(field.label) == earlier
  }
}

test "a number may be written as it is in her language" {
  tab = open_blank_tab()
  tab.set_language("de")
  tab.visit("/")
  tab.click("Recruits")
  enter(tab, "People who must finish", "١٢")
  enter(tab, "Credits offered for session 1", "1,25")
  expect tab.texts(css(".answer"))[1] == "Ask for 26.25 credits, at 1.75 for each recruit."
}

test "a field follows another tab" {
  tab = open_with(undated, step: "Recruits")
  tab.store(:local, "study", json.encode(Study { ..example.nap_study(), goal: 12 }))
  expect tab.value("People who must finish") == "12"
}

test "a number that's entered by clicking Undo is undone in its field too" {
  tab = open_with(undated, step: "Recruits")
  enter(tab, "People who must finish", "12")
  tab.type("People who must finish", "30")
  tab.click("Undo")
  expect tab.value("People who must finish") == "12"
  expect tab.texts(css(".answer"))[0].ends_with("for your goal of 12.")
}

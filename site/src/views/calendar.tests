import json
import test_tabs { BrowserTab, css }
import ../testing/lab_studies { february, lab_session, morning_study }
import ../rules/example
import ../rules/study { Study }
import ../rules/term { Closure }
import ./helpers { download, open_with }

with test_tabs

fn shown_on(tab: BrowserTab, date: Str) -> List<Text> {
  tab.texts(css(".day:has([datetime='{date}']) li"))
}

test "the example's calendar has each day's slots and online sessions, and follows the design" {
  tab = open_with(example.nap_study(), step: "Timetable")
  expect tab.texts(css(".week h3")) == [
    "Week 1 1 to 7 February 2027",
    "Week 2 8 to 14 February 2027",
    "Week 3 15 to 17 February 2027",
  ]
  online = ["Nap", "Quiet rest", "Puzzles"].map(name => "Online {name} Session 2, 3 people")
  expect shown_on(tab, "2027-02-02")
    == [
      "13:00–14:00 Quiet rest Session 1, 3 people",
      "14:15–15:15 Puzzles Session 1, 3 people",
      "15:30–16:30 Nap Session 1, 3 people",
    ] + online
  expect shown_on(tab, "2027-02-06") == ["Lab closed"] + online
  expect (tab.count(css(".entry")), tab.count(css(".late"))) == (72, 0)

  tab.store(:local, "study", json.encode(morning_study(1, [lab_session(1, 120)])))
  expect shown_on(tab, "2027-02-02") == ["09:00–11:00 Condition 1 Session 1, 1 person"]
}

test "weeks begin on Monday, and closed days and late days are marked" {
  var study = example.nap_study()
  study.term.first_day = february(3)
  study.term.last_day = february(18)
  study.term.close(Closure { from: february(10), to: february(10) })
  tab = open_with(study, step: "Timetable")
  expect tab.texts(css(".week h3 small"))
    == ["3 to 7 February 2027", "8 to 14 February 2027", "15 to 20 February 2027"]
  expect tab.texts(css(".day:has(.note) time"))
    == ["Sat 6 Feb", "Sun 7 Feb", "Wed 10 Feb", "Sat 13 Feb", "Sun 14 Feb", "Sat 20 Feb"]
  expect tab.texts(css(".late:has(.badge) time")) == ["Fri 19 Feb", "Sat 20 Feb"]
  expect tab.texts(css(".answer")) == ["3 to 20 February 2027"]
}

test "a crowded day and a far-off week are drawn when she asks" {
  study = morning_study(1, [lab_session(1, 5), lab_session(2, 5, seats: 20, gap: 140)])
  tab = open_with(Study { ..study, goal: 20 }, step: "Timetable")
  expect tab.count(css(".entry")) == 16
  tab.click("4 more slots")
  expect shown_on(tab, "2027-02-01").last() == "10:35–10:40 Condition 1 Session 1, 1 person"
  tab.click("Show week 21")
  expect shown_on(tab, "2027-06-21") == ["09:00–09:05 Condition 1 Session 2, 20 people"]
}

fn csv_of(study: Study) -> Text {
  download(open_with(study, step: "Timetable"), "Download CSV", "timetable.csv")
}

test "the example's CSV goes by date, with each day's online sessions after its slots" {
  text = csv_of(example.nap_study())
  expect text.lines().size == 73 and text.ends_with("2027-02-17,,,2,Puzzles,3\n")
  expect text.starts_with("""
    date,start,end,session,condition,people
    2027-02-01,13:00,14:00,1,Nap,3
    2027-02-01,14:15,15:15,1,Quiet rest,3
    2027-02-01,15:30,16:30,1,Puzzles,3
    2027-02-02,13:00,14:00,1,Quiet rest,3
    2027-02-02,14:15,15:15,1,Puzzles,3
    2027-02-02,15:30,16:30,1,Nap,3
    2027-02-02,,,2,Nap,3
    2027-02-02,,,2,Quiet rest,3
    2027-02-02,,,2,Puzzles,3
    2027-02-03,13:00,14:00,1,Puzzles,3
    """)
}

test "a name is quoted if it needs to be, and can't run as a formula" {
  var study = example.nap_study()
  for at, name in ["Nap, short", `"Quiet" rest`, "=1+1"] { study.design.conditions[at].name = name }

  expect csv_of(study).lines()[1..4] == [
    `2027-02-01,13:00,14:00,1,"Nap, short",3`,
    `2027-02-01,14:15,15:15,1,"""Quiet"" rest",3`,
    `2027-02-01,15:30,16:30,1,"'=1+1",3`,
  ]
}

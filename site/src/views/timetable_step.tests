import test_tabs { BrowserTab, css, open_tab }
import ../rules/example
import ../rules/study { Study }
import ../rules/term { Opening }
import ../testing/saved_requests { opened, without_quarter_hour }
import ./helpers { download, enter, open_saved, open_step, open_with }

with test_tabs

const box = "Start slots on the quarter hour"

fn open_ticked(study: Study) -> BrowserTab {
  tab = open_with(study, step: "Timetable")
  tab.click(box)
  tab
}

fn starts_on(tab: BrowserTab, date: Str) -> List<Text> {
  tab.texts(css(".day:has([datetime='{date}']) .entry span")).map(it => it.first_bytes(5))
}

fn csv(tab: BrowserTab) -> Text { download(tab, "Download CSV", "timetable.csv") }

// It comes back to the Timetable step.
fn request(tab: BrowserTab) -> Text {
  tab.click("Request")
  text = download(tab, "Download", "study-request.txt")
  tab.click("Timetable")
  text
}

test "ticking the box adds a line to the example's request, and changes nothing else" {
  tab = open_step("Timetable")
  (slots, before) = (csv(tab), request(tab))
  expect not tab.is_checked(box) and not before.contains("Slots start")
  tab.click(box)
  reset = "Reset: 15 minutes between slots\n"
  expect csv(tab) == slots and before.contains(reset)
  expect request(tab) == before.replace(reset, "{reset}Slots start: On the quarter hour\n")
}

test "the box moves the slots but not the hours, and is undone and saved" {
  tab = open_step("Timetable")
  enter(tab, "Minutes to reset the room", "10")
  for (button, is_ticked) in [(box, true), ("Undo", false), ("Redo", true)] {
    tab.click(button)
    expect tab.is_checked(box) == is_ticked
    expect starts_on(tab, "2027-02-01")
      == if is_ticked { ["13:00", "14:15", "15:30"] } else { ["13:00", "14:10", "15:20"] }
    expect request(tab).contains("Lab hours: 36 in 36 slots, 1 to 17 February 2027\n")
  }

  tab.reload()
  tab.click("Timetable")
  expect tab.is_checked(box) and starts_on(tab, "2027-02-01") == ["13:00", "14:15", "15:30"]
}

test "the first slot waits for a quarter hour, and the request still gives the lab's own hours" {
  var study = example.nap_study()
  study.term.week = term.on_weekdays(Opening { opens: 13 * 60 + 5, closes: 17 * 60 })
  study.term.reset = 5
  tab = open_ticked(study)
  expect tab.texts(css(".entry"))[..3] == [
    "13:15–14:15 Nap Session 1, 3 people",
    "14:30–15:30 Quiet rest Session 1, 3 people",
    "15:45–16:45 Puzzles Session 1, 3 people",
  ]
  lines = request(tab).lines().map(line => Text(line))
  expect lines.has("Lab openings: Monday to Friday, 13:05 to 17:00")
  expect lines.has("Reset: 5 minutes between slots") and lines.has("Participant hours: 135")
}

test "the CSV has the quarter hours, and the waits aren't lab hours" {
  tab = open_ticked(opened(without_quarter_hour))
  expect request(tab).contains("Lab hours: 4.7 in 8 slots, ")
  expect csv(tab) == """
    date,start,end,session,condition,people
    2027-02-01,09:00,09:50,1,A,1
    2027-02-01,10:00,10:50,1,A,1
    2027-02-01,11:00,11:50,1,A,1
    2027-02-01,12:00,12:50,1,A,1
    2027-02-02,09:00,09:20,2,A,1
    2027-02-02,09:30,09:50,2,A,1
    2027-02-02,10:00,10:20,2,A,1
    2027-02-02,10:30,10:50,2,A,1

    """
}

test "sessions of two lengths share a day, in their usual order" {
  var study = Study { ..opened(without_quarter_hour), goal: 3 }
  study.design.sessions[0].tasks[0].minutes = 40
  study.term.reset = 0
  study.term.week[0] = Opening { opens: 9 * 60, closes: 10 * 60 }
  tab = open_ticked(study)
  expect request(tab).contains("Lab hours: 3 in 6 slots, ")
  expect csv(tab).lines()[1..] == [
    "2027-02-01,09:00,09:40,1,A,1",
    "2027-02-02,09:00,09:40,1,A,1",
    "2027-02-02,09:45,10:25,1,A,1",
    "2027-02-02,10:30,10:50,2,A,1",
    "2027-02-03,09:00,09:20,2,A,1",
    "2027-02-03,09:30,09:50,2,A,1",
  ]
}

test "an old request opens unticked, and without dates the box changes nothing in it" {
  tab = open_saved(without_quarter_hour, step: "Timetable")
  expect not tab.is_checked(box)
  expect starts_on(tab, "2027-02-01") == ["09:00", "09:57", "10:54", "11:51"]

  for field in ["First day", "Last day"] { tab.type(field, "") }

  before = request(tab)
  tab.click(box)
  expect tab.is_checked(box) and request(tab) == before
}

import test_tabs { css, open_tab }
import ./views/helpers { enter }

with test_tabs

test "the request is still there after a reload" {
  tab = open_tab("/")
  tab.type("Study title", "Stroop at dawn")
  tab.reload()
  expect tab.value("Study title") == "Stroop at dawn"
}

test "a request goes from blank to ready" {
  tab = open_tab("/")
  tab.click("start your own")
  tab.type("Study title", "Stroop at dawn")
  tab.click("Add a condition")
  tab.click("Add a task to session 1")
  tab.type("Name of task 1 of session 1", "Stroop")
  enter(tab, "Minutes for task 1 of session 1", "31")
  tab.type("To disclose about task 1 of session 1", "Deception")
  tab.click("Offer 1 credit")
  tab.click("Draft one from the design")
  tab.click("Go to Request")
  tab.type("Your name", "Ada")
  tab.type("Supervisor", "Dr. Who")
  tab.type("Ethics approval", "7")
  tab.type("Email", "ada")
  expect tab.texts(css(".message")) == [
    "The request needs a valid email address.",
    "43 of those who could take part are under 18, and may need a parent's permission.",
  ]

  tab.type("Email", "ada@example.edu")
  expect tab.has_text(css(".stamp"), "Ready to send")
  expect tab.has_text(css(".sheet"), "takes up to 35 minutes")
    and tab.has_text(css(".sheet"), "debriefing")

  // Twenty in each condition have to finish, and 10% of 22 would leave 19.8.
  expect tab.texts(css(".figures dd")) == ["46", "1,200", "35", "26.9"]
}

test "each step's Next button leads to the step after it" {
  tab = open_tab("/")
  for step in ["Recruits", "Timetable", "Eligibility", "Consent", "Request"] {
    tab.click("Next: {step}")
    expect tab.texts(css("[role=tab][aria-selected=true]")) == [Text(step)]
  }
}

test "every step fits a phone, with the most conditions and a long name" {
  set_time_limit(120s)
  tab = open_tab("/")
  tab.resize(360, 740)
  for _ in 0..5 { tab.click("Add a condition") }

  expect tab.is_disabled("Add a condition")
  tab.type("Name of condition 1", "Supercalifragilistic".repeat(4))
  for step in ["Design", "Recruits", "Timetable", "Eligibility", "Consent", "Request"] {
    tab.click(step)
    expect (step, tab.overflows_horizontally(css("html"))) == (step, false)
  }
}

test "random use doesn't break the page" {
  set_time_limit(120s)
  tab = open_tab("/")
  tab.click(each("Design", "Recruits", "Timetable", "Eligibility", "Consent", "Request"))
  tab.run_random_steps(30)
}

import test_tabs { css, open_tab, wait }
import ../testing/saved_requests { with_length_and_correction }
import ./helpers { checks_heading, download, enter, open_step }

with test_tabs

test "a removed session comes back with its tasks" {
  tab = open_tab("/")
  expect tab.is_disabled("Undo")
  tab.click("Remove session 1")
  tab.press("ctrl+z")
  expect tab.value("Name of task 3 of session 1") == "EEG setup"
  tab.click("Redo")
  expect tab.value("Name of task 1 of session 1") == "Delayed recall"
}

test "typing is undone a burst at a time" {
  tab = open_tab("/")
  tab.type("Study title", "N")
  tab.type("Study title", "Naps")
  wait(2s)
  tab.type("Study title", "Naps!")
  tab.type("Name of condition 1", "Doze")
  tab.click("Undo")
  expect (tab.value("Study title"), tab.value("Name of condition 1")) == ("Naps!", "Nap")
  tab.click("Undo")
  expect tab.value("Study title") == "Naps"
  tab.click("Undo")
  expect tab.is_disabled("Undo")
}

test "the age slider follows Undo" {
  tab = open_step("Eligibility")
  tab.type("Oldest", "22")
  tab.click("Undo")
  expect tab.value("Oldest") == "30" and tab.is_visible("18 to 30")
}

test "two tabs share the request, and neither can undo the other's work" {
  first = open_tab("/")
  second = open_tab("/")
  first.click("Say “60 minutes”")
  second.click("Say “1.5 credits”")
  first.type("Study title", "Naps")
  first.click("Undo")
  expect first.is_disabled("Undo") and second.is_disabled("Undo")
  expect checks_heading(first) == "1 problem to fix"
}

test "a double click makes one fix" {
  tab = open_tab("/")
  tab.double_click("Say “60 minutes”")
  expect checks_heading(tab) == "2 problems to fix"
}

test "a saved copy opens again, after a blank request has replaced it" {
  tab = open_tab("/")
  tab.type("Study title", "Naps")
  tab.click("Save a copy")
  tab.click("New")
  tab.click("Blank request")
  expect tab.texts(css(".figures dd")) == ["45", "1,200", "0", "0"]

  tab.add_file("copy.json", "application/json", tab.downloads()[0].body)
  tab.type(css("input[type=file]"), "copy.json")
  expect tab.value("Study title") == "Naps"
  expect tab.texts(css(".figures dd")) == ["108", "563", "75", "135"]
}

test "a saved copy keeps the names that files have always had, and opens with its correction" {
  tab = open_tab("/")
  enter(tab, "Length to advertise for session 1", "90")
  tab.click("Consent")
  tab.type("Subject of figure 3", "each session")
  expect download(tab, "Save a copy", "study-request.json") == with_length_and_correction

  other = open_tab("/", browser: "other")
  other.add_file("copy.json", "application/json", with_length_and_correction.bytes)
  other.type(css("input[type=file]"), "copy.json")
  expect other.value("Length to advertise for session 1") == "90"
  other.click("Consent")
  expect other.texts(css(".figure:has(.badge) :is(strong, option:checked, .badge)"))
    == ["“15 minutes”", "each session", "Corrected"]
}

test "a file that isn't a sound request is refused" {
  text = each(
    "hello",
    "\{}",
    `{"design":{"conditions":[],"sessions":[{"id":1}]}}`,
    `{"design":{"conditions":[{"id":1},{"id":1}],"sessions":[{"id":1}]}}`,
    `{"design":{"conditions":[{"id":1}],"sessions":[{"id":1}]},"dropout":100}`,
  )
  tab = open_tab("/")
  tab.add_file("bad.json", "application/json", text.bytes)
  tab.type(css("input[type=file]"), "bad.json")
  expect tab.is_visible("That file isn't a request that was saved from this page.")
  expect tab.is_disabled("Undo")
}

test "the page says so if what was saved can't be read" {
  tab = open_tab("/")
  tab.store(:local, "study", "oops")
  tab.reload()
  expect tab.has_text(css(".notice"), "couldn't be read")
}

test "a request that was replaced can be had back after a reload" {
  tab = open_tab("/")
  tab.type("Study title", "Naps")
  tab.click("New")
  tab.click("Blank request")
  tab.reload()
  tab.click("New")
  tab.click("The one you had before")
  expect tab.value("Study title") == "Naps"
}

// The page's own blank and example are nobody's work, so passing through them loses nothing.
test "however a request is replaced, another tab can bring it back, and then swap again" {
  ways = each(["Blank request"], ["The example"], ["Blank request", "The example"], ["Open"])
  first = open_tab("/")
  first.type("Study title", "Naps")
  first.add_file(
    "other.json",
    "application/json",
    json.encode(Study { ..Study(), title: "Other" }).bytes,
  )
  for way in ways {
    if way == "Open" {
      first.type(css("input[type=file]"), "other.json")
    } else {
      first.click("New")
      first.click(way)
    }
  }

  second = open_tab("/")
  second.type("Study title", "Dreams")
  for title in ["Naps", "Dreams"] {
    second.click("New")
    second.click("The one you had before")
    expect (first.value("Study title"), second.value("Study title")) == (title, title)
  }
}

test "the example with no dates doesn't push out the request that she had before" {
  tab = open_tab("/")
  tab.store(:local, "set_aside", json.encode(Study { ..Study(), title: "Mine" }))
  tab.store(:local, "study", json.encode(example.undated_nap_study()))
  for choice in ["Blank request", "The one you had before"] {
    tab.click("New")
    tab.click(choice)
  }

  expect tab.value("Study title") == "Mine"
}

import test_tabs { css, open_tab }

with test_tabs

test "what's copied and downloaded is what the page shows" {
  tab = open_tab("/")
  tab.click("Request")
  tab.type("Your name", "Ada Byron")
  tab.type("Supervisor", " ")
  expect tab.texts(css(".letter dd"))[..4]
    == ["Ada Byron", "m.okafor@example.edu", "Not given", "PSY-0412"]
  expect tab.has_text(css(".stamp"), "Draft, with open problems")

  tab.click("Copy as text")
  text = tab.copied() else panic("nothing was copied")
  flat = text.words().list().join(" ")
  labels = tab.texts(css(".letter dt"))
  for at, value in tab.texts(css(".letter dd")) { expect flat.contains("{labels[at]}: {value}") }

  tab.click("Download")
  expect tab.downloads().map(file => (file.name, file.text())) == [("study-request.txt", text)]
}

test "only the request is printed" {
  tab = open_tab("/")
  tab.click("Request")
  controls = [".bar", ".steps", ".details", ".exports", ".checks"]
  expect controls.all(selector => tab.is_visible(css(selector)))
  tab.set_printing(true)
  expect tab.is_visible(css(".letter"))
    and not controls.any(selector => tab.is_visible(css(selector)))
}

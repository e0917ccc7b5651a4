// Steps that the tests of several views take. Their studies are in ../testing.
import json
import test_tabs { BrowserTab, css, open_tab }
import ../rules/study { Study }
import ../testing/studies { mended_example }

// The first visit's example, on the step that has this label.
pub fn open_step(step: Str) -> BrowserTab {
  tab = open_tab("/")
  tab.click(step)
  tab
}

// The page as it opens when the browser has kept this text.
pub fn open_saved(saved: Str, step: Str = "Design") -> BrowserTab {
  tab = open_tab("/")
  tab.store(:local, "study", saved)
  tab.reload()
  tab.click(step)
  tab
}

pub fn open_with(study: Study, step: Str = "Design") -> BrowserTab {
  open_saved(json.encode(study), step: step)
}

pub fn press_example_buttons(tab: BrowserTab) {
  for fix in ["Say “60 minutes”", "Say “1.5 credits”", "Add a sentence"] {
    tab.click(css(".checks button", text: fix))
  }
}

// The first visit after its three buttons, on the Consent step.
pub fn open_mended() -> BrowserTab {
  tab = open_step("Consent")
  press_example_buttons(tab)
  expect tab.value("Consent sheet") == mended_example().sheet
  expect checks_heading(tab) == "Ready to send"
  tab
}

// A number is stored when the person has finished typing it.
pub fn enter(tab: BrowserTab, field: Str, text: Str) {
  tab.type(field, text)
  tab.press("enter")
}

pub fn checks_heading(tab: BrowserTab) -> Text { tab.texts(css(".checks h2")).join("") }

// Presses a button, which has to download just one file, of this name.
pub fn download(tab: BrowserTab, button: Str, name: Str) -> Text {
  earlier = tab.downloads().size
  tab.click(button)
  expect tab.downloads()[earlier..].map(file => file.name) == [Text(name)]
  tab.downloads()[earlier].text()
}

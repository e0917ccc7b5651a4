import json
import test_tabs { BrowserTab, open_tab }
import ../rules/study { Study }

// A number is stored when the person has finished typing it.
pub fn enter(tab: BrowserTab, field: Str, text: Str) {
  tab.type(field, text)
  tab.press("enter")
}

pub fn open_with(study: Study) -> BrowserTab {
  tab = open_tab("/")
  tab.store(:local, "study", json.encode(study))
  tab.reload()
  tab
}

import test_tabs { BrowserTab }

// A number is stored when the person has finished typing it.
pub fn enter(tab: BrowserTab, field: Str, text: Str) {
  tab.type(field, text)
  tab.press("enter")
}

import test_tabs { open_tab }

with test_tabs

test "the request is still there after a reload" {
  tab = open_tab("/")
  tab.type("Study title", "Stroop at dawn")
  tab.reload()
  expect tab.value("Study title") == "Stroop at dawn"
}

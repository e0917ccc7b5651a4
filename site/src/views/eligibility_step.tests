import test_tabs { BrowserTab, css, open_tab }
import ../rules/pool
import ../rules/prescreen { Answer, Member }

with test_tabs

fn open_eligibility() -> BrowserTab {
  tab = open_tab("/")
  tab.click("Eligibility")
  tab
}

// The example's five requirements, written out again without the screening code.
fn failures(member: Member) -> List<Bool> {
  refused = [Answer.learning, :short_sleep, :much_caffeine, :medicated]
  [member.age < 18 or member.age > 30] + refused.map(answer => member.answers.has(answer))
}

fn expect_eligible(tab: BrowserTab, count: Int) {
  expect tab.texts(css(".answer strong")) == ["{count.with_commas()} of 1,200 could take part."]
}

test "the counts are those of a plain pass over the pool" {
  tab = open_eligibility()
  rows = pool.synthetic().map(failures)
  expect_eligible(tab, rows.count(row => not row.has(true)))
  for at in 0..5 {
    alone = rows.count(row => row[at] and row.count(it => it) == 1)
    expect tab.texts(css(".excludes"))[at] == "Excludes {rows.count(row => row[at])}"
    expect tab.texts(css(".alone"))[at] == "Drop it to win back {alone}"
  }
}

test "refusing more answers changes which requirement excludes the most" {
  tab = open_eligibility()
  expect tab.texts(css(".name:has(.badge) strong")) == ["Caffeine"]
  tab.click("English: accept Fluent")
  expect tab.texts(css(".name:has(.badge) strong")) == ["English"]
  tab.click("English: accept First language")
  expect_eligible(tab, 0)
}

test "requirements are dropped and added, and the ages follow the slider" {
  tab = open_eligibility()
  for label in ["Age", "English", "Usual sleep", "Caffeine", "Medication"] {
    tab.click("Drop {label}")
  }

  expect_eligible(tab, 1200)
  tab.click("Add a requirement")
  tab.click("Age")
  expect tab.is_visible("18 or older")
  tab.type("Oldest", "19")
  expect tab.is_visible("18 to 19")
  expect_eligible(tab, pool.synthetic().count(member => member.age is 18 | 19))
}

import test_tabs { BrowserTab, css, open_tab }
import ../rules/pool
import ../rules/prescreen { Answer, Member }
import ./helpers { open_step }

with test_tabs

// The example's five requirements, written out again without the screening code.
fn failures(member: Member) -> List<Bool> {
  refused = [Answer.learning, :short_sleep, :much_caffeine, :medicated]
  [member.age < 18 or member.age > 30] + refused.map(answer => member.answers.has(answer))
}

fn expect_eligible(tab: BrowserTab, count: Int) {
  expect tab.texts(css(".answer strong")) == ["{count.with_commas()} of 1,200 could take part."]
}

test "the counts are those of a plain pass over the pool" {
  tab = open_step("Eligibility")
  rows = pool.synthetic().map(failures)
  expect_eligible(tab, rows.count(row => not row.has(true)))
  for at in 0..5 {
    alone = rows.count(row => row[at] and row.count(it => it) == 1)
    expect tab.texts(css(".excludes"))[at] == "Excludes {rows.count(row => row[at])}"
    expect tab.texts(css(".alone"))[at] == "Drop it to win back {alone}"
  }
}

test "refusing more answers changes which requirement excludes the most" {
  tab = open_step("Eligibility")
  expect tab.texts(css(".name:has(.badge) strong")) == ["Caffeine"]
  tab.click("English: accept Fluent")
  expect tab.texts(css(".name:has(.badge) strong")) == ["English"]
  tab.click("English: accept First language")
  expect_eligible(tab, 0)
}

test "requirements are dropped and added, and the ages follow the slider" {
  tab = open_step("Eligibility")
  for label in ["Age", "English", "Usual sleep", "Caffeine", "Medication"] {
    tab.click("Drop {label}")
  }

  expect_eligible(tab, 1200)
  tab.click("Add a requirement")
  tab.click("Age")
  expect tab.is_visible("18 or older")
  tab.type("Oldest", "19")
  expect tab.is_visible("18 to 19")
  expect_eligible(tab, pool.synthetic().count(member => member.age is 18 | 19))
}

fn dots_in(tab: BrowserTab, selector: Str) -> List<Text> {
  path = tab.attribute(css(selector), "d") else panic("it has no dots")
  path.split('M').list()[1..].map(dot => Text(dot))
}

test "everyone has one dot, and a requirement lights up all whom it excludes" {
  tab = open_step("Eligibility")
  rows = pool.synthetic().map(failures)
  bands = ["needed", "spare", "tint-0", "tint-1", "tint-2", "tint-3", "tint-4", "several"]
  dots = bands.map(band => dots_in(tab, "figure path.{band}"))
  expect dots.sum(band => band.size) == 1200 and Set.of(dots.flat_map(band => band)).size == 1200
  expect dots[0].size == 108 and dots[1].size == rows.count(row => not row.has(true)) - 108
  expect dots[7].size == rows.count(row => row.count(it => it) > 1)
  expect tab.texts(css(".key b")) == dots.map(band => "{band.size}")

  tab.hover(css("li.tint-2"))
  expect tab.count(css("figure path.dim")) == 7
  expect dots[4].size + dots_in(tab, "path.shared").size == rows.count(row => row[2])
}

test "the table says why each member is excluded" {
  tab = open_step("Eligibility")
  tab.click("Show the members")
  first_page = pool.synthetic()[..25].map(failures)
  expect tab.texts(css("tbody td:nth-child(3)")).map(status => status.ends_with("Excluded"))
    == first_page.map(row => row.has(true))
  expect tab.texts(css("tbody td:nth-child(4)"))
      .map(reasons => reasons.contains("Usual sleep (Under 6 hours)"))
    == first_page.map(row => row[2])
}

test "a bar is solid for those excluded alone, on the scale of the toughest requirement" {
  tab = open_step("Eligibility")

  // Age excludes 66 alone and 58 with others, and caffeine excludes 297.
  expect tab.attribute(css("li.tint-0 .bar :first-child"), "style") == "width: 22%;"
  expect tab.attribute(css("li.tint-0 .bar .shared"), "style") == "width: 19%;"
}

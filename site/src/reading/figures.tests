import ./sentences

fn amounts(text: Str) -> List<Amount> {
  sentences.split(text).flat_map(find).map(figure => figure.amount)
}

test "the ways that people write a length of time" {
  cases = [
    ("30 minutes", 30),
    ("45min", 45),
    ("a 20-minute task", 20),
    ("Forty-five minutes", 45),
    ("twenty five mins", 25),
    ("a hundred and ten minutes", 110),
    ("1,200 minutes", 1200),
    ("an hour", 60),
    ("1.5 hours", 90),
    ("1,5 h", 90),
    (".5 hr", 30),
    ("1½ hours", 90),
    ("1 1/2 hours", 90),
    ("one and a half hours", 90),
    ("an hour and a half", 90),
    ("an hour and a quarter", 75),
    ("two hundred minutes", 200),
    ("half an hour", 30),
    ("a half-hour", 30),
    ("1/2 hour", 30),
    ("a quarter of an hour", 15),
    ("three-quarters of an hour", 45),
    ("1 hour and 15 minutes", 75),
    ("1h 5min", 65),
    ("a couple of hours", 120),
    ("30\nminutes", 30),
    ("thirty (30) minutes", 30),
    ("30+ minutes", 30),
    ("30 or so minutes", 30),
    ("1:30 hours", 90),
    ("1h30", 90),
    ("1h 30 min", 90),
  ]
  for (text, minutes) in cases { expect (text, amounts(text)) == (text, [:minutes(minutes)]) }
}

test "a range counts as its upper end" {
  for text in [
    "30–60 minutes",
    "30 to 60 minutes",
    "half an hour to an hour",
    "between 30 minutes and 1 hour",
  ] {
    expect (text, amounts(text)) == (text, [:minutes(60)])
  }
}

test "credits and sessions" {
  expect amounts("1.5 research credits, or half a credit") == [:credits(1.5), :credits(0.5)]
  expect amounts("two 30-minute sessions") == [:sessions(2), :minutes(30)]
  expect amounts("one (1) credit") == [:credits(1)]
  expect amounts("a single visit") == [:sessions(1)]
}

test "other numbers aren't figures" {
  expect amounts(
    "Take a minute. Bring a credit card to a session in room 30. Call 99999999999999999999 h."
  ) == []
}

test "no text upsets the reader" (text: Text) { _ = amounts(text) }

test "a number is read however it's dressed" (number: u8) {
  for (before, after) in [("", ""), ("___", "___"), ("__ ", " __"), ("**", "**"), ("[", "]")] {
    dressed = "{before}{number}{after}"
    for (words, amount) in [
      ("It takes # minutes.", Amount.minutes(number)),
      ("It takes # hours.", :minutes(Int(number) * 60)),
      ("You get # credits.", :credits(Credits.units(Int(number) * 100))),
      ("You get # bonus psychology credits.", :credits(Credits.units(Int(number) * 100))),
      ("Credit: #\nPlace: the lab", :credits(Credits.units(Int(number) * 100))),
      ("There are # weekly study sessions.", :sessions(number)),
      ("It's a #-session study.", :sessions(number)),
      ("It's a #-part experiment.", :sessions(number)),
    ] {
      text = words.replace("#", dressed)
      expect (text, amounts(text)) == (text, [amount])
    }
  }
}

test "a share of an hour is never read as the whole hour" {
  (share, minutes) = each(("1/3", 20), ("⅓", 20), ("2/3", 40), ("⅔", 40), ("3/4", 45), ("0.25", 15))
  for unit in ["hour", "of an hour"] { expect amounts("{share} {unit}") == [:minutes(minutes)] }
}

test "a number that counts only some of the sessions, or something else, is no figure" {
  expect amounts("There is one lab session, and a survey in three parts. You score 5 points.") == []
  expect amounts("Come to the day 1 testing session.\n\n1 - Session in the lab") == []
  expect amounts("Credit: 2 working days after session 1 earns credit.") == []
}

expect amounts("Session 2 ______ minutes. PSY 101 class credit is available.") == []

// Each makes sense by itself, as a line or a cell. None starts with a unit, such as "an hour", that
// a number could wrap before.
const cells: List<Text> = [
  "1", "2", "30", "one", "three", "twenty", "one hundred", "Session 1", "1h", "1 hour",
  "just an hour", "2 credits", "1/2", "½", "1/2 hour", "¼ hr", "half an hour", "quarter of an hour",
  "1/2 credit", "15 minutes", "**15** min", "five minutes", "ten credits", "1 1/2 hours",
  "1 hour 5 minutes",
]

const breaks: List<Text> = ["\t", "\n", " \t ", "\t\t", "\r\n", "\r", "\u{b}", "\u{2028}"]

type Cell = Int where 0 <= it < 25
type Break = Int where 0 <= it < 8
type Cells = List<(Cell, Break)> where it.size <= 8

fn times_and_credits(text: Str) -> List<Amount> {
  amounts(text).filter(it => it is not :sessions(_))
}

test "lines and cells give just the figures that each gives alone" (picks: Cells) {
  text = picks.map(((cell, gap)) => cells[cell] + breaks[gap]).join("")
  expect (text, times_and_credits(text)) == (text, picks.flat_map(it => amounts(cells[it.0])))
}

test "so does every pair of them" {
  gap = each("\t", "\n")
  for left in cells {
    for right in cells {
      text = "{left}{gap}{right}"
      expect (text, times_and_credits(text)) == (text, amounts(left) + amounts(right))
    }
  }
}

test "“and” joins numbers over a break, and a number may wrap before its unit" {
  (words, minutes) = each(
    ("1 hour and 15 minutes", 75),
    ("one and a half hours", 90),
    ("an hour and a half", 90),
    ("a hundred and ten minutes", 110),
    ("three quarters of an hour", 45),
  )
  for at in 0..words.size {
    if words[at] != ' ' { continue }
    text = "{words[..at]}\n{words[at + 1..]}"
    expect (text, amounts(text)) == (text, [:minutes(minutes)])
  }
}

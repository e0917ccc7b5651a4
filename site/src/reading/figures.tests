import ./sentences

fn amounts(text: Str) -> List<Amount> {
  sentences.split(text).flat_map(find).map(figure => figure.amount)
}

test "the ways that people write a length of time" {
  cases = [
    ("30 minutes", 30),
    ("45min", 45),
    ("a 20-minute task", 20),
    ("Forty-five minutes", 45),
    ("twenty five mins", 25),
    ("a hundred and ten minutes", 110),
    ("1,200 minutes", 1200),
    ("an hour", 60),
    ("1.5 hours", 90),
    ("1,5 h", 90),
    (".5 hr", 30),
    ("1½ hours", 90),
    ("1 1/2 hours", 90),
    ("one and a half hours", 90),
    ("an hour and a half", 90),
    ("an hour and a quarter", 75),
    ("two hundred minutes", 200),
    ("half an hour", 30),
    ("a half-hour", 30),
    ("1/2 hour", 30),
    ("a quarter of an hour", 15),
    ("three-quarters of an hour", 45),
    ("1 hour and 15 minutes", 75),
    ("1h 5min", 65),
    ("a couple of hours", 120),
    ("30\nminutes", 30),
    ("thirty (30) minutes", 30),
    ("30+ minutes", 30),
    ("30 or so minutes", 30),
    ("1:30 hours", 90),
    ("1h30", 90),
    ("1h 30 min", 90),
  ]
  for (text, minutes) in cases { expect (text, amounts(text)) == (text, [:minutes(minutes)]) }
}

test "a range counts as its upper end" {
  for text in [
    "30–60 minutes",
    "30 to 60 minutes",
    "half an hour to an hour",
    "between 30 minutes and 1 hour",
  ] {
    expect (text, amounts(text)) == (text, [:minutes(60)])
  }
}

test "credits and sessions" {
  expect amounts("1.5 research credits, or half a credit") == [:credits(1.5), :credits(0.5)]
  expect amounts("two 30-minute sessions") == [:sessions(2), :minutes(30)]
  expect amounts("one (1) credit") == [:credits(1)]
  expect amounts("a single visit") == [:sessions(1)]
}

test "other numbers aren't figures" {
  expect amounts(
    "Take a minute. Bring a credit card to a session in room 30. Call 99999999999999999999 h."
  ) == []
}

test "no text upsets the reader" (text: Text) { _ = amounts(text) }

test "a number is read however it's dressed" (number: u8) {
  for (before, after) in [("", ""), ("___", "___"), ("__ ", " __"), ("**", "**"), ("[", "]")] {
    dressed = "{before}{number}{after}"
    for (words, amount) in [
      ("It takes # minutes.", Amount.minutes(number)),
      ("It takes # hours.", :minutes(Int(number) * 60)),
      ("You get # credits.", :credits(Credits.units(Int(number) * 100))),
      ("You get # bonus psychology credits.", :credits(Credits.units(Int(number) * 100))),
      ("Credit: #\nPlace: the lab", :credits(Credits.units(Int(number) * 100))),
      ("There are # weekly study sessions.", :sessions(number)),
      ("It's a #-session study.", :sessions(number)),
      ("It's a #-part experiment.", :sessions(number)),
    ] {
      text = words.replace("#", dressed)
      expect (text, amounts(text)) == (text, [amount])
    }
  }
}

test "a share of an hour is never read as the whole hour" {
  (share, minutes) = each(("1/3", 20), ("⅓", 20), ("2/3", 40), ("⅔", 40), ("3/4", 45), ("0.25", 15))
  for unit in ["hour", "of an hour"] { expect amounts("{share} {unit}") == [:minutes(minutes)] }
}

test "a number that counts only some of the sessions, or something else, is no figure" {
  expect amounts("There is one lab session, and a survey in three parts. You score 5 points.") == []
  expect amounts("Come to the day 1 testing session.\n\n1 - Session in the lab") == []
  expect amounts("Credit: 2 working days after session 1 earns credit.") == []
}

expect amounts("Session 2 ______ minutes. PSY 101 class credit is available.") == []

// Each makes sense by itself, as a line or a cell. None starts with a unit, such as "an hour", that
// a number could wrap before.
const cells: List<Text> = [
  "1", "2", "30", "one", "three", "twenty", "one hundred", "Session 1", "1h", "1 hour",
  "just an hour", "2 credits", "1/2", "½", "1/2 hour", "¼ hr", "half an hour", "quarter of an hour",
  "1/2 credit", "15 minutes", "**15** min", "five minutes", "ten credits", "1 1/2 hours",
  "1 hour 5 minutes",
]

const breaks: List<Text> = ["\t", "\n", " \t ", "\t\t", "\r\n", "\r", "\u{b}", "\u{2028}"]

type Cell = Int where 0 <= it < 25
type Break = Int where 0 <= it < 8
type Cells = List<(Cell, Break)> where it.size <= 8

fn times_and_credits(text: Str) -> List<Amount> {
  amounts(text).filter(it => it is not :sessions(_))
}

test "lines and cells give just the figures that each gives alone" (picks: Cells) {
  text = picks.map(((cell, gap)) => cells[cell] + breaks[gap]).join("")
  expect (text, times_and_credits(text)) == (text, picks.flat_map(it => amounts(cells[it.0])))
}

test "so does every pair of them" {
  gap = each("\t", "\n")
  for left in cells {
    for right in cells {
      text = "{left}{gap}{right}"
      expect (text, times_and_credits(text)) == (text, amounts(left) + amounts(right))
    }
  }
}

test "“and” joins numbers over a break, and a number may wrap before its unit" {
  (words, minutes) = each(
    ("1 hour and 15 minutes", 75),
    ("one and a half hours", 90),
    ("an hour and a half", 90),
    ("a hundred and ten minutes", 110),
    ("three quarters of an hour", 45),
  )
  for at in 0..words.size {
    if words[at] != ' ' { continue }
    text = "{words[..at]}\n{words[at + 1..]}"
    expect (text, amounts(text)) == (text, [:minutes(minutes)])
  }
}

// Each figure as its words and its amount.
fn readings(text: Str) -> List<(Text, Amount)> {
  sentences.split(text).flat_map(sentence => find(sentence).map(figure => {
    (from, to) = sentence.span(figure.first, figure.end)
    (Text(text[from..to]), figure.amount)
  }))
}

const counts: List<Text> = ["", "one", "two", "three", "four", "five", "six", "seven"]

// Each is a number of parts, and the word for one of them.
const parts: List<(Int, Text)> = [
  (2, "half"), (3, "third"), (4, "quarter"), (4, "fourth"), (5, "fifth"), (6, "sixth"),
  (8, "eighth"), (10, "tenth"), (12, "twelfth"), (16, "sixteenth"), (20, "twentieth"),
  (24, "twenty-fourth"), (32, "thirty-second"), (100, "hundredth"),
]

const signs: List<(Int, Int, Text)> = [
  (1, 2, "½"), (1, 3, "⅓"), (2, 3, "⅔"), (1, 4, "¼"), (3, 4, "¾"), (2, 5, "⅖"), (3, 8, "⅜"),
  (1, 2, "¹\u{2044}₂"), (3, 4, "³\u{2044}₄"), (4, 5, "⁴\u{2044}₅"),
]

// The ways to write a fraction, each with whether it's in digits.
fn spellings(count: Int, size: Int, name: Str) -> List<(Text, Bool)> {
  named = if count == 1 { name } else { "{name}s" }
  var found: List<(Text, Bool)> = [
    ("{counts[count]} {named}", false),
    ("{counts[count]}-{named}", false),
  ]
  for slash in ["/", "\u{2044}", "\u{2215}", " / "] { found.push(("{count}{slash}{size}", true)) }

  for sign in signs {
    if (sign.0, sign.1) == (count, size) { found.push((sign.2, true)) }
  }

  found
}

// The ways to write it, as the # in each phrase, after this whole number.
fn phrases(whole: Int, is_in_digits: Bool) -> List<Text> {
  if whole == 0 {
    return [
      "# hour",
      "#-hour",
      "# of an hour",
      "# of one hour",
      "# of 1 hr",
      "# an hour",
      "**#** of an hour",
      "# credit",
      "# of a credit",
      "# of one research credit",
    ]
  }

  var leads: List<Text> = [
    "{counts[whole]} and #",
    "{whole} and #",
    "{counts[whole]}-and-#",
    "{whole} & #",
  ]
  if is_in_digits { leads.extend(["{whole} #", "{whole}-#"]) }
  leads.flat_map(lead => ["{lead} hours", "{lead} of an hour", "{lead} credits"])
    + ["{whole} hours and #", "{counts[whole]} credits and #"]
}

test "a half, a third or a quarter is read whole, and any other fraction isn't read" {
  (size, name) = parts[each(0..parts.size)]
  for count in 1..min(size, 5) {
    for (fraction, is_in_digits) in spellings(count, size, name) {
      for whole in 0..=2 {
        for phrase in phrases(whole, is_in_digits) {
          words = phrase.replace("#", fraction)
          amount: Amount = if words.contains("credit") {
            :credits(Credits.units(whole * 100 + (count * 100).ceil_div(size)))
          } else {
            :minutes(whole * 60 + count * 60 / size)
          }

          expected: List<(Text, Amount)> = if size <= 4 { [(words, amount)] } else { [] }
          expect (words, readings("It is {words}, in all.")) == (words, expected)
        }
      }
    }
  }
}

test "other ways to write a share are read whole too" {
  (words, minutes) = each(
    ("a fourth of an hour", 15),
    ("3 quarters of an hour", 45),
    ("three quarter of an hour", 45),
    ("three-quarter-hour", 45),
    ("three-quarters-of-an-hour", 45),
    ("2/3rds of an hour", 40),
    ("a 3rd of an hour", 20),
    ("five quarters of an hour", 75),
    ("3/2 hours", 90),
    ("one half (1/2) of an hour", 30),
    ("0.5 of one hour", 30),
    ("one and half hours", 90),
    ("1 and a 1/2 hours", 90),
    ("one and a third hours", 80),
    ("an hour and a third", 80),
    ("an hour and half", 90),
    ("ten minutes and a half", 10),
    ("one and one-\nhalf hours", 90),
    ("a third to two thirds of an hour", 40),
    ("1 to 1-1/2 hours", 90),
  )
  expect readings("It takes {words} in all.") == [(Text(words), :minutes(minutes))]
}

test "or else not at all" {
  words = each(
    "a tenth of an hour",
    "a good third of an hour",
    "a few tenths of an hour",
    "a fraction of an hour",
    "75% of an hour",
    "75 percent of one credit",
    "half of twenty-five minutes",
    "0.4 of 2 hours",
    "two fifths (2/5) of an hour",
    "two-fifths-hour-long",
    "11\u{2044}2 hours",
    "point five hours",
    "one point two five credits",
    "an hour and a fifth",
  )
  expect readings("It takes {words} in all.") == []
}

test "a number isn't made into a fraction by the words near it" {
  (text, quotes) = each(
    ("1 credit for session 1 and 1/2 credits for session 2", "1 credit, 1/2 credits"),
    ("An hour in session one and a quarter of an hour later", "An hour, a quarter of an hour"),
    ("Session 1-1/2 hour", "1/2 hour"),
    ("Trial 1 - 1/2 hour", "1/2 hour"),
    ("Session 1 half an hour", "half an hour"),
    ("Session one\thalf an hour", "half an hour"),
    ("Session 1 / 2 hours", "2 hours"),
    ("60 minutes / 1 credit", "60 minutes, 1 credit"),
    ("You get $5 and 1/2 credit", "1/2 credit"),
    ("Come at 2 and half an hour later you leave", "half an hour"),
    ("The first takes less, and the second session one and a half hours", "one and a half hours"),
    ("It takes an hour and 1/2 credit is given", "an hour, 1/2 credit"),
    ("It takes an hour and half of you will nap", "an hour"),
    ("It takes an hour and two thirds of you will nap", "an hour"),
    ("You get a credit and a half, or $7.50 an hour", "a credit and a half, an hour"),
    ("It takes an hour and a third session is optional", "an hour"),
    ("It takes an hour and a half of the day", "an hour and a half"),
    ("You get 1 credit and a half-price coffee", "1 credit"),
    ("It has 5 minutes and a thirty-second break", "5 minutes"),
    ("There are three quarter-hour sessions", "three, quarter-hour"),
    ("It has two halves of 30 minutes", "30 minutes"),
    ("The second half of 30 minutes and the third of 15 minutes", "30 minutes, 15 minutes"),
    ("There is a third hour-long session and a fourth credit", "hour"),
    ("At that point five minutes are left", "five minutes"),
    ("1 point\t5 minutes, and at each point 0.5 credits", "5 minutes, 0.5 credits"),
  )
  expect readings(text).map(it => it.0).join(", ") == quotes
}

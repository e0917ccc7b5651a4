// Reads a number that's written in digits or in words.
import ./sentences { Sentence }

// `end` is the position of the first token after the number.
pub data Number { hundredths: Int, end: Int }

const small_numbers: List<Text> = [
  "zero", "one", "two", "three", "four", "five", "six", "seven", "eight", "nine", "ten", "eleven",
  "twelve", "thirteen", "fourteen", "fifteen", "sixteen", "seventeen", "eighteen", "nineteen",
]

const tens: List<Text> = [
  "twenty", "thirty", "forty", "fifty", "sixty", "seventy", "eighty", "ninety",
]

// Anything longer is a phone number or the like, and might overflow.
const longest_numeral = 7

// Thirds are rounded up, so that a third of an hour comes to 20 minutes.
table fraction(word: Str) -> Int? {
  "½" or "1/2" => 50
  "¼" or "1/4" => 25
  "¾" or "3/4" => 75
  "⅓" or "1/3" => 34
  "⅔" or "2/3" => 67
  _            => none
}

pub fn is_mark(word: Str) -> Bool { word is "_" | "*" | "[" | "]" }

// A stop in the middle of a sentence is an abbreviation's, as in "approx."
pub fn is_hedge(word: Str) -> Bool {
  word is "about" | "around" | "roughly" | "approximately" | "approx" | "." | "~"
}

fn past_marks(sentence: Sentence, at: Int) -> Int {
  var end = at
  while is_mark(sentence.word(end)) { end += 1 }

  end
}

// This takes in the marks around "__30__" or "[30]". One that isn't closed is a bullet or the like.
pub fn read(sentence: Sentence, at: Int) -> Number? {
  start = if is_mark(sentence.word(at - 1)) { at } else { past_marks(sentence, at) }
  number = try unmarked_at(sentence, start)
  if start == at { return number }
  end = past_marks(sentence, number.end)
  if end == number.end { none } else { Number { ..number, end } }
}

// This takes in what may stand between a number and its unit: "thirty (30)", "30+" or "30 or so".
fn unmarked_at(sentence: Sentence, at: Int) -> Number? {
  number = try bare_at(sentence, at)
  if sentence.word(number.end) == "("
      and bare_at(sentence, number.end + 1) is some(again)
      and sentence.word(again.end) == ")" {
    return Number { hundredths: min(number.hundredths, again.hundredths), end: again.end + 1 }
  }

  is_rough = sentence.has_at(number.end, ["or", "so"])
  Number { ..number, end: if is_rough { number.end + 2 } else { past(sentence, number.end, "+") } }
}

fn bare_at(sentence: Sentence, at: Int) -> Number? {
  if fraction_at(sentence, at) is some(part) { return part }

  whole = numeral_at(sentence, at) else try spelled_at(sentence, at)
  part = added_fraction(sentence, whole.end) else return whole
  Number { hundredths: whole.hundredths + part.hundredths, end: part.end }
}

// Whether the number that starts at `next` may be added to what stops at `end`. Separate lines and
// cells are separate numbers, unless "and" joins them.
pub fn may_add(sentence: Sentence, end: Int, next: Int) -> Bool {
  sentence.word(next - 1) == "and" or sentence.are_together(end - 1, next)
}

// The end of "1½", "1 1/2" or "one and a half".
pub fn added_fraction(sentence: Sentence, at: Int) -> Number? {
  if fraction(sentence.word(at)) is some(hundredths) and may_add(sentence, at, at) {
    return Number { hundredths, end: at + 1 }
  }

  and_at = past(sentence, at, "-")
  article_at = past(sentence, and_at + 1, "-")
  part_at = past(sentence, article_at + 1, "-")
  match (sentence.word(and_at), sentence.word(article_at), sentence.word(part_at)) {
    ("and", "a", "half") => Number { hundredths: 50, end: part_at + 1 }
    ("and", "a", "quarter") => Number { hundredths: 25, end: part_at + 1 }
    else => none
  }
}

// Steps over this word if it's there.
pub fn past(sentence: Sentence, at: Int, word: Str) -> Int {
  if sentence.word(at) == word { at + 1 } else { at }
}

// A fraction takes in the words that lead to its unit, as in "a quarter of an hour".
fn fraction_at(sentence: Sentence, at: Int) -> Number? {
  next = past(sentence, at + 1, "-")
  (hundredths, end) = match (sentence.word(at), sentence.word(next)) {
    ("a" | "one", "half") => (50, next + 1)
    ("a" | "one", "quarter") => (25, next + 1)
    ("three", "quarters") => (75, next + 1)
    ("half", _) => (50, at + 1)
    ("quarter", _) => (25, at + 1)
    (word, _) => (try fraction(word), at + 1)
  }

  article_at = past(sentence, past(sentence, end, "of"), "-")
  Number {
    hundredths,
    end: if sentence.word(article_at) is "a" | "an" { article_at + 1 } else { end },
  }
}

fn numeral_at(sentence: Sentence, at: Int) -> Number? {
  word = sentence.word(at)
  if word.size > longest_numeral { return none }

  // The comma in 1,200 separates thousands, and the one in 1,5 is a decimal mark.
  has_thousands = word.cut_last(',').1?.size == 3
  (whole, decimals) = word.replace(",", if has_thousands { "" } else { "." }).cut('.')
  hundredths = try "{whole}{(decimals else "").first_bytes(2).pad_end(2, '0')}".parse_digits(10)
  if word is "" | "." | "," { return none }
  Number { hundredths, end: at + 1 }
}

fn spelled_at(sentence: Sentence, at: Int) -> Number? {
  if sentence.word(at + 1) != "hundred" { return below_hundred(sentence, at) }

  count = if sentence.word(at) == "a" { 1 } else { try small_numbers.find(sentence.word(at)) }
  rest_at = past(sentence, at + 2, "and")
  if below_hundred(sentence, rest_at) is some(rest) and may_add(sentence, at + 2, rest_at) {
    return Number { hundredths: count * 10_000 + rest.hundredths, end: rest.end }
  }

  Number { hundredths: count * 10_000, end: at + 2 }
}

fn below_hundred(sentence: Sentence, at: Int) -> Number? {
  word = sentence.word(at)
  if small_numbers.find(word) is some(value) {
    return Number { hundredths: value * 100, end: at + 1 }
  }

  round = (try tens.find(word) + 2) * 10
  ones_at = past(sentence, at + 1, "-")
  if small_numbers[..10].find(sentence.word(ones_at)) is some(ones) and may_add(sentence, at + 1, ones_at) {
    return Number { hundredths: (round + ones) * 100, end: ones_at + 1 }
  }

  Number { hundredths: round * 100, end: at + 1 }
}

// Reads a number that's written in digits or in words.
import ./figures
import ./fractions
import ./sentences { Sentence }

// `end` is the position of the first token after the number.
pub data Number { hundredths: Int, end: Int }

const small_numbers: List<Text> = [
  "zero", "one", "two", "three", "four", "five", "six", "seven", "eight", "nine", "ten", "eleven",
  "twelve", "thirteen", "fourteen", "fifteen", "sixteen", "seventeen", "eighteen", "nineteen",
]

const tens: List<Text> = [
  "twenty", "thirty", "forty", "fifty", "sixty", "seventy", "eighty", "ninety",
]

// Anything longer is a phone number or the like, and might overflow.
const longest_numeral = 7

pub fn is_mark(word: Str) -> Bool { word is "_" | "*" | "[" | "]" }

// A stop in the middle of a sentence is an abbreviation's, as in "approx."
pub fn is_hedge(word: Str) -> Bool {
  word is "about" | "around" | "roughly" | "approximately" | "approx" | "." | "~"
}

fn past_marks(sentence: Sentence, at: Int) -> Int {
  var end = at
  while is_mark(sentence.word(end)) { end += 1 }

  end
}

// This takes in the marks around "__30__" or "[30]". One that isn't closed is a bullet or the like.
pub fn read(sentence: Sentence, at: Int) -> Number? {
  start = if is_mark(sentence.word(at - 1)) { at } else { past_marks(sentence, at) }
  number = try unmarked_at(sentence, start)
  if start == at { return number }
  end = past_marks(sentence, number.end)
  if end == number.end { none } else { Number { ..number, end } }
}

// This takes in what may stand between a number and its unit: "thirty (30)", "30+" or "30 or so".
fn unmarked_at(sentence: Sentence, at: Int) -> Number? {
  number = try bare_at(sentence, at)
  if sentence.word(number.end) == "("
      and bare_at(sentence, number.end + 1) is some(again)
      and sentence.word(again.end) == ")" {
    return Number { hundredths: min(number.hundredths, again.hundredths), end: again.end + 1 }
  }

  is_rough = sentence.has_at(number.end, ["or", "so"])
  Number { ..number, end: if is_rough { number.end + 2 } else { past(sentence, number.end, "+") } }
}

// A number with the words that lead to its unit, as in "a quarter of an hour" or "30-minute".
pub fn before_unit(sentence: Sentence, at: Int) -> Number? {
  number = try read(sentence, at)

  // The 7.50 in "7.50 an hour" is no share of it.
  is_decimal = sentence.tokens[at..number.end].any(it => it.word.has('.') or it.word.has(','))
  is_share = number.hundredths % 100 != 0 and (not is_decimal or sentence.word(number.end) == "of")
  end = if is_share { past_one_whole(sentence, number.end) } else { number.end }
  Number { ..number, end: past(sentence, end, "-") }
}

// Steps over the "an", "of an" or "of one" that follows a fraction.
pub fn past_one_whole(sentence: Sentence, at: Int) -> Int {
  next = fractions.past_hyphen(sentence, at)
  is_of = sentence.word(next) == "of"
  one_at = if is_of { fractions.past_hyphen(sentence, next + 1) } else { next }
  if sentence.word(one_at) is "a" | "an" { return one_at + 1 }
  if is_of and read(sentence, one_at) is some(one) and one.hundredths == 100 { one.end } else { at }
}

fn bare_at(sentence: Sentence, at: Int) -> Number? {
  if fractions.read(sentence, at) is some(part) and part.hundredths is some(hundredths) {
    return Number { hundredths, end: part.end }
  }

  whole = try plain_at(sentence, at)
  part = fractions.added(sentence, whole.end) else return whole
  hundredths = part.hundredths else return whole
  if stands_apart(sentence, at, whole.end, part.end) { return whole }
  Number { hundredths: whole.hundredths + hundredths, end: part.end }
}

// Whether the number from `at` to `end` is no part of the fraction that's joined to it, as in "1
// credit for session 1 and 1/2 credit for session 2". "The session one and a half hours" has a
// plural.
fn stands_apart(sentence: Sentence, at: Int, end: Int, part_end: Int) -> Bool {
  is_joined = sentence.word(end) is "and" | "&"
    or (sentence.word(end) == "-" and fractions.after_and(sentence, end) is none)
  if not is_joined or not is_label(sentence, at) { return false }

  var unit_at = part_end
  while figures.describes_credit(sentence.word(unit_at)) { unit_at += 1 }

  sentence.word(at - 2) == "for"
    or not figures.is_numbered_word(sentence.word(at - 1))
    or sentence.word(unit_at) is not ("hours" | "hrs" | "credits" | "points")
}

// Whether the number here belongs to the word before it, as in "session 1" and "$5".
pub fn is_label(sentence: Sentence, at: Int) -> Bool {
  lead = sentence.word(at - 1)
  (figures.is_numbered_word(lead) or lead is "$" | "£" | "€") and sentence.are_together(at - 1, at)
}

// In digits or in words, with no fraction after it.
pub fn plain_at(sentence: Sentence, at: Int) -> Number? {
  numeral_at(sentence, at) else spelled_at(sentence, at)
}

// Whether the number that starts at `next` may be added to what stops at `end`. Separate lines and
// cells are separate numbers, unless "and" joins them.
pub fn may_add(sentence: Sentence, end: Int, next: Int) -> Bool {
  (any at in end..next { sentence.word(at) is "and" | "&" }) or sentence.are_together(end - 1, next)
}

// Steps over this word if it's there.
pub fn past(sentence: Sentence, at: Int, word: Str) -> Int {
  if sentence.word(at) == word { at + 1 } else { at }
}

fn numeral_at(sentence: Sentence, at: Int) -> Number? {
  word = sentence.word(at)
  if word.size > longest_numeral { return none }

  // The comma in 1,200 separates thousands, and the one in 1,5 is a decimal mark.
  has_thousands = word.cut_last(',').1?.size == 3
  (whole, decimals) = word.replace(",", if has_thousands { "" } else { "." }).cut('.')
  hundredths = try "{whole}{(decimals else "").first_bytes(2).pad_end(2, '0')}".parse_digits(10)
  if word is "" | "." | "," { return none }
  Number { hundredths, end: at + 1 }
}

fn spelled_at(sentence: Sentence, at: Int) -> Number? {
  if sentence.word(at + 1) != "hundred" { return below_hundred(sentence, at) }

  count = if sentence.word(at) == "a" { 1 } else { try small_numbers.find(sentence.word(at)) }
  rest_at = past(sentence, at + 2, "and")
  if below_hundred(sentence, rest_at) is some(rest) and may_add(sentence, at + 2, rest_at) {
    return Number { hundredths: count * 10_000 + rest.hundredths, end: rest.end }
  }

  Number { hundredths: count * 10_000, end: at + 2 }
}

fn below_hundred(sentence: Sentence, at: Int) -> Number? {
  word = sentence.word(at)
  if small_numbers.find(word) is some(value) {
    return Number { hundredths: value * 100, end: at + 1 }
  }

  round = (try tens.find(word) + 2) * 10
  ones_at = past(sentence, at + 1, "-")
  if small_numbers[..10].find(sentence.word(ones_at)) is some(ones)
      and may_add(sentence, at + 1, ones_at) {
    return Number { hundredths: (round + ones) * 100, end: ones_at + 1 }
  }

  Number { hundredths: round * 100, end: at + 1 }
}

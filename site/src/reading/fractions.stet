// Finds a fraction in words or digits. Halves, thirds and quarters are read. Any other is still
// found, so that its end isn't taken for a figure.
import ./numerals { is_label_or_price }
import ./sentences { Sentence }
import ./vocabulary

// It has no `hundredths` if it isn't one that's read. `end` is the first token after it.
pub data Fraction { hundredths: Int?, end: Int }

// The bottom of a fraction, in words. Above four, the count of its `parts` is only rough.
data Bottom { parts: Int, is_plural: Bool, end: Int }

const many = 5

const raised: List<Text> = ["⁰", "¹", "²", "³", "⁴", "⁵", "⁶", "⁷", "⁸", "⁹"]
const lowered: List<Text> = ["₀", "₁", "₂", "₃", "₄", "₅", "₆", "₇", "₈", "₉"]

// As in "twenty-five one hundredths".
const longest_fraction = 6

// Thirds are rounded up, so that a third of an hour comes to 20 minutes. A longer top, as in 11/2,
// has most likely lost the space after its whole number.
fn share(count: Int, parts: Int, end: Int) -> Fraction {
  is_read = 2 <= parts <= 4 and count < 10 and count % parts != 0
  Fraction { hundredths: if is_read { (count * 100).ceil_div(parts) } else { none }, end }
}

pub fn read(sentence: Sentence, at: Int) -> Fraction? {
  in_digits(sentence, at) else in_words(sentence, at, is_added: false)
}

fn in_digits(sentence: Sentence, at: Int) -> Fraction? {
  word = sentence.word(at)
  if sign(word) is some((count, parts)) { return share(count, parts, at + 1) }
  if word.cut('/') is (top, some(bottom)) {
    return share(try digits(top), try digits(bottom), past_suffix(sentence, at + 1))
  }

  if sentence.word(at + 1) is not ("/" | "\u{2044}" | "\u{2215}") { return none }
  (count, parts) = (try digits(word), try digits(sentence.word(at + 2)))

  // A slash that has a space before it may only part two things, as in "Session 1 / 2 hours".
  is_divider =
    not sentence.is_attached(at + 1) and (count >= parts or is_label_or_price(sentence, at))
  if is_divider or not sentence.are_together(at, at + 2) { return none }
  share(count, parts, past_suffix(sentence, at + 3))
}

fn sign(word: Str) -> (Int, Int)? {
  match word {
    "½" => (1, 2)
    "⅓" => (1, 3)
    "⅔" => (2, 3)
    "¼" => (1, 4)
    "¾" => (3, 4)
    "⅕" | "⅖" | "⅗" | "⅘" | "⅙" | "⅚" | "⅐" | "⅛" | "⅜" | "⅝" | "⅞" | "⅑" | "⅒" => (1, many)
    else => none
  }
}

// A raised or lowered digit counts too.
fn digits(word: Str) -> Int? {
  if (raised.find(word) else lowered.find(word)) is some(digit) { return digit }
  word.parse_digits(10)
}

// As in "2/3rds".
fn past_suffix(sentence: Sentence, at: Int) -> Int {
  if sentence.word(at) is "rd" | "rds" | "th" | "ths" { at + 1 } else { at }
}

// `is_added` says that it follows a whole number and "and".
fn in_words(sentence: Sentence, at: Int, is_added: Bool) -> Fraction? {
  if counted(sentence, at, is_added) is some(fraction) { return fraction }

  bottom = try bottom_at(sentence, at)
  if sentence.word(at) is "half" | "quarter" { return share(1, bottom.parts, bottom.end) }

  // As in "a few tenths of an hour", but not "the third of 15 minutes".
  is_share =
    sentence.word(bottom.end) == "of" and sentence.word(bottom.end + 1) is "a" | "an" | "one"
  if is_share { Fraction { hundredths: none, end: bottom.end } } else { none }
}

fn counted(sentence: Sentence, at: Int, is_added: Bool) -> Fraction? {
  word = sentence.word(at)
  top = if word is "a" | "an" {
    numerals.Number { hundredths: 100, end: at + 1 }
  } else {
    try numerals.plain_at(sentence, at)
  }

  bottom_first = past_hyphen(sentence, top.end)
  bottom = try bottom_at(sentence, bottom_first)
  count = top.hundredths / 100

  // "Two halves" are two things.
  if top.hundredths % 100 != 0 or (count == bottom.parts and count < many) { return none }

  // Without its plural, it may as well be "a third session" or "three quarter-hour breaks".
  next = sentence.word(bottom.end)
  is_together = sentence.are_together(at, bottom_first)
  is_fraction = bottom.is_plural or is_added or match word {
    "a" | "an" => next is "of" | "to" | "or" or sentence.word(bottom_first) is "half" | "quarter"
    "one" => is_together or not is_label_or_price(sentence, at)
    else => bottom.parts > 2
      and not is_label_or_price(sentence, at)
      and (bottom_first > top.end or (next == "of" and is_together))
  }

  if is_fraction { share(count, bottom.parts, bottom.end) } else { none }
}

fn bottom_at(sentence: Sentence, at: Int) -> Bottom? {
  word = sentence.word(at)
  if past_suffix(sentence, at + 1) > at + 1 {
    is_plural = sentence.word(at + 1).ends_with("s")
    return Bottom { parts: try word.parse_digits(10), is_plural, end: at + 2 }
  }

  // As in "twenty-fourths".
  is_compound = sentence.is_hyphen(at + 1) and word.ends_with("ty")
  last = sentence.word(if is_compound { at + 2 } else { at })
  singular = last.strip_suffix("s") else last
  if is_compound {
    if singular is not ("first" | "second") and parts_named(singular) is none { return none }
    return Bottom { parts: many, is_plural: singular != last, end: at + 3 }
  }

  Bottom { parts: try parts_named(singular), is_plural: singular != last, end: at + 1 }
}

fn parts_named(word: Str) -> Int? {
  match word {
    "half" | "halve" => 2
    "third" => 3
    "quarter" | "fourth" => 4
    "fifth" | "sixth" | "seventh" | "eighth" | "ninth" | "tenth" | "eleventh" | "twelfth" => many
    "hundredth" | "thousandth" => many
    else => if word.ends_with("teenth") or word.ends_with("tieth") { many } else { none }
  }
}

// A hyphen may end a line, but has no space before it.
pub fn past_hyphen(sentence: Sentence, at: Int) -> Int {
  if sentence.word(at) == "-" and sentence.is_attached(at) { at + 1 } else { at }
}

// Where the fraction starts that "and" joins to what stops at `at`.
pub fn after_and(sentence: Sentence, at: Int) -> Int? {
  and_at = sentence.past(at, "-")
  if sentence.word(and_at) is "and" | "&" { sentence.past(and_at + 1, "-") } else { none }
}

// The end of "1½", "1-1/2" or "one and two thirds", whose whole number stops at `at`.
pub fn added(sentence: Sentence, at: Int) -> Fraction? {
  first = after_and(sentence, at) else if sentence.is_hyphen(at) { at + 1 } else { at }
  if not numerals.may_add(sentence, at, first) { return none }
  part = if after_and(sentence, at) is none {
    try in_digits(sentence, first)
  } else {
    in_digits(sentence, sentence.past(first, "a"))
      else try in_words(sentence, first, is_added: true)
  }

  // As in "come at 2 and half an hour later".
  starts_afresh = sentence.word(first) is "half" | "quarter"
    and sentence.word(part.end) is "a" | "an" | "of" | "the"
  if starts_afresh or (part.hundredths is some(size) and size > 100) { none } else { part }
}

// Whether a figure that starts here would be only the end of a fraction.
pub fn run_into(sentence: Sentence, first: Int) -> Bool {
  if in_digits(sentence, first - 2) is some(it) and it.end > first { return true }
  if follows_point(sentence, first) { return true }

  var end = first
  while vocabulary.may_follow_fraction(sentence, end - 1) { end -= 1 }

  if sentence.tokens[end..first].any(token => token.word == "of") {
    word = sentence.word(end - 1)
    is_decimal = numerals.plain_at(sentence, end - 1) is some(it) and it.hundredths % 100 != 0
    is_decimal or word is "%" | "percent" | "cent" | "fraction" or ends_at(sentence, end)
  } else {
    sentence.word(first) is "an" | "hour" and ends_at(sentence, end)
  }
}

fn ends_at(sentence: Sentence, end: Int) -> Bool {
  // "The second half of 30 minutes" lasts 30 minutes.
  if sentence.word(end - 1) == "half" and sentence.word(end - 2) is "first" | "second" | "each" {
    return false
  }

  any first in end - longest_fraction..end { read(sentence, first)?.end == end }
}

// As in "one point two five hours", but not "at that point five minutes are left".
fn follows_point(sentence: Sentence, first: Int) -> Bool {
  var at = first
  while numerals.plain_at(sentence, at) is not none { at -= 1 }

  at < first
    and sentence.word(at) == "point"
    and sentence.are_together(at, first)
    and (numerals.plain_at(sentence, at - 1) is not none
      or (not sentence.word(first)[0].is_digit()
        and sentence.word(at - 1) is not ("this" | "that" | "which" | "some" | "any" | "sona")))
}

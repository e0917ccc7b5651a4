// Reads all of a number: its numeral, any fraction, and the marks and words that dress it.
import ./fractions
import ./numerals { Number, is_label_or_price, plain_at }
import ./sentences { Sentence }
import ./vocabulary { is_mark }

fn past_marks(sentence: Sentence, at: Int) -> Int {
  var end = at
  while is_mark(sentence.word(end)) { end += 1 }

  end
}

// This takes in the marks around "__30__" or "[30]". One that isn't closed is a bullet or the like.
pub fn read(sentence: Sentence, at: Int) -> Number? {
  start = if is_mark(sentence.word(at - 1)) { at } else { past_marks(sentence, at) }
  number = try unmarked_at(sentence, start)
  if start == at { return number }
  end = past_marks(sentence, number.end)
  if end == number.end { none } else { Number { ..number, end } }
}

// This takes in what may stand between a number and its unit: "thirty (30)", "30+" or "30 or so".
fn unmarked_at(sentence: Sentence, at: Int) -> Number? {
  number = try bare_at(sentence, at)
  if sentence.word(number.end) == "("
      and bare_at(sentence, number.end + 1) is some(again)
      and sentence.word(again.end) == ")" {
    return Number { hundredths: min(number.hundredths, again.hundredths), end: again.end + 1 }
  }

  is_rough = sentence.has_at(number.end, ["or", "so"])
  Number { ..number, end: if is_rough { number.end + 2 } else { sentence.past(number.end, "+") } }
}

// A number with the words that lead to its unit, as in "a quarter of an hour" or "30-minute".
pub fn before_unit(sentence: Sentence, at: Int) -> Number? {
  number = try read(sentence, at)

  // The 7.50 in "7.50 an hour" is no share of it.
  is_decimal = sentence.tokens[at..number.end].any(it => it.word.has('.') or it.word.has(','))
  is_share = number.hundredths % 100 != 0 and (not is_decimal or sentence.word(number.end) == "of")
  end = if is_share { past_one_whole(sentence, number.end) } else { number.end }
  Number { ..number, end: sentence.past(end, "-") }
}

// Steps over the "an", "of an" or "of one" that follows a fraction.
pub fn past_one_whole(sentence: Sentence, at: Int) -> Int {
  next = fractions.past_hyphen(sentence, at)
  is_of = sentence.word(next) == "of"
  one_at = if is_of { fractions.past_hyphen(sentence, next + 1) } else { next }
  if sentence.word(one_at) is "a" | "an" { return one_at + 1 }
  if is_of and read(sentence, one_at) is some(one) and one.hundredths == 100 { one.end } else { at }
}

fn bare_at(sentence: Sentence, at: Int) -> Number? {
  if fractions.read(sentence, at) is some(part) and part.hundredths is some(hundredths) {
    return Number { hundredths, end: part.end }
  }

  whole = try plain_at(sentence, at)
  part = fractions.added(sentence, whole.end) else return whole
  hundredths = part.hundredths else return whole
  if stands_apart(sentence, at, whole.end, part.end) { return whole }
  Number { hundredths: whole.hundredths + hundredths, end: part.end }
}

// Whether the number from `at` to `end` is no part of the fraction that's joined to it, as in "1
// credit for session 1 and 1/2 credit for session 2". "The session one and a half hours" has a
// plural.
fn stands_apart(sentence: Sentence, at: Int, end: Int, part_end: Int) -> Bool {
  is_joined = sentence.word(end) is "and" | "&"
    or (sentence.word(end) == "-" and fractions.after_and(sentence, end) is none)
  if not is_joined or not is_label_or_price(sentence, at) { return false }

  var unit_at = part_end
  while vocabulary.describes_credit(sentence.word(unit_at)) { unit_at += 1 }

  sentence.word(at - 2) == "for"
    or not vocabulary.is_numbered_word(sentence.word(at - 1))
    or sentence.word(unit_at) is not ("hours" | "hrs" | "credits" | "points")
}

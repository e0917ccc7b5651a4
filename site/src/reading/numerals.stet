// Reads a plain number, in digits or in words, without any fraction or marks around it.
import ./sentences { Sentence }
import ./vocabulary

// `end` is the position of the first token after the number.
pub data Number { hundredths: Int, end: Int }

const small_numbers: List<Text> = [
  "zero", "one", "two", "three", "four", "five", "six", "seven", "eight", "nine", "ten", "eleven",
  "twelve", "thirteen", "fourteen", "fifteen", "sixteen", "seventeen", "eighteen", "nineteen",
]

const tens: List<Text> = [
  "twenty", "thirty", "forty", "fifty", "sixty", "seventy", "eighty", "ninety",
]

// Anything longer is a phone number or the like, and might overflow.
const longest_numeral = 7

// Whether the number here belongs to the word before it, as in "session 1" and "$5".
pub fn is_label_or_price(sentence: Sentence, at: Int) -> Bool {
  lead = sentence.word(at - 1)
  (vocabulary.is_numbered_word(lead) or lead is "$" | "£" | "€")
    and sentence.are_together(at - 1, at)
}

pub fn plain_at(sentence: Sentence, at: Int) -> Number? {
  numeral_at(sentence, at) else spelled_at(sentence, at)
}

// Whether the number that starts at `next` may be added to what stops at `end`. Separate lines and
// cells are separate numbers, unless "and" joins them.
pub fn may_add(sentence: Sentence, end: Int, next: Int) -> Bool {
  (any at in end..next { sentence.word(at) is "and" | "&" }) or sentence.are_together(end - 1, next)
}

fn numeral_at(sentence: Sentence, at: Int) -> Number? {
  word = sentence.word(at)
  if word.size > longest_numeral { return none }

  // The comma in 1,200 separates thousands, and the one in 1,5 is a decimal mark.
  has_thousands = word.cut_last(',').1?.size == 3
  (whole, decimals) = word.replace(",", if has_thousands { "" } else { "." }).cut('.')
  hundredths = try "{whole}{(decimals else "").first_bytes(2).pad_end(2, '0')}".parse_digits(10)
  if word is "" | "." | "," { return none }
  Number { hundredths, end: at + 1 }
}

fn spelled_at(sentence: Sentence, at: Int) -> Number? {
  if sentence.word(at + 1) != "hundred" { return below_hundred(sentence, at) }

  count = if sentence.word(at) == "a" { 1 } else { try small_numbers.find(sentence.word(at)) }
  rest_at = sentence.past(at + 2, "and")
  if below_hundred(sentence, rest_at) is some(rest) and may_add(sentence, at + 2, rest_at) {
    return Number { hundredths: count * 10_000 + rest.hundredths, end: rest.end }
  }

  Number { hundredths: count * 10_000, end: at + 2 }
}

fn below_hundred(sentence: Sentence, at: Int) -> Number? {
  word = sentence.word(at)
  if small_numbers.find(word) is some(value) {
    return Number { hundredths: value * 100, end: at + 1 }
  }

  round = (try tens.find(word) + 2) * 10
  ones_at = sentence.past(at + 1, "-")
  if small_numbers[..10].find(sentence.word(ones_at)) is some(ones)
      and may_add(sentence, at + 1, ones_at) {
    return Number { hundredths: (round + ones) * 100, end: ones_at + 1 }
  }

  Number { hundredths: round * 100, end: at + 1 }
}

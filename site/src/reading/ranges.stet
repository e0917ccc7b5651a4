// Finds what may be the other end of a range, where the reader hasn't taken the two for one figure.
// It may as well be a label, as in "Trial 2 - 30 minutes".
import ../rules/design { max_sessions }
import ./numbers
import ./sentences { Sentence }
import ./vocabulary { is_session_word, may_pad_range }

// A number that has no unit of its own, and starts at the token `first`.
pub data Start { hundredths: Int, first: Int }

// As in "one hundred and twenty-five (125)".
const longest_number = 9

// The 60 in "expect 60 to 90 minutes", where `figure_at` is the position of the 90.
pub fn start_before(sentence: Sentence, figure_at: Int) -> Start? {
  end = try gap_before(sentence, figure_at)
  for first in max(end - longest_number, 0)..end {
    if numbers.read(sentence, first) is some(number) and number.end >= end {
      // A sentence that opens with "Session 2 - " is surely a heading.
      is_heading = first == 1
        and is_session_word(sentence.word(0))
        and number.hundredths <= max_sessions * 100
        and sentence.word(end) is "-" | "—"
        and not sentence.is_hyphen(end)
      return if is_heading { none } else { Start { hundredths: number.hundredths, first } }
    }
  }

  none
}

// The hundredths of a number that has no unit of its own, as the 25 in "10 minutes - 25 questions"
// has.
pub fn bare_number_at(sentence: Sentence, first: Int) -> Int? {
  number = try numbers.read(sentence, first)
  next = sentence.word(number.end)
  if next is "" | "!" | ";" | ")" or may_pad_range(next) { number.hundredths } else { none }
}

// Where the words that join a range start, if they end here.
pub fn gap_before(sentence: Sentence, end: Int) -> Int? {
  var first = end, is_joined = false
  while is_joiner(sentence, first - 1) or may_pad_range(sentence.word(first - 1)) {
    first -= 1
    if is_joiner(sentence, first) { is_joined = true }
  }

  if is_joined { first } else { none }
}

// Where the words that join a range end, if they start here.
pub fn gap_after(sentence: Sentence, first: Int) -> Int? {
  var end = first, is_joined = false
  while is_joiner(sentence, end) or may_pad_range(sentence.word(end)) {
    if is_joiner(sentence, end) { is_joined = true }
    end += 1
  }

  if is_joined { end } else { none }
}

fn is_joiner(sentence: Sentence, at: Int) -> Bool {
  match sentence.word(at) {
    "to" | "or" | "through" | "until" | "-" | "—" | "−" | "~" => true
    "and" => sentence.tokens[..at].any(token => token.word is "between" | "least" | "minimum")
    else => false
  }
}

// Finds the lengths of time, the credits and the counts of sessions in a sentence.
import ../rules/credit { Credits }
import ./bounds
import ./fractions { Fraction }
import ./numbers
import ./numerals { Number }
import ./sentences { Sentence }
import ./vocabulary {
  describes_credit, describes_sessions, is_hour_word, is_minute_word, is_numbered_word,
  is_study_word,
}

// `under` is a time that rules out its own number of minutes, as "less than an hour" does.
pub type Amount = minutes(Int) | under(Int) | credits(Credits) | sessions(Int)

// It's made of the sentence's tokens from `first` up to `end`.
pub data Figure { amount: Amount, first: Int, end: Int }

pub fn Amount.is_time(self) -> Bool { self is :minutes(_) | :under(_) }

pub fn Amount.is_like(self, other: Amount) -> Bool {
  (@is_time() and other.is_time())
    or (self, other) is (:credits(_), :credits(_)) | (:sessions(_), :sessions(_))
}

pub fn find(sentence: Sentence) -> List<Figure> {
  var found = List<Figure>(), at = 0
  while at < sentence.tokens.size {
    if figure_at(sentence, at) is some(figure) {
      at = figure.end
      if not fractions.run_into(sentence, figure.first) { found.push(with_bound(sentence, figure)) }
    } else {
      at += 1
    }
  }

  found
}

fn with_bound(sentence: Sentence, figure: Figure) -> Figure {
  if figure.amount is :minutes(minutes) and bounds.before(sentence, figure.first) is not none {
    Figure { ..figure, amount: :under(minutes) }
  } else {
    figure
  }
}

pub fn figure_at(sentence: Sentence, at: Int) -> Figure? {
  // The shortcut misses nothing. Each form claims that `may_start` allows for it, so one that
  // begins in a new way can't be proved until it's added there.
  claim result == any_form_at(sentence, at)

  if may_start(sentence, at) { any_form_at(sentence, at) } else { none }
}

// This is only for speed. Most words start nothing, and one look for a number shows that.
fn may_start(sentence: Sentence, at: Int) -> Bool {
  sentence.word(at) is "between" | "a" | "an" | "hour" | "hourlong" | "single"
    or is_hour_word(sentence.word(at + 1))
    or numbers.read(sentence, at) is not none
}

fn any_form_at(sentence: Sentence, at: Int) -> Figure? {
  time_range_at(sentence, at) else credits_at(sentence, at) else sessions_at(sentence, at)
}

// A range, such as "30 to 45 minutes", promises no more than its upper end.
fn time_range_at(sentence: Sentence, first: Int) -> Figure? {
  claim result is none or may_start(sentence, first)

  low_at = sentence.past(first, "between")
  low = time_at(sentence, low_at)
  low_end = low?.1 else (try numbers.read(sentence, low_at)).end
  joiner = sentence.word(low_end)
  is_joined = joiner is "to" | "-" | "or" or (low_at > first and joiner == "and")

  // "Day 1 - 30 minutes" is no range, and a fix that took it for one would erase the day's number.
  may_be_range = low is not none or low_at > first or may_start_range(sentence, first, low_end)
  if is_joined
      and may_be_range
      and time_at(sentence, low_end + 1) is some((high, end))
      and high >= (low?.0 else 0) {
    return Figure { amount: :minutes(high), first, end }
  }

  (minutes, end) = try time_at(sentence, first)
  Figure { amount: :minutes(minutes), first, end }
}

fn may_start_range(sentence: Sentence, first: Int, joiner_at: Int) -> Bool {
  // As in a numbered list.
  if first == 0 {
    return sentence.word(joiner_at) != "-" or sentence.is_hyphen(joiner_at)
  }

  vocabulary.leads_to_range(sentence.word(first - 1))
}

// Returns the minutes, and the position after them.
fn time_at(sentence: Sentence, at: Int) -> (Int, Int)? {
  claim result is none or may_start(sentence, at)

  if clock_time_at(sentence, at) is some(found) { return found }

  (hours, end) = hours_at(sentence, at) else return minutes_at(sentence, at)
  if fraction_after_unit(sentence, end) is some(part) {
    return (hours + try part.hundredths * 60 / 100, part.end)
  }

  // In "between 1 hour and 90 minutes", the minutes are no part of the hour.
  minutes_first = sentence.past(end, "and")
  if minutes_at(sentence, minutes_first) is some((minutes, later_end))
      and minutes < 60
      and numerals.may_add(sentence, end, minutes_first) {
    return (hours + minutes, later_end)
  }

  (hours, end)
}

// The end of "an hour and a half" or "one credit and a third", whose unit stops at `at`.
fn fraction_after_unit(sentence: Sentence, at: Int) -> Fraction? {
  part = try fractions.added(sentence, at)
  first = fractions.after_and(sentence, at)
  if first is none and not is_hour_word(sentence.word(at - 1)) { return none }

  // As in "an hour and half a credit", or "1 credit and a half-price coffee".
  unit_at = sentence.past(numbers.past_one_whole(sentence, part.end), "-")
  unit = sentence.word(unit_at)
  has_own_unit = is_hour_word(unit)
    or is_minute_word(unit)
    or past_credit_unit(sentence, unit_at) is not none
    or (sentence.is_hyphen(part.end) and unit != "long")
  if has_own_unit or (first is some(start) and starts_a_clause(sentence, start, part.end)) {
    return none
  }

  part
}

// As in "an hour and a third session", or "an hour and two thirds of you will nap".
fn starts_a_clause(sentence: Sentence, first: Int, end: Int) -> Bool {
  next = sentence.word(end)
  if sentence.word(first) is not ("a" | "an") {
    return next == "of" and sentence.word(end + 1) is "the" | "you" | "them" | "participants"
  }

  sentence.word(end - 1) is not ("half" | "quarter")
    and next.get(0) is some('a'..='z')
    and next is not ("in" | "for" | "to" | "or" | "and" | "long" | "each" | "total")
}

// As in "1:30 hours" and "1h30".
fn clock_time_at(sentence: Sentence, at: Int) -> (Int, Int)? {
  if not is_hour_word(sentence.word(at + 1)) { return none }
  (hours, minutes, end) = match sentence.word(at).cut(':') {
    (before, some(after)) => (before, after, at + 2)
    (before, none) if sentence.word(at + 1) == "h" and numerals.may_add(sentence, at + 2, at + 2) =>
      (before, sentence.word(at + 2), at + 3)
    else => return none
  }

  if hours.size > 2 or minutes.size != 2 or is_minute_word(sentence.word(end)) { return none }
  (try hours.parse_digits(10) * 60 + try minutes.parse_digits(10), end)
}

fn hours_at(sentence: Sentence, at: Int) -> (Int, Int)? {
  if sentence.has_at(at, ["an", "hour"]) { return (60, at + 2) }
  if sentence.has_at(at, ["a", "couple", "of", "hours"]) { return (120, at + 4) }
  if sentence.has_at(at, ["hour", "-", "long"]) or sentence.word(at) == "hourlong" {
    return (60, at + 1)
  }

  number = try numbers.before_unit(sentence, at)
  if is_hour_word(sentence.word(number.end)) {
    (number.hundredths * 60 / 100, number.end + 1)
  } else {
    none
  }
}

fn minutes_at(sentence: Sentence, at: Int) -> (Int, Int)? {
  number = try numbers.before_unit(sentence, at)
  if not is_minute_word(sentence.word(number.end)) { return none }
  total = try with_fraction(sentence, number.hundredths, number.end + 1)
  (total.hundredths / 100, total.end)
}

// Adds any fraction that follows the unit which stops at `end`. With one that isn't read, it's
// none.
fn with_fraction(sentence: Sentence, hundredths: Int, end: Int) -> Number? {
  part = fraction_after_unit(sentence, end) else return Number { hundredths, end }
  Number { hundredths: hundredths + try part.hundredths, end: part.end }
}

// The position after "credit", "research credits" or "SONA points".
fn past_credit_unit(sentence: Sentence, at: Int) -> Int? {
  var unit_at = at
  while describes_credit(sentence.word(unit_at)) { unit_at += 1 }

  unit = sentence.word(unit_at)
  is_credit = unit is "credit" | "credits"
    or (unit is "point" | "points" and sentence.word(unit_at - 1) == "sona")
  if is_credit { unit_at + 1 } else { none }
}

fn credits_at(sentence: Sentence, first: Int) -> Figure? {
  claim result is none or may_start(sentence, first)

  // "A credit" counts only before a fraction, since it may be a credit card.
  if sentence.has_at(first, ["a", "credit"]) {
    total = try with_fraction(sentence, 100, first + 2)
    if total.end == first + 2 { return none }
    return Figure { amount: :credits(Credits.units(total.hundredths)), first, end: total.end }
  }

  number = try numbers.before_unit(sentence, first)
  if past_credit_unit(sentence, number.end) is some(end) {
    total = try with_fraction(sentence, number.hundredths, end)
    return Figure { amount: :credits(Credits.units(total.hundredths)), first, end: total.end }
  }

  // As in "Credits: 2".
  follows_its_unit =
    sentence.word(first - 2) is "credit" | "credits" and sentence.word(first - 1) == ":"
  if follows_its_unit and sentence.word(number.end) is "" | "." {
    Figure { amount: :credits(Credits.units(number.hundredths)), first, end: number.end }
  } else {
    none
  }
}

fn sessions_at(sentence: Sentence, first: Int) -> Figure? {
  claim result is none or may_start(sentence, first)

  number = if sentence.word(first) == "single" {
    Number { hundredths: 100, end: first + 1 }
  } else {
    try numbers.read(sentence, first)
  }

  // The length in "two 30-minute sessions" is a figure of its own, so this one stops before it.
  length = time_at(sentence, number.end)
  var unit_at = length?.1 else number.end

  // The number in "day 1 testing session" counts nothing.
  lead = sentence.word(first - 1)
  if is_study_word(lead) or not is_numbered_word(lead) {
    if sentence.is_hyphen(unit_at) { unit_at += 1 }
    while describes_sessions(sentence.word(unit_at)) { unit_at += 1 }
  }

  is_count = sentence.word(unit_at) is "session" | "sessions" | "visit" | "visits"
    or (sentence.word(unit_at) == "part" and is_study_word(sentence.word(unit_at + 1)))
  if not is_count or number.hundredths % 100 != 0 { return none }

  end = if length is none { unit_at + 1 } else { number.end }
  Figure { amount: :sessions(number.hundredths / 100), first, end }
}

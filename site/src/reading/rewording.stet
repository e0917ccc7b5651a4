// Tries a fix before it's offered, since new words can change how those around them are read.
import ./figures { Amount, Figure }
import ./guessing
import ./ranges
import ./sentences { Sentence }
import ./statements { Statement }
import ./subjects { Subject }
import ./vocabulary

// How this figure of the sheet would be read once it's replaced. It's none if the new words would
// run into another figure, or leave a range that has gone wrong.
pub fn reread(
  sheet: Str,
  task_names: [Text],
  statement: Statement,
  replacement: Str,
) -> (Amount, Subject)? {
  (start, stop) = statement.passage
  head = "{sheet[start..statement.from]}{replacement}"
  for sentence in sentences.split("{head}{sheet[statement.to..stop]}") {
    all = figures.find(sentence)
    figure = all.first_where(it => sentence.span(it.first, it.end).1 == head.size) else continue
    if sentence.tokens[figure.first].from < head.size - replacement.size
        or fails_to_rise(sentence, figure, all)
        or takes_away_hours(sentence, figure, statement) {
      return none
    }

    guess = guessing.subject_of(sentence, figure, all, task_names)
    return (figure.amount, if statement.is_answered() { statement.subject } else { guess })
  }

  none
}

// "Expect 1 to 2 hours" mustn't become "expect 1 to 55 minutes".
fn takes_away_hours(sentence: Sentence, figure: Figure, was: Statement) -> Bool {
  was.amount is :minutes(minutes) | :under(minutes)
    and sentences.words_of(was.quote).any(word => vocabulary.is_hour_word(word))
    and ranges.start_before(sentence, figure.first) is some(low)
    and low.hundredths * 60 < minutes * 100
}

// `all` has every figure in the sentence.
fn fails_to_rise(sentence: Sentence, figure: Figure, all: [Figure]) -> Bool {
  size = hundredths(figure.amount)
  (end_before(sentence, figure, all) is some(low) and low >= size)
    or (end_after(sentence, figure, all) is some(high) and high <= size)
}

fn hundredths(amount: Amount) -> Int {
  match amount {
    :minutes(count) | :under(count) | :sessions(count) => count * 100
    :credits(credits) => credits.units
  }
}

fn end_before(sentence: Sentence, figure: Figure, all: [Figure]) -> Int? {
  end = try ranges.gap_before(sentence, figure.first)
  other = all.first_where(it => it.first < end <= it.end)
    else return ranges.start_before(sentence, figure.first)?.hundredths
  if other.amount.is_like(figure.amount) { hundredths(other.amount) } else { none }
}

fn end_after(sentence: Sentence, figure: Figure, all: [Figure]) -> Int? {
  first = try ranges.gap_after(sentence, figure.end)
  if all.first_where(it => it.first <= first < it.end) is some(other) {
    return if other.amount.is_like(figure.amount) { hundredths(other.amount) } else { none }
  }

  ranges.bare_number_at(sentence, first)
}

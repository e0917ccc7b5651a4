// Tries a fix before it's offered, since new words can change how those around them are read.
import ./figures { Amount, Figure }
import ./ranges
import ./sentences { Sentence }
import ./statements { Statement }
import ./subjects { Subject }

// How this figure of the sheet would be read once it's replaced. It's none if the new words would
// run into another figure, or leave a range that has gone wrong.
pub fn reread(
  sheet: Str,
  task_names: [Text],
  statement: Statement,
  replacement: Str,
) -> (Amount, Subject)? {
  (start, stop) = statement.passage
  head = "{sheet[start..statement.from]}{replacement}"
  for sentence in sentences.split("{head}{sheet[statement.to..stop]}") {
    all = figures.find(sentence)
    figure = all.first_where(it => sentence.span(it.first, it.end).1 == head.size) else continue
    if sentence.tokens[figure.first].from < head.size - replacement.size
        or ranges.fails_to_rise(sentence, figure, all)
        or takes_away_hours(sentence, figure, statement) {
      return none
    }

    guess = subjects.guess(sentence, figure, all, task_names)
    return (figure.amount, if statement.is_answered() { statement.subject } else { guess })
  }

  none
}

// "Expect 1 to 2 hours" mustn't become "expect 1 to 55 minutes".
fn takes_away_hours(sentence: Sentence, figure: Figure, was: Statement) -> Bool {
  was.amount is :minutes(minutes) | :under(minutes)
    and sentences.words_of(was.quote).any(word => figures.is_hour_word(word))
    and ranges.start_before(sentence, figure) is some(low)
    and low.hundredths * 60 < minutes * 100
}

// Tries a fix before it's offered, since new words can change how those around them are read.
import ./figures { Figure }
import ./ranges
import ./sentences { Sentence }
import ./statements { Statement }

// Whether this figure of the sheet can be replaced, and leave no range that has gone wrong.
pub fn is_safe(sheet: Str, statement: Statement, replacement: Str) -> Bool {
  (start, stop) = statement.passage
  opening = "{sheet[start..statement.from]}{replacement}"
  for sentence in sentences.split("{opening}{sheet[statement.to..stop]}") {
    all = figures.find(sentence)
    figure = all.first_where(it => sentence.span(it.first, it.end).1 == opening.size) else continue
    return not ranges.fails_to_rise(sentence, figure, all)
      and not takes_away_hours(sentence, figure, statement)
  }

  false
}

// "Expect 1 to 2 hours" mustn't become "expect 1 to 55 minutes".
fn takes_away_hours(sentence: Sentence, figure: Figure, was: Statement) -> Bool {
  was.amount is :minutes(minutes)
    and sentences.words_of(was.quote).any(word => figures.is_hour_word(word))
    and ranges.start_before(sentence, figure) is some(low)
    and low.hundredths * 60 < minutes * 100
}

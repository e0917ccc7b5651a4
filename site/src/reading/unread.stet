// Finds the sentences that speak of minutes or hours where no figure was read.
import ./figures { Figure }
import ./sentences { Sentence }
import ./vocabulary

spec fn has_unread_time(sentence: Sentence) -> Bool {
  any at, token in sentence.tokens {
    token.word is "minute" | "minutes" | "min" | "mins" | "hour" | "hours" | "hr" | "hrs"
      and every figure in figures.find(sentence) { at < figure.first or at >= figure.end }
  }
}

pub fn sentences_in(text: Str) -> List<Text> {
  // Each such sentence is quoted once, and no other is.
  claim result == sentences.split(text).filter(it => has_unread_time(it)).map(it => it.quoted(text))

  sentences.split(text).filter(it => has_word_left_over(it)).map(it => it.quoted(text))
}

fn has_word_left_over(sentence: Sentence) -> Bool {
  claim result == has_unread_time(sentence)

  // Most sentences have no such word, and needn't be read again.
  sentence.tokens.any(token => is_time_word(token.word))
    and has_time_outside(sentence, figures.find(sentence))
}

pub fn has_time_outside(sentence: Sentence, all: [Figure]) -> Bool {
  claim if all == figures.find(sentence) { result == has_unread_time(sentence) }

  for at, token in sentence.tokens {
    if is_time_word(token.word) and not all.any(it => it.first <= at < it.end) { return true }
  }

  false
}

// An "h" by itself is seldom an hour.
fn is_time_word(word: Str) -> Bool {
  vocabulary.is_minute_word(word) or (vocabulary.is_hour_word(word) and word != "h")
}

// The words on each side of a figure that belong with it.
import ./figures { Figure }
import ./sentences { Sentence }

// It's made of the sentence's tokens from `first` up to `end`.
pub data Clause { first: Int, end: Int, words: List<Text> }

// `all` has every figure in the sentence.
pub fn around(sentence: Sentence, figure: Figure, all: [Figure]) -> Clause {
  var first = figure.first, end = figure.end
  while first > 0 and not is_break(sentence, first - 1, figure, all) { first -= 1 }
  while end < sentence.tokens.size and not is_break(sentence, end, figure, all) { end += 1 }

  Clause { first, end, words: sentence.tokens[first..end].map(token => token.word) }
}

// A clause stops at a mark, at a joining word, or at another figure of the same kind.
fn is_break(sentence: Sentence, at: Int, figure: Figure, all: [Figure]) -> Bool {
  sentence.word(at) is "," | ";" | ")" | "—" | "and" | "but" | "then"
    or all.any(other => other.first <= at < other.end and other.amount.is_like(figure.amount))
}

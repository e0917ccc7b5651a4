// Finds the figure of a correction that was saved with a context but no span, as earlier versions
// of the page did. They read some fractions in part, and added numbers across lines and cells, so
// the words that they blanked out needn't be just those of today's figures.
import ./contexts { Piece }
import ./figures
import ./fractions
import ./sentences { Sentence, Token }
import ./spans { Source, Span }

// As in "between one hundred and ten (110) minutes and two and a half (2.5) hours".
const longest_figure = 30

// `all` has the source's sentences. It's none if the correction had lapsed.
pub fn span_of(context: Str, source: Source, all: [Sentence]) -> Span? {
  parsed = try contexts.parse(context, source)
  found = all.filter_map(sentence => offsets_in(sentence, parsed.pieces))
  if found.size != parsed.total { return none }
  (from, to) = try found.get(parsed.nth - 1)
  Span { source, from, to }
}

// The byte offsets of the corrected figure, if the sentence has just these words and figures.
fn offsets_in(sentence: Sentence, pieces: [Piece]) -> (Int, Int)? {
  var at = 0, offsets: (Int, Int)? = none
  for index, piece in pieces {
    if piece is :word(word) {
      if sentence.word(at) != word { return none }
      at += 1
      continue
    }

    end = try figure_end(sentence, at, pieces.get(index + 1) else :word(""))
    if piece is :this_figure { offsets = sentence.span(at, end) }
    at = end
  }

  if at == sentence.tokens.size { offsets } else { none }
}

// The end of the longest figure that could have been read here, with `next` after it.
fn figure_end(sentence: Sentence, first: Int, next: Piece) -> Int? {
  for end in reverse first + 1..=min(first + longest_figure, sentence.tokens.size) {
    if next is :word(word) and sentence.word(end) != word { continue }
    alone = on_one_line(sentence.tokens[first..end])
    is_figure = figures.figure_at(sentence, first)?.end == end
      or figures.figure_at(alone, 0)?.end == end - first
    if is_figure and not has_newer_fraction(alone) { return end }
  }

  none
}

fn on_one_line(tokens: [Token]) -> Sentence {
  Sentence { tokens: tokens.map(it => Token { ..it, follows_break: false }) }
}

// Whether these words have a fraction that those versions couldn't have read whole.
fn has_newer_fraction(figure: Sentence) -> Bool {
  any at in 0..figure.tokens.size {
    match figure.word(at) {
      "third" | "thirds" | "fourth" | "fourths" | "halves" | "/" | "\u{2044}" | "\u{2215}" => true
      "of" => figure.word(at + 1) is "one" | "1"
      "and" => figure.word(0) != "between"
        and figure.word(at + 1) != "a"
        and fractions.read(figure, at + 1) is not none
      else => false
    }
  }
}

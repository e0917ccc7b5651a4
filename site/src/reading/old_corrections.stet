// Finds the figure of a correction that an older page saved, with only its sentence's words. That
// page read some fractions in part, and added numbers across lines and cells, so the words that it
// blanked out needn't be just those of today's figures.
import ./figures
import ./fractions
import ./sentences { Sentence, Token }
import ./statements { Place, Source }

// As in "between one hundred and ten (110) minutes and two and a half (2.5) hours".
const longest_figure = 30

// `all` has the source's sentences. It's none if the correction had lapsed.
pub fn place_of(context: Str, source: Source, all: [Sentence]) -> Place? {
  (words, nth, total) = without_count(context)
  own = if source == :sheet { words } else { try words.strip_suffix(" <{source.name}>") }
  pattern = own.split(' ').list()
  spans = all.filter_map(sentence => span_in(sentence, pattern))
  if spans.size != total { return none }
  (from, to) = try spans.get(nth - 1)
  Place { source, from, to }
}

// Takes off the "<1 of 2>" that tells sentences in the same words apart.
fn without_count(context: Str) -> (Str, Int, Int) {
  (words, last) = context.cut_last('<')
  if last?.strip_suffix(">")?.cut_text(" of ") is some((first, some(second)))
      and (digits(first), digits(second)) is (some(nth), some(total)) {
    return (words.trim_end(), nth, total)
  }

  (context, 1, 1)
}

fn digits(text: Str) -> Int? { text.parse_digits(10) }

// The byte offsets of "<this>", if the sentence has just these words and figures.
fn span_in(sentence: Sentence, pattern: [Str]) -> (Int, Int)? {
  var at = 0, span: (Int, Int)? = none
  for index, word in pattern {
    if not is_blanked(word) {
      if sentence.word(at) != word { return none }
      at += 1
      continue
    }

    end = try figure_end(sentence, at, pattern.get(index + 1) else "")
    if word == "<this>" { span = sentence.span(at, end) }
    at = end
  }

  if at == sentence.tokens.size { span } else { none }
}

fn is_blanked(word: Str) -> Bool { word is "<this>" | "<figure>" }

// The end of the longest figure that could have been read here, with the word `next` after it.
fn figure_end(sentence: Sentence, first: Int, next: Str) -> Int? {
  for end in reverse first + 1..=min(first + longest_figure, sentence.tokens.size) {
    if not is_blanked(next) and sentence.word(end) != next { continue }
    alone = on_one_line(sentence.tokens[first..end])
    is_figure = figures.figure_at(sentence, first)?.end == end
      or figures.figure_at(alone, 0)?.end == end - first
    if is_figure and not has_newer_fraction(alone) { return end }
  }

  none
}

fn on_one_line(tokens: [Token]) -> Sentence {
  Sentence { tokens: tokens.map(it => Token { ..it, follows_break: false }) }
}

// Whether these words have a fraction that the older page couldn't have read whole.
fn has_newer_fraction(figure: Sentence) -> Bool {
  any at in 0..figure.tokens.size {
    match figure.word(at) {
      "third" | "thirds" | "fourth" | "fourths" | "halves" | "/" | "\u{2044}" | "\u{2215}" => true
      "of" => figure.word(at + 1) is "one" | "1"
      "and" => figure.word(0) != "between"
        and figure.word(at + 1) != "a"
        and fractions.read(figure, at + 1) is not none
      else => false
    }
  }
}

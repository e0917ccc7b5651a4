// A figure's context is its sentence's words with every figure blanked out, as in "it takes <this>
// for <figure> . <title> <1 of 2>". So it stays the same while the numbers change, but not if the
// sentence is reworded. It's saved with each correction, and only this file knows its markers.
import ./figures { Figure }
import ./sentences { Sentence }
import ./spans { Source }

pub type Piece = word(Str) | this_figure | other_figure

// It's the `nth` of `total` sentences in the same words, counting from 1.
pub data Parsed { pieces: List<Piece>, nth: Int, total: Int }

const this_marker = "<this>"
const other_marker = "<figure>"

fn source_marker(source: Source) -> Text {
  if source == :sheet { "" } else { " <{source.name}>" }
}

// This goes at the end, if the text has several sentences in the same words.
pub fn repeat_marker(nth: Int, total: Int) -> Text { " <{nth} of {total}>" }

// `all` has every figure in the sentence.
pub fn of(source: Source, sentence: Sentence, figure: Figure, all: [Figure]) -> Text {
  words = sentence.words()
  var kept = List<Text>(), at = 0
  for other in all {
    kept.extend(words[at..other.first])
    kept.push(if other == figure { this_marker } else { other_marker })
    at = other.end
  }

  kept.extend(words[at..])
  kept.join(" ") + source_marker(source)
}

// It's none if the context lacks this source's marker.
pub fn parse(context: Str, source: Source) -> Parsed? {
  (rest, nth, total) = without_repeat_marker(context)
  words = try rest.strip_suffix(source_marker(source))
  Parsed { pieces: words.split(' ').list().map(word => piece(word)), nth, total }
}

fn piece(word: Str) -> Piece {
  if word == this_marker { return :this_figure }
  if word == other_marker { :other_figure } else { :word(word) }
}

fn without_repeat_marker(context: Str) -> (Str, Int, Int) {
  (words, last) = context.cut_last('<')
  if last?.strip_suffix(">")?.cut_text(" of ") is some((first, some(second)))
      and (first.parse_digits(10), second.parse_digits(10)) is (some(nth), some(total)) {
    return (words.trim_end(), nth, total)
  }

  (context, 1, 1)
}

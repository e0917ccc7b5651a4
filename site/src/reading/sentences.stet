// Splits a consent sheet into sentences of words.
import unicode

// A word, a number or a mark, in lower case. `from` and `to` are byte offsets in the sheet.
pub data Token {
  word: Text,
  from: Int,
  to: Int,
  follows_break: Bool,  // A tab or a line break comes before it.
}

pub data Sentence { tokens: List<Token> }

const abbreviations: List<Text> = ["approx", "ca", "dr", "prof", "e", "g", "i", "vs"]

// It's "" beyond either end, so a reader can look around freely.
pub fn Sentence.word(self, at: Int) -> Str {
  if 0 <= at < @tokens.size { @tokens[at].word } else { "" }
}

pub fn Sentence.words(self) -> List<Text> { @tokens.map(token => token.word) }

// The byte offsets of the tokens from `first` up to `end`.
pub fn Sentence.span(self, first: Int, end: Int) -> (Int, Int) {
  (@tokens[first].from, @tokens[end - 1].to)
}

// Its words as they were written in this text, on one line.
pub fn Sentence.quoted(self, text: Str) -> Text {
  (start, stop) = @span(0, @tokens.size)
  text[start..stop].words().list().join(" ")
}

// A dash that has a space on either side is no hyphen.
pub fn Sentence.is_hyphen(self, at: Int) -> Bool {
  1 <= at < @tokens.size - 1
    and @word(at) == "-"
    and @tokens[at + 1].from - @tokens[at - 1].to == @tokens[at].to - @tokens[at].from
}

// Whether there's no space before this token.
pub fn Sentence.is_attached(self, at: Int) -> Bool {
  1 <= at < @tokens.size and @tokens[at].from == @tokens[at - 1].to
}

// Whether the tokens from `first` to `last` are all on one line, and in one cell of a table.
pub fn Sentence.are_together(self, first: Int, last: Int) -> Bool {
  0 <= first <= last < @tokens.size and not @tokens[first + 1..last + 1].any(it => it.follows_break)
}

// Steps over this word if it's there.
pub fn Sentence.past(self, at: Int, word: Str) -> Int {
  if @word(at) == word { at + 1 } else { at }
}

pub fn Sentence.has_at(self, at: Int, words: [Text]) -> Bool {
  for offset, word in words {
    if @word(at + offset) != word { return false }
  }

  true
}

pub fn words_of(text: Str) -> List<Text> { tokens(text).map(token => token.word) }

pub fn split(text: Str) -> List<Sentence> {
  var sentences = List<Sentence>(), previous = "", previous_end = 0, is_open = false
  for token in tokens(text) {
    if not is_open or starts_paragraph(text[previous_end..token.from], text[token.from..]) {
      sentences.push(Sentence { tokens: [] })
    }

    sentences[sentences.size - 1].tokens.push(token)
    is_open = token.word is not ("." | "!" | "?") or is_abbreviation(previous, text[token.to..])
    (previous, previous_end) = (token.word, token.to)
  }

  sentences
}

// The stop after "min" may end the sentence too, so that depends on what follows.
fn is_abbreviation(word: Str, rest: Str) -> Bool {
  abbreviations.has(word)
    or (word is "min" | "mins" | "hr" | "hrs"
      and rest.trim_start().get(0) is some('a'..='z' | '0'..='9'))
}

// Text that's pasted from a PDF has line breaks in the middle of its sentences. So one break ends a
// sentence only if the next line looks like a beginning.
fn starts_paragraph(gap: Str, rest: Str) -> Bool {
  match gap.count("\n") {
    0 => false
    1 => rest[0] is not ('a'..='z' | '0'..='9')
    else => true
  }
}

fn tokens(text: Str) -> List<Token> {
  var found = List<Token>(), from = 0, follows_break = false
  while from < text.size {
    to = from + token_size(text[from..])
    word = unicode.trim(text[from..to])
    if word.is_empty() {
      if is_break(text[from..to]) { follows_break = true }
    } else {
      found.push(Token { word: respelled(word), from, to, follows_break })
      follows_break = false
    }

    from = to
  }

  found
}

fn is_break(space: Str) -> Bool {
  space is "\t" | "\n" | "\r" | "\u{b}" | "\u{c}" | "\u{85}" | "\u{2028}" | "\u{2029}"
}

fn respelled(word: Str) -> Text {
  match word {
    "–" | "‐" | "‑" => "-"
    "’" => "'"
    else => unicode.lower(word)
  }
}

fn token_size(text: Str) -> Int {
  digits = number_size(text)
  if digits > 0 { return digits }

  var size = 0
  for char in text.chars {
    if not unicode.is_letter(char) {
      return if size == 0 { "{char}".size } else { size }
    }

    size += "{char}".size
  }

  size
}

// A number takes in a mark that has a digit after it, as in .5, 1,200, 1/2 and 1:30.
fn number_size(text: Str) -> Int {
  var size = 0
  while size < text.size {
    is_joiner = text[size] == '.' or (size > 0 and text[size] is ',' | '/' | ':')
    has_digit_next = text.get(size + 1) is some(next) and next.is_digit()
    if not (text[size].is_digit() or (is_joiner and has_digit_next)) { break }
    size += 1
  }

  size
}

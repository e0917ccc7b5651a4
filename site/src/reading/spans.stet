// Where a figure is in its text, and where it goes when that text is edited.
import ./sentences

pub table Source | label: Str {
  sheet          | "consent sheet"
  title          | "title"
  description    | "description"
}

// Where a figure is, in byte offsets, or what's left of it while she retypes it.
pub data Span { source: Source, from: Int, to: Int }

// The bytes from `from` up to `to` were replaced, by `growth` more than there were.
pub data Edit { from: Int, to: Int, growth: Int }

pub fn Span.overlaps(self, other: Span) -> Bool {
  @source == other.source and max(@from, other.from) < min(@to, other.to)
}

// Repeated words can leave it open where an edit was made, and then this covers every place.
pub fn edit_between(before: [u8], after: [u8]) -> Edit {
  shorter = min(before.size, after.size)
  var head = 0, tail = 0
  while head < shorter and before[head] == after[head] { head += 1 }
  while tail < shorter and before[before.size - 1 - tail] == after[after.size - 1 - tail] {
    tail += 1
  }

  Edit {
    from: min(head, shorter - tail),
    to: before.size - min(tail, shorter - head),
    growth: after.size - before.size,
  }
}

pub fn Edit.touches(self, span: Span) -> Bool { @from <= span.to and span.from <= @to }

// Where a span ends after the edit, if it doesn't end inside what was replaced.
pub fn Edit.new_end(self, span: Span) -> Int {
  if span.to <= @from { span.to } else { span.to + @growth }
}

// Where a figure's span is after the edit. It's none if the edit took other words along with it.
// Unless the figure `is_whole`, she may be retyping it, so what's typed at its edges is part of it.
pub fn Edit.carry(self, span: Span, is_whole: Bool, before: [u8], after: [u8]) -> Span? {
  if span.to < @from or (is_whole and span.to == @from) { return span }
  if @to < span.from or (is_whole and @to == span.from) {
    return Span { ..span, from: span.from + @growth, to: span.to + @growth }
  }

  (from, to) = (min(@from, span.from), max(@to, span.to))
  takes_no_words = is_margin(before[from..span.from]) and is_margin(before[span.to..to])
  if not takes_no_words or ends_a_sentence(after[from..to + @growth]) { return none }
  Span { ..span, from, to: to + @growth }
}

fn is_margin(bytes: [u8]) -> Bool { bytes.all(byte => byte is ' ' | '.' | ',') }

// Whether these words run on into another sentence. The stop in "1. hours" is a number half typed.
fn ends_a_sentence(words: [u8]) -> Bool {
  all = sentences.split(words.utf8_lossy())
  all.size > 1 and all[..all.size - 1].any(sentence => {
    stop = sentence.tokens.size - 1
    sentence.word(stop) != "." or (stop > 0 and sentence.word(stop - 1).to_int() is none)
  })
}

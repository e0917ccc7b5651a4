// Finds the "less than", "fewer than" or "under" that rules out the very time that follows it.
import ./ranges
import ./sentences { Sentence }
import ./vocabulary

// It's made of the sentence's tokens from `first` up to `end`.
pub data Bound { first: Int, end: Int }

// `time_at` is the position of a time's first token.
pub fn before(sentence: Sentence, time_at: Int) -> Bound? {
  leading_to(sentence, time_at)
    else leading_to(sentence, (try ranges.start_before(sentence, time_at)).first)
}

// The words that a fix puts in place of all that's between the bound's start and its figure. There
// are none that are sure to be true after a denial, as in "nobody is done in under an hour", or
// around a number, as in "under 18 - 30 minutes".
pub fn eased(text: Str, sentence: Sentence, bound: Bound, time_at: Int) -> Text? {
  if sentence.tokens[..bound.first].any(token => is_denial(token.word)) { return none }
  for at in bound.end..time_at {
    if not vocabulary.may_follow_bound(sentence, at) { return none }
  }

  (from, to) = sentence.span(bound.first, bound.end)
  between = text[to..sentence.tokens[time_at].from].replace("-", " ")
  if text[from] is 'A'..='Z' { "Up to{between}" } else { "up to{between}" }
}

fn leading_to(sentence: Sentence, time_at: Int) -> Bound? {
  var end = time_at
  while vocabulary.may_follow_bound(sentence, end - 1) { end -= 1 }

  start = match sentence.word(end - 1) {
    "under" => end - 1
    "than" if word_before(sentence, end - 1) is "less" | "fewer" => previous(sentence, end - 1)
    else => return none
  }

  first = with_degree(sentence, start)
  if is_denied(sentence, first) { none } else { Bound { first, end } }
}

// The position of the word before this one, over any marks and hyphens.
fn previous(sentence: Sentence, from: Int) -> Int {
  var at = from - 1
  while vocabulary.is_mark(sentence.word(at)) or sentence.is_hyphen(at) { at -= 1 }

  at
}

fn word_before(sentence: Sentence, at: Int) -> Str { sentence.word(previous(sentence, at)) }

// A bound takes in "well" or "a little", or its fix would leave "a little up to 55 minutes".
fn with_degree(sentence: Sentence, first: Int) -> Int {
  match sentence.word(first - 1) {
    "little" | "bit" | "lot" => if sentence.word(first - 2) == "a" { first - 2 } else { first - 1 }
    "just" | "well" | "much" | "far" | "slightly" | "somewhat" | "considerably" => first - 1
    else => first
  }
}

// As in "no less than" and "won't take less than".
fn is_denied(sentence: Sentence, first: Int) -> Bool {
  at = previous(sentence, first)
  is_verb = sentence.word(at) is "take" | "takes" | "last" | "lasts" | "be"
  is_denial(if is_verb { word_before(sentence, at) } else { sentence.word(at) })
}

// The "t" is the end of "won't" or "can't".
fn is_denial(word: Str) -> Bool { word is "no" | "not" | "never" | "cannot" | "nobody" | "t" }

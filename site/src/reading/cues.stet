// Finds the words in a sentence that name a session or a task.
import ./figures { Figure }
import ./numbers
import ./sentences { Sentence }
import ./subjects { Subject }
import ./vocabulary { is_session_word, is_study_word }

// It's made of the sentence's tokens from `first` up to `end`.
pub data Cue { subject: Subject, first: Int, end: Int }

const ordinals: List<Text> = [
  "first", "second", "third", "fourth", "fifth", "sixth", "seventh", "eighth",
]

// `all` has every figure in the sentence.
pub fn find(sentence: Sentence, task_names: [Text], all: [Figure]) -> List<Cue> {
  names = task_names.map(name => (name, sentences.words_of(name)))
  var found = List<Cue>(), at = 0
  while at < sentence.tokens.size {
    // The "third" in "a third of an hour" names no session.
    session = if all.any(it => it.first <= at < it.end) and ordinal_at(sentence, at) is not none {
      none
    } else {
      session_cue_at(sentence, at)
    }

    if (session else task_cue_at(sentence, at, names)) is some(cue) {
      at = cue.end
      if not is_in_passing(sentence, cue) { found.push(cue) }
    } else {
      at += 1
    }
  }

  found
}

// Steps back over an article.
fn lead_at(sentence: Sentence, cue: Cue) -> Int {
  cue.first - (if sentence.word(cue.first - 1) is "the" | "a" | "an" { 2 } else { 1 })
}

// As in "after session 1" and "including the nap".
fn is_in_passing(sentence: Sentence, cue: Cue) -> Bool {
  sentence.word(lead_at(sentence, cue)) is "after" | "before" | "since" | "including" | "with"
}

// As in "session 1, which leads to session 2, takes an hour".
pub fn is_in_a_remark(sentence: Sentence, cue: Cue) -> Bool {
  comma = sentence.tokens[..cue.first].find_last_where(token => token.word == ",") else return false
  sentence.word(comma + 1) is "which" | "like" | "unlike"
}

// A figure for "session 1 and session 2" is about neither alone. So such a list counts as each
// session if "each" follows, and otherwise names nothing.
pub fn without_lists(sentence: Sentence, found: [Cue], all: [Figure]) -> List<Cue> {
  var kept = List<Cue>()
  for at, cue in found {
    if found.get(at + 1) is some(next) and are_listed(sentence, cue, next, all) { continue }
    if at == 0 or not are_listed(sentence, found[at - 1], cue, all) {
      kept.push(cue)
    } else if cue.subject is :session(_) and sentence.word(cue.end) == "each" {
      kept.push(Cue { ..cue, subject: :each_session })
    }
  }

  kept
}

fn are_listed(sentence: Sentence, left: Cue, right: Cue, all: [Figure]) -> Bool {
  // As in "you get 1 credit for session 1 and session 2 earns half a credit".
  have_their_own = all.any(figure => figure.end == lead_at(sentence, left))
    and all.any(figure => figure.first >= right.end)
  (left.subject, right.subject) is (:session(_), :session(_)) | (:task(_), :task(_))
    and lead_at(sentence, right) == left.end
    and sentence.word(left.end) is "and" | "plus" | "&"
    and not have_their_own
}

// Returns the number in "second" or "2nd", and the position after it.
fn ordinal_at(sentence: Sentence, at: Int) -> (Int, Int)? {
  if ordinals.find(sentence.word(at)) is some(index) { return (index + 1, at + 1) }
  if sentence.word(at + 1) is not ("st" | "nd" | "rd" | "th") { return none }
  (try sentence.word(at).parse_digits(10), at + 2)
}

fn session_cue_at(sentence: Sentence, first: Int) -> Cue? {
  if ordinal_at(sentence, first) is some((number, next)) {
    subject = Subject.session(number)
    for noun_at in next..=next + 1 {
      if is_session_word(sentence.word(noun_at)) { return Cue { subject, first, end: noun_at + 1 } }
    }

    // As in "the first session takes an hour, and the second 20 minutes".
    follows_session = sentence.tokens[..first].any(token => is_session_word(token.word))
    return if number > 1 and follows_session { Cue { subject, first, end: next } } else { none }
  }

  word = sentence.word(first)

  // "This two-session study" names no session.
  if not is_session_word(word) or is_study_word(sentence.word(first + 1)) { return none }
  is_figure_next = figures.figure_at(sentence, first + 1) is not none
  if numbers.read(sentence, first + 1) is some(number) and not is_figure_next {
    return Cue { subject: :session(number.hundredths / 100), first, end: number.end }
  }

  // A part that has no number is usually the one in "take part".
  if word == "part" { none } else { Cue { subject: :each_session, first, end: first + 1 } }
}

// "The nap study" isn't the nap, and "the study" isn't a task that's called Study.
fn task_cue_at(sentence: Sentence, first: Int, names: [(Text, List<Text>)]) -> Cue? {
  (name, words) = try names
    .filter(it => not it.1.is_empty() and sentence.has_at(first, it.1))
    .max_by(it => it.1.size)
  end = first + words.size
  if is_study_word(sentence.word(end)) or is_study_word(words.join(" ")) { return none }
  Cue { subject: :task(name), first, end }
}

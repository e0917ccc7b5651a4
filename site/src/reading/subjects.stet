// Guesses what a figure is about, from the words around it. With nothing to go on it guesses the
// whole study, since that's the reading that a short promise is least likely to get past.
import json { Json }
import ./figures { Figure, is_session_word }
import ./numbers
import ./sentences { Sentence }

// A session is given by its number, from 1, and a task by its name.
pub type Subject = whole_study | each_session | session(Int) | task(Text) | other

pub Subject is Json

// Words that name a subject, from the token `first` up to `end`.
data Cue { subject: Subject, first: Int, end: Int }

// The tokens on each side of a figure that belong with it.
data Clause { first: Int, end: Int }

const ordinals: List<Text> = [
  "first", "second", "third", "fourth", "fifth", "sixth", "seventh", "eighth",
]

// A time this long is a deadline or a wait, unless the sentence says otherwise.
const half_a_day = 720

// `all` has every figure in the sentence.
pub fn guess(sentence: Sentence, figure: Figure, all: [Figure], task_names: [Text]) -> Subject {
  clause = clause_around(sentence, figure, all)
  if is_aside(sentence, figure, all, clause) { return :other }

  match figure.amount {
    :minutes(_) => nearest(sentence, figure, clause, cues(sentence, task_names))
    :credits(_) => nearest(sentence, figure, clause, cues(sentence, []))
    :sessions(_) => :whole_study
  }
}

fn nearest(sentence: Sentence, figure: Figure, clause: Clause, cues: [Cue]) -> Subject {
  // As in "a 20-minute nap".
  if cues.first_where(cue => cue.first <= figure.end and cue.end > figure.first) is some(cue) {
    return cue.subject
  }

  earlier = cues.filter(cue => cue.end <= figure.first)
  if earlier.last() is some(cue) and cue.end > clause.first { return cue.subject }
  if clause_has(sentence, clause, is_total_word) { return :whole_study }

  // In "the study takes an hour with the nap", the task isn't the subject.
  names_study = clause_has(sentence, clause, is_study_word)
  if cues.first_where(cue => figure.end <= cue.first < clause.end) is some(cue)
      and not (names_study and cue.subject is :task(_)) {
    return cue.subject
  }

  // As in "two sessions of 30 minutes" and "two 30-minute sessions".
  if sentence.word(figure.end) is "each" | "sessions" | "visits"
      or has_sessions_of(sentence, clause) {
    return :each_session
  }

  if names_study { return :whole_study }
  earlier.last_where(cue => cue.subject is not :task(_))?.subject else :whole_study
}

// Whether a figure promises nothing about the study, as in "cancel 24 hours before".
fn is_aside(sentence: Sentence, figure: Figure, all: [Figure], clause: Clause) -> Bool {
  is_about_leaving = sentence.words().has("if")
    and sentence.words().any(word => word is "withdraw" | "stop" | "leave" | "miss")
  match figure.amount {
    :minutes(minutes) => is_time_aside(sentence, figure, clause, minutes)
    :credits(_) => is_about_leaving or all.any(other => is_rate(sentence, figure, other))
    :sessions(_) => is_about_leaving
  }
}

fn is_time_aside(sentence: Sentence, figure: Figure, clause: Clause, minutes: Int) -> Bool {
  if is_unit_of_pay(sentence, figure) { return true }

  words = sentence.words()
  lead = Clause { first: clause.first, end: figure.first }
  is_a_length = clause_has(sentence, lead, word => word is "takes" | "lasts" | "take" | "last")
    and not words.has("not")
    and (minutes < half_a_day or words.any(word => is_study_word(word) or is_session_word(word)))
  if is_a_length { return false }

  match sentence.word(figure.end) {
    "before" | "beforehand" | "prior" | "early" | "late" | "later" | "after" | "apart" | "notice"
      | "'" => true
    "in" => sentence.word(figure.end + 1) == "advance"
    "of" => sentence.word(figure.end + 1) is "sleep" | "credit"
    else => minutes >= half_a_day and not clause_has(sentence, clause, is_total_word)
  }
}

// As in "for every 30 minutes" and "$10 an hour", but not "for each 30-minute session".
fn is_unit_of_pay(sentence: Sentence, time: Figure) -> Bool {
  if sentence.word(time.first - 2) == "$" and sentence.word(time.first) == "an" { return true }
  sentence.word(time.first - 1) is "per" | "every" | "each"
    and not is_session_word(sentence.word(time.end))
}

fn is_rate(sentence: Sentence, credits: Figure, time: Figure) -> Bool {
  time.amount is :minutes(_)
    and 0 < time.first - credits.end <= 2
    and is_unit_of_pay(sentence, time)
}

fn is_total_word(word: Str) -> Bool {
  word is "total" | "altogether" | "overall" | "combined" | "both"
}

fn is_study_word(word: Str) -> Bool { word is "study" | "experiment" | "participation" }

fn has_sessions_of(sentence: Sentence, clause: Clause) -> Bool {
  sentence.words()[clause.first..clause.end].join(" ").contains("sessions of")
}

fn clause_has(sentence: Sentence, clause: Clause, is_wanted: fn(Str) -> Bool) -> Bool {
  sentence.tokens[clause.first..clause.end].any(token => is_wanted(token.word))
}

fn clause_around(sentence: Sentence, figure: Figure, all: [Figure]) -> Clause {
  var first = figure.first, end = figure.end
  while first > 0 and not is_break(sentence, first - 1, figure, all) { first -= 1 }
  while end < sentence.tokens.size and not is_break(sentence, end, figure, all) { end += 1 }

  Clause { first, end }
}

// A clause stops at a mark, at a joining word, or at another figure of the same kind.
fn is_break(sentence: Sentence, at: Int, figure: Figure, all: [Figure]) -> Bool {
  sentence.word(at) is "," | ";" | ")" | "—" | "and" | "but" | "then"
    or all.any(other => other.first <= at < other.end and other.amount.is_like(figure.amount))
}

fn cues(sentence: Sentence, task_names: [Text]) -> List<Cue> {
  names = task_names.map(name => (name, sentences.words_of(name)))
  var found = List<Cue>(), at = 0
  while at < sentence.tokens.size {
    if (session_cue_at(sentence, at) else task_cue_at(sentence, at, names)) is some(cue) {
      at = cue.end
      found.push(cue)
    } else {
      at += 1
    }
  }

  found
}

fn session_cue_at(sentence: Sentence, first: Int) -> Cue? {
  word = sentence.word(first)
  if ordinals.find(word) is some(index) {
    subject = Subject.session(index + 1)
    for end in first + 2..=first + 3 {
      if is_session_word(sentence.word(end - 1)) { return Cue { subject, first, end } }
    }

    // As in "the first session takes an hour, and the second 20 minutes".
    follows_session = sentence.tokens[..first].any(token => is_session_word(token.word))
    return if index > 0 and follows_session { Cue { subject, first, end: first + 1 } } else { none }
  }

  if not is_session_word(word) { return none }
  is_figure_next = figures.figure_at(sentence, first + 1) is not none
  if numbers.read(sentence, first + 1) is some(number) and not is_figure_next {
    return Cue { subject: :session(number.hundredths / 100), first, end: number.end }
  }

  // A part that has no number is usually the one in "take part".
  if word == "part" { none } else { Cue { subject: :each_session, first, end: first + 1 } }
}

// "The nap study" isn't the nap, and "the study" isn't a task that's called Study.
fn task_cue_at(sentence: Sentence, first: Int, names: [(Text, List<Text>)]) -> Cue? {
  (name, words) = try names
    .filter(it => not it.1.is_empty() and sentence.has_at(first, it.1))
    .max_by(it => it.1.size)
  end = first + words.size
  if is_study_word(sentence.word(end)) or is_study_word(words.join(" ")) { return none }
  Cue { subject: :task(name), first, end }
}

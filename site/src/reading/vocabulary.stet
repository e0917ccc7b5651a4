// The lists of words that the reader's files share, or that are nearly alike.
import ./sentences { Sentence }

pub fn is_session_word(word: Str) -> Bool { word is "session" | "visit" | "part" | "appointment" }

// The number after one of these says which one is meant.
pub fn is_numbered_word(word: Str) -> Bool {
  is_session_word(word)
    or word is "day" | "week" | "task" | "step" | "stage" | "phase" | "block" | "round" | "study"
      | "experiment" | "group" | "condition"
}

// As in "1 research credit".
pub fn describes_credit(word: Str) -> Bool {
  word is "course" | "research" | "participation" | "extra" | "sona" | "pool" | "psychology"
    | "psych" | "bonus" | "full" | "experiment"
}

// "Lab" and "online" aren't among these, since "one lab session" may count only some of them.
pub fn describes_sessions(word: Str) -> Bool {
  word is "separate" | "study" | "testing" | "experimental" | "weekly" | "daily"
}

pub fn is_hour_word(word: Str) -> Bool { word is "hour" | "hours" | "hr" | "hrs" | "h" }

pub fn is_minute_word(word: Str) -> Bool { word is "minute" | "minutes" | "min" | "mins" }

pub fn is_total_word(word: Str) -> Bool { word is "total" | "altogether" | "overall" | "combined" }

pub fn is_study_word(word: Str) -> Bool { word is "study" | "experiment" | "participation" }

pub fn means_about(word: Str) -> Bool { word is "about" | "around" | "roughly" | "approximately" }

// Any word might name something that's numbered, so it's the words which lead to a length that are
// listed. Either way, the time that's read is the same. Unlike padding, these don't include a mark,
// or an "approx" that has no stop.
const range_leads: List<Text> = [
  ":", "(", ",", ".", "-", "—", "~", "a", "an", "the", "this", "is", "be", "for", "of", "in",
  "from", "within", "only", "just", "take", "takes", "taking", "last", "lasts", "lasting", "need",
  "needs", "require", "requires", "spend", "allow", "involve", "involves", "per", "every", "each",
]

// Whether the "20 to 30 minutes" after this word is one figure.
pub fn leads_to_range(word: Str) -> Bool { means_about(word) or range_leads.has(word) }

pub fn is_mark(word: Str) -> Bool { word is "_" | "*" | "[" | "]" }

// What may come before any number, and change nothing. Each of the three places below allows more.
// A stop in the middle of a sentence is an abbreviation's, as in "approx."
fn is_padding(word: Str) -> Bool {
  is_mark(word) or means_about(word) or word is "approx" | "." | "~"
}

// Between a bound and its time, as in "less than a half-hour".
pub fn may_follow_bound(sentence: Sentence, at: Int) -> Bool {
  word = sentence.word(at)
  is_padding(word) or sentence.is_hyphen(at) or word is "a" | "an"
}

// Between a fraction and what it's a share of, as in "two fifths (2/5) of an hour".
pub fn may_follow_fraction(sentence: Sentence, at: Int) -> Bool {
  word = sentence.word(at)
  is_padding(word) or sentence.is_hyphen(at) or word is "of" | "(" | ")"
}

const range_padding: List<Text> = [
  ",", "+", "up", "as", "much", "many", "long", "at", "most", "a", "maximum", "of", "no", "more",
  "less", "fewer", "than", "under", "even", "maybe", "perhaps",
]

// Beside the word that joins a range, as in "60 to as much as 90 minutes". A hyphen isn't padding
// here, since it joins the range.
pub fn may_pad_range(word: Str) -> Bool { is_padding(word) or range_padding.has(word) }

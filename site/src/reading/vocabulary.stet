// The lists of words that several of the reader's files go by.

pub fn is_mark(word: Str) -> Bool { word is "_" | "*" | "[" | "]" }

// A stop in the middle of a sentence is an abbreviation's, as in "approx."
pub fn is_hedge(word: Str) -> Bool {
  word is "about" | "around" | "roughly" | "approximately" | "approx" | "." | "~"
}

pub fn is_session_word(word: Str) -> Bool { word is "session" | "visit" | "part" | "appointment" }

// The number after one of these says which one is meant.
pub fn is_numbered_word(word: Str) -> Bool {
  is_session_word(word)
    or word is "day" | "week" | "task" | "step" | "stage" | "phase" | "block" | "round" | "study"
      | "experiment" | "group" | "condition"
}

// As in "1 research credit".
pub fn describes_credit(word: Str) -> Bool {
  word is "course" | "research" | "participation" | "extra" | "sona" | "pool" | "psychology"
    | "psych" | "bonus" | "full" | "experiment"
}

// "Lab" and "online" aren't among these, since "one lab session" may count only some of them.
pub fn describes_sessions(word: Str) -> Bool {
  word is "separate" | "study" | "testing" | "experimental" | "weekly" | "daily"
}

pub fn is_hour_word(word: Str) -> Bool { word is "hour" | "hours" | "hr" | "hrs" | "h" }

pub fn is_minute_word(word: Str) -> Bool { word is "minute" | "minutes" | "min" | "mins" }

pub fn is_total_word(word: Str) -> Bool { word is "total" | "altogether" | "overall" | "combined" }

pub fn is_study_word(word: Str) -> Bool { word is "study" | "experiment" | "participation" }

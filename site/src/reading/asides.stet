// Tells the figures that promise nothing about the study, as in "cancel 24 hours before".
import ./clauses { Clause }
import ./figures { Figure }
import ./sentences { Sentence }
import ./vocabulary { is_session_word, is_study_word, is_total_word }

// A time this long is a deadline or a wait, unless the sentence says otherwise.
const half_a_day = 720

pub fn is_aside(sentence: Sentence, figure: Figure, all: [Figure], clause: Clause) -> Bool {
  is_about_leaving = depends_on_leaving(sentence, clause)
  match figure.amount {
    :minutes(minutes) | :under(minutes) => is_time_aside(sentence, figure, clause, minutes)
    :credits(_) => is_about_leaving or all.any(other => is_rate(sentence, figure, other))
    :sessions(_) => is_about_leaving
  }
}

// As in "if you miss one session". What holds "even if you withdraw" holds for everyone, and so
// does what's said before the "if" in a clause of its own.
fn depends_on_leaving(sentence: Sentence, clause: Clause) -> Bool {
  var is_in_condition = false
  for at, word in sentence.words() {
    match word {
      "if" => is_in_condition = at < clause.end and sentence.word(at - 1) != "even"
      "," | ";" | "and" if at >= clause.end => is_in_condition = false
      "withdraw" | "stop" | "leave" | "miss" if is_in_condition => return true
      else => {}
    }
  }

  false
}

fn is_time_aside(sentence: Sentence, figure: Figure, clause: Clause, minutes: Int) -> Bool {
  if is_unit_of_pay(sentence, figure) { return true }

  is_about_study = sentence.words().any(word => is_study_word(word) or is_session_word(word))
  if follows_verb_of_length(figure, clause) and (minutes < half_a_day or is_about_study) {
    return false
  }

  (next, after_that) = (sentence.word(figure.end), sentence.word(figure.end + 1))
  match next {
    "before" | "beforehand" | "prior" | "early" | "late" | "apart" | "notice" => true
    "later" | "after" => not (is_about_study and follows_verb_of_ending(sentence, figure))
    "'" => after_that == "notice"
    "in" => after_that == "advance"
    "of" => after_that is "sleep" | "credit" or sentence.word(figure.end + 2) == "credit"
    else => minutes >= half_a_day and not clause.words.any(word => is_total_word(word))
  }
}

// "Take" doesn't count in "take place" or in "do not take aspirin".
fn follows_verb_of_length(figure: Figure, clause: Clause) -> Bool {
  lead = clause.words[..figure.first - clause.first]
  lead.any(word => word is "lasts" | "last" | "finished" | "done")
    or (lead.any(word => word is "takes" | "take")
      and not lead.has("not")
      and not lead.has("place"))
}

// As in "the session ends 30 minutes after you arrive".
fn follows_verb_of_ending(sentence: Sentence, figure: Figure) -> Bool {
  lead = sentence.word(figure.first - 1)
  is_rough = vocabulary.means_about(lead) or lead == "within"
  at = figure.first - (if is_rough { 2 } else { 1 })
  sentence.word(at) is "end" | "ends" | "finish" | "finishes"
    or (sentence.word(at) == "over" and sentence.word(at - 1) is "be" | "is")
}

// As in "for every 30 minutes" and "$10 an hour", but not "for each 30-minute lab session".
fn is_unit_of_pay(sentence: Sentence, time: Figure) -> Bool {
  if sentence.word(time.first - 2) == "$" and sentence.word(time.first) == "an" { return true }
  next = sentence.word(time.end)
  describes_session = is_session_word(next)
    or (is_session_word(sentence.word(time.end + 1)) and next is not ("per" | "of" | "in" | "a"))
  sentence.word(time.first - 1) is "per" | "every" | "each" and not describes_session
}

fn is_rate(sentence: Sentence, credits: Figure, time: Figure) -> Bool {
  time.amount.is_time() and 0 < time.first - credits.end <= 2 and is_unit_of_pay(sentence, time)
}

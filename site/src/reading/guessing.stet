// Guesses what a figure is about, from the words around it. With nothing to go on it guesses the
// whole study, since that's the reading that a short promise is least likely to get past.
import ./asides
import ./clauses { Clause }
import ./cues { Cue }
import ./figures { Figure }
import ./sentences { Sentence }
import ./subjects { Subject }
import ./vocabulary { is_study_word, is_total_word }

// `all` has every figure in the sentence.
pub fn subject_of(
  sentence: Sentence,
  figure: Figure,
  all: [Figure],
  task_names: [Text],
) -> Subject {
  clause = clauses.around(sentence, figure, all)
  if asides.is_aside(sentence, figure, all, clause) { return :other }

  found = match figure.amount {
    :minutes(_) | :under(_) => cues.find(sentence, task_names, all)
    :credits(_) => cues.find(sentence, [], all)
    :sessions(_) => return :whole_study
  }

  nearest(sentence, figure, clause, cues.without_lists(sentence, found, all))
}

fn nearest(sentence: Sentence, figure: Figure, clause: Clause, found: [Cue]) -> Subject {
  // As in "a 20-minute nap".
  if found.first_where(cue => cue.first <= figure.end and cue.end > figure.first) is some(cue) {
    return cue.subject
  }

  earlier = found.filter(cue => cue.end <= figure.first)
  if earlier.last() is some(cue) and cue.end > clause.first { return cue.subject }
  if clause.words.any(word => is_total_word(word)) { return :whole_study }

  // In "the study takes an hour because of the nap", the task isn't the subject.
  names_study = clause.words.any(word => is_study_word(word))
  if found.first_where(cue => figure.end <= cue.first < clause.end) is some(cue)
      and not (names_study and cue.subject is :task(_)) {
    return cue.subject
  }

  if is_about_each(sentence, figure, clause) { return :each_session }
  if names_study or clause.words.has("both") { return :whole_study }
  session = earlier.last_where(
    cue => cue.subject is not :task(_) and not cues.is_in_a_remark(sentence, cue)
  )
  session?.subject else :whole_study
}

// As in "two 30-minute sessions", "sessions of 30 minutes" and "30 minutes each".
fn is_about_each(sentence: Sentence, figure: Figure, clause: Clause) -> Bool {
  sentence.word(figure.end) is "each" | "sessions" | "visits"
    or (clause.words.has("sessions") and clause.words.has("each"))
    or clause.words.join(" ").contains("sessions of")
    or clause.words[0] == "sessions"
}

// A correction is her word on what one figure is about, even if that's just what was guessed. This
// file makes corrections, applies them, and keeps each with its own figure as the study changes.
import json { Json }
import ./old_corrections
import ./sentences
import ./spans { Edit, Source, Span }
import ./statements { Statement }
import ./subjects { Subject }

// It applies while its span has a figure with its context. Otherwise it has lapsed, but is kept in
// case she puts the words back. Only one from an old file has no span, until `on_opening`.
pub data Correction { context: Text, subject: Subject, span: Span? = none }

pub Correction is Json { span as "place" }

fn correction_of(figure: Statement, subject: Subject) -> Correction {
  Correction { context: figure.context, subject, span: figure.span() }
}

fn Correction.overlaps(self, figure: Statement) -> Bool {
  @span is some(span) and span.overlaps(figure.span())
}

// The same words elsewhere are another figure, and so are other words in the same place.
fn Correction.is_for(self, figure: Statement) -> Bool {
  @context == figure.context and @overlaps(figure)
}

// This takes the place of any correction that was there.
pub fn add(edit corrections: List<Correction>, figure: Statement, subject: Subject) {
  corrections.retain(other => not other.overlaps(figure))
  corrections.push(correction_of(figure, subject))
}

// What a text states, with her word in place of the guess wherever she has given it.
pub fn read(
  corrections: [Correction],
  source: Source,
  text: Str,
  task_names: [Text],
) -> List<Statement> {
  claim every it in result {
    it.source == source and text.slice(it.from, it.to) == it.quote
  }

  // A figure is answered only by a correction that was placed on it, and given for its words.
  claim every it in result {
    not it.is_answered() or any correction in corrections {
      correction.is_for(it) and correction.subject == it.subject
    }
  }

  var found = statements.guesses(source, text, task_names)
  for edit figure in found {
    correction = corrections.first_where(it => it.is_for(figure)) else continue
    figure.reply = if correction.subject == figure.subject { :same_as_guess } else { :corrected }
    figure.subject = correction.subject
  }

  found
}

// For finding a correction's figure, where the guesses don't matter.
fn figures_in(source: Source, text: Str) -> List<Statement> { statements.guesses(source, text, []) }

// The corrections that are left once she has edited this source's text. Each moves with its figure.
// If the edit wrote over that, it's dropped, unless the same words were pasted back.
pub fn after_edit(
  corrections: [Correction],
  source: Source,
  before: Str,
  after: Str,
) -> List<Correction> {
  own_spans = corrections.filter_map(it => it.span).filter(it => it.source == source)
  if before == after or own_spans.is_empty() { return corrections }
  change = spans.edit_between(before, after)

  // Most edits touch no corrected figure, and the text needn't be read for those.
  was = if own_spans.any(it => change.touches(it)) { figures_in(source, before) } else { [] }
  var kept = List<Correction>(), overwritten = List<(Statement, Subject)>()
  for correction in corrections {
    figure = was.first_where(it => correction.is_for(it))
    if correction.span?.source != source {
      kept.push(correction)
    } else if correction.moved(figure, change, before, after) is some(moved) {
      kept.push(moved)
    } else if figure is some(original) {
      overwritten.push((original, correction.subject))
    }
  }

  kept + pasted_back(overwritten, source, before, after)
}

// `figure` is the one that it applied to before the edit, if that's known.
fn Correction.moved(
  self,
  figure: read Statement?,
  change: Edit,
  before: Str,
  after: Str,
) -> Correction? {
  span = figure?.span() else try @span
  Correction { ..self, span: try change.carry(span, figure is not none, before, after) }
}

// A paste may replace much of the text, and still leave a figure as it was.
fn pasted_back(
  overwritten: [(Statement, Subject)],
  source: Source,
  before: Str,
  after: Str,
) -> List<Correction> {
  if overwritten.is_empty() { return [] }
  now = figures_in(source, after)
  overwritten.filter_map(((was, subject)) => {
    correction_of(try now.first_where(it => is_unchanged(was, before, it, after)), subject)
  })
}

// Whether two statements are the same figure of the same sentence, after the same sentence.
fn is_unchanged(was: Statement, before: Str, now: Statement, after: Str) -> Bool {
  was.context == now.context
    and sentences.words_of(before[was.passage.0..was.passage.1])
      == sentences.words_of(after[now.passage.0..now.passage.1])
}

// The corrections once a button has made this change to the sheet. It may alter a figure's context,
// which would make a correction lapse, so each one that applied is given afresh for its figure.
pub fn after_button(
  corrections: [Correction],
  change: Edit,
  before: Str,
  after: Str,
) -> List<Correction> {
  now = figures_in(:sheet, after)
  var kept = after_edit(corrections, :sheet, before, after)
  kept.retain(it => not now.any(figure => it.is_for(figure)))
  for was in read(corrections, :sheet, before, []) {
    if not was.is_answered() { continue }
    end = change.new_end(was.span())
    add(edit kept, now.first_where(it => it.to == end) else continue, was.subject)
  }

  kept
}

// A correction gives a session by its number, so those about later sessions move up with them.
pub fn remove_session(edit corrections: List<Correction>, removed: Int) {
  corrections.retain(it => it.subject != :session(removed))
  for edit it in corrections {
    if it.subject is :session(number) and number > removed { it.subject = :session(number - 1) }
  }
}

// This source's corrections, in a request that has just been opened. One that was saved with no
// span gets that of its figure. It's dropped if it had lapsed, or its figure is now read as two.
pub fn on_opening(corrections: [Correction], source: Source, text: Str) -> List<Correction> {
  placed = corrections.filter(
    it => it.span is some(span) and span.source == source and 0 <= span.from <= span.to <= text.size
  )
  unplaced = corrections.filter(it => it.span is none)
  if unplaced.is_empty() { return placed }

  (all, stated) = (sentences.split(text), figures_in(source, text))
  placed + unplaced.filter_map(saved => {
    found = Correction { ..saved, span: try old_corrections.span_of(saved.context, source, all) }
    [figure] = stated.filter(it => found.overlaps(it)) else return none
    correction_of(figure, saved.subject)
  })
}

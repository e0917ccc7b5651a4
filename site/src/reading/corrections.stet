// Keeps each correction with its own figure while the text around it is edited.
import ./old_corrections
import ./sentences
import ./spans { Source }
import ./statements { Correction, Statement }
import ./subjects { Subject }

// The corrections that are left once this source's text has changed, each in its new span.
pub fn after_edit(
  corrections: [Correction],
  source: Source,
  before: Str,
  after: Str,
) -> List<Correction> {
  if before == after or not corrections.any(it => it.span?.source == source) { return corrections }
  change = spans.edit_between(before, after)

  // Most edits touch no corrected figure, and the text needn't be read for those.
  is_touched =
    corrections.any(it => it.span is some(span) and span.source == source and change.touches(span))
  was = if is_touched { statements.read(before, [], [], source: source) } else { [] }
  var kept = List<Correction>(), replaced = List<(Statement, Subject)>()
  for correction in corrections {
    span = correction.span else continue
    if span.source != source {
      kept.push(correction)
      continue
    }

    figure = was.first_where(it => correction.is_for(it))
    if change.carry(figure?.span() else span, figure is not none, before, after) is some(moved) {
      kept.push(Correction { ..correction, span: moved })
    } else if figure is some(original) {
      replaced.push((original, correction.subject))
    }
  }

  if replaced.is_empty() { return kept }

  // A paste may replace much of the text, and still leave a figure as it was.
  now = statements.read(after, [], [], source: source)
  kept + replaced.filter_map(
    ((original, subject)) => now
      .first_where(it => is_unchanged(original, before, it, after))
      ?.answer(subject)
  )
}

// Whether two statements are the same figure of the same sentence, after the same sentence.
fn is_unchanged(was: Statement, before: Str, now: Statement, after: Str) -> Bool {
  was.context == now.context
    and sentences.words_of(before[was.passage.0..was.passage.1])
      == sentences.words_of(after[now.passage.0..now.passage.1])
}

// This source's corrections, in a request that has just been opened. One that was saved with no
// span gets that of its figure. It's dropped if it had lapsed, or its figure is now read as two.
pub fn on_opening(corrections: [Correction], source: Source, text: Str) -> List<Correction> {
  placed = corrections.filter(
    it => it.span is some(span) and span.source == source and 0 <= span.from <= span.to <= text.size
  )
  unplaced = corrections.filter(it => it.span is none)
  if unplaced.is_empty() { return placed }

  (all, stated) = (sentences.split(text), statements.read(text, [], [], source: source))
  placed + unplaced.filter_map(saved => {
    found = Correction { ..saved, span: try old_corrections.span_of(saved.context, source, all) }
    [figure] = stated.filter(it => found.overlaps(it.span())) else return none
    figure.answer(saved.subject)
  })
}

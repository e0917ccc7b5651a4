// Keeps each correction with its own figure while the text around it is edited.
import ./old_corrections
import ./sentences
import ./statements { Correction, Place, Source, Statement }
import ./subjects { Subject }

// The bytes from `from` up to `to` were replaced, by `growth` more than there were.
data Edit { from: Int, to: Int, growth: Int }

// The corrections that are left once this source's text has changed, each in its new place.
pub fn after_edit(
  corrections: [Correction],
  source: Source,
  before: Str,
  after: Str,
) -> List<Correction> {
  if before == after or not corrections.any(it => it.place?.source == source) { return corrections }
  change = edit_between(before, after)

  // Most edits touch no corrected figure, and the text needn't be read for those.
  is_touched = corrections.any(it => it.place is some(place) and touches(change, place, source))
  was = if is_touched { statements.read(before, [], [], source: source) } else { [] }
  var kept = List<Correction>(), replaced = List<(Statement, Subject)>()
  for correction in corrections {
    place = correction.place else continue
    if place.source != source {
      kept.push(correction)
      continue
    }

    figure = was.first_where(it => correction.is_for(it))
    if carried(figure?.place() else place, figure is not none, change, before, after)
        is some(moved) {
      kept.push(Correction { ..correction, place: moved })
    } else if figure is some(original) {
      replaced.push((original, correction.subject))
    }
  }

  if replaced.is_empty() { return kept }

  // A paste may replace much of the text, and still leave a figure as it was.
  now = statements.read(after, [], [], source: source)
  kept + replaced.filter_map(
    ((original, subject)) => now
      .first_where(it => is_unchanged(original, before, it, after))
      ?.answer(subject)
  )
}

// Repeated words can leave it open where an edit was made, and then this covers every place.
fn edit_between(before: [u8], after: [u8]) -> Edit {
  shorter = min(before.size, after.size)
  var head = 0, tail = 0
  while head < shorter and before[head] == after[head] { head += 1 }
  while tail < shorter and before[before.size - 1 - tail] == after[after.size - 1 - tail] {
    tail += 1
  }

  Edit {
    from: min(head, shorter - tail),
    to: before.size - min(tail, shorter - head),
    growth: after.size - before.size,
  }
}

fn touches(change: Edit, place: Place, source: Source) -> Bool {
  place.source == source and change.from <= place.to and place.from <= change.to
}

// Where a figure's place is after an edit. It's none if the edit took other words along with it.
// Unless the figure `is_whole`, she may be retyping it, so what's typed at its edges is part of it.
fn carried(place: Place, is_whole: Bool, change: Edit, before: [u8], after: [u8]) -> Place? {
  if place.to < change.from or (is_whole and place.to == change.from) { return place }
  if change.to < place.from or (is_whole and change.to == place.from) {
    return Place { ..place, from: place.from + change.growth, to: place.to + change.growth }
  }

  (from, to) = (min(change.from, place.from), max(change.to, place.to))
  takes_no_words = is_margin(before[from..place.from]) and is_margin(before[place.to..to])
  if not takes_no_words or ends_a_sentence(after[from..to + change.growth]) { return none }
  Place { ..place, from, to: to + change.growth }
}

fn is_margin(bytes: [u8]) -> Bool { bytes.all(byte => byte is ' ' | '.' | ',') }

// Whether these words run on into another sentence. The stop in "1. hours" is a number half typed.
fn ends_a_sentence(words: [u8]) -> Bool {
  all = sentences.split(words.utf8_lossy())
  all.size > 1 and all[..all.size - 1].any(sentence => {
    stop = sentence.tokens.size - 1
    sentence.word(stop) != "." or (stop > 0 and sentence.word(stop - 1).to_int() is none)
  })
}

// Whether two statements are the same figure of the same sentence, after the same sentence.
fn is_unchanged(was: Statement, before: Str, now: Statement, after: Str) -> Bool {
  was.context == now.context
    and sentences.words_of(before[was.passage.0..was.passage.1])
      == sentences.words_of(after[now.passage.0..now.passage.1])
}

// This source's corrections, in a request that has just been opened. One that was saved with no
// place gets that of its figure. It's dropped if it had lapsed, or its figure is now read as two.
pub fn on_opening(corrections: [Correction], source: Source, text: Str) -> List<Correction> {
  placed = corrections.filter(
    it => it.place is some(place)
      and place.source == source
      and 0 <= place.from <= place.to <= text.size
  )
  unplaced = corrections.filter(it => it.place is none)
  if unplaced.is_empty() { return placed }

  (all, stated) = (sentences.split(text), statements.read(text, [], [], source: source))
  placed + unplaced.filter_map(saved => {
    found = Correction { ..saved, place: try old_corrections.place_of(saved.context, source, all) }
    [figure] = stated.filter(it => found.overlaps(it.place())) else return none
    figure.answer(saved.subject)
  })
}

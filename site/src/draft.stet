// The request that's being written. It's saved in the browser at every change.
import storage
import extra/undo { History }
import ./review/review { Review }
import ./rules/budget
import ./rules/design { Session }
import ./rules/example
import ./rules/pool
import ./rules/screening
import ./rules/study { Study }
import ./rules/timetable

// A pause this long ends a burst of typing or sliding.
const pause = 1500ms

var history = History<Study>.new(max_steps: 200)
var open_burst: (Text, Moment)? = none

// Undo would erase another tab's work, so a change there empties the history.
live store = storage.slot(
  "study",
  example.nap_study(),
  from_text: Study.read,
  on.outside_change: forget_history(),
)

live set_aside = storage.slot("set_aside", Study(), from_text: Study.read)

pub live previous = @set_aside.found
pub live current = @store.value
pub live target = @current.target()
pub live laid_out = timetable.lay_out(@current)
pub live cost = budget.budget(@current.design, @target).with_timetable(@laid_out)
pub live members = pool.synthetic()

// This stands between the study and the screening, so that other edits don't screen the pool again.
pub live requirements = @current.requirements
pub live screened = screening.screen(@members, @requirements)
pub live statements = @current.statements()
pub live reviewed = Review(@current, @screened)
pub live found = @reviewed.found

pub live is_unreadable = @store.is_unreadable
pub live can_undo = @history.can_undo()
pub live can_redo = @history.can_redo()

// Changes that follow each other with the same `burst`, which names a field, are undone as one.
pub fn change(make_change: pure fn(edit Study), burst: Str = "") {
  before = copy @current
  @store.change(make_change)
  if @current == before { return }

  now = Clock.now()
  goes_on = @open_burst is some((name, last)) and name == burst and now - last < pause
  if not goes_on { @history.record(before) }
  @open_burst = if burst.is_empty() { none } else { (burst, now) }
}

// Undo doesn't outlast a reload, so a request that someone wrote is saved when it's replaced.
pub fn start_over(next: Study) {
  unwritten = [Study(), example.nap_study(), example.undated_nap_study()]
  if not unwritten.has(@current) { @set_aside.set(@current) }
  change(it => it = copy next)
}

// This does nothing if the session has gone, as it may have in another tab.
pub fn change_session(id: Int, make_change: pure fn(edit Session), burst: Str = "") {
  change(it => it.design.change_session(id, make_change), burst: burst)
}

pub fn undo() {
  var earlier = copy @current
  if @history.undo(edit earlier) { restore(earlier) }
}

pub fn redo() {
  var later = copy @current
  if @history.redo(edit later) { restore(later) }
}

fn restore(version: Study) {
  @store.set(version)
  @open_burst = none
}

fn forget_history() {
  @history.clear()
  @open_burst = none
}

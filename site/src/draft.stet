// The request that's being written. It's saved in the browser at every change.
import storage
import ./review/review
import ./rules/budget
import ./rules/design { Session, Task }
import ./rules/example
import ./rules/pool
import ./rules/screening
import ./rules/study { Study }

live store = storage.slot("study", example.nap_study(), from_text: Study.read)

pub live current = @store.value
pub live target = @current.target()
pub live cost = budget.budget(@current.design, @target)
pub live members = pool.synthetic()

// This stands between the study and the screening, so that other edits don't screen the pool again.
pub live requirements = @current.requirements
pub live screened = screening.screen(@members, @requirements)
pub live statements = @current.statements()
pub live found = review.review(@current, @screened.eligible)

pub fn change(make_change: pure fn(edit Study)) { @store.change(make_change) }

// This does nothing if the session has gone, as it may have in another tab.
pub fn change_session(id: Int, make_change: pure fn(edit Session)) {
  change(
    it => for edit session in it.design.sessions {
      if session.id == id { make_change(edit session) }
    }
  )
}

pub fn change_task(session_id: Int, id: Int, make_change: pure fn(edit Task)) {
  change_session(
    session_id,
    session => for edit task in session.tasks {
      if task.id == id { make_change(edit task) }
    },
  )
}

// What participants do. A study has conditions, and sessions that are made of tasks.
import json { Json }
import ../reading/sentences
import ./credit { Offer }

// Beyond these, the tables and the timeline would no longer fit on a page.
pub const max_conditions = 8
pub const max_sessions = 8

pub type Minutes = Int where 1 <= it <= 1440
pub type Seats = Int where 1 <= it <= 500
pub type Gap = Int where 1 <= it <= 180

pub const minutes_allowed = "Enter a whole number of minutes from 1 to 1,440."
pub const seats_allowed = "Enter a whole number from 1 to 500."
pub const gap_allowed = "Enter a whole number of days from 1 to 180."

pub table Place | label: Str {
  lab           | "In the lab"
  online        | "Online"
}

// Something about a task that participants have to be told before they agree to it.
pub table Involves | label: Str {
  nothing          | "Nothing to disclose"
  recording        | "Audio or video"
  sensors          | "Body sensors"
  distress         | "Upsetting content"
  deception        | "Deception"
}

pub data Condition { key id: Int, name: Text = "" }

// A task lists the conditions that skip it, so a new condition starts out doing every task.
pub data Task {
  key id: Int,
  name: Text = "",
  minutes: Minutes = 5,
  skipped_by: List<Int> = [],
  involves: Involves = :nothing,
}

pub data Session {
  key id: Int,
  place: Place = :lab,
  seats: Seats = 1,  // How many people the lab can run at once.
  tasks: List<Task> = [],
  own_length: Minutes? = none,  // The length that the researcher would like to advertise.
  credits: Offer = 0.5,
  gap: Gap? = none,  // The days since the session before. The first session's is never used.
}

pub Session is Json { own_length as "slot" }

pub data Design { conditions: List<Condition>, sessions: List<Session> }
  where 1 <= conditions.size <= max_conditions and 1 <= sessions.size <= max_sessions

pub Design is Json

fn are_distinct(ids: [Int]) -> Bool { Set.of(ids).size == ids.size }

fn next_id(ids: [Int]) -> Int { (ids.max() else 0) + 1 }

pub fn Design.new() -> Design {
  Design { conditions: [Condition { id: 1 }], sessions: [Session { id: 1 }] }
}

// The functions here keep this true, but a file may have been edited by hand.
pub fn Design.has_distinct_ids(self) -> Bool {
  are_distinct(@conditions.map(condition => condition.id))
    and are_distinct(@sessions.map(session => session.id))
    and @sessions.all(session => are_distinct(session.tasks.map(task => task.id)))
}

pub fn Task.is_done_in(self, condition: Condition) -> Bool { not @skipped_by.has(condition.id) }

// A sheet can't tell apart two names that differ only in case or spacing.
pub fn Task.is_called(self, name: Str) -> Bool {
  sentences.words_of(@name) == sentences.words_of(name)
}

pub fn Task.title(self) -> Str {
  if @name.is_blank() { "Unnamed task" } else { @name.trim() }
}

pub fn Task.set_done_in(edit self, condition_id: Int, is_done: Bool) {
  @skipped_by.retain(id => id != condition_id)
  if not is_done { @skipped_by.push(condition_id) }
}

pub fn Session.add_task(edit self) {
  @tasks.push(Task { id: next_id(@tasks.map(task => task.id)) })
}

pub fn Session.change_task(edit self, id: Int, make_change: fn(edit Task)) {
  if edit @tasks.first_where(task => task.id == id) is some(task) { make_change(edit task) }
}

pub fn Design.tasks(self) -> List<Task> { @sessions.flat_map(session => session.tasks) }

// People count sessions from 1.
pub fn Design.session_numbered(self, number: Int) -> read Session? {
  if number < 1 { none } else { @sessions.get(number - 1) }
}

pub fn Design.number_of(self, session: Session) -> Int {
  (@sessions.find_where(other => other.id == session.id)
      else panic("the session isn't in this design"))
    + 1
}

pub fn Design.condition_title(self, index: Size) -> Text {
  name = @conditions[index].name.trim()
  if name.is_empty() { "Condition {index + 1}" } else { name }
}

pub fn Design.add_condition(edit self) {
  if @conditions.size == max_conditions { return }
  @conditions.push(Condition { id: next_id(@conditions.map(condition => condition.id)) })
}

pub fn Design.rename_condition(edit self, id: Int, name: Str) {
  if edit @conditions.first_where(condition => condition.id == id) is some(condition) {
    condition.name = name
  }
}

// The tasks forget the condition too, since its id may be given to a new one.
pub fn Design.remove_condition(edit self, id: Int) {
  if @conditions.size == 1 { return }
  @conditions.retain(condition => condition.id != id)
  for edit session in @sessions {
    for edit task in session.tasks { task.skipped_by.retain(other => other != id) }
  }
}

pub fn Design.add_session(edit self) {
  if @sessions.size == max_sessions { return }
  @sessions.push(Session { id: next_id(@sessions.map(session => session.id)) })
}

pub fn Design.change_session(edit self, id: Int, make_change: fn(edit Session)) {
  if edit @sessions.first_where(session => session.id == id) is some(session) {
    make_change(edit session)
  }
}

// The next session's gap was counted from this one, so it goes blank.
pub fn Design.remove_session(edit self, id: Int) {
  if @sessions.size == 1 { return }
  at = @sessions.find_where(session => session.id == id) else return
  if at + 1 < @sessions.size { @sessions[at + 1].gap = none }
  @sessions.retain(session => session.id != id)
}

// Everything that the researcher enters. All else is worked out from this.
import json { Json }
import ../reading/corrections
import ../reading/spans { Source }
import ../reading/statements { Correction, Statement }
import ./credit { Rate }
import ./design { Design }
import ./recruiting { Dropout, Goal, Target }
import ./screening { Requirement }
import ./term { Term }

pub type WeeklyHours = Int where 1 <= it <= 168

pub const weekly_hours_allowed = "Enter a whole number of hours from 1 to 168."

pub data Study {
  title: Text = "",
  description: Text = "",
  researcher: Text = "",
  email: Text = "",
  supervisor: Text = "",
  approval: Text = "",
  design: Design,
  goal: Goal = 40,
  dropout: Dropout = 10,
  rate: Rate = :half_per_30,
  lab_hours_a_week: WeeklyHours = 10,
  term: Term = Term {},
  requirements: List<Requirement> = [],
  untested_requirements: Text = "",
  sheet: Text = "",
  corrections: List<Correction> = [],
}

pub Study is Json { description as "summary" }

pub fn Study.new() -> Study { Study { design: Design() } }

spec fn has_distinct_labels(requirements: [Requirement]) -> Bool {
  every later in 0..requirements.size {
    every earlier in 0..later { requirements[earlier].label() != requirements[later].label() }
  }
}

pub fn Study.read(text: Str) -> Study? {
  claim if result is some(opened) { has_distinct_labels(opened.requirements) }

  saved = try json.try_decode<Study>(text)
  study = Study {
    ..saved,
    corrections: Source.all.flat_map(
      it => corrections.on_opening(saved.corrections, it, saved.text(it))
    ),
  }

  labels = Set.of(study.requirements.map(requirement => requirement.label()))
  if study.design.has_distinct_ids()
      and labels.size == study.requirements.size
      and study.requirements.all(requirement => requirement.keeps_to_its_question()) {
    study
  } else {
    none
  }
}

pub fn Study.target(self) -> Target {
  // The target is the least that's even and enough for this study's own goal, dropout and
  // conditions.
  spec conditions = @design.conditions.size
  claim result.recruits == result.recruits_each * conditions
  claim result.recruits_each * (100 - @dropout) / 100 * conditions >= @goal
  claim (result.recruits_each - 1) * (100 - @dropout) / 100 * conditions < @goal

  recruiting.target(@goal, @dropout, @design.conditions.size)
}

pub fn Study.task_names(self) -> List<Text> {
  @design.tasks().filter(task => not task.name.is_blank()).map(task => task.name)
}

pub fn Study.statements(self) -> List<Statement> {
  statements.read(@sheet, @task_names(), @corrections)
}

// The title and the description, which volunteers read before they sign up.
pub fn Study.listing_statements(self) -> List<Statement> {
  claim every it in result { it.source != :sheet }

  names = @task_names()
  statements.read(@title, names, @corrections, source: :title)
    + statements.read(@description, names, @corrections, source: :description)
}

fn Study.text(self, source: Source) -> Str {
  match source {
    :sheet => @sheet
    :title => @title
    :description => @description
  }
}

// She has edited one of the texts that are read for figures. Its corrections follow their figures.
pub fn Study.set_text(edit self, source: Source, text: Str) {
  @corrections = corrections.after_edit(@corrections, source, @text(source), text)
  match source {
    :sheet => @sheet = text
    :title => @title = text
    :description => @description = text
  }
}

pub fn Study.correct(edit self, correction: Correction) {
  if correction.span is some(span) { @corrections.retain(other => not other.overlaps(span)) }
  @corrections.push(correction)
}

// Replaces the sheet's words between these byte offsets. A fix may change more than a number, so
// each correction is handed on to its figure's new context.
pub fn Study.reword(edit self, from: Int, to: Int, replacement: Str) {
  before = @statements()
  sheet = @text(:sheet)
  @set_text(:sheet, "{sheet[..from]}{replacement}{sheet[to..]}")
  after = @statements()

  @corrections.retain(it => not after.any(now => it.is_for(now)))
  for was in before {
    if not was.is_answered() { continue }
    end = if was.to <= from { was.to } else { was.to - to + from + replacement.size }
    now = after.first_where(it => it.to == end) else continue
    @correct(now.answer(was.subject))
  }
}

// A correction gives a session by its number, so those about later sessions move up with them.
pub fn Study.remove_session(edit self, id: Int) {
  if @design.sessions.size == 1 { return }
  at = @design.sessions.find_where(session => session.id == id) else return
  removed = at + 1
  @design.remove_session(id)
  @corrections.retain(it => it.subject != :session(removed))
  for edit it in @corrections {
    if it.subject is :session(number) and number > removed { it.subject = :session(number - 1) }
  }
}

// This takes the place of any requirement that has the same label.
pub fn Study.set_requirement(edit self, requirement: Requirement) {
  claim @requirements.has(requirement)
  claim every other in old @requirements {
    other.label() == requirement.label() or @requirements.has(other)
  }

  claim if has_distinct_labels(old @requirements) { has_distinct_labels(@requirements) }

  match @requirements.find_where(other => other.label() == requirement.label()) {
    some(at) => @requirements[at] = requirement
    none => @requirements.push(requirement)
  }
}

pub fn Study.drop_requirement(edit self, label: Str) {
  // It drops the requirement that was counted as won back, and no other.
  claim every at, requirement in old @requirements {
    if requirement.label() == label and has_distinct_labels(old @requirements) {
      @requirements == (old @requirements).without(at)
    }
  }

  claim if has_distinct_labels(old @requirements) { has_distinct_labels(@requirements) }

  @requirements.retain(requirement => requirement.label() != label)
}

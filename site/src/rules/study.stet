// Everything that the researcher enters. All else is worked out from this.
import json { Json }
import ../reading/corrections { Correction }
import ../reading/spans { Source }
import ../reading/statements { Statement }
import ../reading/subjects { Subject }
import ./credit { Rate }
import ./design { Design }
import ./recruiting { Dropout, Goal, Target }
import ./screening { Requirement }
import ./term { Term }

pub type WeeklyHours = Int where 1 <= it <= 168

pub const weekly_hours_allowed = "Enter a whole number of hours from 1 to 168."

pub data Study {
  title: Text = "",
  description: Text = "",
  researcher: Text = "",
  email: Text = "",
  supervisor: Text = "",
  approval: Text = "",
  design: Design,
  goal: Goal = 40,
  dropout: Dropout = 10,
  rate: Rate = :half_per_30,
  lab_hours_a_week: WeeklyHours = 10,
  term: Term = Term {},
  requirements: List<Requirement> = [],
  untested_requirements: Text = "",
  sheet: Text = "",
  corrections: List<Correction> = [],
}

pub Study is Json { description as "summary" }

pub fn Study.new() -> Study { Study { design: Design() } }

spec fn has_distinct_labels(requirements: [Requirement]) -> Bool {
  every later in 0..requirements.size {
    every earlier in 0..later { requirements[earlier].label() != requirements[later].label() }
  }
}

pub fn Study.read(text: Str) -> Study? {
  claim if result is some(opened) { has_distinct_labels(opened.requirements) }

  saved = try json.try_decode<Study>(text)
  study = Study {
    ..saved,
    corrections: Source.all.flat_map(
      it => corrections.on_opening(saved.corrections, it, saved.text(it))
    ),
  }

  labels = Set.of(study.requirements.map(requirement => requirement.label()))
  if study.design.has_distinct_ids()
      and labels.size == study.requirements.size
      and study.requirements.all(requirement => requirement.keeps_to_its_question()) {
    study
  } else {
    none
  }
}

pub fn Study.target(self) -> Target {
  // The target is the least that's even and enough for this study's own goal, dropout and
  // conditions.
  spec conditions = @design.conditions.size
  claim result.recruits == result.recruits_each * conditions
  claim result.recruits_each * (100 - @dropout) / 100 * conditions >= @goal
  claim (result.recruits_each - 1) * (100 - @dropout) / 100 * conditions < @goal

  recruiting.target(@goal, @dropout, @design.conditions.size)
}

pub fn Study.task_names(self) -> List<Text> {
  @design.tasks().filter(task => not task.name.is_blank()).map(task => task.name)
}

pub fn Study.statements(self) -> List<Statement> {
  corrections.read(@corrections, :sheet, @sheet, @task_names())
}

// The title and the description, which volunteers read before they sign up.
pub fn Study.listing_statements(self) -> List<Statement> {
  claim every it in result { it.source != :sheet }

  names = @task_names()
  corrections.read(@corrections, :title, @title, names)
    + corrections.read(@corrections, :description, @description, names)
}

fn Study.text(self, source: Source) -> Str {
  match source {
    :sheet => @sheet
    :title => @title
    :description => @description
  }
}

// She has edited one of the texts that are read for figures. Its corrections follow their figures.
pub fn Study.set_text(edit self, source: Source, text: Str) {
  @corrections = corrections.after_edit(@corrections, source, @text(source), text)
  match source {
    :sheet => @sheet = text
    :title => @title = text
    :description => @description = text
  }
}

// A button replaces the sheet's words between these byte offsets.
pub fn Study.reword(edit self, from: Int, to: Int, replacement: Str) {
  after = "{@sheet[..from]}{replacement}{@sheet[to..]}"
  change = spans.Edit { from, to, growth: after.size - @sheet.size }
  @corrections = corrections.after_button(@corrections, change, @sheet, after)
  @sheet = after
}

// The corrections needn't be moved, since every figure stays where it was. A blank sheet is
// replaced, but has no figures. `set_text` would have to guess where the words were added.
pub fn Study.add_paragraph(edit self, text: Str) {
  @sheet = if @sheet.is_blank() { text } else { "{@sheet}{paragraph_break(@sheet)}{text}" }
}

// What it takes to leave an empty line after the sheet.
fn paragraph_break(sheet: Str) -> Str {
  if sheet.ends_with("\n\n") { return "" }
  if sheet.ends_with("\n") { "\n" } else { "\n\n" }
}

// She says what this figure is about.
pub fn Study.correct(edit self, figure: Statement, subject: Subject) {
  corrections.add(edit @corrections, figure, subject)
}

pub fn Study.remove_session(edit self, id: Int) {
  if @design.sessions.size == 1 { return }
  at = @design.sessions.find_where(session => session.id == id) else return
  @design.remove_session(id)
  corrections.remove_session(edit @corrections, at + 1)
}

// This takes the place of any requirement that has the same label.
pub fn Study.set_requirement(edit self, requirement: Requirement) {
  claim @requirements.has(requirement)
  claim every other in old @requirements {
    other.label() == requirement.label() or @requirements.has(other)
  }

  claim if has_distinct_labels(old @requirements) { has_distinct_labels(@requirements) }

  match @requirements.find_where(other => other.label() == requirement.label()) {
    some(at) => @requirements[at] = requirement
    none => @requirements.push(requirement)
  }
}

pub fn Study.drop_requirement(edit self, label: Str) {
  // It drops the requirement that was counted as won back, and no other.
  claim every at, requirement in old @requirements {
    if requirement.label() == label and has_distinct_labels(old @requirements) {
      @requirements == (old @requirements).without(at)
    }
  }

  claim if has_distinct_labels(old @requirements) { has_distinct_labels(@requirements) }

  @requirements.retain(requirement => requirement.label() != label)
}

// What each figure was taken to be about, with a way to correct it.
import ../draft
import ../reading/statements { Statement }
import ../reading/subjects { Subject }
import ../review/consent_checks
import ../review/rulings
import ../rules/study { Study }
import ./fix_button { FixButton }
import ./sheet_editor

pub view Readings(heading: Str, stated: [Statement]) {
  <section class="panel">
    <hgroup>
      <h2>{heading}</h2>
      <p>
        "What a figure is about is a guess from the English words around it. Correct any that's wrong."
      </p>
    </hgroup>
    if stated.is_empty() { <p class="muted">"No figures have been found yet."</p> }
    <ul class="readings">
      for at, statement in stated key at {
        <Reading number={at + 1} statement={statement} stated={stated}/>
      }
    </ul>
  </section>
}

view Reading(number: Int, statement: Statement, stated: [Statement]) {
  live choices = subjects_for(draft.current, statement)
  live ruling = rulings.rule_on(draft.current.design, stated, statement)
  live is_asked_about = @ruling.doubt is not none

  // A figure that she's asked about has nothing chosen, so that choosing the guess is an answer
  // too.
  live chosen: Int = if @is_asked_about { -1 } else { @choices.find(statement.subject) else 0 }

  fn correct(choice: Int) {
    (figure, subject) = (copy statement, @choices[choice])
    draft.change(it => it.correct(figure, subject))
  }

  <li class={sheet_editor.tone(@ruling)}>
    <div class="figure">
      <strong>"“{statement.quote}”"</strong>
      <span class="muted">"is about"</span>
      <select aria-label="Subject of figure {number}" value={@chosen} on.change={correct(value)}>
        if @is_asked_about { <option value="-1" disabled>"Choose…"</option> }
        for at, subject in @choices key at {
          <option value="{at}">{consent_checks.subject_name(subject)}</option>
        }
      </select>
      if statement.is_corrected() { <span class="badge">"Corrected"</span> }
      if statement.is_confirmed() { <span class="badge">"Confirmed"</span> }
    </div>
    <div class="verdict">
      if consent_checks.check_statement(draft.current, stated, statement) is some(finding) {
        <p>{finding.message}</p>
        if finding.fix is some(fix) { <FixButton fix={fix}/> }
      } else {
        <p>
          if statement.subject == :other { "Not checked." } else { "Agrees with the design." }
        </p>
      }
    </div>
    <q>{statement.sentence}</q>
  </li>
}

// The present subject is always among these, even if the design doesn't have it.
fn subjects_for(study: Study, statement: Statement) -> List<Subject> {
  var choices: List<Subject> = [:whole_study]
  if statement.amount is not :sessions(_) {
    choices.push(:each_session)
    for number in 1..=study.design.sessions.size { choices.push(:session(number)) }
  }

  if statement.amount.is_time() {
    for name in Set.of(study.task_names()) { choices.push(:task(name)) }
  }

  choices.push(:other)
  if not choices.has(statement.subject) { choices.push(statement.subject) }
  choices
}

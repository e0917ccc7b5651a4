// Checks the words of the consent sheet and the listing against the design and the credit.
import ../reading/rewording
import ../reading/spans { Source }
import ../reading/statements { Statement }
import ../reading/subjects { Subject }
import ../reading/unread
import ../reading/vocabulary
import ../rules/credit { Credits }
import ../rules/design { Design }
import ../rules/promises { Verdict }
import ../rules/study { Study }
import ../rules/template
import ../rules/topics { Topic }
import ../rules/wording
import ./findings { Finding, Fix, Step, caution, fixes_only_append, has_problem, problem }
import ./rulings { Ruling }
import ./soundness

pub fn subject_name(subject: Subject) -> Text {
  match subject {
    :whole_study => "the whole study"
    :each_session => "each session"
    :session(number) => "session {number}"
    :task(name) => "the task “{name.trim()}”"
    :other => "something else"
  }
}

fn step_of(source: Source) -> Step {
  if source == :sheet { :consent } else { :request }
}

// `stated` has every figure in the same text.
pub fn check_statement(study: Study, stated: [Statement], statement: Statement) -> Finding? {
  // A fix rewrites the sheet's figure that's at fault, and no other words.
  claim if result?.fix is some(fix) {
    statement.source == :sheet
      and fix.change is :reword(from, quote, _)
      and from == statement.from
      and quote == statement.quote
      and fix.sentence == statement.sentence
  }

  claim (result?.severity == :problem)
    == (not promises.is_kept(study.design, statement.amount, statement.subject)
      or rulings.needs_an_answer(study.design, statement))

  // No button cuts a time down to a guessed task until she has said what it's about.
  claim if rulings.outlasts_guessed_task(study.design, statement) { result?.fix is none }

  // Nor does one act on any guess, unless its figure stands alone.
  claim if result?.fix is not none {
    statement.is_answered() or rulings.stands_alone(study.design, stated, statement)
  }

  ruling = rulings.rule_on(study.design, stated, statement)
  Finding {
    severity: try ruling.severity,
    step: step_of(statement.source),
    message: message_for(study.design, statement, ruling),
    fix: if ruling.allows_button { fix_for(study, statement, ruling.verdict) } else { none },
  }
}

fn message_for(design: Design, statement: Statement, ruling: Ruling) -> Text {
  says = "The {statement.source.label} says “{statement.quote.words().list().join(" ")}”"
  subject = subject_name(statement.subject)
  fault = if ruling.doubt == :between_task_and_study {
    "{says}, which is longer than {subject} but too short for the whole study."
  } else {
    about = "{says} for {subject}"
    match ruling.verdict {
      :too_short(needed, _) => "{about}, but the tasks take up to {wording.minutes(needed)}."
      :too_long(advertised) =>
        "{about}, which is longer than the {wording.minutes(advertised)} advertised."
      :wrong_credits(offered) => "{about}, but you offer {wording.credits(offered)}."
      :uneven_credits => "{about}, but the sessions earn different amounts."
      :wrong_session_count =>
        "{says}, but the design has {design.sessions.size.with_noun("session", "sessions")}."
      :no_such_subject => "{about}, which isn't in the design."
      :agrees | :not_a_promise => panic("a figure that passes has no message")
    }
  }

  if ruling.asks_in_words() { "{fault} Choose what it's about." } else { fault }
}

fn fix_for(study: Study, statement: Statement, verdict: Verdict) -> Fix? {
  match verdict {
    :too_short(_, advertised) | :too_long(advertised) => say_minutes(study, statement, advertised)
    :wrong_credits(offered) => say_credits(study, statement, offered)
    else => none
  }
}

// It's none if the new words wouldn't pass.
fn say(study: Study, statement: Statement, replacement: Str) -> Fix? {
  (amount, subject) = try rewording.reread(study.sheet, study.task_names(), statement, replacement)
  if promises.judge(study.design, amount, subject) is not (:agrees | :not_a_promise) { return none }
  Fix {
    label: "Say “{replacement}”",
    change: :reword(statement.from, statement.quote, replacement),
    sentence: statement.sentence,
  }
}

// The figure in "a 45-minute session" or "an hour-long session" has to stay an adjective.
fn say_minutes(study: Study, statement: Statement, minutes: Int) -> Fix? {
  prefix = try statement.fix_prefix
  quote = statement.bare.lower_ascii()
  is_adjective = ["-minute", "-min", "-hour", "-hr", "hourlong"].any(end => quote.ends_with(end))
    or statement.sentence.lower_ascii().contains("{quote}-long")
  if not is_adjective {
    return say(study, statement, "{prefix}{wording.minutes(minutes)}")
  }

  has_article = quote.starts_with("a ") or quote.starts_with("an ")
  article = if has_article { "{statement.bare.first_bytes(1)} " } else { "" }
  say(study, statement, "{prefix}{article}{minutes}-minute")
}

// The "research" in "1 research credit" stays. The bare number in "Credits: 1" gets no fix, since
// it would still be found at the start of "1.5", and could be replaced again.
fn say_credits(study: Study, statement: Statement, credits: Credits) -> Fix? {
  quote = statement.quote.lower_ascii()
  if not (quote.contains("credit") or quote.contains("point")) { return none }

  kinds =
    statement.quote.words().list().filter(word => vocabulary.describes_credit(word.lower_ascii()))
  unit = if credits == 1 { "credit" } else { "credits" }
  say(
    study,
    statement,
    "{wording.credit_count(credits)} {kinds.map(word => "{word} ").join("")}{unit}",
  )
}

// Whether each sentence of this text that has a time which wasn't read is quoted in a caution.
spec fn quotes_unread(found: [Finding], source: Source, text: Str) -> Bool {
  every sentence in unread.sentences_in(text) {
    any it in found {
      it.severity == :caution
        and it.message == "The {source.label} says “{sentence}” This time wasn't checked."
    }
  }
}

pub spec fn reports_unread_times(found: [Finding], study: Study) -> Bool {
  quotes_unread(found, :sheet, study.sheet)
    and quotes_unread(found, :title, study.title)
    and quotes_unread(found, :description, study.description)
}

pub fn check_unread(study: Study) -> List<Finding> {
  claim reports_unread_times(result, study)
  claim not has_problem(result) and fixes_only_append(result)

  unread_in(:sheet, study.sheet)
    + unread_in(:title, study.title)
    + unread_in(:description, study.description)
}

fn unread_in(source: Source, text: Str) -> List<Finding> {
  claim quotes_unread(result, source, text)
  claim not has_problem(result) and fixes_only_append(result)

  unread.sentences_in(text)
    .map(it => caution(step_of(source), "The {source.label} says “{it}” This time wasn't checked."))
}

// What the sheet leaves unsaid.
pub fn omissions(study: Study, stated: [Statement]) -> List<Finding> {
  claim has_problem(result) == not soundness.leaves_nothing_out(study, stated)
  claim fixes_only_append(result)

  if study.sheet.is_blank() {
    fix = Fix { label: "Draft one from the design", change: :append(template.sheet(study)) }
    return [problem(:consent, "There is no consent sheet yet.", fix)]
  }

  design = study.design
  has_times = covers_study(design, stated.filter(it => it.amount.is_time()))
  has_credits = covers_study(design, stated.filter(it => it.amount is :credits(_)))
  missing = topics.required(design).filter(topic => not topics.is_mentioned(topic, study.sheet))
  prove has_times == soundness.times_every_session(design, stated)
  prove has_credits == soundness.credits_every_session(design, stated)
  prove if missing.first() is some(topic) { missing.has(topic) }
  prove missing.is_empty() == soundness.mentions_every_topic(study)

  var found = List<Finding>()
  if not has_times {
    fix = addition(study, "Add the times", template.time_paragraph(design))
    found.push(
      problem(:consent, "The consent sheet doesn't say how long all of the study takes.", fix)
    )
  }

  if not has_credits {
    fix = addition(study, "Add the credit", template.credit_sentence(design))
    found.push(problem(:consent, "The consent sheet doesn't say what credit the study earns.", fix))
  }

  found + missing.map(topic => missing_topic(study, topic))
}

fn covers_study(design: Design, stated: [Statement]) -> Bool {
  claim result == every number in 1..=design.sessions.size {
    any it in stated { soundness.speaks_of(it, number) }
  }

  subjects = stated.map(statement => statement.subject)
  if subjects.has(:whole_study) or subjects.has(:each_session) { return true }
  for number in 1..=design.sessions.size {
    if not subjects.has(:session(number)) { return false }
  }

  true
}

// The words may be there already and not count, as after a correction. Then there's nothing to add.
fn addition(study: Study, label: Str, text: Str) -> Fix? {
  if study.sheet.contains(text) { none } else { Fix { label, change: :append(text) } }
}

fn missing_topic(study: Study, topic: Topic) -> Finding {
  fix = addition(study, "Add a sentence", topics.standard_sentence(topic))
  problem(:consent, "The consent sheet doesn't mention {topic.label}.", fix)
}

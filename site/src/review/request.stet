// The request that goes to the coordinator. The page and the plain text both come from this.
import ../reading/statements { Statement }
import ../rules/budget
import ../rules/design { Design, Involves }
import ../rules/screening { Screening, qualifying }
import ../rules/study { Study }
import ../rules/term { Week }
import ../rules/timetable { Timetable }
import ../rules/timing
import ../rules/wording
import ./consent_checks
import ./findings { Finding }
import ./review { Review }
import ./soundness

pub data Entry { label: Text, value: Text }
pub data Section { heading: Text, entries: List<Entry> }

// Only `write` makes one, so no other file can change its stamp.
pub type Request {
  pub readonly title: Text,
  pub readonly is_ready: Bool,
  pub readonly sections: List<Section>,
  pub readonly sheet: Text,
}

// Whether there's an entry with this label, whose value starts with these words.
spec fn lists(entries: [Entry], label: [u8], start: [u8]) -> Bool {
  any it in entries { it.label == label and start.is_prefix_of(it.value) }
}

// What the coordinator grants.
spec fn asks_for_the_budget(entries: [Entry], study: Study) -> Bool {
  target = study.target()
  cost = budget.budget(study.design, target).with_timetable(timetable.lay_out(study))
  recruits = decimal_with_commas(target.recruits)
  ((any it in entries { it.label == "Recruits" and it.value == recruits })
      or lists(entries, "Recruits", recruits + ", "))
    and (any it in entries {
      it.label == "Participant hours" and it.value == wording.hours(cost.booked_minutes)
    })
    and lists(entries, "Credits", wording.credit_count(cost.credits) + ", ")
    and (cost.lab_slots <= 0
      or lists(entries, "Lab hours", wording.hours(cost.lab_minutes) + " in "))
}

spec fn advertises(entries: [Entry], label: [u8], minutes: Int) -> Bool {
  lists(entries, label, decimal_with_commas(minutes) + " minute")
}

// What the volunteers sign up for.
spec fn advertises_every_session(entries: [Entry], design: Design) -> Bool {
  (every index, session in design.sessions {
    advertises(entries, "Session {index + 1}", timing.advertised(design, session))
  })
    and (design.sessions.size == 1
      or advertises(entries, "In all", timing.total_advertised(design)))
}

spec fn reports(entries: [Entry], found: [Finding]) -> Bool {
  every it in found {
    lists(entries, if it.severity == :problem { "Problem" } else { "Caution" }, it.message)
  }
}

spec fn reports_readings(entries: [Entry], stated: [Statement]) -> Bool {
  every it in stated {
    if it.is_corrected() {
      lists(entries, "Corrected", "The researcher says that “{it.quote}”")
    } else if it.is_answered() and it.subject != :other and it.amount is not :sessions(_) {
      lists(entries, "Confirmed", "The researcher says that “{it.quote}”")
    } else {
      it.subject != :other or lists(entries, "Not checked", "“{it.quote}”")
    }
  }
}

pub fn write(reviewed: Review) -> Request {
  // The stamp follows what the checks found, and the sheet that's sent is the one that they read.
  claim result.is_ready == review.is_ready(reviewed.found)
  claim result.sheet == reviewed.study.sheet.trim()

  // It's ready just when the study is sound, counting those who meet the study's own requirements.
  claim result.is_ready == soundness.is_sound(
    reviewed.study,
    qualifying(reviewed.screened.pool, reviewed.study.requirements),
  )

  // The figures that were proved are the ones that reach the coordinator.
  claim any it in result.sections { asks_for_the_budget(it.entries, reviewed.study) }
  claim any it in result.sections { advertises_every_session(it.entries, reviewed.study.design) }
  claim any it in result.sections {
    lists(it.entries, "Could take part", decimal_with_commas(reviewed.screened.eligible) + " of ")
  }

  // Nothing that the checks found is kept from the coordinator. Nor is any correction or
  // answer, or any figure that was let off.
  claim any it in result.sections {
    reports(it.entries, reviewed.found)
      and reports_readings(it.entries, reviewed.study.statements())
      and reports_readings(it.entries, reviewed.study.listing_statements())
  }

  study = reviewed.study
  screened = reviewed.screened
  found = reviewed.found
  laid_out = timetable.lay_out(study)
  sections = [
    Section { heading: "Researcher", entries: researcher(study) },
    Section { heading: "Requested", entries: requested(study, laid_out) },
    Section { heading: "Listing", entries: listing(study) },
    Section { heading: "Design", entries: schedule(study.design) + disclosures(study.design) },
    Section { heading: "Timetable", entries: bookings(laid_out) },
    Section { heading: "Eligibility", entries: eligibility(study, screened) },
    Section { heading: "For your attention", entries: notes(study, found) },
  ]
  Request {
    title: if study.title.is_blank() { "Untitled study" } else { study.title.trim() },
    is_ready: review.is_ready(found),
    sections: sections.filter(section => not section.entries.is_empty()),
    sheet: study.sheet.trim(),
  }
}

pub fn Request.status(self) -> Str {
  claim (result == "Ready to send") == @is_ready

  if @is_ready { "Ready to send" } else { "Draft, with open problems" }
}

pub fn Request.text(self) -> Text {
  // What's copied or downloaded has the stamp at its top, and the whole sheet at its end.
  claim result.starts_with("PARTICIPANT STUDY REQUEST\n{@title}\n{@status()}\n")
  claim result.ends_with("\n{@sheet}\n")

  var text = "PARTICIPANT STUDY REQUEST\n{@title}\n{@status()}\n"
  for section in @sections {
    text.add("\n{section.heading.upper_ascii()}\n")
    for it in section.entries { text.add("{it.label}: {it.value}\n") }
  }

  "{text}\nCONSENT SHEET\n{@sheet}\n"
}

fn entry(label: Str, value: Str) -> Entry { Entry { label, value } }

// An entry for something that the researcher typed.
fn typed(label: Str, value: Str) -> Entry {
  Entry { label, value: if value.is_blank() { "Not given" } else { value.trim() } }
}

fn researcher(study: Study) -> List<Entry> {
  [
    typed("Name", study.researcher),
    typed("Email", study.email),
    typed("Supervisor", study.supervisor),
    typed("Ethics approval", study.approval),
  ]
}

fn requested(study: Study, laid_out: Timetable?) -> List<Entry> {
  proved require laid_out == timetable.lay_out(study)
  claim asks_for_the_budget(result, study)

  target = study.target()
  cost = budget.budget(study.design, target).with_timetable(laid_out)
  conditions = study.design.conditions.size
  split = if conditions == 1 {
    ""
  } else {
    ", {target.recruits_each.with_commas()} in each of {conditions} conditions"
  }

  var entries: List<Entry> = [
    entry("Recruits", "{target.recruits.with_commas()}{split}"),
    entry(
      "Expected to finish",
      "{target.finishers.with_commas()} after {study.dropout}% dropout, for a goal of {study.goal.with_commas()}",
    ),
    entry("Participant hours", wording.hours(cost.booked_minutes)),
    entry(
      "Credits",
      "{wording.credit_count(cost.credits)}, where the pool's rate is {study.rate.label}",
    ),
  ]
  if cost.lab_slots > 0 {
    period = match laid_out {
      some(table) => wording.dates(table.begins(), table.ends())
      none => "over at least {cost.lab_weeks(study.lab_hours_a_week).with_noun("week", "weeks")}"
    }

    entries.push(
      entry(
        "Lab hours",
        "{wording.hours(cost.lab_minutes)} in {cost.lab_slots.with_noun("slot", "slots")}, {period}",
      )
    )
  }

  entries
}

fn listing(study: Study) -> List<Entry> {
  claim advertises_every_session(result, study.design)

  design = study.design
  var entries: List<Entry> = [typed("Description", study.description)]
  for index, session in design.sessions {
    invariant every earlier in 0..index {
      advertises(
        entries,
        "Session {earlier + 1}",
        timing.advertised(design, design.sessions[earlier]),
      )
    }

    place = if session.place == :online { "online" } else { "in the lab" }
    length = wording.minutes(timing.advertised(design, session))
    gap = wording.gap(design, index).map(words => ", {words}") else ""
    entries.push(
      entry("Session {index + 1}", "{length} {place}{gap}, for {wording.credits(session.credits)}")
    )
  }

  if design.sessions.size > 1 {
    length = wording.minutes(timing.total_advertised(design))
    entries.push(entry("In all", "{length}, for {wording.credits(budget.total_offered(design))}"))
  }

  entries
}

fn schedule(design: Design) -> List<Entry> {
  var entries = List<Entry>()
  for index, condition in design.conditions {
    lines = design.sessions.map(session => {
      tasks = session.tasks
        .filter(task => task.is_done_in(condition))
        .map(task => "{task.title()} ({task.minutes})")
      length = wording.minutes(timing.minutes_in(session, condition))
      "Session {design.number_of(session)}, {length}: {if tasks.is_empty() { "no tasks" } else { tasks.join(", ") }}"
    })

    entries.push(entry(design.condition_title(index), lines.join("\n")))
  }

  entries
}

// The tasks that participants have to be told about, by what they involve.
fn disclosures(design: Design) -> List<Entry> {
  Involves.all.filter(it => it != :nothing).filter_map(involves => {
    names = design.sessions.flat_map(
      session => session.tasks
        .filter(task => task.involves == involves)
        .map(task => "{task.title()} (session {design.number_of(session)})")
    )
    if names.is_empty() { none } else { entry(involves.label, names.join(", ")) }
  })
}

fn bookings(laid_out: Timetable?) -> List<Entry> {
  table = laid_out else return []
  closed = table.term.closures.map(it => wording.dates(it.from, it.to))
  var entries: List<Entry> = [
    entry("Days of testing", wording.dates(table.first_day, table.last_day)),
    entry("First session", wording.date(table.begins())),
    entry("Last session", wording.date(table.ends())),
    entry("Lab openings", openings(table.term.week)),
    entry("Closed dates", if closed.is_empty() { "None" } else { closed.join("; ") }),
    entry("Reset", "{wording.minutes(table.term.reset)} between slots"),
  ]
  if table.term.on_quarter_hour { entries.push(entry("Slots start", "On the quarter hour")) }

  entries
}

// Days in a row that have the same hours are given together.
fn openings(week: Week) -> Text {
  var runs = List<Text>(), first = 0
  for last, hours in week {
    if last + 1 < week.size and week[last + 1] == hours { continue }
    if hours is some(it) {
      until = if first == last { "" } else { " to {term.weekdays[last]}" }
      runs.push(
        "{term.weekdays[first]}{until}, {wording.clock(it.opens)} to {wording.clock(it.closes)}"
      )
    }

    first = last + 1
  }

  if runs.is_empty() { "None" } else { runs.join("; ") }
}

fn eligibility(study: Study, screened: Screening) -> List<Entry> {
  claim lists(result, "Could take part", decimal_with_commas(screened.eligible) + " of ")

  pool =
    "{screened.eligible.with_commas()} of a synthetic pool of {screened.pool_size.with_commas()}"
  var entries: List<Entry> = [entry("Could take part", pool)]
  for at, requirement in study.requirements {
    most = if screened.is_toughest(at) { ", the most" } else { "" }
    excludes = screened.effects[at].excludes.with_commas()
    entries.push(entry(requirement.label(), "{requirement.accepted()} (excludes {excludes}{most})"))
  }

  if not study.untested_requirements.is_blank() {
    entries.push(typed("Not counted", study.untested_requirements))
  }

  entries
}

// An answer or a wrong guess can silence a check, so the coordinator is told of each answer, and
// of each figure that was guessed to promise nothing.
fn notes(study: Study, found: [Finding]) -> List<Entry> {
  claim reports(result, found) and reports_readings(result, study.statements())
  claim reports_readings(result, study.listing_statements())

  open =
    found.map(it => entry(if it.severity == :problem { "Problem" } else { "Caution" }, it.message))
  stated = study.statements() + study.listing_statements()
  answered = stated.filter(it => it.is_corrected() or it.is_confirmed()).map(it => {
    subject = consent_checks.subject_name(it.subject)
    label = if it.is_corrected() { "Corrected" } else { "Confirmed" }
    entry(label, "The researcher says that “{it.quote}” is about {subject} in: {it.sentence}")
  })

  unchecked = stated
    .filter(it => it.subject == :other and not it.is_corrected())
    .map(it => entry("Not checked", "“{it.quote}” in: {it.sentence}"))
  open + answered + unchecked
}

import time { Date }
import ../rules/credit { Offer, Rate }
import ../rules/design { Condition, Design, Gap, Involves, Session, Task }
import ../rules/example
import ../rules/promises
import ../rules/screening { AgeLimits }
import ../rules/study { Study }
import ../rules/template
import ../rules/term { Closure, Opening, Term }
import ../rules/timing
import ../rules/topics

// Some of these are words that the drafted sheet uses too.
const task_names: List<Text> = ["Nap", "Study", "Session", "Part 2", "Total", "Credit", "Break"]

type Pick = Int where 0 <= it < 7
type Length = Int where 1 <= it <= 240
type Conditions = Int where 1 <= it <= 8

data Chore { name: Pick, minutes: Length, is_skipped_by_first: Bool, involves: Involves }
data Visit { minutes: Length, chores: List<Chore>, gap: Gap? } where chores.size <= 4

// The makings of a sound study, small enough that no session earns more than can be offered.
pub data Plan { conditions: Conditions, first: Visit, later: List<Visit>, rate: Rate }
  where later.size <= 7

fn session_for(visit: Visit, id: Int) -> Session {
  var tasks: List<Task> = [Task { id: 0, name: "Intro", minutes: visit.minutes }]
  for chore in visit.chores {
    tasks.push(Task {
      id: tasks.size,
      name: task_names[chore.name],
      minutes: chore.minutes,
      skipped_by: if chore.is_skipped_by_first { [0] } else { [] },
      involves: chore.involves,
    })
  }

  Session { id, tasks, gap: visit.gap }
}

// It pays the pool's rate, has lab hours for the longest session, and has the drafted sheet.
pub fn Plan.study(self) -> Study {
  visits = [@first] + @later
  var design = Design {
    conditions: List.filled_by(@conditions, id => Condition { id }),
    sessions: List.filled_by(visits.size, id => session_for(visits[id], id)),
  }

  for at in 0..visits.size {
    owed = credit.owed(@rate, timing.advertised(design, design.sessions[at]))
    design.sessions[at].credits = Offer.of(owed) else panic("the session is too long")
  }

  study = Study { ..example.undated_nap_study(), design, rate: @rate, lab_hours_a_week: 20 }
  Study { ..study, sheet: template.sheet(study) }
}

// One session of 55 minutes, for 1 credit. Its sheet starts with these words, and has all that it
// needs but a time.
pub fn stroop_study(words: Str) -> Study {
  tasks: List<Task> = [
    Task { id: 1, name: "Consent", minutes: 5 },
    Task { id: 2, name: "Survey", minutes: 20 },
    Task { id: 3, name: "Stroop task", minutes: 25 },
    Task { id: 4, name: "Debriefing", minutes: 5 },
  ]
  Study {
    ..example.nap_study(),
    title: "Colors and words",
    summary: "Name some colors.",
    design: Design {
      conditions: [Condition { id: 1 }],
      sessions: [Session { id: 1, tasks, credits: 1 }],
    },
    requirements: [:age(AgeLimits { youngest: 18, oldest: 30 })],
    sheet: "{words}\n\nYou get 1 credit. Voluntary; withdraw; risks; anonymous; contact.",
  }
}

// She confirms each guess that's held back, so that its figure can have a button.
pub fn with_guesses_confirmed(take study: Study) -> Study {
  stated = study.statements()
  for it in stated {
    if promises.is_held_back(study.design, stated, it) { study.correct(it.answer(it.subject)) }
  }

  study
}

pub const the_times = "The first session is in the lab and takes about 60 minutes. The second session is online the next day, and takes 15 minutes."

pub const the_credit = "You will receive 1.5 credits for the study."

// The example as its three buttons leave it, which is ready. Its tasks take 58 and 13 minutes.
pub fn mended_example() -> Study {
  study = example.nap_study()
  sheet = study.sheet.replace("45 minutes", "60 minutes").replace("1 credit", "1.5 credits")
  Study { ..study, sheet: "{sheet}\n\n{topics.standard_sentence(:sensors)}" }
}

pub fn example_replacing(words: Str, others: Str) -> Study {
  study = mended_example()
  if not study.sheet.contains(words) { panic("the sheet doesn't say that") }
  Study { ..study, sheet: study.sheet.replace(words, others) }
}

pub fn example_adding(line: Str) -> Study {
  study = mended_example()
  Study { ..study, sheet: "{study.sheet}\n{line}" }
}

// The build before timetables wrote this, with a correction to "two sessions".
pub const old_example = `{"title":"Does a short nap protect new memories?","summary":"Learn some word pairs, take a break, and find out how many stayed with you overnight.","researcher":"Maya Okafor","email":"m.okafor@example.edu","supervisor":"Dr. Lena Brandt","approval":"PSY-0412","design":{"conditions":[{"id":1,"name":"Nap"},{"id":2,"name":"Quiet rest"},{"id":3,"name":"Puzzles"}],"sessions":[{"id":1,"place":"lab","seats":3,"tasks":[{"id":1,"name":"Intro","minutes":5,"skipped_by":[],"involves":"nothing"},{"id":2,"name":"Word learning","minutes":12,"skipped_by":[],"involves":"nothing"},{"id":3,"name":"EEG setup","minutes":10,"skipped_by":[2,3],"involves":"sensors"},{"id":4,"name":"Lights out","minutes":25,"skipped_by":[3],"involves":"nothing"},{"id":5,"name":"Jigsaw","minutes":20,"skipped_by":[1,2],"involves":"nothing"},{"id":6,"name":"Recall test","minutes":6,"skipped_by":[],"involves":"nothing"}],"credits":1.00},{"id":2,"place":"online","seats":1,"tasks":[{"id":1,"name":"Delayed recall","minutes":9,"skipped_by":[],"involves":"nothing"},{"id":2,"name":"Sleep diary","minutes":4,"skipped_by":[],"involves":"nothing"}],"credits":0.50}]},"goal":90,"dropout":15,"rate":"half_per_30","lab_hours_a_week":10,"requirements":[{"type":"age","youngest":18,"oldest":30},{"type":"answer","question":"english","refused":["learning"]},{"type":"answer","question":"sleep","refused":["short_sleep"]},{"type":"answer","question":"caffeine","refused":["much_caffeine"]},{"type":"answer","question":"medication","refused":["medicated"]}],"untested_requirements":"","sheet":"You are invited to take part in a study of how rest affects memory. You will learn pairs of words, take a break, and then be asked what you remember.\n\nThere are two sessions. The first session is in the lab and takes about 45 minutes. The second session is online the next day, and takes 15 minutes. Please avoid caffeine for 4 hours before you come in.\n\nYou will receive 1 credit for the study.\n\nTaking part is voluntary, and you may withdraw at any time without penalty. The risks are no greater than those of daily life. Your answers are confidential. If you have questions, contact Maya Okafor.","corrections":[{"context":"there are <this> .","subject":"other"}]}`

pub fn february(day: Int) -> Date { Date.of(2027, 2, day) else panic("no such day") }

// It pays the pool's rate.
pub fn lab_session(id: Int, minutes: Int, seats: Int = 1, gap: Gap? = none) -> Session {
  credits = Offer.of(credit.owed(:half_per_30, minutes)) else panic("the session is too long")
  Session { id, seats, gap, credits, tasks: [Task { id: 1, name: "Puzzles", minutes }] }
}

// Four people, in a lab that's open from 09:00 to 11:00 on weekdays, from 1 February to 30 April.
pub fn morning_study(conditions: Int, sessions: [Session]) -> Study {
  var study = Study { ..example.nap_study(), goal: 4, dropout: 0 }
  study.design = Design { conditions: List.filled_by(conditions, id => Condition { id }), sessions }
  study.term.week = term.on_weekdays(Opening { opens: 9 * 60, closes: 11 * 60 })
  study.term.reset = 0
  Study { ..study, sheet: template.sheet(study) }
}

// Two conditions come back after a week, and 8 February is closed.
pub fn follow_up_study() -> Study {
  var study = morning_study(2, [lab_session(1, 60), lab_session(2, 30, gap: 7)])
  study.term.closures.push(Closure { from: february(8), to: february(8) })
  study
}

// The first session seats four, but only two can come back the next day.
pub fn pair_study() -> Study {
  morning_study(1, [lab_session(1, 60, seats: 4), lab_session(2, 60, gap: 1)])
}

pub fn on_quarter_hour(take study: Study) -> Study {
  study.term.on_quarter_hour = true
  study
}

pub fn only_mondays(take study: Study) -> Study {
  for weekday in 1..7 { study.term.week[weekday] = none }

  study
}

type Few = Int where 1 <= it <= 4
type Spare = Int where 0 <= it <= 2
type Several = Int where 1 <= it <= 24

data SketchedSession { quarters: Few, fives_less: Spare, seats: Few, gap: Pick, place: Few }

// The makings of a study with dates, whose few recruits have to compete for the room.
pub data Sketch {
  conditions: Few,
  goal: Several,
  first: SketchedSession,
  later: List<SketchedSession>,
  quarters_lost: [Pick; 7],
  closes_early: Bool,
  closures: List<(Several, Few)>,
  reset: Few,
  on_quarter_hour: Bool,
  first_day: Few,
  days: Several,
} where later.size <= 3 and closures.size <= 3

pub fn Sketch.study(self) -> Study {
  var sessions = List<Session>()
  for id, it in [@first] + @later {
    minutes = it.quarters * 15 - it.fives_less * 5 - 2
    session = lab_session(id, minutes, seats: it.seats, gap: it.gap + 1)
    sessions.push(Session { ..session, place: if it.place == 4 { :online } else { :lab } })
  }

  var study = Study { ..morning_study(@conditions, sessions), goal: 25 - @goal }
  study.term.first_day = february(@first_day)
  study.term.last_day = february(@first_day + 24 - @days)
  study.term.closures =
    @closures.map(((from, days)) => Closure { from: february(from), to: february(from + days - 1) })
  study.term.reset = (@reset - 1) * 5
  study.term.on_quarter_hour = @on_quarter_hour
  for weekday, quarters in @quarters_lost {
    opens = 480 + weekday * 10
    closes = opens + (8 - quarters) * 15 - Int(@closes_early)
    study.term.week[weekday] = if quarters == 6 { none } else { Opening { opens, closes } }
  }

  study
}

// The most recruits, conditions and sessions, in a lab that's always open. Its 100,000 recruits
// come two at a time for a minute.
pub fn largest_study() -> Study {
  sessions = List.filled_by(8, id => Session { ..lab_session(id, 1, seats: 2, gap: 1), slot: 1 })
  var study = Study { ..morning_study(8, sessions), goal: 10_000, dropout: 90 }
  study.term.week = List.filled(7, some(Opening { opens: 0, closes: 1439 }))
  study
}

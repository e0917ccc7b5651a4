// What a generated test takes as a parameter, and then makes a study from.
import ../rules/credit { Offer, Rate }
import ../rules/design { Condition, Design, Gap, Involves, Session, Task }
import ../rules/example
import ../rules/study { Study }
import ../rules/template
import ../rules/term { Closure, Opening }
import ../rules/timing
import ./lab_studies { february, lab_session, morning_study }

// Some of these are words that the drafted sheet uses too.
const task_names: List<Text> = ["Nap", "Study", "Session", "Part 2", "Total", "Credit", "Break"]

type Pick = Int where 0 <= it < 7
type Length = Int where 1 <= it <= 240
type Conditions = Int where 1 <= it <= 8

data TaskRecipe { name: Pick, minutes: Length, is_skipped_by_first: Bool, involves: Involves }
data SoundSession { minutes: Length, tasks: List<TaskRecipe>, gap: Gap? } where tasks.size <= 4

// The makings of a sound study, small enough that no session earns more than can be offered.
pub data SoundRecipe {
  conditions: Conditions,
  first: SoundSession,
  later: List<SoundSession>,
  rate: Rate,
} where later.size <= 7

fn session_for(recipe: SoundSession, id: Int) -> Session {
  var tasks: List<Task> = [Task { id: 0, name: "Intro", minutes: recipe.minutes }]
  for task in recipe.tasks {
    tasks.push(Task {
      id: tasks.size,
      name: task_names[task.name],
      minutes: task.minutes,
      skipped_by: if task.is_skipped_by_first { [0] } else { [] },
      involves: task.involves,
    })
  }

  Session { id, tasks, gap: recipe.gap }
}

// It pays the pool's rate, has lab hours for the longest session, and has the drafted sheet.
pub fn SoundRecipe.study(self) -> Study {
  recipes = [@first] + @later
  var design = Design {
    conditions: List.filled_by(@conditions, id => Condition { id }),
    sessions: List.filled_by(recipes.size, id => session_for(recipes[id], id)),
  }

  for at in 0..recipes.size {
    owed = credit.owed(@rate, timing.advertised(design, design.sessions[at]))
    design.sessions[at].credits = Offer.of(owed) else panic("the session is too long")
  }

  study = Study { ..example.undated_nap_study(), design, rate: @rate, lab_hours_a_week: 20 }
  Study { ..study, sheet: template.sheet(study) }
}

type Few = Int where 1 <= it <= 4
type Spare = Int where 0 <= it <= 2
type Several = Int where 1 <= it <= 24

data CrowdedSession { quarters: Few, fives_less: Spare, seats: Few, gap: Pick, place: Few }

// The makings of a study with dates, whose few recruits have to compete for the room.
pub data CrowdedRecipe {
  conditions: Few,
  goal: Several,
  first: CrowdedSession,
  later: List<CrowdedSession>,
  quarters_lost: [Pick; 7],
  closes_early: Bool,
  closures: List<(Several, Few)>,
  reset: Few,
  on_quarter_hour: Bool,
  first_day: Few,
  days: Several,
} where later.size <= 3 and closures.size <= 3

pub fn CrowdedRecipe.study(self) -> Study {
  var sessions = List<Session>()
  for id, it in [@first] + @later {
    minutes = it.quarters * 15 - it.fives_less * 5 - 2
    session = lab_session(id, minutes, seats: it.seats, gap: it.gap + 1)
    sessions.push(Session { ..session, place: if it.place == 4 { :online } else { :lab } })
  }

  var study = Study { ..morning_study(@conditions, sessions), goal: 25 - @goal }
  study.term.first_day = february(@first_day)
  study.term.last_day = february(@first_day + 24 - @days)
  study.term.closures =
    @closures.map(((from, days)) => Closure { from: february(from), to: february(from + days - 1) })
  study.term.reset = (@reset - 1) * 5
  study.term.on_quarter_hour = @on_quarter_hour
  for weekday, quarters in @quarters_lost {
    opens = 480 + weekday * 10
    closes = opens + (8 - quarters) * 15 - Int(@closes_early)
    study.term.week[weekday] = if quarters == 6 { none } else { Opening { opens, closes } }
  }

  study
}

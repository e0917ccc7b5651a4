import ../rules/credit { Offer, Rate }
import ../rules/design { Condition, Design, Involves, Session, Task }
import ../rules/example
import ../rules/screening { AgeLimits }
import ../rules/study { Study }
import ../rules/template
import ../rules/timing

// Some of these are words that the drafted sheet uses too.
const task_names: List<Text> = ["Nap", "Study", "Session", "Part 2", "Total", "Credit", "Break"]

type Pick = Int where 0 <= it < 7
type Length = Int where 1 <= it <= 240
type Conditions = Int where 1 <= it <= 8

data Chore { name: Pick, minutes: Length, is_skipped_by_first: Bool, involves: Involves }
data Visit { minutes: Length, chores: List<Chore> } where chores.size <= 4

// The makings of a sound study, small enough that no session earns more than can be offered.
pub data Plan { conditions: Conditions, first: Visit, later: List<Visit>, rate: Rate }
  where later.size <= 7

fn session_for(visit: Visit, id: Int) -> Session {
  var tasks: List<Task> = [Task { id: 0, name: "Intro", minutes: visit.minutes }]
  for chore in visit.chores {
    tasks.push(Task {
      id: tasks.size,
      name: task_names[chore.name],
      minutes: chore.minutes,
      skipped_by: if chore.is_skipped_by_first { [0] } else { [] },
      involves: chore.involves,
    })
  }

  Session { id, tasks }
}

// It pays the pool's rate, and has the sheet that the page drafts.
pub fn Plan.study(self) -> Study {
  visits = [@first] + @later
  var design = Design {
    conditions: List.filled_by(@conditions, id => Condition { id }),
    sessions: List.filled_by(visits.size, id => session_for(visits[id], id)),
  }

  for at in 0..visits.size {
    owed = credit.owed(@rate, timing.advertised(design, design.sessions[at]))
    design.sessions[at].credits = Offer.of(owed) else panic("the session is too long")
  }

  study = Study { ..example.nap_study(), design, rate: @rate }
  Study { ..study, sheet: template.sheet(study) }
}

// One session of 55 minutes, for 1 credit. Its sheet starts with these words, and has all that it
// needs but a time.
pub fn stroop_study(words: Str) -> Study {
  tasks: List<Task> = [
    Task { id: 1, name: "Consent", minutes: 5 },
    Task { id: 2, name: "Survey", minutes: 20 },
    Task { id: 3, name: "Stroop task", minutes: 25 },
    Task { id: 4, name: "Debriefing", minutes: 5 },
  ]
  Study {
    ..example.nap_study(),
    title: "Colors and words",
    summary: "Name some colors.",
    design: Design {
      conditions: [Condition { id: 1 }],
      sessions: [Session { id: 1, tasks, credits: 1 }],
    },
    requirements: [:age(AgeLimits { youngest: 18, oldest: 30 })],
    sheet: "{words}\n\nYou get 1 credit. Voluntary; withdraw; risks; anonymous; contact.",
  }
}

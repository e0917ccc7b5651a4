import ./design { Condition, Task }
import ./recruiting

test "a lab session in groups of four, and an online one" {
  tasks = [Task { id: 1, minutes: 12 }, Task { id: 2, minutes: 20, skipped_by: [2] }]
  design = Design {
    conditions: [Condition { id: 1 }, Condition { id: 2 }],
    sessions: [
      Session { id: 1, seats: 4, tasks, credits: 1 },
      Session { id: 2, place: :online, tasks: [Task { id: 1, minutes: 8 }], credits: 0.5 },
    ],
  }

  // There are 10 recruits in each condition, who fill three slots. The slots are 35 and 10 minutes.
  expect budget(design, recruiting.target(20, 0, 2)) == Budget {
    booked_minutes: 900,
    task_minutes: 600,
    lab_slots: 6,
    lab_minutes: 210,
    credits: 30,
  }
}

test "the most that a study can ask for" {
  tasks = List.filled_by(20, at => Task { id: at, minutes: 1440 })
  design = Design {
    conditions: List.filled_by(8, at => Condition { id: at }),
    sessions: List.filled_by(8, at => Session { id: at, tasks, credits: 100 }),
  }

  // There are 100,000 recruits, who each come to eight sessions of 28,800 minutes.
  cost = budget(design, recruiting.target(10_000, 90, 8))
  expect (cost.booked_minutes, cost.lab_slots) == (23_040_000_000, 800_000)
  expect cost.credits == 80_000_000 and cost.lab_weeks(1) == 384_000_000
}

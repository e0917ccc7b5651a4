import ./design { Condition, Task }
import ./recruiting

test "a lab session in groups of four, and an online one" {
  tasks = [Task { id: 1, minutes: 12 }, Task { id: 2, minutes: 20, skipped_by: [2] }]
  design = Design {
    conditions: [Condition { id: 1 }, Condition { id: 2 }],
    sessions: [
      Session { id: 1, seats: 4, tasks, credits: 1 },
      Session { id: 2, place: :online, tasks: [Task { id: 1, minutes: 8 }], credits: 0.5 },
    ],
  }

  // There are 10 recruits in each condition, who fill three slots. The slots are 35 and 10 minutes.
  expect budget(design, recruiting.target(20, 0, 2)) == Budget {
    booked_minutes: 900,
    task_minutes: 600,
    lab_slots: 6,
    lab_minutes: 210,
    credits: 30,
  }
}

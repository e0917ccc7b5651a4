import ./design { Task }

// The first condition is the longer in session 1, and the second is in session 2.
fn crossover() -> Design {
  first = [Task { id: 1, minutes: 12 }, Task { id: 2, minutes: 20, skipped_by: [2] }]
  second = [Task { id: 1, minutes: 10 }, Task { id: 2, minutes: 15, skipped_by: [1] }]
  Design {
    conditions: [Condition { id: 1 }, Condition { id: 2 }],
    sessions: [Session { id: 1, tasks: first }, Session { id: 2, tasks: second }],
  }
}

test "each session is advertised by its own longest condition" {
  design = crossover()
  expect design.sessions.map(session => needed(design, session)) == [32, 25]
  expect design.sessions.map(session => advertised(design, session)) == [35, 25]
  expect total_needed(design) == 42
  expect total_advertised(design) == 60
}

test "a length of the researcher's own is used only if the tasks fit in it" {
  var design = crossover()
  for (own_length, expected) in [(31, 35), (32, 32), (60, 60)] {
    design.sessions[0].own_length = own_length
    expect advertised(design, design.sessions[0]) == expected
  }
}

test "a session with no tasks takes no time" { expect total_advertised(Design()) == 0 }

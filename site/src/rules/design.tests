test "a new condition doesn't inherit what a removed one skipped" {
  var design = Design()
  design.add_condition()
  design.sessions[0].tasks.push(Task { id: 1, skipped_by: [2] })
  design.remove_condition(2)
  design.add_condition()
  expect design.sessions[0].tasks[0].is_done_in(design.conditions[1])
}

test "a design always has from one to eight conditions and sessions" {
  var design = Design()
  design.remove_condition(1)
  design.remove_session(1)
  expect design == Design()

  for _ in 0..20 {
    design.add_condition()
    design.add_session()
  }

  expect (design.conditions.size, design.sessions.size) == (8, 8)
}

test "ids stay distinct when one from the middle is removed" {
  var design = Design()
  design.add_session()
  design.add_session()
  design.remove_session(2)
  design.add_session()
  expect design.has_distinct_ids()

  design.sessions[0].tasks = [Task { id: 1 }, Task { id: 1 }]
  expect not design.has_distinct_ids()
}

type Id = Int where 1 <= it <= 3

type Edit =
  | add_condition
  | remove_condition(Id)
  | add_session
  | remove_session(Id)
  | add_task(Id)
  | remove_task(Id, Id)

// A saved request whose ids clash wouldn't open again.
test "ids stay distinct through any edits" (edits: List<Edit>) {
  var design = Design()
  for step in edits {
    match step {
      :add_condition => design.add_condition()
      :remove_condition(id) => design.remove_condition(id)
      :add_session => design.add_session()
      :remove_session(id) => design.remove_session(id)
      :add_task(id) => design.change_session(id, it => it.add_task())
      :remove_task(id, task_id) =>
        design.change_session(id, it => it.tasks.retain(task => task.id != task_id))
    }

    expect design.has_distinct_ids()
  }
}

test "two sessions with one id are noticed" {
  expect not Design {
    ..Design(),
    sessions: [Session { id: 1 }, Session { id: 1 }],
  }.has_distinct_ids()
}

test "removing a session blanks just the gap that was counted from it" {
  var design = Design { ..Design(), sessions: List.filled_by(4, id => Session { id, gap: id + 1 }) }
  design.remove_session(1)
  expect design.sessions[1..].map(it => it.gap) == [none, 4]
}

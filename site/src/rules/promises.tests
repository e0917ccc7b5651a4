import ./design { Condition, Session, Task }

// The sessions need 32 and 8 minutes, and are advertised as 35 and 10.
fn two_sessions() -> Design {
  tasks = [Task { id: 1, minutes: 12 }, Task { id: 2, name: "Nap", minutes: 20, skipped_by: [1] }]
  Design {
    conditions: [Condition { id: 1 }, Condition { id: 2 }],
    sessions: [
      Session { id: 1, tasks, credits: 1 },
      Session { id: 2, tasks: [Task { id: 1, minutes: 8 }], credits: 0.5 },
    ],
  }
}

fn verdicts(subject: Subject, promises: [Int]) -> List<Verdict> {
  promises.map(minutes => judge(two_sessions(), :minutes(minutes), subject))
}

test "a promise may be from what the tasks need to what's advertised" {
  expect verdicts(:whole_study, [39, 40, 45, 46])
    == [:too_short(40, 45), :agrees, :agrees, :too_long(45)]
  expect verdicts(:each_session, [31, 32]) == [:too_short(32, 35), :agrees]
  expect verdicts(:session(2), [7, 8, 11]) == [:too_short(8, 10), :agrees, :too_long(10)]
  expect verdicts(:task("Nap"), [19, 20]) == [:too_short(20, 20), :agrees]
  expect verdicts(:other, [1]) == [:not_a_promise]
}

test "a promise about something that the design doesn't have" {
  subject = each(Subject.session(0), :session(3), :task("Snack"))
  expect verdicts(subject, [30]) == [:no_such_subject]
}

test "credits and session counts have to match exactly" {
  design = two_sessions()
  expect judge(design, :credits(1.5), :whole_study) == :agrees
  expect judge(design, :credits(2), :whole_study) == :wrong_credits(1.5)
  expect judge(design, :credits(1), :session(2)) == :wrong_credits(0.5)
  expect judge(design, :credits(1), :each_session) == :uneven_credits
  expect judge(design, :sessions(2), :whole_study) == :agrees
  expect judge(design, :sessions(1), :whole_study) == :wrong_session_count
}

import ./design { Involves, Task }

test "each standard sentence mentions its topic" {
  expect Topic.all.all(topic => is_mentioned(topic, standard_sentence(topic)))
}

test "a stem counts only at the start of a word" {
  expect is_mentioned(:risks, "RISKS: none") and is_mentioned(:sensors, "a cap (EEG)")
  expect not is_mentioned(:risks, "See the asterisk.")
  expect is_mentioned(:withdrawal, "You can stop at\nany time.")
}

test "a task adds the topic that it involves" {
  var design = Design()
  expect required(design) == [:voluntary, :withdrawal, :risks, :privacy, :contact]
  for (involves, topic) in [
    (Involves.recording, Topic.recording),
    (:sensors, :sensors),
    (:distress, :distress),
    (:deception, :debriefing),
  ] {
    design.sessions[0].tasks = [Task { id: 1, involves }]
    expect required(design)[5..] == [topic]
  }
}

import ./design { Involves, Task }

test "each standard sentence mentions its topic" {
  expect Topic.all.all(topic => is_mentioned(topic, standard_sentence(topic)))
}

test "a stem counts only at the start of a word" {
  expect is_mentioned(:risks, "RISKS: none") and is_mentioned(:sensors, "a cap (EEG)")
  expect not is_mentioned(:risks, "See the asterisk.")
  expect is_mentioned(:withdrawal, "You can stop at\nany time.")
}

test "a task adds the topic that it involves" {
  var design = Design()
  expect required(design) == [:voluntary, :withdrawal, :risks, :privacy, :contact]
  for (involves, topic) in [
    (Involves.recording, Topic.recording),
    (:sensors, :sensors),
    (:distress, :distress),
    (:deception, :debriefing),
  ] {
    design.sessions[0].tasks = [Task { id: 1, involves }]
    expect required(design)[5..] == [topic]
  }
}

test "no topic is taken as mentioned by the sentences about the others" {
  for topic in Topic.all {
    others = Topic.all.filter(other => other != topic).map(other => Text(standard_sentence(other)))
    expect (topic, is_mentioned(topic, others.join(" "))) == (topic, false)
  }
}

test "a topic can be mentioned in the researcher's own words" {
  (topic, sheet) = each(
    (Topic.voluntary, "Whether to join is your choice."),
    (:withdrawal, "You may leave at any point."),
    (:privacy, "Answers are de-identified."),
    (:contact, "Write to ada@example.edu."),
    (:recording, "You will be filmed."),
    (:sensors, "We measure your heart rate."),
    (:distress, "Some pictures are disturbing."),
    (:debriefing, "We explain the full purpose afterward."),
  )
  expect Topic.all.filter(it => is_mentioned(it, sheet)) == [topic]
}

test "a topic is found after a bullet or a quotation mark" {
  expect is_mentioned(:risks, "•Risks: none") and is_mentioned(:voluntary, "It's “voluntary”.")
  expect is_mentioned(:recording, "You will be audio-recorded.")
}

test "whatever mark stands between words, each topic is found" {
  mark = each("\u{a0}", "\n", "-", "—", "•", "“", "\"", "*", "[", ":", ".", "1")
  for topic in Topic.all {
    sheet = standard_sentence(topic).replace(" ", mark)
    expect Topic.all.filter(it => is_mentioned(it, sheet)) == [topic]
  }
}

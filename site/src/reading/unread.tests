test sentences_in {
  "It only takes a few minutes!"         => ["It only takes a few minutes!"]
  "Hello. Duration (minutes):\n30. Bye." => ["Duration (minutes): 30."]
  "It takes 20 minutes, or 30ish MINS, or two-ish hrs" => ["It takes 20 minutes, or 30ish MINS, or two-ish hrs"]
  "Wait a minute. Wait a minute."        => ["Wait a minute.", "Wait a minute."]
  "A reminder comes from the administrator, hourly." => []
  "It is an hour-long study, of under 1 hr 5min." => []
  "Go to room H."                        => []
  ""                                     => []
}

const units: List<Text> = ["minute", "minutes", "min", "mins", "hour", "hours", "hr", "hrs"]

test "each word for a time is reported, unless it has a number" (number: u8) {
  for unit in units {
    for words in ["Take a few {unit}", "Time ({unit}): {number}", "Take {number}ish {unit}"] {
      expect sentences_in("Hello! {words}! It takes {number} {unit}!") == ["{words}!"]
    }
  }
}

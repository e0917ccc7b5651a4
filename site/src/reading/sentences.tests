fn shown(text: Str) -> List<Text> { split(text).map(sentence => sentence.words().join(" ")) }

expect shown("") == []

expect shown("It takes 1.5 hours. Café, 30–45min!")
  == ["it takes 1.5 hours .", "café , 30 - 45 min !"]

expect shown("It takes approx. 1\u{a0}hour") == ["it takes approx . 1 hour"]
expect shown("Time\nIt takes\n30\nminutes\n\nor so") == ["time", "it takes 30 minutes", "or so"]

test "every token is the piece of the text that it says" (text: Text) {
  for token in split(text).flat_map(sentence => sentence.tokens) {
    expect respelled(text[token.from..token.to]) == token.word
  }
}

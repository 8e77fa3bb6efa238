// Naming words in a message, which the server and the page do alike.

// Gives a list such as “Leeds”, “York” and “Payroll”.
pub fn quoted(words: [Text]) -> Text {
  parts = words.map(word => Text("“{word}”"))
  if parts.size < 2 { return parts.join("") }
  "{parts[..parts.size - 1].join(", ")} and {parts[parts.size - 1]}"
}

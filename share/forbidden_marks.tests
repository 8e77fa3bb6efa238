import ./forbidden { mentions, spelled }

// Puts brackets round what the page would mark.
pub fn bracketed(text: Str, words: [Word]) -> Text {
  segments(text, words)
    .map(it => if it.is_forbidden { "[{it.text}]" } else { copy it.text })
    .join("")
}

test "each match is marked, even inside a word or over another match" {
  expect bracketed("LEEDS and Leedsbound", ["leeds"]) == "[LEEDS] and [Leeds]bound"
  expect bracketed("a bananana", ["anan"]) == "a b[ananan]a"
  expect bracketed("New  York City!", ["new york", "york city"]) == "[New  York City]!"
  expect bracketed("İß Malmo\u{308}.", ["malmö"]) == "İß [Malmo\u{308}]."
  expect bracketed("", ["leeds"]) == ""
}

test "the page shows the whole text, and marks it just if the server would refuse it" (
  letters: List<u8>,
  first: u8,
  second: u8,
) {
  (text, word) = (spelled(letters), Word.of(spelled([first, second])) else return)
  shown = segments(text, [word])
  expect shown.map(it => it.text).join("") == text
  expect shown.any(it => it.is_forbidden) == mentions(text, word)
}

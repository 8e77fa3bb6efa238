import ./forbidden { mentions, spelled }

test "a list starts with each part of the asker's name that has two letters, or else all of it" {
  expect words_in_name("Ana P. de Souza-Reis") == ["Ana", "de", "Souza", "Reis"]
  expect words_in_name("Li Na") == ["Li", "Na"] and words_in_name("Ali ALI") == ["Ali"]
  expect words_in_name("Jo Smith") == ["Jo", "Smith"] and words_in_name("李 娜") == ["李 娜"]
  expect words_in_name("E\u{301}. Zola") == ["Zola"]
}

test "dropping a repeat never lets through a text that it would have stopped" (
  left: List<u8>,
  right: List<u8>,
  pairs: List<(u8, u8)>,
) {
  words = pairs.filter_map(((first, second)) => Word.of(spelled([first, second])))
  kept = without_repeats(words)
  for word in words {
    text: Text = "{spelled(left)}{unicode.upper(word)}{spelled(right)}"
    expect kept.any(it => mentions(text, it)) == words.any(it => mentions(text, it))
  }
}

fn letters_of(text: Str) -> List<Text> { words_in(text).map(word => copy word.letters) }

fn as_written(text: Str) -> List<Text> {
  words_in(text).map(word => Text(text.slice(word.start, word.end) else panic("cuts a character")))
}

test "words end at spaces and marks, and have no capitals or accents" {
  text = " Carer’s  NÓTICE-period: Łódź™, P45 Malmo\u{308} Gie\u{ad}ßen"
  expect letters_of(text) == ["carer", "s", "notice", "period", "lodz", "p45", "malmo", "giessen"]
  expect as_written(text)
    == ["Carer", "s", "NÓTICE", "period", "Łódź", "P45", "Malmo\u{308}", "Gie\u{ad}ßen"]
  expect words_in(each("", " ? ", "_", "\u{301}", "\u{200b}", "²")).is_empty()
}

fn letters_by_reading(text: Str) -> List<Text> {
  letters = Reading.of(text).letters
  var spaced = ""
  for (at, letter) in unicode.char_indices(letters.text) {
    if at > 0 and letters.sources[at] > letters.sources[at - 1] + 1 { spaced.add(" ") }
    spaced.push_char(letter)
  }

  spaced.words().list().map(word => Text(word))
}

test "a search and a list of forbidden words read each character alike" {
  set_time_limit(2m)
  for code in 0..0x2_0000 {
    character = Char.of(u32(code)) else continue
    text: Text = "{character} a{character}b"
    expect letters_of(text) == letters_by_reading(text)
  }
}

import random
import text_search
import ./forbidden_marks { bracketed, segments }

pub fn mentions(text: Str, word: Str) -> Bool { searchable(text).has(word) }

test "a word is found in any mix of capitals, in any alphabet" {
  expect mentions("Our {each("Leeds", "LEEDS", "leeds", "lEeDs")} office", each("Leeds", "LEEDS"))
  expect mentions("In MÜNCHEN", "münchen") and mentions("в москве", "МОСКВЕ")
  expect mentions("GIESSEN", "Gießen") and mentions("ΒΌΛΟΣ", "Βόλος")
  expect mentions("DİYARBAKIR", "Diyarbakır") and mentions("diyarbakır", "DİYARBAKIR")
}

test "every character that has a capital or a small form is matched by it" {
  for code in unicode.case_pairs() {
    letter: Text = "{Char.of(u32(code)) else never}"
    expect plain_word(unicode.upper(letter)) == plain_word(letter)
    expect plain_word(unicode.lower(letter)) == plain_word(letter)
  }
}

test "accents, spacing, hyphens and invisible characters don't hide a word" {
  expect mentions(
    each("Malmo", "Malmo\u{308}", "Mal\u{ad}mö", "Mal\u{200b}mö", "Ｍａｌｍｏ"),
    "Malmö",
  )
  expect mentions(
    each("night  shift", "night\nshift", "night\u{a0}shift", "Night-shift"),
    "night shift",
  )
  expect mentions("King’s Lynn", " King's Lynn ")
}

test "nor does leaving the stroke off a letter" {
  (text, word) = each(("Lodz", "Łódź"), ("TROMSO", "Tromsø"), ("Da Nang", "Đà Nẵng"))
  expect mentions(text, word) and mentions(word, text)
}

test "a reader who searches for a forbidden letter can't find a text that passed" {
  for code in 0..0x2_0000 {
    character = Char.of(u32(code)) else continue
    word = Word.of(unicode.fold_full("{character}")) else continue
    searched_for = text_search.fold(word)
    expect searched_for.is_blank() or mentions(searched_for, word)
  }
}

test "other words aren't taken for it" {
  expect not mentions(each("", "Leads", "Leed", "Ashlee D's", "le edsel"), "Leeds")
  expect not mentions("Leeds", "ʼ") and not mentions("रोम", "राम")
}

test "only a letter or a digit that touches a short word hides it" {
  for code in 0..0x2_0000 {
    character = Char.of(u32(code)) else continue
    if unicode.is_word_char(character) or unicode.is_default_ignorable(character) { continue }
    expect bracketed("x{character}ZOE{character}y", ["Zoë"]).has('[')
  }

  expect mentions(each("Zoeʼs", "Zoe\u{308}", "ЖZoe", "Zoey, Zoe"), "Zoë")
  expect not mentions(each("Zoe2", "ñzoe", "n\u{303}zoe", "Zoe\u{308}y", "Zoe\u{ad}y"), "Zoe")
  expect not mentions("beneﬁt", "IT") and mentions("Яна", "Ян")
}

test "the limits are as README.md gives them" {
  expect mentions("it", "IT") and mentions("disciplinary", "Li Na") and mentions("a man", "Aman")
  expect not mentions("HRBP", "HR") and not mentions("night shifts", "nightshift")
}

test "the question, the answer and the topic are all searched" {
  wording = Wording { topic: :wellbeing, question: "Is Leeds open?", answer: "Ask Payroll." }
  expect found_in(wording, ["York", "payroll", "health", "leeds"]) == ["payroll", "health", "leeds"]
  expect found_in(wording, []).is_empty()
}

test "a word that would match everything can't be listed" {
  expect Word.of(each("", "  ", "-", "\u{200b}", "\u{301}")) is none
  for code in 0..0x2_0000 {
    character = Char.of(u32(code)) else continue
    if Word.of("{character}") is some(word) { expect plain_word(word).plain != "" }
  }
}

const awkward: [Str] = [
  "a",
  "A",
  "s",
  "ß",
  "ẞ",
  "İ",
  "ı",
  "é",
  "\u{301}",
  "Σ",
  "ς",
  " ",
  "-",
  "\u{ad}",
  "ﬁ",
  "東",
]

pub fn spelled(choices: [u8]) -> Text {
  choices.map(it => awkward[Int(it) % awkward.size]).join("")
}

test "a word is found and marked whatever is round it, if it's long or stands on its own" (
  left: List<u8>,
  middle: List<u8>,
  right: List<u8>,
) {
  word = Word.of(spelled(middle)) else return
  gap = if plain_word(word).is_short() { " " } else { "" }
  for changed in [unicode.upper(word), unicode.lower(word)] {
    text: Text = "{spelled(left)}{gap}{changed}{gap}{spelled(right)}"
    expect mentions(text, word) and segments(text, [word]).any(it => it.is_forbidden)
  }
}

// ## A slow model of a reader, which is written from NOTES.md and uses none of the code

// `plain` is what a reader takes it for. A sign that isn't a letter or a digit ends a word.
data Sign { written: Text, plain: Text, is_letter: Bool }

fn letter(written: Str, plain: Str) -> Sign { Sign { written, plain, is_letter: true } }
fn mark(written: Str, plain: Str) -> Sign { Sign { written, plain, is_letter: false } }

const signs: List<Sign> = [
  letter("a", "a"), letter("A", "a"), letter("á", "a"), letter("A\u{301}", "a"),
  letter("l", "l"), letter("Ł", "l"), letter("l\u{200d}", "l"), letter("2", "2"),
  letter("部", "部"), letter("Ж", "ж"), mark(" ", " "), mark("-", " "), mark(".", "."),
  mark("’", "'"), mark("&", "&"), mark("·", ""), mark("²", "2"),
]

fn written(text: [Sign]) -> Text { text.map(it => copy it.written).join("") }

fn as_read(text: [Sign]) -> Text {
  text.map(it => copy it.plain).join("").words().list().join(" ")
}

fn is_a_to_z_or_digit(sign: Sign) -> Bool { sign.is_letter and sign.plain is "a" | "l" | "2" }

fn reads_as(word: [Sign], text: [Sign], first: Int, last: Int) -> Bool {
  (seen, letters) = (text[first..last + 1], word.filter(it => it.is_letter))
  beside = [first - 1, last + 1].filter_map(at => copy text.get(at))
  is_short_word = letters.size <= 3 and letters.all(is_a_to_z_or_digit)
  if is_short_word and beside.any(is_a_to_z_or_digit) { return false }
  if text[first].plain.is_blank() or text[last].plain.is_blank() { return false }
  if as_read(seen) == as_read(word) { return true }

  is_inside_one_word = seen.all(it => it.is_letter)
  is_whole_words =
    text[first].is_letter and text[last].is_letter and not beside.any(it => it.is_letter)
  as_read(seen.filter(it => it.is_letter)) == as_read(letters)
    and (is_inside_one_word or is_whole_words)
}

fn bracketed_by_model(text: [Sign], word: [Sign]) -> Text {
  var shown = text.map(it => copy it.written)
  for first in 0..text.size {
    for last in first..text.size {
      if not reads_as(word, text, first, last) { continue }
      for at in first..=last { shown[at] = "[{text[at].written}]" }
    }
  }

  shown.join("").replace("][", "")
}

test "a word is found and marked just where the model's reader sees it" (seed: u32) {
  var rng = random.new(seed)
  for _ in 0..50 {
    word = List.filled_by(1 + rng.below(7), _ => copy signs[rng.below(signs.size)])
    listed = Word.of(written(word)) else continue

    // A few edits leave a text that often has the word, and often only just doesn't.
    var text = List<Sign>()
    for sign in word {
      if sign.is_letter or rng.below(3) > 0 { text.push(sign) }
    }

    for _ in 0..rng.below(5) {
      text.insert(rng.below(text.size + 1), signs[rng.below(signs.size)])
      if rng.below(3) == 0 { _ = text.remove(rng.below(text.size)) }
    }

    expected = bracketed_by_model(text, word)
    expect (listed, bracketed(written(text), [listed])) == (listed, expected)
    expect mentions(written(text), listed) == expected.has('[')
  }
}

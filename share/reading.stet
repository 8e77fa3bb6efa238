// A text without the differences that wouldn't stop a reader from recognizing a word.
import text_search
import unicode

// A basic letter is a to z or 0 to 9. A gap is a space or a mark, either of which ends a word.
pub type Kind = basic | other_letter | gap

// One letter, digit or gap. "ß" has two parts, and an accent has none. `at` is the position in the
// original of the character that it came from.
pub data Part { at: Int, kind: Kind }

// `sources` has the number of the part that each byte came from.
pub data Form { text: Text = "", sources: List<Size> = [] }

// `plain` has no capitals, accents or extra spacing, and `letters` is its letters and digits alone.
pub data Reading { parts: List<Part> = [], plain: Form = Form {}, letters: Form = Form {} }

pub fn Reading.of(original: Str) -> Reading {
  var found = Reading {}, ends_in_space = false
  for (at, character) in unicode.char_indices(original) {
    is_in_word = unicode.is_word_char(character)  // ™ isn't, though its plain form is "tm".
    for part in plain_character(character).chars {
      kind: Kind = if not (is_in_word and unicode.is_word_char(part)) {
        :gap
      } else if Int(part) < 128 {
        :basic
      } else {
        :other_letter
      }

      // The dot is left out since ŀ can be typed as "l·".
      is_left_out = part == '·' or (part == ' ' and ends_in_space)
      if not is_left_out {
        found.plain.add(part, found.parts.size)
        ends_in_space = part == ' '
      }

      if kind is not :gap { found.letters.add(part, found.parts.size) }
      found.parts.push(Part { at, kind })
    }
  }

  found
}

fn Form.add(edit self, part: Char, source: Size) {
  @text.push_char(part)
  @sources.grow_by(@text.size - @sources.size, source)
}

// There's a gap beyond each end of a text.
pub fn Reading.kind(self, part: Int) -> Kind { @parts.get(part)?.kind else :gap }

// A word's plain letters and digits, and the bytes of the original that it takes up.
pub data PlacedWord { letters: Text, start: Int, end: Int }

// The words that `Reading.of` sees. A search reads every published answer, so this keeps less, and
// only looks a character up once.
pub fn words_in(text: Str) -> List<PlacedWord> {
  var found = WordsSoFar {}, known = Map<Char, Text>()
  for (at, character) in unicode.char_indices(text) {
    end = at + character.utf8_size()
    if Int(character) < 128 {
      part = character.lower_ascii()
      found.add(if part is 'a'..='z' | '0'..='9' { part } else { ' ' }, at, end)
      continue
    }

    if not known.has(character) { known[character] = letters_and_spaces(character) }
    parts = known.get(character) else never
    for part in parts.chars { found.add(part, at, end) }

    // An accent goes with its letter.
    if parts.is_empty() and found.is_in_word { found.words[found.words.size - 1].end = end }
  }

  found.words
}

data WordsSoFar { words: List<PlacedWord> = [], is_in_word: Bool = false }

fn WordsSoFar.add(edit self, part: Char, start: Int, end: Int) {
  if part != ' ' {
    if not @is_in_word { @words.push(PlacedWord { letters: "", start, end }) }
    edit word = @words[@words.size - 1]
    word.letters.push_char(part)
    word.end = end
  }

  @is_in_word = part != ' '
}

// A character's plain form, with a space for each gap.
fn letters_and_spaces(character: Char) -> Text {
  var form = ""
  for part in plain_character(character).chars {
    is_letter = unicode.is_word_char(character) and unicode.is_word_char(part)
    form.push_char(if is_letter { part } else { ' ' })
  }

  form
}

// What a reader sees just before position `at`, passing over accents and invisible characters.
pub fn kind_before(text: Str, at: Int) -> Kind {
  if is_simple_gap(text.get(at - 1)) { return :gap }
  var rest = text.first_bytes(at)
  while rest.next_back() is some(character) {
    if Reading.of("{character}").parts.last() is some(part) { return part.kind }
  }

  :gap
}

pub fn kind_after(text: Str, at: Int) -> Kind {
  if is_simple_gap(text.get(at)) { return :gap }
  for character in text.last_bytes(text.size - at).chars {
    if Reading.of("{character}").parts.first() is some(part) { return part.kind }
  }

  :gap
}

// The end of a text, or an ASCII space or mark, needs no tables.
fn is_simple_gap(byte: u8?) -> Bool {
  byte is not some('a'..='z' | 'A'..='Z' | '0'..='9' | 128..=255)
}

pub fn has_letter_or_digit(text: Str) -> Bool {
  for character in text.chars {
    if unicode.is_default_ignorable(character) { continue }
    if unicode.is_letter(character) or unicode.is_digit(character) { return true }
  }

  false
}

fn plain_character(character: Char) -> Text {
  if Int(character) < 128 { return plain_part(character.lower_ascii()) }

  // Taking a character apart can give new capitals, as ™ does.
  parts = unicode.fold_full(unicode.nfkd(unicode.fold_full("{character}")))
  if parts == "·" { return parts }  // On its own, it's a mark and not an accent.
  var form = ""
  for part in parts.chars { form.add(plain_part(part)) }

  // A few letters are dropped as accents, and a word of only those would be found in any text.
  if form.is_blank() and has_letter_or_digit("{character}") { parts } else { form }
}

fn plain_part(part: Char) -> Text {
  match part {
    '\u{300}'..='\u{36f}' | '·' => ""  // These are the accents, and the dot of ŀ.
    '-' | '_' | '\u{2010}'..='\u{2015}' | '\u{2212}' => " "
    '‘' | '’' => "'"
    'ı' => "i"  // In Turkish, its capital is I.
    _ if part.is_space() => " "
    _ if unicode.is_default_ignorable(part) => ""
    else => text_search.fold("{part}")  // This knows letters that don't come apart, such as ł.
  }
}

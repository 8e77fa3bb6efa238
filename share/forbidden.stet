// Finding forbidden words. The page points out the same ones that the server refuses.
import text_search
import unicode
import ./wording { Wording }

pub const max_words = 50

// A word or a phrase that has to stay out of a published answer.
pub type Word = Text
  where it.char_count() <= 60 and has_letter_or_digit(it), "Enter a word of up to 60 characters."

fn has_letter_or_digit(text: Str) -> Bool {
  for character in text.chars {
    if unicode.is_default_ignorable(character) { continue }
    if unicode.is_letter(character) or unicode.is_digit(character) { return true }
  }

  false
}

// What an asker's list starts with. An initial or a "de" would be found in almost any text, so
// short parts are left out, unless they're all that there is.
pub fn words_in_name(name: Str) -> List<Word> {
  parts = unicode.split_where(name, it => not unicode.is_word_char(it))
  long_parts = parts.filter(part => part.char_count() >= 3)
  if long_parts.is_empty() { return [name].filter_map(it => Word.of(Text(it))) }
  without_repeats(long_parts.filter_map(it => Word.of(Text(it))))
}

// Keeps the first of any words that would find the same things.
pub fn without_repeats(words: [Word]) -> List<Word> {
  claim every word in words { is_listed(result, word) }
  claim result.size <= words.size and every word in result { words.has(word) }

  var seen = Set<Text>()
  words.filter(word => seen.add(plain_word(word)))
}

pub fn edited(words: [Word], added: [Word], removed: [Word]) -> List<Word> {
  claim is_edit(words, added, removed, result) and result.size <= words.size + added.size

  without_repeats(words.filter(word => not removed.has(word)) + added)
}

// Each added word is listed, and so is each earlier one that wasn't removed. No other word is.
pub spec fn is_edit(before: [Word], added: [Word], removed: [Word], after: [Word]) -> Bool {
  opaque
  (every word in added { is_listed(after, word) })
    and (every word in before { removed.has(word) or is_listed(after, word) })
    and (every word in after {
      added.has(word) or (before.has(word) and not removed.has(word))
    })
}

// A list keeps one spelling of each word, so one that has "Malmö" lists "MALMO" too.
spec fn is_listed(words: [Word], word: Str) -> Bool {
  any listed in words { plain_word(listed) == plain_word(word) }
}

// Those of `words` that a reader of `wording` would see. The topic is published too, so it counts.
pub fn found_in(wording: Wording, words: [Word]) -> List<Word> {
  claim result.is_empty() == has_none(wording, words)

  (question, answer) = (searchable(wording.question), searchable(wording.answer))
  topic = searchable(wording.topic.label)
  words.filter(word => question.has(word) or answer.has(word) or topic.has(word))
}

pub fn is_clean(wording: Wording, words: [Word]) -> Bool {
  // With capitals ignored, no word is anywhere in a wording that passes.
  claim if result {
    every word in words {
      not has_no_case(wording.question, word)
        and not has_no_case(wording.answer, word)
        and not has_no_case(wording.topic.label, word)
    }
  }

  found_in(wording, words).is_empty()
}

// What claims mean by a clean wording. It doesn't call `found_in`, which might refuse too much.
pub spec fn has_none(wording: Wording, words: [Word]) -> Bool {
  every word in words {
    not has_any_form(wording.question, word)
      and not has_any_form(wording.answer, word)
      and not has_any_form(wording.topic.label, word)
  }
}

// A word that was dropped as a repeat is still kept out, by the spelling that's on the list.
pub proof fn repeats_stay_out(wording: Wording, words: [Word], word: Str) {
  claim if is_listed(words, word) and is_clean(wording, words) {
    not has_plain_form(wording.question, word)
      and not has_plain_form(wording.answer, word)
      and not has_plain_form(wording.topic.label, word)
  }
}

spec fn has_any_form(text: Str, word: Str) -> Bool {
  has_no_case(text, word) or has_plain_form(text, word)
}

spec fn has_plain_form(text: Str, word: Str) -> Bool { plain(text).text.contains(plain_word(word)) }

spec fn has_no_case(text: Str, word: Str) -> Bool {
  unicode.fold_full(text).contains(unicode.fold_full(word))
}

// Gives a list such as “Leeds”, “York” and “Payroll”.
pub fn quoted(words: [Word]) -> Text {
  parts = words.map(word => Text("“{word}”"))
  if parts.size < 2 { return parts.join("") }
  "{parts[..parts.size - 1].join(", ")} and {parts[parts.size - 1]}"
}

// A text that's ready to be searched for many words.
data Searchable { folded: Text, plain: Text }

fn searchable(text: Str) -> Searchable {
  Searchable { folded: unicode.fold_full(text), plain: plain(text).text }
}

// A word counts in any mix of capitals, and inside a longer word. To be safe, it also counts if it
// only differs in its accents, its spacing or the like.
fn Searchable.has(self, word: Str) -> Bool {
  @folded.contains(unicode.fold_full(word)) or @plain.contains(plain_word(word))
}

// A text without the differences that wouldn't stop a reader from recognizing a word. `sources` has
// the position in the original of the character that each of its bytes came from.
data Plain { text: Text = "", sources: List<Int> = [] }

fn plain(original: Str) -> Plain {
  var found = Plain {}
  for (at, character) in unicode.char_indices(original) {
    form = plain_character(character)
    if form == " " and found.text.ends_with(" ") { continue }
    found.text.add(form)
    found.sources.grow_by(form.size, at)
  }

  found
}

fn plain_word(word: Str) -> Text { plain(word).text.trim() }

fn plain_character(character: Char) -> Text {
  if Int(character) < 128 { return plain_part(character.lower_ascii()) }

  // Taking a character apart can give new capitals, as ™ does.
  parts = unicode.fold_full(unicode.nfkd(unicode.fold_full("{character}")))
  var form = ""
  for part in parts.chars { form.add(plain_part(part)) }

  // A few letters are dropped as accents, and a word of only those would be found in any text.
  if form.is_blank() and has_letter_or_digit("{character}") { parts } else { form }
}

fn plain_part(part: Char) -> Text {
  match part {
    '\u{300}'..='\u{36f}' | '·' => ""  // These are the accents, and the dot of ŀ.
    '-' | '_' | '\u{2010}'..='\u{2015}' | '\u{2212}' => " "
    '‘' | '’' => "'"
    'ı' => "i"  // In Turkish, its capital is I.
    _ if part.is_space() => " "
    _ if unicode.is_default_ignorable(part) => ""
    else => text_search.fold("{part}")  // This knows letters that don't come apart, such as ł.
  }
}

pub data Piece { text: Text, is_forbidden: Bool }

// Cuts a text into pieces, so that the page can mark the forbidden ones.
pub fn pieces(text: Str, words: [Word]) -> List<Piece> {
  marked = marked_positions(text, words)
  var found = List<Piece>()
  var at = 0
  for letter in unicode.graphemes(text) {
    is_forbidden = marked[at..at + letter.size].has(true)
    if found.last()?.is_forbidden != is_forbidden { found.push(Piece { text: "", is_forbidden }) }
    found[found.size - 1].text.add(letter)
    at += letter.size
  }

  found
}

// For each byte of `text`, whether a forbidden word covers it. Of the last character of a word,
// only the first byte is marked.
fn marked_positions(text: Str, words: [Word]) -> List<Bool> {
  searched = plain(text)
  var marked = List.filled(text.size, false)
  for word in words.map(it => plain_word(it)) {
    for start in 0..searched.text.size {
      if not searched.text.bytes[start..].starts_with(word) { continue }
      (first, last) = (searched.sources[start], searched.sources[start + word.size - 1])
      for at in first..=last { marked[at] = true }
    }
  }

  marked
}

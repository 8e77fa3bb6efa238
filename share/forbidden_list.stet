// Starting and changing an asker's list of forbidden words.
import unicode
import ./forbidden { PlainWord, Word, is_clean, plain_word }
import ./forbidden_terms { has_plain_form, is_edit, is_listed }
import ./wording { Wording }

pub const max_words = 50

// What an asker's list starts with. An initial such as "A" would be found in almost any text, so
// parts of one letter are left out, unless they're all that there is.
pub fn words_in_name(name: Str) -> List<Word> {
  parts = unicode.split_where(name, it => not unicode.is_word_char(it))
  long_parts = parts.filter(part => letter_count(part) >= 2)
  if long_parts.is_empty() { return [name].filter_map(it => Word.of(Text(it))) }
  without_repeats(long_parts.filter_map(it => Word.of(Text(it))))
}

// An accent that's typed separately doesn't make "É" two letters.
fn letter_count(part: Str) -> Int {
  unicode.nfc(part).char_list().count(it => unicode.is_letter(it) or unicode.is_digit(it))
}

// Keeps the first of any words that would find the same things.
pub fn without_repeats(words: [Word]) -> List<Word> {
  claim every word in words { is_listed(result, word) }
  claim result.size <= words.size and every word in result { words.has(word) }

  var seen = Set<PlainWord>()
  words.filter(word => seen.add(plain_word(word)))
}

// A word that was dropped as a repeat is still kept out, by the spelling that's on the list.
pub proof fn repeats_stay_out(wording: Wording, words: [Word], word: Str) {
  claim if is_listed(words, word) and is_clean(wording, words) {
    not has_plain_form(wording.question, word)
      and not has_plain_form(wording.answer, word)
      and not has_plain_form(wording.topic.label, word)
  }
}

// Those of `words` that aren't a spelling of one of `others`.
pub fn other_than(words: [Text], others: [Text]) -> List<Text> {
  known = Set.of(others.map(it => plain_word(it)))
  words.filter(it => not known.has(plain_word(it)))
}

pub fn edited(words: [Word], added: [Word], removed: [Word]) -> List<Word> {
  claim is_edit(words, added, removed, result) and result.size <= words.size + added.size

  without_repeats(words.filter(word => not removed.has(word)) + added)
}

// Guesses at the words in a conversation that could point to its asker.
import unicode
import ../../share/forbidden { Word }
import ../../share/forbidden_list

const max_suggestions = 8

// This leaves room for several spellings of each word of a full list. Reading every word of the
// longest messages would take many seconds.
const max_candidates = 200

// Names, teams and towns tend to have a capital in the middle of a sentence.
pub fn suggest(messages: [Text], listed: [Word]) -> List<Word> {
  var candidates = List<Word>()
  for message in messages {
    for word in capitalized(message) {
      if candidates.size < max_candidates and not candidates.has(word) { candidates.push(word) }
    }
  }

  fresh = forbidden_list.without_repeats(listed + candidates).filter(word => not listed.has(word))
  fresh[..min(fresh.size, max_suggestions)]
}

fn capitalized(message: Str) -> List<Word> {
  var found = List<Word>()
  for sentence in unicode.split_where(message, it => it is '.' | '?' | '!' | '\n') {
    words = unicode
      .split_where(sentence, it => not unicode.is_word_char(it))
      .filter(it => not it.is_empty())
    for i, text in words {
      if i == 0 or text.char_count() < 3 or unicode.lower(text) == text { continue }
      if Word.of(Text(text)) is some(word) { found.push(word) }
    }
  }

  found
}

expect suggest(["Hello. My boss Graham and I work in LEEDS.", "Is Graham in Łódź?"], ["Leeds"])
  == ["Graham", "Łódź"]

expect suggest([""], []).is_empty()

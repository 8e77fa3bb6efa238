// Matching what someone types against the published answers.
import text_search
import unicode
import ../share/wording { Wording }

pub fn has_every_word(wording: Wording, search: Str) -> Bool {
  if search.is_blank() { return true }
  text = text_search.fold("{wording.question} {wording.answer}")
  words_of(search).all(word => text.contains(word))
}

const common_words: [Str] = [
  "about", "after", "and", "are", "can", "does", "for", "from", "get", "have", "how", "need", "not",
  "should", "take", "that", "the", "this", "was", "what", "when", "where", "who", "why", "will",
  "with", "you",
]

// How well a wording fits a question that someone is typing, which is 0 if it doesn't at all.
pub fn closeness(wording: Wording, typed: Str) -> Int {
  telling = words_of(typed).filter(word => word.size >= 3 and not common_words.has(word))
  if telling.is_empty() { return 0 }
  2 * count_present(telling, wording.question) + count_present(telling, wording.answer)
}

fn count_present(wanted: [Text], text: Str) -> Int {
  present = words_of(text)
  wanted.count(word => present.any(it => it.starts_with(word)))
}

fn words_of(text: Str) -> List<Text> {
  parts = unicode.split_where(text, it => not unicode.is_word_char(it))
  parts.filter(part => not part.is_empty()).map(part => text_search.fold(part))
}

const carer = Wording {
  topic: :leave,
  question: "Is carer's leave paid?",
  answer: "Yes, five days.",
}

expect has_every_word(carer, each("", " ? ", "DAYS, carer", "carer’s leave?"))
expect not has_every_word(carer, "carer pension")
expect closeness(carer, "How many days can a carer take?") == 3
expect closeness(carer, each("", "Is it?", "first aid")) == 0

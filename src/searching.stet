// Matching what someone types against the published answers.
import text_search
import unicode
import ../share/wording { Wording }

pub fn has_every_word(wording: Wording, search: Str) -> Bool {
  words_of(search).all(
    word => text_search.contains(wording.question, word)
      or text_search.contains(wording.answer, word)
  )
}

fn words_of(text: Str) -> List<Text> {
  parts = unicode.split_where(text, it => not unicode.is_word_char(it))
  parts.filter(part => not part.is_empty()).map(part => text_search.fold(part))
}

const carer = Wording {
  topic: :leave,
  question: "Is carer's leave paid?",
  answer: "Yes, five days.",
}

expect has_every_word(carer, each("", " ? ", "DAYS, carer", "carer’s leave?"))
expect not has_every_word(carer, "carer pension")

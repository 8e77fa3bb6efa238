// Finding forbidden words. The page points out the same ones that the server refuses.
import unicode
import ./forbidden_terms {
  has_folded, has_match, has_no_case, has_none, has_plain_form, is_at, is_match, spells,
  stands_alone,
}
import ./reading { Form, Reading, has_letter_or_digit, kind_after, kind_before }
import ./wording { Wording }

// A word or a phrase that has to stay out of a published answer.
pub type Word = Text
  where it.char_count() <= 60 and has_letter_or_digit(it), "Enter a word of up to 60 characters."

// Those of `words` that a reader of `wording` would see. The topic is published too, so it counts.
pub fn found_in(wording: Wording, words: [Word]) -> List<Word> {
  claim result.is_empty() == has_none(wording, words)

  (question, answer) = (searchable(wording.question), searchable(wording.answer))
  topic = searchable(wording.topic.label)
  prove every word in words {
    has_folded(question.folded, word) == has_no_case(wording.question, word)
  }

  prove every word in words {
    has_match(question.seen, plain_word(word)) == has_plain_form(wording.question, word)
  }

  words.filter(word => question.has(word) or answer.has(word) or topic.has(word))
}

pub fn is_clean(wording: Wording, words: [Word]) -> Bool {
  // With capitals ignored, no word is anywhere in a wording that passes, unless it's a short one
  // that a basic letter touches.
  claim if result {
    every word in words {
      not has_no_case(wording.question, word)
        and not has_no_case(wording.answer, word)
        and not has_no_case(wording.topic.label, word)
    }
  }

  // However short it is, none is there between spaces or ASCII marks.
  claim if result {
    every word in words {
      not stands_alone(wording.question, word)
        and not stands_alone(wording.answer, word)
        and not stands_alone(wording.topic.label, word)
    }
  }

  found_in(wording, words).is_empty()
}

// Two words that have the same one of these find the same things.
pub data PlainWord { plain: Text, letters: Text }

pub fn plain_word(word: Str) -> PlainWord {
  Reading { plain, letters, .. } = Reading.of(word)
  PlainWord { plain: plain.text.trim(), letters: letters.text }
}

fn PlainWord.is_short(self) -> Bool {
  1 <= @letters.size <= 3 and @letters.bytes.all(it => it is 'a'..='z' | '0'..='9')
}

// A text that's ready to be searched for many words.
data Searchable { folded: Text, seen: Reading }

fn searchable(text: Str) -> Searchable {
  Searchable { folded: unicode.fold_full(text), seen: Reading.of(text) }
}

// `matches` should miss nothing. The second search keeps the rule on capitals from resting on that.
fn Searchable.has(self, word: Str) -> Bool {
  claim result == (has_match(@seen, plain_word(word)) or has_folded(@folded, word))

  (sought, folded_word) = (plain_word(word), unicode.fold_full(word))
  if not matches(@seen, sought).is_empty() { return true }
  if not sought.is_short() { return @folded.contains(folded_word) }
  starts(@folded, folded_word).any(start => {
    kind_before(@folded, start) is not :basic
      and kind_after(@folded, start + folded_word.size) is not :basic
  })
}

// The numbers of a match's first and last parts.
pub data PartRange { first: Size, last: Size }

// Each place where a reader would see `word`.
pub fn matches(seen: Reading, word: PlainWord) -> List<PartRange> {
  claim every found: PartRange { result.has(found) == is_match(seen, word, found) }
  claim result.is_empty() != has_match(seen, word)

  by_letters = ranges(seen.letters, word.letters)
    .filter(it => is_inside_one_word(seen, it) or is_whole_words(seen, it))
  (ranges(seen.plain, word.plain) + by_letters).filter(
    it => not (word.is_short() and is_touched(seen, it))
  )
}

fn is_inside_one_word(seen: Reading, found: PartRange) -> Bool {
  seen.parts[found.first..found.last].all(part => part.kind is not :gap)
}

fn is_whole_words(seen: Reading, found: PartRange) -> Bool {
  seen.kind(found.first - 1) is :gap and seen.kind(found.last + 1) is :gap
}

fn is_touched(seen: Reading, found: PartRange) -> Bool {
  seen.kind(found.first - 1) is :basic or seen.kind(found.last + 1) is :basic
}

fn ranges(form: Form, sought: Str) -> List<PartRange> {
  claim every found: PartRange { result.has(found) == spells(form, sought, found) }

  if sought.is_empty() { return [] }  // The letter ʼ is read as a mark, so it has no `letters`.
  starts(form.text, sought).map(start => PartRange {
    first: form.sources[start],
    last: form.sources[start + sought.size - 1],
  })
}

fn starts(text: Str, sought: Str) -> List<Int> {
  claim every start: Int {
    result.has(start) == (0 <= start < text.size and is_at(text, sought, start))
  }

  var found = List<Int>()
  if not text.contains(sought) { return found }  // This is much quicker than the loop.
  for start in 0..text.size {
    if text.bytes[start..].starts_with(sought) { found.push(start) }
  }

  found
}

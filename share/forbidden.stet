// Finding forbidden words. The page points out the same ones that the server refuses.
import unicode
import ./reading { Form, Reading, has_letter_or_digit, kind_after, kind_before }
import ./wording { Wording }

pub const max_words = 50

// A word or a phrase that has to stay out of a published answer.
pub type Word = Text
  where it.char_count() <= 60 and has_letter_or_digit(it), "Enter a word of up to 60 characters."

// What an asker's list starts with. An initial such as "A" would be found in almost any text, so
// parts of one letter are left out, unless they're all that there is.
pub fn words_in_name(name: Str) -> List<Word> {
  parts = unicode.split_where(name, it => not unicode.is_word_char(it))
  long_parts = parts.filter(part => letter_count(part) >= 2)
  if long_parts.is_empty() { return [name].filter_map(it => Word.of(Text(it))) }
  without_repeats(long_parts.filter_map(it => Word.of(Text(it))))
}

// An accent that's typed separately doesn't make "É" two letters.
fn letter_count(part: Str) -> Int {
  unicode.nfc(part).char_list().count(it => unicode.is_letter(it) or unicode.is_digit(it))
}

// Keeps the first of any words that would find the same things.
pub fn without_repeats(words: [Word]) -> List<Word> {
  claim every word in words { is_listed(result, word) }
  claim result.size <= words.size and every word in result { words.has(word) }

  var seen = Set<PlainWord>()
  words.filter(word => seen.add(plain_word(word)))
}

// Those of `words` that aren't a spelling of one of `others`.
pub fn other_than(words: [Text], others: [Text]) -> List<Text> {
  known = Set.of(others.map(it => plain_word(it)))
  words.filter(it => not known.has(plain_word(it)))
}

pub fn edited(words: [Word], added: [Word], removed: [Word]) -> List<Word> {
  claim is_edit(words, added, removed, result) and result.size <= words.size + added.size

  without_repeats(words.filter(word => not removed.has(word)) + added)
}

// Each added word is listed, and so is each earlier one that wasn't removed. No other word is.
pub spec fn is_edit(before: [Word], added: [Word], removed: [Word], after: [Word]) -> Bool {
  opaque
  (every word in added { is_listed(after, word) })
    and (every word in before { removed.has(word) or is_listed(after, word) })
    and (every word in after {
      added.has(word) or (before.has(word) and not removed.has(word))
    })
}

// A list keeps one spelling of each word, so one that has "Malmö" lists "MALMO" too.
spec fn is_listed(words: [Word], word: Str) -> Bool {
  any listed in words { plain_word(listed) == plain_word(word) }
}

// Those of `words` that a reader of `wording` would see. The topic is published too, so it counts.
pub fn found_in(wording: Wording, words: [Word]) -> List<Word> {
  claim result.is_empty() == has_none(wording, words)

  (question, answer) = (searchable(wording.question), searchable(wording.answer))
  topic = searchable(wording.topic.label)
  prove every word in words {
    has_folded(question.folded, word) == has_no_case(wording.question, word)
  }

  prove every word in words {
    has_match(question.seen, plain_word(word)) == has_plain_form(wording.question, word)
  }

  words.filter(word => question.has(word) or answer.has(word) or topic.has(word))
}

pub fn is_clean(wording: Wording, words: [Word]) -> Bool {
  // With capitals ignored, no word is anywhere in a wording that passes, unless it's a short one
  // that a basic letter touches.
  claim if result {
    every word in words {
      not has_no_case(wording.question, word)
        and not has_no_case(wording.answer, word)
        and not has_no_case(wording.topic.label, word)
    }
  }

  // However short it is, none is there between spaces or ASCII marks.
  claim if result {
    every word in words {
      not stands_alone(wording.question, word)
        and not stands_alone(wording.answer, word)
        and not stands_alone(wording.topic.label, word)
    }
  }

  found_in(wording, words).is_empty()
}

// What claims mean by a clean wording. It doesn't call `found_in`, which might refuse too much.
pub spec fn has_none(wording: Wording, words: [Word]) -> Bool {
  every word in words {
    not has_any_form(wording.question, word)
      and not has_any_form(wording.answer, word)
      and not has_any_form(wording.topic.label, word)
  }
}

// A word that was dropped as a repeat is still kept out, by the spelling that's on the list.
pub proof fn repeats_stay_out(wording: Wording, words: [Word], word: Str) {
  claim if is_listed(words, word) and is_clean(wording, words) {
    not has_plain_form(wording.question, word)
      and not has_plain_form(wording.answer, word)
      and not has_plain_form(wording.topic.label, word)
  }
}

spec fn has_any_form(text: Str, word: Str) -> Bool {
  has_no_case(text, word) or has_plain_form(text, word)
}

spec fn has_plain_form(text: Str, word: Str) -> Bool {
  has_match(Reading.of(text), plain_word(word))
}

spec fn has_match(seen: Reading, word: PlainWord) -> Bool {
  opaque
  any found: Span { is_match(seen, word, found) }
}

spec fn is_match(seen: Reading, word: PlainWord, found: Span) -> Bool {
  (before, after) = (seen.kind(found.first - 1), seen.kind(found.last + 1))
  has_no_gap = every part in found.first..found.last { seen.kind(part) is not :gap }
  has_its_letters =
    spells(seen.letters, word.letters, found) and (has_no_gap or (before is :gap and after is :gap))
  (spells(seen.plain, word.plain, found) or has_its_letters)
    and not (counts_as_short(word) and (before is :basic or after is :basic))
}

spec fn spells(form: Form, sought: Str, found: Span) -> Bool {
  sought.size > 0 and any start in 0..form.text.size {
    is_at(form.text, sought, start)
      and form.sources.get(start) == found.first
      and form.sources.get(start + sought.size - 1) == found.last
  }
}

spec fn has_no_case(text: Str, word: Str) -> Bool { has_folded(unicode.fold_full(text), word) }

spec fn has_folded(folded: Str, word: Str) -> Bool {
  sought = unicode.fold_full(word)
  if not counts_as_short(plain_word(word)) { return folded.contains(sought) }
  any start in 0..folded.size {
    is_at(folded, sought, start)
      and kind_before(folded, start) is not :basic
      and kind_after(folded, start + sought.size) is not :basic
  }
}

// This uses nothing from reading.stet, so no slip there can weaken it.
spec fn stands_alone(text: Str, word: Str) -> Bool {
  (folded, sought) = (unicode.fold_full(text), unicode.fold_full(word))
  any start in 0..folded.size {
    is_at(folded, sought, start)
      and is_edge(folded, start - 1)
      and is_edge(folded, start + sought.size)
  }
}

spec fn is_edge(text: Str, at: Int) -> Bool {
  text.get(at) is none | some(0..='/' | ':'..='@' | '['..='`' | '{'..='~')
}

spec fn counts_as_short(word: PlainWord) -> Bool {
  1 <= word.letters.size <= 3 and every byte in word.letters.bytes { byte is 'a'..='z' | '0'..='9' }
}

spec fn is_at(text: Str, sought: Str, start: Int) -> Bool {
  text.bytes[start..].starts_with(sought)
}

// Gives a list such as “Leeds”, “York” and “Payroll”.
pub fn quoted(words: [Text]) -> Text {
  parts = words.map(word => Text("“{word}”"))
  if parts.size < 2 { return parts.join("") }
  "{parts[..parts.size - 1].join(", ")} and {parts[parts.size - 1]}"
}

// Two words that have the same one of these find the same things.
data PlainWord { plain: Text, letters: Text }

fn plain_word(word: Str) -> PlainWord {
  Reading { plain, letters, .. } = Reading.of(word)
  PlainWord { plain: plain.text.trim(), letters: letters.text }
}

fn PlainWord.is_short(self) -> Bool {
  1 <= @letters.size <= 3 and @letters.bytes.all(it => it is 'a'..='z' | '0'..='9')
}

// A text that's ready to be searched for many words.
data Searchable { folded: Text, seen: Reading }

fn searchable(text: Str) -> Searchable {
  Searchable { folded: unicode.fold_full(text), seen: Reading.of(text) }
}

// `matches` should miss nothing. The second search keeps the rule on capitals from resting on that.
fn Searchable.has(self, word: Str) -> Bool {
  claim result == (has_match(@seen, plain_word(word)) or has_folded(@folded, word))

  (sought, folded_word) = (plain_word(word), unicode.fold_full(word))
  if not matches(@seen, sought).is_empty() { return true }
  if not sought.is_short() { return @folded.contains(folded_word) }
  starts(@folded, folded_word).any(start => {
    kind_before(@folded, start) is not :basic
      and kind_after(@folded, start + folded_word.size) is not :basic
  })
}

// The numbers of a match's first and last parts.
data Span { first: Size, last: Size }

// Each place where a reader would see `word`.
fn matches(seen: Reading, word: PlainWord) -> List<Span> {
  claim every found: Span { result.has(found) == is_match(seen, word, found) }
  claim result.is_empty() != has_match(seen, word)

  by_letters = spans(seen.letters, word.letters)
    .filter(it => is_inside_one_word(seen, it) or is_whole_words(seen, it))
  (spans(seen.plain, word.plain) + by_letters).filter(
    it => not (word.is_short() and is_touched(seen, it))
  )
}

fn is_inside_one_word(seen: Reading, found: Span) -> Bool {
  seen.parts[found.first..found.last].all(part => part.kind is not :gap)
}

fn is_whole_words(seen: Reading, found: Span) -> Bool {
  seen.kind(found.first - 1) is :gap and seen.kind(found.last + 1) is :gap
}

fn is_touched(seen: Reading, found: Span) -> Bool {
  seen.kind(found.first - 1) is :basic or seen.kind(found.last + 1) is :basic
}

fn spans(form: Form, sought: Str) -> List<Span> {
  claim every found: Span { result.has(found) == spells(form, sought, found) }

  if sought.is_empty() { return [] }  // The letter ʼ is read as a mark, so it has no `letters`.
  starts(form.text, sought)
    .map(start => Span { first: form.sources[start], last: form.sources[start + sought.size - 1] })
}

fn starts(text: Str, sought: Str) -> List<Int> {
  claim every start: Int {
    result.has(start) == (0 <= start < text.size and is_at(text, sought, start))
  }

  var found = List<Int>()
  if not text.contains(sought) { return found }  // This is much quicker than the loop.
  for start in 0..text.size {
    if text.bytes[start..].starts_with(sought) { found.push(start) }
  }

  found
}

pub data Piece { text: Text, is_forbidden: Bool }

// Cuts a text into pieces, so that the page can mark the forbidden ones.
pub fn pieces(text: Str, words: [Word]) -> List<Piece> {
  marked = marked_positions(text, words)
  var found = List<Piece>()
  var at = 0
  for letter in unicode.graphemes(text) {
    is_forbidden = marked[at..at + letter.size].has(true)
    if found.last()?.is_forbidden != is_forbidden { found.push(Piece { text: "", is_forbidden }) }
    found[found.size - 1].text.add(letter)
    at += letter.size
  }

  found
}

// For each byte of `text`, whether a forbidden word covers it. Of the last character of a word,
// only the first byte is marked.
fn marked_positions(text: Str, words: [Word]) -> List<Bool> {
  seen = Reading.of(text)
  var marked = List.filled(text.size, false)
  for word in words {
    for found in matches(seen, plain_word(word)) {
      for at in seen.parts[found.first].at..=seen.parts[found.last].at { marked[at] = true }
    }
  }

  marked
}

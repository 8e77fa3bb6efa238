// What the claims about forbidden words mean. Some of this looks like a copy of forbidden.stet, and
// has to stay apart from it, so that one slip can't change both.
import unicode
import ./forbidden { PartRange, PlainWord, Word, plain_word }
import ./reading { Form, Reading, kind_after, kind_before }
import ./wording { Wording }

// ## Lists

// Each added word is listed, and so is each earlier one that wasn't removed. No other word is.
pub spec fn is_edit(before: [Word], added: [Word], removed: [Word], after: [Word]) -> Bool {
  opaque
  (every word in added { is_listed(after, word) })
    and (every word in before { removed.has(word) or is_listed(after, word) })
    and (every word in after {
      added.has(word) or (before.has(word) and not removed.has(word))
    })
}

// A list keeps one spelling of each word, so one that has "Malmö" lists "MALMO" too.
pub spec fn is_listed(words: [Word], word: Str) -> Bool {
  any listed in words { plain_word(listed) == plain_word(word) }
}

// ## Finding

// What claims mean by a clean wording. It doesn't call `found_in`, which might refuse too much.
pub spec fn has_none(wording: Wording, words: [Word]) -> Bool {
  every word in words {
    not has_any_form(wording.question, word)
      and not has_any_form(wording.answer, word)
      and not has_any_form(wording.topic.label, word)
  }
}

spec fn has_any_form(text: Str, word: Str) -> Bool {
  has_no_case(text, word) or has_plain_form(text, word)
}

pub spec fn has_plain_form(text: Str, word: Str) -> Bool {
  has_match(Reading.of(text), plain_word(word))
}

pub spec fn has_match(seen: Reading, word: PlainWord) -> Bool {
  opaque
  any found: PartRange { is_match(seen, word, found) }
}

pub spec fn is_match(seen: Reading, word: PlainWord, found: PartRange) -> Bool {
  (before, after) = (seen.kind(found.first - 1), seen.kind(found.last + 1))
  has_no_gap = every part in found.first..found.last { seen.kind(part) is not :gap }
  has_its_letters =
    spells(seen.letters, word.letters, found) and (has_no_gap or (before is :gap and after is :gap))
  (spells(seen.plain, word.plain, found) or has_its_letters)
    and not (counts_as_short(word) and (before is :basic or after is :basic))
}

pub spec fn spells(form: Form, sought: Str, found: PartRange) -> Bool {
  sought.size > 0 and any start in 0..form.text.size {
    is_at(form.text, sought, start)
      and form.sources.get(start) == found.first
      and form.sources.get(start + sought.size - 1) == found.last
  }
}

pub spec fn has_no_case(text: Str, word: Str) -> Bool { has_folded(unicode.fold_full(text), word) }

pub spec fn has_folded(folded: Str, word: Str) -> Bool {
  sought = unicode.fold_full(word)
  if not counts_as_short(plain_word(word)) { return folded.contains(sought) }
  any start in 0..folded.size {
    is_at(folded, sought, start)
      and kind_before(folded, start) is not :basic
      and kind_after(folded, start + sought.size) is not :basic
  }
}

// This uses nothing from reading.stet, so no slip there can weaken it.
pub spec fn stands_alone(text: Str, word: Str) -> Bool {
  (folded, sought) = (unicode.fold_full(text), unicode.fold_full(word))
  any start in 0..folded.size {
    is_at(folded, sought, start)
      and is_edge(folded, start - 1)
      and is_edge(folded, start + sought.size)
  }
}

spec fn is_edge(text: Str, at: Int) -> Bool {
  text.get(at) is none | some(0..='/' | ':'..='@' | '['..='`' | '{'..='~')
}

spec fn counts_as_short(word: PlainWord) -> Bool {
  1 <= word.letters.size <= 3 and every byte in word.letters.bytes { byte is 'a'..='z' | '0'..='9' }
}

pub spec fn is_at(text: Str, sought: Str, start: Int) -> Bool {
  text.bytes[start..].starts_with(sought)
}

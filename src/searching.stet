// Matching what someone types against the published answers.
import ../share/highlights { Highlights, Span }
import ../share/reading { PlacedWord, words_in }
import ../share/wording { Wording }
import ./state { Synonyms }

// ## Words

const common_words: [Str] = [
  "about", "after", "am", "an", "and", "are", "as", "at", "be", "by", "can", "do", "does", "for",
  "from", "get", "have", "how", "if", "in", "is", "it", "me", "my", "need", "not", "of", "on", "or",
  "should", "take", "that", "the", "this", "to", "was", "we", "what", "when", "where", "who", "why",
  "will", "with", "you",
]

const endings: [Str] = ["e", "s", "es", "ed", "ing", "y", "ies", "ied", "ying", "ness"]

fn is_telling(word: Str) -> Bool {
  not (word.size == 1 and word[0] is 'a'..='z') and not common_words.has(word)
}

fn is_short(word: Str) -> Bool { word.size <= 3 and word.bytes.all(it => it < 128) }

// A word, and what's left of it without an ending. Words that share a stem are forms of each other.
fn stems_of(word: Str) -> List<Text> {
  var stems: List<Text> = [word]
  for ending in endings {
    if word.strip_suffix(ending) is some(stem) and stem.char_count() >= 3 { stems.push(stem) }
  }

  stems
}

// A word with all of its forms, which are listed once so that each comparison is quick. They all
// begin with `root`.
data Forms { word: Text, root: Text, all: List<Text> }

fn Forms.of(word: Str) -> Forms {
  stems = stems_of(word)
  var all = Set.of(stems)
  for stem in stems.filter(it => it.char_count() >= 3) {
    for ending in endings { all.add("{stem}{ending}") }
  }

  Forms { word, root: stems.min() else never, all: all.keys() }
}

fn Forms.has(self, other: Str) -> Bool { other.starts_with(@root) and @all.any(it => it == other) }

// Without the exception, "ill" would find "will", and "HR" would find "three".
fn matches(term: Forms, word: Str) -> Bool {
  is_inside = if is_short(term.word) {
    word.starts_with(term.word)
  } else {
    word.contains(term.word)
  }

  is_inside or term.has(word)
}

// ## Texts

// A text's words, and the positions among them of each different one.
data Passage { words: List<PlacedWord>, positions: Map<Text, List<Int>> }

fn Passage.of(text: Str) -> Passage {
  var found = Passage { words: words_in(text), positions: Map() }
  for at, word in found.words { found.positions.get_or_insert(word.letters, []).push(at) }
  found
}

fn Passage.has_term(self, term: Forms) -> Bool { @positions.any((word, _) => matches(term, word)) }

// One of a group's entries, word by word.
type Synonym = List<Forms>

fn Passage.has_synonym(self, synonym: Synonym) -> Bool { not @starts_of(synonym).is_empty() }

// Each position from which forms of the synonym's words stand in a row. There can be 1,000 of them
// to try, so this only looks round the word that the text has least often.
fn Passage.starts_of(self, synonym: Synonym) -> List<Int> {
  counts = synonym.map(word => word.all.sum(form => @positions.get(form)?.size else 0))
  rarest = counts.find(counts.min() else return []) else never
  var starts = List<Int>()
  for form in synonym[rarest].all {
    for at in @positions.get(form) else continue {
      if @has_at(synonym, at - rarest) { starts.push(at - rarest) }
    }
  }

  starts
}

fn Passage.has_at(self, synonym: Synonym, start: Int) -> Bool {
  for i, forms in synonym {
    if not forms.has((@words.get(start + i) else return false).letters) { return false }
  }

  true
}

// ## Searches

// A group that the search has a synonym from. Where a text has any of them, `terms` all match.
data TypedGroup { synonyms: List<Synonym>, terms: Set<Text> }

fn typed_group(group: Synonyms, search: Passage, terms: [Text]) -> TypedGroup? {
  synonyms = group.entries.map(phrase => words_in(phrase).map(word => Forms.of(word.letters)))
  var typed = Set<Text>()
  for synonym in synonyms {
    for start in search.starts_of(synonym) {
      for word in search.words[start..start + synonym.size] { typed.add(word.letters) }
    }
  }

  carried = terms.filter(term => typed.has(term))
  if carried.is_empty() { none } else { TypedGroup { synonyms, terms: Set.of(carried) } }
}

fn TypedGroup.is_in(self, text: Passage) -> Bool {
  @synonyms.any(synonym => text.has_synonym(synonym))
}

fn terms_of(search: Passage) -> List<Text> {
  words = search.positions.keys()
  telling = words.filter(word => is_telling(word))
  if telling.is_empty() { words } else { telling }
}

// A search that's ready to be tried on many answers.
pub type Sought { terms: List<Forms>, groups: List<TypedGroup> }

pub fn Sought.of(typed: Str, groups: [Synonyms]) -> Sought {
  search = Passage.of(typed)
  terms = terms_of(search)
  if terms.is_empty() { return Sought { terms: [], groups: [] } }
  Sought {
    terms: terms.map(term => Forms.of(term)),
    groups: groups.filter_map(group => typed_group(group, search, terms)),
  }
}

// Text with no words is no search.
pub fn Sought.is_empty(self) -> Bool { @terms.is_empty() }

// How many terms matched anywhere, and how many in the question.
pub data Score { terms: Int = 0, in_question: Int = 0 }

// This is none if the wording isn't found. With no search, everything is.
pub fn Sought.score(self, wording: Wording) -> Score? {
  claim (result is not none) == @finds(wording)

  if @is_empty() { return Score {} }
  in_question = @terms_in(Passage.of(wording.question))
  only_in_answer = @terms_in(Passage.of(wording.answer)).filter(term => not in_question.has(term))
  if in_question.is_empty() and only_in_answer.is_empty() { return none }
  Score { terms: in_question.size + only_in_answer.size, in_question: in_question.size }
}

fn Sought.terms_in(self, text: Passage) -> List<Text> {
  claim result.is_empty() != @matches_in(text)

  carried = @groups.filter(group => group.is_in(text)).map(group => copy group.terms)
  @terms
    .filter(term => text.has_term(term) or carried.any(terms => terms.has(term.word)))
    .map(term => copy term.word)
}

pub fn Sought.highlights(self, wording: Wording) -> Highlights {
  if @is_empty() { return Highlights {} }
  Highlights {
    question: @spans_in(Passage.of(wording.question)),
    answer: @spans_in(Passage.of(wording.answer)),
  }
}

// A synonym of several words has one span, and so do any that overlap.
fn Sought.spans_in(self, text: Passage) -> List<Span> {
  // How many words the longest match from each position has.
  var lengths = text.words.map(word => Int(@terms.any(term => matches(term, word.letters))))
  for group in @groups {
    for synonym in group.synonyms {
      for start in text.starts_of(synonym) { lengths[start] = max(lengths[start], synonym.size) }
    }
  }

  var spans = List<Span>()
  for at, length in lengths {
    if length == 0 { continue }
    span = Span { start: text.words[at].start, end: text.words[at + length - 1].end }
    if edit spans.last() is some(last) and span.start < last.end {
      last.end = max(last.end, span.end)
    } else {
      spans.push(span)
    }
  }

  spans
}

// ## What claims mean by found

spec fn Sought.matches_in(self, text: Passage) -> Bool {
  any term in @terms {
    text.has_term(term) or any group in @groups { carries(group, term, text) }
  }
}

spec fn carries(group: TypedGroup, term: Forms, text: Passage) -> Bool {
  opaque
  group.is_in(text) and group.terms.has(term.word)
}

pub spec fn Sought.finds(self, wording: Wording) -> Bool {
  @is_empty()
    or @matches_in(Passage.of(wording.question))
    or @matches_in(Passage.of(wording.answer))
}

spec fn Sought.covers(self, other: Sought) -> Bool {
  identical(@terms, other.terms) and every group in other.groups {
    any kept in @groups { identical(kept, group) }
  }
}

// Whatever a search finds with some groups, it finds with those and any others.
pub proof fn more_groups_lose_nothing(typed: Str, fewer: [Synonyms], more: [Synonyms]) {
  require every group in fewer {
    any kept in more { identical(kept, group) }
  }

  claim if Sought.of(typed, fewer) returns before {
    if Sought.of(typed, more) returns after {
      after.covers(before) and every wording: Wording {
        if before.finds(wording) { after.finds(wording) }
      }
    }
  }
}

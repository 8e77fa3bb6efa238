// Matching what someone types against the published answers.
import ../share/reading { PlacedWord, words_in }
import ../share/wording { Wording }

// ## Words

const common_words: [Str] = [
  "about", "after", "am", "an", "and", "are", "as", "at", "be", "by", "can", "do", "does", "for",
  "from", "get", "have", "how", "if", "in", "is", "it", "me", "my", "need", "not", "of", "on", "or",
  "should", "take", "that", "the", "this", "to", "was", "we", "what", "when", "where", "who", "why",
  "will", "with", "you",
]

const endings: [Str] = ["e", "s", "es", "ed", "ing", "y", "ies", "ied", "ying", "ness"]

fn is_telling(word: Str) -> Bool {
  not (word.size == 1 and word[0] is 'a'..='z') and not common_words.has(word)
}

fn is_short(word: Str) -> Bool { word.size <= 3 and word.bytes.all(it => it < 128) }

// A word, and what's left of it without an ending. Words that share a stem are forms of each other.
fn stems_of(word: Str) -> List<Text> {
  var stems: List<Text> = [word]
  for ending in endings {
    if word.strip_suffix(ending) is some(stem) and stem.char_count() >= 3 { stems.push(stem) }
  }

  stems
}

// A word with all of its forms, which are listed once so that each comparison is quick.
data Forms { word: Text, all: List<Text> }

fn Forms.of(word: Str) -> Forms {
  stems = stems_of(word)
  long_stems = stems.filter(stem => stem.char_count() >= 3)
  Forms { word, all: stems + long_stems.flat_map(stem => endings.map(it => Text("{stem}{it}"))) }
}

fn Forms.has(self, other: Str) -> Bool {
  other.get(0) == @word.get(0) and @all.any(form => form == other)
}

// Without the exception, "ill" would find "will", and "HR" would find "three".
fn matches(term: Forms, word: Str) -> Bool {
  is_inside = if is_short(term.word) {
    word.starts_with(term.word)
  } else {
    word.contains(term.word)
  }

  is_inside or term.has(word)
}

// ## Searches

// A search that's ready to be tried on many answers.
pub type Sought { terms: List<Forms> }

pub fn Sought.of(typed: Str) -> Sought {
  var seen = Set<Text>()
  words = words_in(typed).map(word => copy word.letters).filter(word => seen.add(word))
  telling = words.filter(word => is_telling(word))
  terms = if telling.is_empty() { words } else { telling }
  Sought { terms: terms.map(term => Forms.of(term)) }
}

// Text with no words is no search.
pub fn Sought.is_empty(self) -> Bool { @terms.is_empty() }

// How many terms matched anywhere, and how many in the question.
pub data Score { terms: Int = 0, in_question: Int = 0 }

// This is none if the wording isn't found. With no search, everything is.
pub fn Sought.score(self, wording: Wording) -> Score? {
  if @is_empty() { return Score {} }
  (question, answer) = (words_in(wording.question), words_in(wording.answer))
  matched = @terms.filter(term => is_in(term, question) or is_in(term, answer))
  if matched.is_empty() { return none }
  Score { terms: matched.size, in_question: matched.count(term => is_in(term, question)) }
}

fn is_in(term: Forms, words: [PlacedWord]) -> Bool { words.any(it => matches(term, it.letters)) }

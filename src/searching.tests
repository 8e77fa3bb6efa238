import random
import ../share/highlights { bracketed, whole }

fn terms_for(typed: Str) -> List<Text> { terms_of(Passage.of(typed)) }

fn saying(answer: Str) -> Wording {
  Wording {
    topic: :general,
    question: "?",
    answer: wording.PublicAnswer.of(Text(answer)) else never,
  }
}

fn group_of(entries: [Text]) -> Synonyms {
  require 2 <= entries.size <= 10

  Synonyms { entries: entries.map(entry => state.Phrase.of(entry) else never) }
}

fn finds(typed: Str, answer: Str, groups: [Synonyms] = []) -> Bool {
  Sought.of(typed, groups).score(saying(answer)) is not none
}

test "the terms are a search's different words, less the common ones unless that's all of them" {
  expect terms_for("Can I carry over my leave? LEAVE!") == ["carry", "over", "leave"]
  expect terms_for("a carer's 5 ж") == ["carer", "5", "ж"]
  expect terms_for("Is it? It is, I") == ["is", "it", "i"] and terms_for(each("", " ? ")).is_empty()

  skipped = """
    about after and are can does for from get have how need not should take that the this was what
    when where who why will with you am an as at be by do if in is it me my of on or to we
    """
  expect terms_for("{skipped} pay") == ["pay"] and common_words.size == 45
}

test "a term finds its forms, which share three letters or more" {
  (one, other) = each(
    ("sickness", "sick"),
    ("bullied", "bullying"),
    ("policy", "policies"),
    ("leave", "leaving"),
    ("taxes", "taxed"),
    ("P45s", "P45"),
  )
  expect finds(one, other) and finds(other, one)
  expect not finds("used", "using") and not finds("жжs", "жж") and finds("жжжs", "жжж")
}

test "a term finds a word that contains it, but a short one has to begin it" {
  expect finds("conduct", "misconduct") and finds("ill", "illness") and finds("休暇", "有給休暇を")
  expect not finds("ill", "will")
    and not finds("HR", "three")
    and not finds("misconduct", "conduct")
  expect finds("rate", "prorated") and finds("部", "人事部")
}

test "the limits of searching are as README.md gives them" {
  expect not finds("pay", "paid") and not finds("pregnent", "pregnant")
  expect finds("pay", "paid", groups: [group_of(["pay", "paid"])])
  expect not finds("Urlaubstagen", "Urlaubstage")
}

test "a group links forms of whole entries, in a row, and groups don't chain" {
  groups = [group_of(["holiday", "annual leave", "vacation"]), group_of(["vacation", "PTO"])]
  expect finds(each("holidays", "my vacation"), "Annual-leaves", groups: groups)
  expect finds("vacation", "PTO", groups: groups)
    and finds("annual leave", "holiday", groups: groups)
  expect not finds("holiday", each("leave annual", "annual sick leave", "PTO"), groups: groups)
  expect not finds(
    each("annual", "leave annual", "annual a leave", "vaca"),
    "holiday",
    groups: groups,
  )
}

test "a common word in an entry has to be there, but only counts if it's a term" {
  groups = [group_of(["work from home", "WFH"]), group_of(["IT", "computers"])]
  expect Sought.of("can I work from home", groups).score(saying("WFH"))?.terms == 2
  expect not finds("work home", "WFH", groups: groups)
  expect finds("IT", "computers", groups: groups)
    and not finds("IT help", "computers", groups: groups)
}

fn highlighted(typed: Str, answer: Str, groups: [Synonyms] = []) -> Text {
  bracketed(whole(answer, Sought.of(typed, groups).highlights(saying(answer)).answer))
}

test "each word that matched is highlighted whole, and each entry as one" {
  expect highlighted("the ill conduct", "The Íllness, misconduct will.")
    == "The [Íllness], [misconduct] will."
  groups = [group_of(["holiday", "annual leave", "leave year"])]
  expect highlighted("holiday", "Annual  leave, not sick leave.", groups: groups)
    == "[Annual  leave], not sick leave."
  expect highlighted("holiday annual", "An annual leave year holiday", groups: groups)
    == "An [annual leave year] [holiday]"
  expect highlighted(" ? ", "Is it?") == "Is it?"

  // This one character is read as four words.
  expect highlighted("ﷺ", "a ﷺ b") == "a [ﷺ] b"
}

// ## A slow model, which is written from the ticket and uses none of the code

// Its texts are lists of these, so it doesn't have to find their words.
const vocabulary: [Str] = [
  "a", "i", "5", "it", "its", "the", "to", "ill", "will", "illness", "us", "use", "used", "using",
  "pay", "pays", "paying", "repay", "pa", "bully", "bullies", "bull", "leave", "leaves", "leaving",
  "leav", "eave", "жж", "жжs", "жжж", "жжжs",
]

const model_endings: [Str] = ["", "e", "s", "es", "ed", "ing", "y", "ies", "ied", "ying", "ness"]

fn are_forms(one: Str, other: Str) -> Bool {
  for length in 3..=one.char_count() {
    stem = one.first_chars(length)
    if [one, other].all(word => model_endings.any(ending => word == "{stem}{ending}")) {
      return true
    }
  }

  one == other
}

fn model_matches(term: Str, word: Str) -> Bool {
  is_short_term = term.char_count() <= 3 and not term.contains("ж")
  are_forms(term, word) or word.starts_with(term) or (word.contains(term) and not is_short_term)
}

fn model_terms(search: [Text]) -> List<Text> {
  different = vocabulary.map(it => Text(it)).filter(word => search.has(word))
  left = different.filter(word => word is not "a" | "i" | "it" | "the" | "to" | "will")
  if left.is_empty() { different } else { left }
}

// A group's entries, word by word.
type ModelGroup = List<List<Text>>

// The positions of the words that make up the entry, wherever the text has it.
fn covered_by(entry: [Text], text: [Text]) -> List<Int> {
  var covered = List<Int>()
  for start in 0..=text.size - entry.size {
    positions = List.filled_by(entry.size, i => start + i)
    if positions.all(at => are_forms(entry[at - start], text[at])) { covered += positions }
  }

  covered
}

// The positions of the words that a term matches in a text.
fn matched_by(term: Str, search: [Text], groups: [ModelGroup], text: [Text]) -> List<Int> {
  var matched = List.filled_by(text.size, at => at).filter(at => model_matches(term, text[at]))
  for group in groups {
    if group.any(entry => covered_by(entry, search).any(at => search[at] == term)) {
      matched += group.flat_map(entry => covered_by(entry, text))
    }
  }

  matched
}

fn model_score(search: [Text], groups: [ModelGroup], question: [Text], answer: [Text]) -> Score? {
  terms = model_terms(search)
  in_question = terms.filter(term => not matched_by(term, search, groups, question).is_empty())
  in_answer = terms.filter(term => not matched_by(term, search, groups, answer).is_empty())
  matched = terms.count(term => in_question.has(term) or in_answer.has(term))
  if matched == 0 and not search.is_empty() { return none }
  Score { terms: matched, in_question: in_question.size }
}

const gaps: [Str] = [" ", ", ", "-", "’", ".\n"]

fn drawn_words(edit rng: random.Rng, least: Int, most: Int) -> List<Text> {
  count = least + rng.below(most - least + 1)
  List.filled_by(count, _ => Text(vocabulary[rng.below(vocabulary.size)]))
}

// Adds capitals, accents and marks.
fn written(edit rng: random.Rng, words: [Text]) -> Text {
  var text = "¿"
  for word in words {
    text.add(if rng.below(3) == 0 { word.upper_ascii().replace("E", "É") } else { copy word })
    text.add(gaps[rng.below(gaps.size)])
  }

  text
}

fn wording_of(edit rng: random.Rng, question: [Text], answer: [Text]) -> Wording {
  Wording {
    topic: :pay,
    question: wording.PublicQuestion.of(written(edit rng, question)) else never,
    answer: wording.PublicAnswer.of(written(edit rng, answer)) else never,
  }
}

// An entry is often a run of words from one of the texts, with perhaps one of them changed.
fn drawn_entry(edit rng: random.Rng, texts: [List<Text>]) -> List<Text> {
  text = texts[rng.below(texts.size)]
  if text.is_empty() { return drawn_words(edit rng, 1, 2) }
  start = rng.below(text.size)
  var entry: List<Text> = text[start..min(text.size, start + 1 + rng.below(3))]
  if rng.below(2) == 0 {
    entry[rng.below(entry.size)] = vocabulary[rng.below(vocabulary.size)]
  }

  entry
}

test "a search finds, scores and highlights as the model does, and a group loses nothing" (
  seed: u32,
) {
  var rng = random.new(seed)
  for _ in 0..50 {
    search = drawn_words(edit rng, 0, 4)
    (question, answer) = (drawn_words(edit rng, 0, 4), drawn_words(edit rng, 0, 6))
    texts = [search, question, answer]
    groups = List.filled_by(rng.below(4), _ => {
      List.filled_by(2 + rng.below(2), _ => drawn_entry(edit rng, texts))
    })

    (typed, published) = (written(edit rng, search), wording_of(edit rng, question, answer))
    saved = groups.map(group => group_of(group.map(entry => written(edit rng, entry))))
    score = Sought.of(typed, saved).score(published)
    expect (typed, saved, published, score)
      == (typed, saved, published, model_score(search, groups, question, answer))

    spans = Sought.of(typed, saved).highlights(published).answer
    matched = model_terms(search).flat_map(term => matched_by(term, search, groups, answer))
    for at, word in words_in(published.answer) {
      expect spans.any(it => it.start <= word.start and word.end <= it.end) == matched.has(at)
    }

    if saved is [_, ..] and Sought.of(typed, saved[1..]).score(published) is some(without) {
      expect score is some(kept) and kept.terms >= without.terms
    }
  }
}

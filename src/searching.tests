import random

fn terms_of(typed: Str) -> List<Text> { Sought.of(typed).terms.map(term => copy term.word) }

fn saying(answer: Str) -> Wording {
  Wording {
    topic: :general,
    question: "?",
    answer: wording.PublicAnswer.of(Text(answer)) else never,
  }
}

fn finds(typed: Str, answer: Str) -> Bool { Sought.of(typed).score(saying(answer)) is not none }

test "the terms are a search's different words, less the common ones unless that's all of them" {
  expect terms_of("Can I carry over my leave? LEAVE!") == ["carry", "over", "leave"]
  expect terms_of("a carer's 5 ж") == ["carer", "5", "ж"]
  expect terms_of("Is it? It is, I") == ["is", "it", "i"] and terms_of(each("", " ? ")).is_empty()

  skipped = """
    about after and are can does for from get have how need not should take that the this was what
    when where who why will with you am an as at be by do if in is it me my of on or to we
    """
  expect terms_of("{skipped} pay") == ["pay"] and common_words.size == 45
}

test "a term finds its forms, which share three letters or more" {
  (one, other) = each(
    ("sickness", "sick"),
    ("bullied", "bullying"),
    ("policy", "policies"),
    ("leave", "leaving"),
    ("taxes", "taxed"),
    ("P45s", "P45"),
  )
  expect finds(one, other) and finds(other, one)
  expect not finds("used", "using") and not finds("жжs", "жж") and finds("жжжs", "жжж")
}

test "a term finds a word that contains it, but a short one has to begin it" {
  expect finds("conduct", "misconduct") and finds("ill", "illness") and finds("休暇", "有給休暇を")
  expect not finds("ill", "will")
    and not finds("HR", "three")
    and not finds("misconduct", "conduct")
  expect finds("rate", "prorated") and finds("部", "人事部")
}

test "the limits of searching are as README.md gives them" {
  expect not finds("pay", "paid") and not finds("pregnent", "pregnant")
  expect not finds("Urlaubstagen", "Urlaubstage")
}

// ## A slow model, which is written from the ticket and uses none of the code

// Its texts are lists of these, so it doesn't have to find their words.
const vocabulary: [Str] = [
  "a", "i", "5", "it", "its", "the", "to", "ill", "will", "illness", "us", "use", "used", "using",
  "pay", "pays", "paying", "repay", "pa", "bully", "bullies", "bull", "leave", "leaves", "leaving",
  "leav", "eave", "жж", "жжs", "жжж", "жжжs",
]

const model_endings: [Str] = ["", "e", "s", "es", "ed", "ing", "y", "ies", "ied", "ying", "ness"]

fn are_forms(one: Str, other: Str) -> Bool {
  for length in 3..=one.char_count() {
    stem = one.first_chars(length)
    if [one, other].all(word => model_endings.any(ending => word == "{stem}{ending}")) {
      return true
    }
  }

  one == other
}

fn model_matches(term: Str, word: Str) -> Bool {
  is_short_term = term.char_count() <= 3 and not term.contains("ж")
  are_forms(term, word) or word.starts_with(term) or (word.contains(term) and not is_short_term)
}

fn model_terms(search: [Text]) -> List<Text> {
  different = vocabulary.map(it => Text(it)).filter(word => search.has(word))
  left = different.filter(word => word is not "a" | "i" | "it" | "the" | "to" | "will")
  if left.is_empty() { different } else { left }
}

fn model_score(search: [Text], question: [Text], answer: [Text]) -> Score? {
  terms = model_terms(search)
  in_question = terms.filter(term => question.any(word => model_matches(term, word)))
  in_answer = terms.filter(term => answer.any(word => model_matches(term, word)))
  matched = terms.count(term => in_question.has(term) or in_answer.has(term))
  if matched == 0 and not search.is_empty() { return none }
  Score { terms: matched, in_question: in_question.size }
}

const gaps: [Str] = [" ", ", ", "-", "’", ".\n"]

fn drawn_words(edit rng: random.Rng, least: Int, most: Int) -> List<Text> {
  count = least + rng.below(most - least + 1)
  List.filled_by(count, _ => Text(vocabulary[rng.below(vocabulary.size)]))
}

// Adds capitals, accents and marks.
fn written(edit rng: random.Rng, words: [Text]) -> Text {
  var text = "¿"
  for word in words {
    text.add(if rng.below(3) == 0 { word.upper_ascii().replace("E", "É") } else { copy word })
    text.add(gaps[rng.below(gaps.size)])
  }

  text
}

fn wording_of(edit rng: random.Rng, question: [Text], answer: [Text]) -> Wording {
  Wording {
    topic: :pay,
    question: wording.PublicQuestion.of(written(edit rng, question)) else never,
    answer: wording.PublicAnswer.of(written(edit rng, answer)) else never,
  }
}

test "a search finds and scores just as the model does" (seed: u32) {
  var rng = random.new(seed)
  for _ in 0..50 {
    search = drawn_words(edit rng, 0, 4)
    (question, answer) = (drawn_words(edit rng, 0, 4), drawn_words(edit rng, 0, 6))
    (typed, published) = (written(edit rng, search), wording_of(edit rng, question, answer))
    expect (typed, published, Sought.of(typed).score(published))
      == (typed, published, model_score(search, question, answer))
  }
}

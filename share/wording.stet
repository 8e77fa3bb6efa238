// The general version of a question and its answer, which is all that's ever published.

pub table Topic | label: Str {
  pay           | "Pay and benefits"
  leave         | "Leave and absence"
  hours         | "Hours and location"
  wellbeing     | "Health and wellbeing"
  career        | "Career and training"
  conduct       | "Conduct and concerns"
  general       | "General"
}

pub type PublicQuestion = Text
  where not it.is_blank() and it.char_count() <= 200, "Write a question of up to 200 characters."

pub type PublicAnswer = Text
  where not it.is_blank() and it.char_count() <= 5_000, "Write an answer of up to 5,000 characters."

pub data Wording { topic: Topic, question: PublicQuestion, answer: PublicAnswer }

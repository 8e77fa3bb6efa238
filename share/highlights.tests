import random

// Puts brackets round what the page would mark.
pub fn bracketed(shown: Excerpt) -> Text {
  inner = shown.pieces.map(it => if it.is_match { "[{it.text}]" } else { copy it.text }).join("")
  "{if shown.is_cut_before { "…" } else { "" }}{inner}{if shown.is_cut_after { "…" } else { "" }}"
}

fn juries_in(text: Str) -> List<Span> {
  matching = words_in(text).filter(word => word.letters.contains("jury"))
  matching.map(word => Span { start: word.start, end: word.end })
}

fn card_for(text: Str) -> Text { bracketed(around_first(text, juries_in(text))) }

test "a short answer is shown whole, with each match marked" {
  expect card_for("Jury or júry, it’s paid.") == "[Jury] or [júry], it’s paid."
  expect card_for("{"word ".repeat(30)}jury.") == "{"word ".repeat(30)}[jury]."
}

test "a long answer is cut at spaces, on whichever sides are long" {
  filler = "it's ".repeat(100)
  expect card_for("{filler}jury.") == "…{"it's ".repeat(12)}[jury]."
  expect card_for("A jury {filler}") == "A [jury]{" it's".repeat(32)}…"
  expect card_for("{filler}jury {filler}jury") == "…{"it's ".repeat(12)}[jury]{" it's".repeat(21)}…"
}

test "a text with no spaces is cut at its marks, and a match is never cut" {
  expect card_for("{"休暇、".repeat(100)}jury") == "…{"休暇、".repeat(6)}[jury]"
  long = "é".repeat(200)
  expect card_for("{long} {long}jury {long}") == "…[{long}jury]…"
}

const bits: [Str] = ["jury", "a", "Łódź", "e\u{301}", "休暇", "ﷺ", " ", " ", " ", "’", "\n", "😀"]

test "a card has an unbroken stretch with the first match in it, and says where it's cut" (
  seed: u32,
) {
  var rng = random.new(seed)
  before = List.filled_by(rng.below(120), _ => bits[1 + rng.below(bits.size - 1)]).join("")
  after = List.filled_by(rng.below(120), _ => bits[rng.below(bits.size)]).join("")
  text: Text = "{before} jury {after}"
  first = Span { start: before.size + 1, end: before.size + 5 }
  shown = around_first(text, [first])

  [lead, found, rest] = shown.pieces else panic("one match makes three pieces")
  expect found == Piece { text: "jury", is_match: true }
  expect "{before} ".ends_with(lead.text) and shown.is_cut_before == (lead.text != "{before} ")
  expect " {after}".starts_with(rest.text) and shown.is_cut_after == (rest.text != " {after}")
  expect lead.text.size + found.text.size + rest.text.size <= 170
}

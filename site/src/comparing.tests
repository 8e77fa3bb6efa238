import extra/prose_diff { Change }
import ../../share/wording { PublicAnswer }

fn with_answer(answer: Str) -> Wording {
  Wording {
    topic: :pay,
    question: "When?",
    answer: PublicAnswer.of(Text(answer)) else panic("too long"),
  }
}

fn marked(rows: [Row], change: Change) -> List<Text> {
  rows.flat_map(row => row.pieces.filter(it => it.change == change).map(it => copy it.text))
}

test "in the longest ordinary drafts, just the words that differ are marked" {
  filler = each(
    "Ask us first, and we'll see.\n",
    "!,",
    "Сначала спросите нас об этом. ",
    "请先询问人事部门的同事，然后再提交你的申请。",
  )
  middle = filler.repeat(4_950 / filler.char_count())
  rows = compare(
    with_answer("five {middle}It is five days."),
    with_answer("six {middle}It is six days."),
  )
  expect marked(rows, :removed) == ["five", "five"] and marked(rows, :added) == ["six", "six"]
}

test "repetitive drafts are marked from their first difference to their last" {
  (before, after) = ("!,".repeat(2_500), "?,".repeat(2_500))
  rows = compare(with_answer(before), Wording { ..with_answer(after), question: "Why?" })
  expect marked(rows, :removed) == ["When", before.first_bytes(4_999)]
  expect marked(rows, :added) == ["Why", after.first_bytes(4_999)]
}

test "a coarse comparison hides no change" (before: List<Bool>, after: List<Bool>, other: Text) {
  spell: List<Text> =
    [before, after].map(bits => bits.map(it => if it { Text("a") } else { "!{other}" }).join(""))
  pieces = as_one_change(words(spell[0]), words(spell[1])).pieces
  expect pieces.filter(it => it.change is not :added).map(it => copy it.text).join("") == spell[0]
  expect pieces.filter(it => it.change is not :removed).map(it => copy it.text).join("") == spell[1]
}

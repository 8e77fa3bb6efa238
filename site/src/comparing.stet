// What has changed between two drafts, in a time that no wording can make long.
import diff
import unicode
import extra/prose_diff { Piece, Row }
import ../../share/wording { Wording }

// prose_diff's time grows with the square of the number of changes, and 2,500 took four seconds.
// diff.items has no such cost, so it's asked first.
const most_changes = 1_500

pub fn compare(before: Wording, after: Wording) -> List<Row> {
  (old_words, new_words) = (words(before.answer), words(after.answer))
  if diff.items(old_words, new_words).count(it => it is not :same(_, _)) <= most_changes {
    return by_words("{heading(before)}\n{before.answer}", "{heading(after)}\n{after.answer}")
  }

  by_words(heading(before), heading(after)) + [as_one_change(old_words, new_words)]
}

fn heading(wording: Wording) -> Text { "{wording.topic.label}\n{wording.question}" }

fn by_words(before: Str, after: Str) -> List<Row> {
  prose_diff.compare(prose_diff.from_text(before), prose_diff.from_text(after))
}

// Cuts a text into words and single other characters. Some scripts from Thai onward have no spaces,
// so there each letter counts as a word.
fn words(text: Str) -> List<Text> {
  var found = List<Text>(), is_in_word = false
  for character in text.chars {
    is_letter = unicode.is_word_char(character) and character < '\u{e00}'
    if not (is_letter and is_in_word) { found.push("") }
    found[found.size - 1].push_char(character)
    is_in_word = is_letter
  }

  found
}

// Marks everything from the first difference to the last.
fn as_one_change(before: [Text], after: [Text]) -> Row {
  shorter = min(before.size, after.size)
  var start = 0, end = 0
  while start < shorter and before[start] == after[start] { start += 1 }
  while start + end < shorter and before[before.size - 1 - end] == after[after.size - 1 - end] {
    end += 1
  }

  pieces = [
    Piece { change: :same, text: after[..start].join("") },
    Piece { change: :removed, text: before[start..before.size - end].join("") },
    Piece { change: :added, text: after[start..after.size - end].join("") },
    Piece { change: :same, text: after[after.size - end..].join("") },
  ]

  Row {
    change: if before == after { :unchanged } else { :edited },
    kind: :paragraph,
    pieces: pieces.filter(it => not it.text.is_empty()),
  }
}

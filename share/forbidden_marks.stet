// Showing where a text's forbidden words are.
import unicode
import ./forbidden { Word, matches, plain_word }
import ./reading { Reading }

pub data Segment { text: Text, is_forbidden: Bool }

// Cuts a text into segments, so that the page can mark the forbidden ones.
pub fn segments(text: Str, words: [Word]) -> List<Segment> {
  marked = marked_positions(text, words)
  var found = List<Segment>()
  var at = 0
  for letter in unicode.graphemes(text) {
    is_forbidden = marked[at..at + letter.size].has(true)
    if found.last()?.is_forbidden != is_forbidden { found.push(Segment { text: "", is_forbidden }) }
    found[found.size - 1].text.add(letter)
    at += letter.size
  }

  found
}

// For each byte of `text`, whether a forbidden word covers it. Of the last character of a word,
// only the first byte is marked.
fn marked_positions(text: Str, words: [Word]) -> List<Bool> {
  seen = Reading.of(text)
  var marked = List.filled(text.size, false)
  for word in words {
    for found in matches(seen, plain_word(word)) {
      for at in seen.parts[found.first].at..=seen.parts[found.last].at { marked[at] = true }
    }
  }

  marked
}

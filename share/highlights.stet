// Showing a reader why a search found an answer.
import ./reading { words_in }

// The bytes of a text that a matching word or phrase takes up.
pub data Span { start: Int, end: Int }

// Each list is in order, and its spans don't overlap.
pub data Highlights { question: List<Span> = [], answer: List<Span> = [] }

pub data Piece { text: Text, is_match: Bool }

// A stretch of a text, in pieces, so that the page can mark those that matched.
pub data Excerpt { is_cut_before: Bool, pieces: List<Piece>, is_cut_after: Bool }

pub fn whole(text: Str, spans: [Span]) -> Excerpt {
  excerpt(text, spans, Span { start: 0, end: text.size })
}

// These are in bytes. An excerpt takes about two lines of a wide screen, and five of a phone.
const lead_in = 60
const usual_size = 170

// An unbroken stretch that has all of the first match, however long that is, and cuts no word.
pub fn around_first(text: Str, spans: [Span]) -> Excerpt {
  first = spans.first() else return whole(text, spans)
  start = if text.size <= usual_size or first.start <= lead_in { 0 } else { start_for(text, first) }
  end = if text.size - start <= usual_size { text.size } else { end_for(text, first, start) }
  excerpt(text, spans, Span { start, end })
}

// A cut at a space doesn't leave the "s" of "carer's", but some languages have no spaces.
fn start_for(text: Str, first: Span) -> Int {
  starts =
    words_in(text).map(word => word.start).filter(at => first.start - lead_in <= at <= first.start)
  starts.first_where(at => text[at - 1].is_space()) else starts.first() else first.start
}

fn end_for(text: Str, first: Span, start: Int) -> Int {
  ends = words_in(text).map(word => word.end).filter(at => first.end <= at <= start + usual_size)
  ends.last_where(at => text[at].is_space()) else ends.last() else first.end
}

fn excerpt(text: Str, spans: [Span], shown: Span) -> Excerpt {
  var pieces = List<Piece>(), at = shown.start
  for span in spans.filter(it => it.start < shown.end) {
    end = min(span.end, shown.end)
    pieces.push(piece(text, at, span.start, false))
    pieces.push(piece(text, span.start, end, true))
    at = end
  }

  pieces.push(piece(text, at, shown.end, false))
  Excerpt { is_cut_before: shown.start > 0, pieces, is_cut_after: shown.end < text.size }
}

fn piece(text: Str, start: Int, end: Int, is_match: Bool) -> Piece {
  Piece { text: text.slice(start, end) else panic("a span is of whole characters"), is_match }
}

// What this tab has searched for. An address goes into the browser's history, so it only has the
// number of a memo here, and a reload or a sign-out forgets them all.
import ../../src/answers { Order, Search }

pub data Memo { search: Search = "", order: Order = :best_match }

var memos = Map<Int, Memo>()

// The number of the search that the list of answers last showed, if it showed one.
pub var last_shown: Int? = none

// A counter would start again after a reload, and give old addresses the new searches.
pub fn new_number() -> Int { Random.below(1_000_000_000) }

pub fn recall(number: Int?) -> Memo { copy @memos.get(number else return Memo {}) else Memo {} }

pub fn keep(number: Int, memo: Memo) { @memos[number] = memo }

pub fn note_shown(number: Int?) { @last_shown = number }

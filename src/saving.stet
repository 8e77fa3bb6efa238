// The writes that the mutations share.
import server/backend { Tx }
import server/private_rows { Private }
import server/store
import ./state { Conversation, Entry, Event, Retired, RetiredIndexes, State }
import ./terms

type RetiredTable = store.Table<Text, Retired, store.InMemory, RetiredIndexes>
type ThanksTable = store.Table<(Text, Text), Bool>

pub fn save(edit db: State, id: Str, conversation: Conversation) {
  // Nothing else that people do adds or drops a forbidden word.
  proved require conversation.forbidden_words == terms.forbidden_words(db, id)

  db.conversations.put(id, Private(id, conversation))
}

// Adds what the caller has just done to the end of a conversation.
pub fn record(edit db: State, edit tx: Tx, id: Str, event: Event) {
  record_as(edit db, tx, tx.user_id, id, event)
}

pub fn record_as(edit db: State, tx: Tx, author_id: Str, id: Str, event: Event) {
  entry = Entry { author_id, at: tx.now, event }
  db.entries.insert((id, db.entries.count_under(id)), Private(id, entry))
}

// Takes a conversation's answer down for good, with its thanks, whether it's up or retired.
pub fn remove_answer(edit db: State, conversation_id: Str) {
  if db.answers.get(conversation_id) is some(up) {
    _ = db.thanks.remove_range(:under(up.public_id))
  }

  db.answers.remove(conversation_id)
  forget_retired(edit db.retired, edit db.thanks, conversation_id)
}

// This never touches an answer that's up, so it's not for a take-down. It's for a retired one whose
// time has run out, or that a revision replaces. It's given just its two tables, so that a proof
// can see that it touches no conversation.
pub fn forget_retired(edit retired: RetiredTable, edit thanks: ThanksTable, conversation_id: Str) {
  if retired.get(conversation_id) is some(kept) {
    _ = thanks.remove_range(:under(kept.answer.public_id))
  }

  retired.remove(conversation_id)
}

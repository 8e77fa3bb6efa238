// Who may see and do what. Queries and mutations get their rows from these functions, and don't
// test the user themselves.
import calls
import server/backend { User }
import server/members { Member }
import server/private_rows { Private, Reader }
import server/store
import ./links
import ./roles { Role }
import ./state { Answer, Conversation, Entry, Retired, State }
import ./terms

// An onlooker is an adviser who is reading an open question that nobody has picked up yet.
pub type Side = asker | adviser | onlooker

// One person's place in one conversation. Only `find_seat` gives one out, and it takes one to show
// anything in a conversation.
pub check Seat {
  pub readonly id: Text,
  pub readonly side: Side,
  pub readonly conversation: Conversation,
  reader: Reader,
}

pub fn is_adviser(user: User) -> Bool { user.role >= Role.adviser.rank() }

fn check_is_adviser(user: User, refusal: Str) {
  if not is_adviser(user) { fail calls.forbidden(refusal) }
}

// This is none for anyone who may not read the conversation.
pub fn side_of(user_id: Text, role: Int, conversation: Conversation) -> Side? {
  if conversation.asker_id == user_id { return :asker }
  if role < Role.adviser.rank() { return none }
  if conversation.adviser_id == some(user_id) { return :adviser }
  if conversation.adviser_id is none and not conversation.is_settled { :onlooker } else { none }
}

pub fn find_seat(db: State, user: User, id: Str) -> Seat? {
  // Everyone whom rule 6 lets in gets the saved conversation, and nobody else does.
  claim (result is not none) == terms.may_read(db, user, id)
  claim if result is some(found) {
    found.id == id
      and terms.conversation(db, id) == found.conversation
      and (found.side is :asker) == terms.is_asker(db, user, id)
      and (found.side is :adviser) == terms.is_its_adviser(db, user, id)
  }

  // Apart from its asker, only an adviser gets into a conversation, and never into another's. This
  // follows from the claims above only while terms.stet is right. It uses nothing from there, so it
  // would still fail if `side_of` and `terms.may_read` were loosened together.
  claim if result is some(found) and found.conversation.asker_id != user.id {
    user.role >= Role.adviser.rank()
      and (found.conversation.adviser_id is none or found.conversation.adviser_id == some(user.id))
  }

  open_seat(db, user.id, user.role, id)
}

fn open_seat(db: State, user_id: Text, role: Int, id: Str) -> Seat? {
  stored = try db.conversations.get(id)
  reader = private_rows.read_as(stored.owner)
  conversation = try stored.read(reader)
  Seat { id, side: try side_of(user_id, role, conversation), conversation, reader }
}

pub type News = shut_out | all_read | unread_since(Moment)

// All that a job may know of a conversation, for a member who has read `seen` of its entries.
pub fn news_for(db: State, member: Member, id: Str, seen: Int) -> News {
  claim every user: User {
    if user.id == member.id and user.role == member.role {
      (result is not :shut_out) == terms.may_read(db, user, id)
    }
  }

  found = open_seat(db, member.id, member.role, id) else return :shut_out

  // Putting an answer back brings no mail, even by a job that an earlier message left waiting.
  unread = found.first_entry(
    db.entries,
    seen,
    it => it.author_id != member.id and it.event is not :put_back,
  ) else return :all_read
  :unread_since(unread.at)
}

// A stranger gets the same words whether or not the conversation exists.
pub const not_yours = "That conversation is private to other people, or doesn't exist."
pub const not_waiting = "That question isn't waiting. Another adviser may have picked it up."

pub fn seat(db: State, user: User, id: Str) -> Seat {
  find_seat(db, user, id) else fail calls.not_found(not_yours)
}

// A seat from which to write, which only the asker and their adviser have.
pub fn speaking_seat(db: State, user: User, id: Str) -> Seat {
  found = seat(db, user, id)
  if found.side is :onlooker { fail calls.forbidden("Pick up this question first.") }
  found
}

pub fn askers_seat(db: State, user: User, id: Str) -> Seat {
  found = seat(db, user, id)
  if found.side is not :asker {
    fail calls.forbidden("Only the person who asked can do that.")
  }

  found
}

pub fn advisers_seat(db: State, user: User, id: Str) -> Seat {
  found = speaking_seat(db, user, id)
  if found.side is not :adviser { fail calls.forbidden("Only your adviser can do that.") }
  found
}

// A seat in a question that the user may pick up, or has just picked up.
pub fn vacant_seat(db: State, user: User, id: Str) -> Seat {
  found = find_seat(db, user, id) else fail calls.not_found(not_waiting)
  if found.side is :asker {
    fail calls.forbidden("You can't advise on your own question.")
  }

  found
}

// A loop is given just this table, so that a proof can see that it reads no conversation's row.
type Entries = store.Table<(Text, Int), Private<Entry>>

const page_size = 100

fn Seat.entry(self, saved: Entries, position: Int) -> Entry {
  stored = saved.get((@id, position)) else panic("entries are numbered with no gaps")
  copy (stored.read(@reader) else panic("an entry's owner is its conversation"))
}

// `earlier` and `later` count the entries that come before and after these, which are oldest first.
pub data Page { entries: List<Entry>, earlier: Int, later: Int }

// Page 1 has the latest entries.
pub fn Seat.page(self, db: State, number: Int) -> Page {
  // None of them is another conversation's.
  claim every entry in result.entries { terms.has_entry(db, @id, entry) }

  // Nothing limits a conversation's length, so no caller may hold all of one.
  claim result.entries.size <= 100

  @page_of(db.entries, number)
}

fn Seat.page_of(self, saved: Entries, number: Int) -> Page {
  count = saved.count_under(@id)
  later = (number.clamp(1, count.ceil_div(page_size)) - 1) * page_size
  earlier = max(0, count - later - page_size)
  entries = List.filled_by(count - later - earlier, i => @entry(saved, earlier + i))
  Page { entries, earlier, later }
}

// The first thing that anyone but the user did, after the `seen` entries that they know of.
pub fn Seat.first_unseen(self, saved: Entries, user_id: Str, seen: Int) -> Entry? {
  @first_entry(saved, seen, entry => entry.author_id != user_id)
}

fn Seat.first_entry(self, saved: Entries, seen: Int, is_wanted: fn(Entry) -> Bool) -> Entry? {
  for position in max(0, seen)..saved.count_under(@id) {
    entry = @entry(saved, position)
    if is_wanted(entry) { return entry }
  }

  none
}

pub fn Seat.last_entry(self, saved: Entries, is_wanted: fn(Entry) -> Bool) -> Entry? {
  for position in reverse 0..saved.count_under(@id) {
    entry = @entry(saved, position)
    if is_wanted(entry) { return entry }
  }

  none
}

// A seat holds a whole row, so these two open one at a time, and keep only what `sum_up` gives.
pub fn asked_by<T: Owned>(db: State, user: User, sum_up: fn(Seat) -> T) -> List<T> {
  ids = db.conversations.all_with_key(it => it.asker, user.id).keys()
  ids.filter_map(id => some(sum_up(try find_seat(db, user, id))))
}

// The conversations that the user advises on, or could pick up.
pub fn desk_of<T: Owned>(db: State, user: User, sum_up: fn(Seat) -> T) -> List<T> {
  check_is_adviser(user, "The desk is only for the personnel team.")
  own = db.conversations.all_with_key(it => it.adviser, user.id).keys()
  unclaimed = db.conversations.all_with_key(it => it.adviser, "").keys()
  (own + unclaimed).filter_map(id => {
    found = try find_seat(db, user, id)
    if found.side is :asker { none } else { some(sum_up(found)) }
  })
}

// ## Take-down links

pub const wrong_link =
  "That link isn't right, so nothing has changed. Check that you have all of it."

// The conversation that a link is for, and its id. No account comes into it.
pub fn linked(db: State, secret: Str) -> (Text, Conversation) {
  claim if succeeds {
    terms.linked_id(db, secret) == result.0 and terms.conversation(db, result.0) == result.1
  }

  id = db.links.get(links.hash_of(secret)) else fail calls.not_found(wrong_link)
  stored = db.conversations.get(id) else panic("a conversation is never removed")
  (id, copy (stored.read(private_rows.read_as(stored.owner)) else never))
}

// ## Published answers

// Gives the answer without its key, which is its conversation's id.
pub fn answer(db: State, public_id: Str) -> Answer { answer_and_key(db, public_id).1 }

pub fn answer_to_retire(db: State, user: User, public_id: Str) -> (Text, Answer) {
  check_is_adviser(user, "Only an adviser can retire an answer.")
  answer_and_key(db, public_id)
}

fn answer_and_key(db: State, public_id: Str) -> (Text, Answer) {
  db.answers.find(it => it.public_id, public_id)
    else fail calls.not_found("That answer isn't published any more.")
}

// ## Retired answers

// Those that can still be put back, without their keys.
pub fn recently_retired(db: State, user: User, now: Moment) -> List<Retired> {
  check_is_adviser(user, "Only an adviser can see the retired answers.")
  db.retired.all().values().filter(retired => now < retired.deadline())
}

// This is the same whatever the reason, since that may be something that the asker did in private.
const not_retired =
  "That answer can't be put back. It may be up again already, or no longer be on the list."

pub fn answer_to_put_back(db: State, user: User, public_id: Str, now: Moment) -> (Text, Answer) {
  check_is_adviser(user, "Only an adviser can put an answer back.")
  (key, retired) =
    db.retired.find(it => it.public_id, public_id) else fail calls.not_found(not_retired)
  if now >= retired.deadline() { fail calls.not_found(not_retired) }
  (key, retired.answer)
}

// The lists of a person's conversations, and which of them need their attention.
import fields
import server/backend { User }
import server/members { Members }
import ./access { Seat }
import ./account { name_of }
import ./advisers
import ./state { database, State }
import ./terms

pub type Stage =
  | unclaimed
  | adviser_left
  | advisers_turn
  | askers_turn
  | settled
  | awaiting_approval
  | declined
  | published

pub data Summary {
  key id: Text,
  subject: Text,
  asker: Text,
  adviser: Text?,
  stage: Stage,
  updated_at: Moment,
  is_unread: Bool,
  needs_me: Bool,
}

pub Summary is fields.Fields

// How many conversations need this person, as an asker and as an adviser.
pub data Attention { asked: Int, desk: Int }

// A stage depends on the accounts, which a query that takes `db` can't read. So this and `desk`
// fetch both, and pass them to an `_in` function, whose claims can then name them.
export query asked(user: User) -> List<Summary> {
  asked_in(user, database.state(), database.members())
}

fn asked_in(user: User, db: State, accounts: Members) -> List<Summary> {
  claim if succeeds {
    every listed in result { is_theirs_to_read(db, user, listed) }
  }

  // No question is listed as if someone were dealing with it, when nobody can read it.
  claim if succeeds {
    every listed in result {
      if terms.is_asker(db, user, listed.id) and terms.is_stranded(db, accounts, listed.id) {
        listed.needs_me and listed.stage is :adviser_left | :awaiting_approval
      }
    }
  }

  in_order(access.asked_by(db, user, seat => summary(db, accounts, user, seat)))
}

export query desk(user: User) -> List<Summary> {
  desk_in(user, database.state(), database.members())
}

fn desk_in(user: User, db: State, accounts: Members) -> List<Summary> {
  claim if succeeds {
    every listed in result { is_theirs_to_read(db, user, listed) }
  }

  in_order(access.desk_of(db, user, seat => summary(db, accounts, user, seat)))
}

// The user may read the conversation, and it's listed with its own subject and asker.
spec fn is_theirs_to_read(db: State, user: User, listed: Summary) -> Bool {
  terms.may_read(db, user, listed.id)
    and terms.conversation(db, listed.id) is some(saved)
    and listed.subject == saved.subject
    and listed.asker == name_of(db, saved.asker_id)
}

export query attention(user: User) -> Attention {
  Attention {
    asked: asked(user).count(it => it.needs_me),
    desk: if access.is_adviser(user) { desk(user).count(it => it.needs_me) } else { 0 },
  }
}

// Only the reader's own lists show this. The other person isn't told.
export mutation mark_read(user: User, edit db: State, id: Text, posts_seen: Int) {
  _ = access.seat(db, user, id)
  count = min(posts_seen, db.entries.count_under(id))
  if count > read_count(db, id, user.id) { db.read_counts.put((id, user.id), count) }
}

pub fn read_count(db: State, id: Str, user_id: Str) -> Int {
  db.read_counts.get((id, user_id)) else 0
}

// What needs the person comes first, and then what changed last.
fn in_order(summaries: [Summary]) -> List<Summary> {
  summaries.sorted_by(it => (not it.needs_me, -it.updated_at.ms()))
}

fn summary(db: State, accounts: Members, user: User, seat: Seat) -> Summary {
  stage = stage_of(db, accounts, seat)
  is_unread = seat.first_unseen(db.entries, user.id, read_count(db, seat.id, user.id)) is not none
  is_my_move = if seat.side is :asker {
    stage is :awaiting_approval | :adviser_left
  } else {
    stage is :unclaimed | :advisers_turn
  }

  Summary {
    id: seat.id,
    subject: seat.conversation.subject,
    asker: name_of(db, seat.conversation.asker_id),
    adviser: seat.conversation.adviser_id.map(id => name_of(db, id)),
    stage,
    updated_at: seat.last_entry(db.entries, _ => true)?.at
      else panic("a conversation begins with a message"),
    is_unread,
    needs_me: is_unread or is_my_move,
  }
}

pub fn stage_of(db: State, accounts: Members, seat: Seat) -> Stage {
  conversation = seat.conversation
  status = conversation.proposal?.status
  if status is some(:waiting) { return :awaiting_approval }
  if conversation.is_settled {
    if db.answers.has(seat.id) { return :published }
    return if status is some(:declined) { :declined } else { :settled }
  }

  if conversation.adviser_id is none { return :unclaimed }
  if advisers.has_lost_adviser(accounts, conversation) { return :adviser_left }
  last_word =
    seat.last_entry(db.entries, entry => entry.event is :said(_) | :reopened | :moved_to(_))
  if last_word?.author_id == conversation.asker_id { :advisers_turn } else { :askers_turn }
}

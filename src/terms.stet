// The terms that the claims are written in. They read the saved rows themselves, and the server
// never calls them, so a mistake in its code can't change what they mean.
import sha256
import server/backend { User }
import server/members { Members }
import server/private_rows
import ../share/forbidden { Word }
import ./roles { Role }
import ./state { Answer, Conversation, Entry, Proposal, State }

pub spec fn conversation(db: State, id: Str) -> Conversation? {
  stored = try db.conversations.row(id)
  stored.read(private_rows.read_as(stored.owner))
}

spec fn entry(db: State, key: (Text, Int)) -> Entry? {
  stored = try db.entries.row(key)
  stored.read(private_rows.read_as(stored.owner))
}

pub spec fn has_entry(db: State, id: Str, wanted: Entry) -> Bool {
  any key: (Text, Int) { key.0 == id and entry(db, key) == wanted }
}

pub spec fn only_adds_entries(before: State, after: State, user: User, id: Str) -> Bool {
  every key: (Text, Int) {
    after.entries.row(key) == before.entries.row(key)
      or (key.0 == id
        and before.entries.row(key) is none
        and entry(after, key)?.author_id == user.id)
  }
}

pub spec fn forbidden_words(db: State, id: Str) -> List<Word> {
  conversation(db, id)?.forbidden_words else []
}

pub spec fn proposal(db: State, id: Str) -> Proposal? { conversation(db, id)?.proposal }

pub spec fn is_asker(db: State, user: User, id: Str) -> Bool {
  conversation(db, id) is some(saved) and saved.asker_id == user.id
}

pub spec fn is_on_team(user: User) -> Bool { user.role >= Role.adviser.rank() }

// Someone who has left the team is no longer its adviser, though the row still names them.
pub spec fn is_its_adviser(db: State, user: User, id: Str) -> Bool {
  is_on_team(user) and conversation(db, id) is some(saved) and saved.adviser_id == some(user.id)
}

// It isn't settled, and its adviser has been disabled or demoted.
pub spec fn is_stranded(db: State, accounts: Members, id: Str) -> Bool {
  conversation(db, id) is some(saved)
    and not saved.is_settled
    and saved.adviser_id is some(adviser_id)
    and accounts.get(adviser_id) is some(adviser)
    and (adviser.disabled or adviser.role < Role.adviser.rank())
}

spec fn is_open_to_team(db: State, id: Str) -> Bool {
  conversation(db, id) is some(saved) and saved.adviser_id is none and not saved.is_settled
}

// This is rule 6 in NOTES.md.
pub spec fn may_read(db: State, user: User, id: Str) -> Bool {
  is_asker(db, user, id)
    or is_its_adviser(db, user, id)
    or (is_on_team(user) and is_open_to_team(db, id))
}

pub spec fn may_decide(db: State, user: User, id: Str, seen: Proposal) -> Bool {
  is_asker(db, user, id) and proposal(db, id) == seen and seen.status is :waiting
}

// The conversation that a take-down link with this secret was made for.
pub spec fn linked_id(db: State, secret: Str) -> Text? { db.links.row(sha256.sha256(secret)) }

// A conversation's answer, if that was retired less than seven days ago.
pub spec fn recently_retired(db: State, id: Str, now: Moment) -> Answer? {
  retired = try db.retired.row(id)
  if now < retired.retired_at + 24h * 7 { retired.answer } else { none }
}

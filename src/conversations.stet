// Asking a question in private, and talking until it's settled.
import calls
import server/backend { Tx, User }
import server/members { Members }
import server/private_rows { Private }
import ../share/forbidden { Word }
import ../share/forbidden_list
import ../share/wording { Wording }
import ./access
import ./account { name_of }
import ./advisers { Adviser }
import ./ids { random_id }
import ./inbox { Stage }
import ./nudges
import ./saving { record, save }
import ./state { Conversation, database, Entry, State }
import ./terms

pub type Subject = state.Subject
pub type Message = state.Message
pub type Event = state.Event
pub type Proposal = state.Proposal
pub type Side = access.Side

pub data Post { author: Text, is_mine: Bool, at: Moment, event: Event }

pub data Published { public_id: Text, wording: Wording }

// A conversation, as one person in it sees it. `earlier` and `later` count the posts that come
// before and after this page of them.
pub data Thread {
  id: Text,
  subject: Text,
  side: Side,
  asker: Text,
  adviser: Adviser?,
  stage: Stage,
  is_settled: Bool,
  forbidden_words: List<Word>,
  proposal: Proposal?,
  published: Published?,
  retired: Wording?,  // while an adviser could put it back
  posts: List<Post>,
  earlier: Int,
  later: Int,
}

// Stet lets a query take `db` or read the accounts, but not both, and this needs both. So it
// fetches them itself. A claim can't name what's fetched, so the work and the claims are in
// `thread_in`, which is given them as parameters. Page 1 has the latest posts.
export query thread(user: User, id: Text, page: Int = 1) -> Thread {
  thread_in(user, database.state(), database.members(), id, page)
}

pub fn thread_in(user: User, db: State, accounts: Members, id: Text, page: Int) -> Thread {
  claim succeeds == terms.may_read(db, user, id)
  claim if succeeds { result.posts.size <= 100 }
  claim if succeeds {
    every post in result.posts {
      any entry: Entry { terms.has_entry(db, id, entry) and post.event == entry.event }
    }
  }

  seat = access.seat(db, user, id)
  Conversation { asker_id, adviser_id, subject, is_settled, forbidden_words, proposal } =
    seat.conversation
  access.Page { entries, earlier, later } = seat.page(db, page)
  Thread {
    id,
    subject,
    side: seat.side,
    asker: name_of(db, asker_id),
    adviser: adviser_id.map(it => Adviser { id: it, name: name_of(db, it) }),
    stage: inbox.stage_of(db, accounts, seat),
    is_settled,
    forbidden_words,
    proposal,
    published: db.answers.get(id)
      .map(it => Published { public_id: it.public_id, wording: it.wording }),
    retired: db.retired.get(id)?.answer.wording,
    posts: entries.map(entry => Post {
      author: name_of(db, entry.author_id),
      is_mine: entry.author_id == user.id,
      at: entry.at,
      event: entry.event,
    }),
    earlier,
    later,
  }
}

// Anyone can join under any name, but only with an address that's theirs. This hands over to its
// `_in` function for the same reason as `thread`.
export query asker_email(user: User, id: Text) -> Text {
  asker_email_in(user, database.state(), database.members(), id)
}

pub fn asker_email_in(user: User, db: State, accounts: Members, id: Text) -> Text {
  claim succeeds == terms.may_read(db, user, id)

  asker_id = access.seat(db, user, id).conversation.asker_id
  accounts.get(asker_id)?.name else panic("an account that has joined is never removed")
}

// Returns the new conversation's id. With no `adviser_id`, any adviser can pick it up.
export mutation ask(
  user: User,
  edit db: State,
  edit tx: Tx,
  subject: Subject,
  message: Message,
  adviser_id: Text?,
) -> Text {
  // A question that's meant for one adviser is never open to anyone else.
  claim if succeeds and adviser_id is some(meant_for) {
    every reader: User {
      if terms.may_read(db, reader, result) { reader.id == user.id or reader.id == meant_for }
    }
  }

  claim identical(db.answers, old db.answers)

  if adviser_id is some(chosen) { advisers.check_can_advise(tx, chosen, user.id) }
  id = random_id()
  conversation = Conversation {
    asker_id: user.id,
    adviser_id,
    subject,
    forbidden_words: forbidden_list.words_in_name(name_of(db, user.id)),
  }

  db.conversations.insert(id, Private(id, conversation))
  record(edit db, edit tx, id, :said(message))
  nudges.tell_other_side(edit tx, id, conversation)
  id
}

// A settled conversation still takes messages, such as thanks or a comment on a draft.
export mutation reply(user: User, edit db: State, edit tx: Tx, id: Text, message: Message) {
  seat = access.speaking_seat(db, user, id)
  if seat.conversation.is_settled and seat.conversation.adviser_id is none {
    fail calls.invalid("No adviser would see this. Reopen the question first.")
  }

  if advisers.has_lost_adviser(tx.members, seat.conversation) {
    fail calls.invalid(
      "Your adviser has left the team. Choose another adviser, and then send this."
    )
  }

  record(edit db, edit tx, id, :said(message))
  nudges.tell_other_side(edit tx, id, seat.conversation)
}

// `posts_seen` counts the posts up to the last on the person's screen, so that a follow-up question
// can't be marked as settled before it has been seen.
export mutation settle(user: User, edit db: State, edit tx: Tx, id: Text, posts_seen: Int) {
  seat = access.speaking_seat(db, user, id)
  if seat.conversation.is_settled { return }
  if seat.first_unseen(db.entries, user.id, posts_seen) is not none {
    fail calls.invalid("Something new has just arrived. Read it before you settle this.")
  }

  save(edit db, id, Conversation { ..seat.conversation, is_settled: true })
  record(edit db, edit tx, id, :settled)
}

export mutation reopen(user: User, edit db: State, edit tx: Tx, id: Text) {
  seat = access.speaking_seat(db, user, id)
  if not seat.conversation.is_settled { return }
  save(edit db, id, Conversation { ..seat.conversation, is_settled: false })
  record(edit db, edit tx, id, :reopened)
}

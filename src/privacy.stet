// Proves that replies don't depend on what their caller may not read. The server never runs this
// code, which calls the real exports with any rows, any user and any arguments.
import calls { CallError, Edit, Seen }
import server/backend { Now, Tx, User }
import server/members { Members }
import server/private_rows { Private }
import ../share/forbidden { Word }
import ../share/wording { Topic, Wording }
import ./advisers
import ./answers { Order, RetiredAnswer, Search, Shared, Shelf }
import ./conversations
import ./drafts
import ./inbox
import ./state { Conversation, Message, Proposal, Reason, State }
import ./terms
import ./access

type Outcome<T, E> = replied(T) | refused(E)

fn outcome<T, E>(call: fn() -> T fails E) -> Outcome<T, E> {
  :replied(call() catch refusal { return :refused(refusal) })
}

// ## Conversations

// Every export that takes a conversation's id, with its other arguments. Add each new one.
pub type PrivateCall =
  | thread(page: Int)
  | asker_email
  | reply(Message)
  | settle(posts_seen: Int)
  | reopen
  | mark_read(posts_seen: Int)
  | pick_up
  | move_to(adviser_id: Text)
  | propose(Edit<Wording?>)
  | withdraw(Seen<Proposal>)
  | decline(Seen<Proposal>, Reason)
  | approve(Seen<Proposal>)
  | take_down
  | new_take_down_link
  | change_words(added: List<Word>, removed: List<Word>)

// It's given no rows, so it's the same whatever is in the conversation, or if there's none.
spec fn PrivateCall.refusal(self) -> CallError {
  calls.not_found(if self is :pick_up { access.not_waiting } else { access.not_yours })
}

pub fn PrivateCall.make(self, user: User, edit db: State, edit tx: Tx, id: Text) {
  // That refusal is all that an outsider ever gets.
  claim if not terms.may_read(old db, user, id) {
    fails CallError(sent) and identical(sent, @refusal())
  }

  // The store's rules can't tell which button was pressed, so they'd let a reply count as a yes.
  claim if self is not :approve(_) and db.answers.row(id) is some(answer) {
    (old db).answers.row(id) == answer
  }

  claim if self is not :approve(_) | :take_down | :change_words(_, _) {
    identical(db.answers, old db.answers) and identical(db.retired, old db.retired)
  }

  claim db.answers.differs_only_at(old db.answers, id)
  claim db.retired.differs_only_at(old db.retired, id)

  match self {
    :thread(page) => _ = conversations.thread_in(user, db, tx.members, id, page)
    :asker_email => _ = conversations.asker_email_in(user, db, tx.members, id)
    :reply(message) => conversations.reply(user, edit db, edit tx, id, message)
    :settle(posts_seen) => conversations.settle(user, edit db, edit tx, id, posts_seen)
    :reopen => conversations.reopen(user, edit db, edit tx, id)
    :mark_read(posts_seen) => inbox.mark_read(user, edit db, id, posts_seen)
    :pick_up => advisers.pick_up(user, edit db, edit tx, id)
    :move_to(adviser_id) => advisers.move_to(user, edit db, edit tx, id, adviser_id)
    :propose(change) => _ = drafts.propose(user, edit db, edit tx, id, change)
    :withdraw(seen) => drafts.withdraw(user, edit db, edit tx, id, seen)
    :decline(seen, reason) => drafts.decline(user, edit db, edit tx, id, seen, reason)
    :approve(seen) => drafts.approve(user, edit db, edit tx, id, seen)
    :take_down => drafts.take_down(user, edit db, edit tx, id)
    :new_take_down_link => _ = drafts.new_take_down_link(user, edit db, id)
    :change_words(added, removed) => drafts.change_words(user, edit db, edit tx, id, added, removed)
  }
}

// Adding, changing or removing one conversation's row makes no difference to how another is shown.
pub fn threads_are_separate(
  edit db: State,
  accounts: Members,
  user: User,
  shown_id: Text,
  page: Int,
  hidden_id: Text,
  hidden: Private<Conversation>?,
) -> ProofOnly<Bool> fails nothing {
  claim result

  if shown_id == hidden_id { return proof_only(true) }
  first = outcome(() => conversations.thread_in(user, db, accounts, shown_id, page))
  if hidden is some(row) {
    db.conversations.put(hidden_id, row)
  } else {
    db.conversations.remove(hidden_id)
  }

  second = outcome(() => conversations.thread_in(user, db, accounts, shown_id, page))
  proof_only(identical(first, second))
}

// ## Take-down links

pub fn use_link(edit db: State, edit tx: Tx, secret: Text) {
  // A link is never refused. Its answer is gone, nothing is left to approve, and the others stay.
  claim if terms.linked_id(old db, secret) is some(id) {
    succeeds
      and db.answers.row(id) is none
      and db.retired.row(id) is none
      and terms.proposal(db, id)?.status is not some(:waiting)
      and db.answers.differs_only_at(old db.answers, id)
      and db.retired.differs_only_at(old db.retired, id)
  }

  // Any other secret gets one fixed refusal, and changes nothing.
  claim if terms.linked_id(old db, secret) is none {
    fails CallError(sent)
      and identical(sent, calls.not_found(access.wrong_link))
      and identical(db, old db)
  }

  drafts.take_down_by_link(edit db, edit tx, secret)
}

// A link leaves the very rows that its asker's own take-down would.
pub fn a_link_acts_as_its_asker(
  edit db: State,
  edit own: State,
  edit tx: Tx,
  user: User,
  id: Text,
  secret: Text,
) -> ProofOnly<Bool> fails nothing {
  claim result

  own = copy db
  spec is_theirs = terms.is_asker(db, user, id) and terms.linked_id(db, secret) == id
  first = outcome(() => drafts.take_down(user, edit own, edit tx, id))
  second = outcome(() => drafts.take_down_by_link(edit db, edit tx, secret))
  own.last_link_use = db.last_link_use
  proof_only(not is_theirs or (identical(first, second) and identical(own, db)))
}

// ## Published answers

// Every export in answers.stet, with its arguments. Add each new one.
pub type PublicCall =
  | browse(Search, Topic?, Order, page: Int)
  | related(Search)
  | one(id: Text)
  | set_helped(id: Text, helped_me: Bool)
  | retire(id: Text, Seen<Wording>, Reason)
  | recently_retired(Now)
  | put_back(id: Text, Seen<Wording>)

type PublicReply =
  | shelf(Shelf)
  | several(List<Shared>)
  | one(Shared)
  | retired(List<RetiredAnswer>)
  | nothing(())

fn PublicCall.make(self, user: User, edit db: State, edit tx: Tx) -> PublicReply {
  match self {
    :browse(search, topic, order, page) =>
      :shelf(answers.browse(user, db, search, topic, order, page))
    :related(typed) => :several(answers.related(user, db, typed))
    :one(id) => :one(answers.one(user, db, id))
    :set_helped(id, helped_me) => :nothing(answers.set_helped(user, edit db, id, helped_me))
    :retire(id, seen, reason) => :nothing(answers.retire(user, edit db, edit tx, id, seen, reason))
    :recently_retired(now) => :retired(answers.recently_retired(user, db, now))
    :put_back(id, seen) => :nothing(answers.put_back(user, edit db, edit tx, id, seen))
  }
}

// Once its asker has taken an answer down, whether it was up or retired, no adviser can put it
// back.
pub fn a_take_down_is_never_undone(
  edit db: State,
  edit tx: Tx,
  edit later: Tx,
  asker: User,
  id: Text,
  other: User,
  call: PublicCall,
) -> ProofOnly<Bool> {
  claim if succeeds { result }

  drafts.take_down(asker, edit db, edit tx, id)
  _ = outcome(() => call.make(other, edit db, edit later))
  proof_only(db.answers.row(id) is none and db.retired.row(id) is none)
}

// The two worlds share their answers, thanks and groups, and for `recently_retired` and `put_back`
// their retired answers too. They share nothing else, so no reply depends on who asked or advised,
// on anyone's name, or on anything in a conversation, such as its forbidden words.
pub fn answers_give_nobody_away(
  edit db: State,
  edit other: State,
  edit tx: Tx,
  user: User,
  call: PublicCall,
) -> ProofOnly<Bool> fails nothing {
  claim result

  other.answers = copy db.answers
  other.thanks = copy db.thanks
  other.groups = copy db.groups
  if call is :recently_retired(_) | :put_back(_, _) { other.retired = copy db.retired }
  first = outcome(() => call.make(user, edit db, edit tx))
  second = outcome(() => call.make(user, edit other, edit tx))
  proof_only(identical(first, second))
}

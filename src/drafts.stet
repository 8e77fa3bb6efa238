// The adviser's draft of a general version, and the asker's say over whether it's published.
import calls { Edit, Seen }
import server/auth
import server/backend { ShownOnce, Tx, User }
import server/private_rows { Private }
import ../share/forbidden { Word }
import ../share/forbidden_list
import ../share/forbidden_terms
import ../share/quoting { quoted }
import ../share/wording { Wording }
import ./access { Seat }
import ./ids { random_id }
import ./nudges
import ./saving { record, save }
import ./state { Answer, Conversation, Proposal, ProposalStatus, State }
import ./terms

pub type Reason = state.Reason

// Sends the asker a draft, in place of any earlier one.
export mutation propose(
  user: User,
  edit db: State,
  edit tx: Tx,
  id: Text,
  change: Edit<Wording?>,
) -> Wording? {
  // An adviser whose screen is up to date can always put a draft before the asker.
  claim if terms.is_its_adviser(old db, user, id)
      and terms.conversation(old db, id)?.is_settled == true
      and change.over(terms.proposal(old db, id)?.wording) returns some(typed) {
    succeeds
      and terms.proposal(db, id) is some(sent)
      and sent.wording == typed
      and sent.status is :waiting
  }

  conversation = access.advisers_seat(db, user, id).conversation
  if not conversation.is_settled {
    fail calls.invalid("Settle the question before you send a draft.")
  }

  previous = conversation.proposal?.wording
  wording = change.over(previous) else fail calls.invalid("Write a question and its answer.")
  number = (conversation.proposal?.number else 0) + 1
  proposal = Proposal { number, wording, previous, status: :waiting }
  save(edit db, id, Conversation { ..conversation, proposal })
  record(edit db, edit tx, id, :proposed(number))
  nudges.tell_other_side(edit tx, id, conversation)
  wording
}

export mutation withdraw(user: User, edit db: State, edit tx: Tx, id: Text, seen: Seen<Proposal>) {
  seat = access.advisers_seat(db, user, id)
  proposal = still_waiting(seat, seen)
  close(edit db, seat, proposal, :withdrawn)
  record(edit db, edit tx, id, :withdrew(proposal.number))
}

export mutation decline(
  user: User,
  edit db: State,
  edit tx: Tx,
  id: Text,
  seen: Seen<Proposal>,
  reason: Reason,
) {
  claim identical(db.answers, old db.answers)  // Saying no never publishes anything.
  claim succeeds == terms.may_decide(old db, user, id, seen.value)
  claim if succeeds {
    terms.proposal(db, id) == Proposal { ..seen.value, status: :declined }
  }

  claim db.conversations.differs_only_at(old db.conversations, id)

  seat = access.askers_seat(db, user, id)
  proposal = still_waiting(seat, seen)
  close(edit db, seat, proposal, :declined)
  record(edit db, edit tx, id, :declined(proposal.number, reason))
}

// Publishes the draft, in place of any earlier version.
export mutation approve(user: User, edit db: State, edit tx: Tx, id: Text, seen: Seen<Proposal>) {
  // What goes up is what the asker had in front of them, and not whatever was saved last.
  claim if succeeds {
    db.answers.row(id) is some(answer) and answer.wording == seen.value.wording
  }

  // It goes through just when the asker has seen the draft that's waiting, and that's clean.
  spec is_clean = forbidden_terms.has_none(seen.value.wording, terms.forbidden_words(old db, id))
  claim succeeds == (terms.may_decide(old db, user, id, seen.value) and is_clean)
  claim if succeeds { db.retired.row(id) is none }
  claim db.answers.differs_only_at(old db.answers, id)
  claim db.retired.differs_only_at(old db.retired, id)

  seat = access.askers_seat(db, user, id)
  proposal = still_waiting(seat, seen)
  found = forbidden.found_in(proposal.wording, seat.conversation.forbidden_words)
  if not found.is_empty() {
    fail calls.invalid("This draft can't be approved, since it has {quoted(found)} in it.")
  }

  close(edit db, seat, proposal, :approved)
  saving.forget_retired(edit db.retired, edit db.thanks, id)
  public_id = db.answers.get(id)?.public_id else random_id()
  db.answers.put(id, Answer { public_id, wording: proposal.wording, published_at: tx.now })
  record(edit db, edit tx, id, :approved(proposal.number))
}

// This never asks whether the screen is up to date, since nothing may stand in the asker's way.
export mutation take_down(user: User, edit db: State, edit tx: Tx, id: Text) {
  // Whatever state the conversation is in, its asker isn't refused, and the answer is gone.
  claim if terms.is_asker(old db, user, id) {
    succeeds and db.answers.row(id) is none and db.retired.row(id) is none
  }

  // A waiting draft is declined, and nothing is left that a late approval could publish.
  claim if succeeds and terms.proposal(old db, id) is some(draft) and draft.status is :waiting {
    terms.proposal(db, id) == Proposal { ..draft, status: :declined }
  }

  claim if succeeds {
    every late: Proposal { not terms.may_decide(db, user, id, late) }
  }

  // Every other answer and conversation stays as it was, even the same asker's.
  claim db.answers.differs_only_at(old db.answers, id)
  claim db.retired.differs_only_at(old db.retired, id)
  claim db.conversations.differs_only_at(old db.conversations, id)

  seat = access.askers_seat(db, user, id)
  if needs_take_down(db, id, seat.conversation) {
    unpublish(edit db, edit tx, id, seat.conversation)
  }
}

// Returns the secret of a new link. The earlier ones keep working, since any may be the one that
// the asker kept.
export mutation new_take_down_link(user: User, edit db: State, id: Text) -> ShownOnce {
  claim succeeds == terms.is_asker(old db, user, id)

  _ = access.askers_seat(db, user, id)
  secret = auth.new_token()
  db.links.insert(secret.hash, id)
  backend.show_once(secret)
}

// This is `take_down` for an asker who can't sign in. Its claims are in privacy.stet.
export mutation take_down_by_link(edit db: State, edit tx: Tx, secret: Text) by anyone {
  (id, conversation) = access.linked(db, secret)
  if needs_take_down(db, id, conversation) {
    db.last_link_use.note(secret)
    unpublish(edit db, edit tx, id, conversation)
  } else {
    tx.rollback()  // Otherwise the call itself is saved, which a full store would refuse.
  }
}

// An answer that an adviser has retired could be put back, and its revision is left waiting.
fn needs_take_down(db: State, id: Str, conversation: Conversation) -> Bool {
  db.answers.has(id) or db.retired.has(id) or conversation.proposal?.status is some(:waiting)
}

// A revision that's waiting is declined too, so that an approval that's still on its way can't put
// the answer back.
fn unpublish(edit db: State, edit tx: Tx, id: Str, take conversation: Conversation) {
  proved require terms.conversation(db, id) == conversation

  tx.allow_when_full()
  saving.remove_answer(edit db, id)
  if edit conversation.proposal is some(proposal) and proposal.status is :waiting {
    proposal.status = :declined
  }

  save(edit db, id, conversation)
  saving.record_as(edit db, tx, conversation.asker_id, id, :took_down)
}

// Returns the saved draft, if it's the one that the person saw and it hasn't been decided.
fn still_waiting(seat: Seat, seen: Seen<Proposal>) -> Proposal {
  proposal = seat.conversation.proposal else fail calls.invalid("There's no draft yet.")
  if proposal.status is not :waiting {
    fail calls.invalid("The latest draft has already been {proposal.status.name}.")
  }

  seen.check_unchanged(proposal, message: "There's a newer draft. Read it before you decide.")
  proposal
}

fn close(edit db: State, seat: Seat, proposal: Proposal, status: ProposalStatus) {
  proved require terms.conversation(db, seat.id) == seat.conversation

  save(edit db, seat.id, Conversation {
    ..seat.conversation,
    proposal: Proposal { ..proposal, status },
  })
}

// This takes what has changed and not the whole list, so a screen that's out of date can't drop a
// word that was added on another. If the published answer has a new word in it, it's taken down.
export mutation change_words(
  user: User,
  edit db: State,
  edit tx: Tx,
  id: Text,
  added: List<Word>,
  removed: List<Word>,
) {
  spec before = terms.forbidden_words(old db, id)

  // The list changes just as the asker said, and they aren't refused while there's room in it.
  claim if succeeds {
    forbidden_terms.is_edit(before, added, removed, terms.forbidden_words(db, id))
  }

  claim db.conversations.differs_only_at(old db.conversations, id)
  claim db.retired.differs_only_at(old db.retired, id)
  claim if terms.is_asker(old db, user, id) and before.size + added.size <= 50 { succeeds }

  // Any take-down is recorded as the asker's own. The proofs of the store's rules need this.
  claim if succeeds {
    terms.is_asker(db, user, id)
      and terms.only_adds_entries(old db, db, user, id)
      and identical(db.last_link_use, old db.last_link_use)
  }

  conversation = access.askers_seat(db, user, id).conversation
  forbidden_words = forbidden_list.edited(conversation.forbidden_words, added, removed)
  if forbidden_words.size > forbidden_list.max_words {
    fail calls.invalid("You can list up to {forbidden_list.max_words} words.")
  }

  // This is the one write that can't go through `save`, which keeps the words as they were.
  changed = Conversation { ..conversation, forbidden_words }
  db.conversations.put(id, Private(id, changed))
  if db.answers.get(id) is some(answer)
      and not forbidden.is_clean(answer.wording, forbidden_words) {
    unpublish(edit db, edit tx, id, changed)
  }

  // Judging it now, and not when it's put back, keeps the words from the adviser who tries that.
  if db.retired.get(id) is some(retired)
      and not forbidden.is_clean(retired.answer.wording, forbidden_words) {
    saving.remove_answer(edit db, id)
  }

  // With these two steps, the first claim is just the one that `edited` makes.
  prove identical(before, conversation.forbidden_words)
  prove identical(terms.forbidden_words(db, id), forbidden_words)
}

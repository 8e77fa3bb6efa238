// The adviser's draft of a general version, and the words that the asker wants kept out of it.
import calls { Edit, Seen }
import server/backend { Tx, User }
import ../share/forbidden { Word }
import ../share/wording { Wording }
import ./access { Seat }
import ./saving { record, save }
import ./state { Conversation, Proposal, ProposalStatus, State }

pub type Reason = state.Reason

// Sends the asker a draft, in place of any earlier one.
export mutation propose(
  user: User,
  edit db: State,
  edit tx: Tx,
  id: Text,
  change: Edit<Wording?>,
) -> Wording? {
  conversation = access.advisers_seat(db, user, id).conversation
  if not conversation.is_settled {
    fail calls.invalid("Settle the question before you send a draft.")
  }

  previous = conversation.proposal?.wording
  wording = change.over(previous) else fail calls.invalid("Write a question and its answer.")
  number = (conversation.proposal?.number else 0) + 1
  proposal = Proposal { number, wording, previous, status: :waiting }
  save(edit db, id, Conversation { ..conversation, proposal })
  record(edit db, edit tx, id, :proposed(number))
  wording
}

export mutation withdraw(user: User, edit db: State, edit tx: Tx, id: Text, seen: Seen<Proposal>) {
  seat = access.advisers_seat(db, user, id)
  proposal = still_waiting(seat, seen)
  close(edit db, seat, proposal, :withdrawn)
  record(edit db, edit tx, id, :withdrew(proposal.number))
}

export mutation decline(
  user: User,
  edit db: State,
  edit tx: Tx,
  id: Text,
  seen: Seen<Proposal>,
  reason: Reason,
) {
  seat = access.askers_seat(db, user, id)
  proposal = still_waiting(seat, seen)
  close(edit db, seat, proposal, :declined)
  record(edit db, edit tx, id, :declined(proposal.number, reason))
}

// Returns the saved draft, if it's the one that the person saw and it hasn't been decided.
fn still_waiting(seat: Seat, seen: Seen<Proposal>) -> Proposal {
  proposal = seat.conversation.proposal else fail calls.invalid("There's no draft yet.")
  if proposal.status is not :waiting {
    fail calls.invalid("The latest draft has already been {proposal.status.name}.")
  }

  seen.check_unchanged(proposal, message: "There's a newer draft. Read it before you decide.")
  proposal
}

fn close(edit db: State, seat: Seat, proposal: Proposal, status: ProposalStatus) {
  save(edit db, seat.id, Conversation {
    ..seat.conversation,
    proposal: Proposal { ..proposal, status },
  })
}

// This takes what has changed and not the whole list, so a screen that's out of date can't drop a
// word that was added on another.
export mutation change_words(
  user: User,
  edit db: State,
  id: Text,
  added: List<Word>,
  removed: List<Word>,
) {
  conversation = access.askers_seat(db, user, id).conversation
  kept = conversation.forbidden_words.filter(word => not removed.has(word))
  forbidden_words = forbidden.without_repeats(kept + added)
  if forbidden_words.size > forbidden.max_words {
    fail calls.invalid("You can list up to {forbidden.max_words} words.")
  }

  save(edit db, id, Conversation { ..conversation, forbidden_words })
}

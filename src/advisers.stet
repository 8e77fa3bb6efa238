// The personnel team, and which of them advises on a question.
import calls
import server/backend { Tx, User }
import server/members { Member, Members }
import ./access
import ./account
import ./roles { Role }
import ./nudges
import ./saving { record, save }
import ./state { Conversation, database, State }
import ./terms

pub data Adviser { key id: Text, name: Text }

pub fn is_on_duty(member: Member) -> Bool {
  member.role >= Role.adviser.rank() and not member.disabled and not member.invited
}

fn can_advise(accounts: Members, id: Str) -> Bool {
  accounts.get(id) is some(member) and is_on_duty(member)
}

// Nobody but its asker can read such a conversation, until they move it or the adviser returns.
pub fn has_lost_adviser(accounts: Members, conversation: Conversation) -> Bool {
  conversation.adviser_id is some(adviser_id) and not can_advise(accounts, adviser_id)
}

// Those whom the user can ask. An adviser can have a question too, but not for themselves.
export query list(user: User) -> List<Adviser> {
  team = database.members().list().items.filter(it => is_on_duty(it) and it.id != user.id)
  team.map(member => Adviser { id: member.id, name: account.name_of(database.state(), member.id) })
}

pub fn check_can_advise(tx: Tx, adviser_id: Str, asker_id: Str) {
  if adviser_id == asker_id { fail calls.invalid("You can't advise on your own question.") }
  if not can_advise(tx.members, adviser_id) {
    fail calls.invalid("That person isn't on the personnel team now. Choose another adviser.")
  }
}

// From here on, the other advisers can't read the conversation.
export mutation pick_up(user: User, edit db: State, edit tx: Tx, id: Text) {
  claim if succeeds { terms.is_its_adviser(db, user, id) }

  seat = access.vacant_seat(db, user, id)
  if seat.side is :adviser { return }
  save(edit db, id, Conversation { ..seat.conversation, adviser_id: user.id })
  record(edit db, edit tx, id, :picked_up)
}

// The new adviser can read the whole conversation, and the old one can't read any of it.
export mutation move_to(user: User, edit db: State, edit tx: Tx, id: Text, adviser_id: Text) {
  claim if succeeds {
    every reader: User {
      if terms.may_read(db, reader, id) { reader.id == user.id or reader.id == adviser_id }
    }
  }

  seat = access.askers_seat(db, user, id)
  if seat.conversation.adviser_id == some(adviser_id) { return }
  check_can_advise(tx, adviser_id, user.id)
  moved = Conversation { ..seat.conversation, adviser_id }
  save(edit db, id, moved)
  record(edit db, edit tx, id, :moved_to(account.name_of(db, adviser_id)))
  nudges.tell_other_side(edit tx, id, moved)
}

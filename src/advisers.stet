// The personnel team, as the people who ask them see it.
import calls
import server/backend { Tx, User }
import server/members { Member }
import ./account
import ./roles { Role }
import ./state { database }

pub data Adviser { key id: Text, name: Text }

pub fn is_on_duty(member: Member) -> Bool {
  member.role >= Role.adviser.rank() and not member.disabled and not member.invited
}

// Those whom the user can ask. An adviser can have a question too, but not for themselves.
export query list(user: User) -> List<Adviser> {
  team = database.members().list().items.filter(it => is_on_duty(it) and it.id != user.id)
  team.map(member => Adviser { id: member.id, name: account.name_of(database.state(), member.id) })
}

pub fn check_can_advise(tx: Tx, adviser_id: Str, asker_id: Str) {
  if adviser_id == asker_id { fail calls.invalid("You can't advise on your own question.") }
  if not (tx.members.get(adviser_id) is some(member) and is_on_duty(member)) {
    fail calls.invalid("That person isn't on the personnel team now. Choose another adviser.")
  }
}

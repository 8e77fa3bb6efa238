// Asking a question in private.
import server/backend { User }
import server/private_rows { Private }
import ./access
import ./ids { random_id }
import ./state { Conversation, State }

pub type Subject = state.Subject

pub data Summary { key id: Text, subject: Text }

// Returns the new conversation's id.
export mutation ask(user: User, edit db: State, subject: Subject) -> Text {
  id = random_id()
  db.conversations.insert(id, Private(id, Conversation {
    asker_id: user.id,
    adviser_id: none,
    subject,
  }))

  id
}

export query mine(user: User, db: State) -> List<Summary> {
  access.asked_by(db, user).map(seat => Summary { id: seat.id, subject: seat.conversation.subject })
}

// Mail that tells someone that there's something for them to read. Other people may see a work
// mailbox, so it never says what that is, or who it's from.
import json { Json }
import smtp
import server/backend { Tx }
import server/jobs
import server/mail
import ./access
import ./advisers
import ./inbox
import ./mail_settings
import ./state { Conversation, database }

// Someone who is in the app reads a message sooner than this, and gets no mail.
const delay = 10m

data Nudge { user_id: Text, conversation_id: Text, due: Moment }
Nudge is Json { is_saved = true }

data Nudges {}

Nudges is jobs.Queue {
  name = "nudges"
  Value = Nudge
}

// Tells the other side of a conversation, which is the whole team if nobody has picked it up.
pub fn tell_other_side(edit tx: Tx, conversation_id: Str, conversation: Conversation) {
  for user_id in other_side(tx, conversation) {
    owner: Text = "{user_id}/{conversation_id}"
    if Nudges {}.count_for(tx, owner) > 0 { continue }
    Nudges {}.add(edit tx, owner, Nudge { user_id, conversation_id, due: tx.now + delay })
  }
}

fn other_side(tx: Tx, conversation: Conversation) -> List<Text> {
  if tx.user_id != conversation.asker_id { return [conversation.asker_id] }
  team = tx.members.list().items.filter(it => advisers.is_on_duty(it) and it.id != tx.user_id)
  team.filter(it => access.side_of(it.id, it.role, conversation) is not none).map(it => copy it.id)
}

// Sends the mail until the server stops.
pub fn send_all() {
  Nudges {}.run_calls(database, :one_peer, job => send_if_unread(job.value))
}

fn send_if_unread(nudge: Nudge) {
  put_off_until(nudge.due)
  member = database.members().get(nudge.user_id) else return
  if member.disabled { return }
  seen = inbox.read_count(database.state(), nudge.conversation_id, member.id)
  news = access.news_for(database.state(), member, nudge.conversation_id, seen)

  // To someone who has since been shut out, a mail would show that more has been written.
  :unread_since(written_at) = news else return
  put_off_until(written_at + delay)
  send(smtp.Address.parse_international(member.name) else return)
}

fn put_off_until(due: Moment) {
  time_left = due - Clock.now()
  if time_left > 0s { fail jobs.again_in(time_left) }
}

fn send(address: smtp.Address) {
  // A server that can't send mail says so as it starts.
  (mailer, site_url) = (mail_settings.mailer(), mail_settings.site_url()) catch _ { return }
  message = smtp.Mail {
    sender: smtp.Mailbox { name: "", address: mailer.sender },
    to: [smtp.Mailbox { name: "", address }],
    subject: "There's something new for you",
    text: "Sign in to read it:\n\n{site_url}\n",
  }

  with mail.Transport = mailer.relay { jobs.require_sent(mail.try_send("", message)) }
}

// These tests break each rule in `State.rules` on purpose. The mutations never do, so nothing else
// would notice if a rule were weakened or removed.
import system { FakeDisk }
import server/password_reset

const question = Conversation { asker_id: "priya", adviser_id: "helen", subject: "Carer's leave" }

// Helen and Omar are advisers. Returns the rule that `user_id` breaks by going from one State to
// the other, or "" if that's allowed.
fn broken_rule(user_id: Str, before: State, make_edit: fn(edit State)) -> Text {
  role: Role = if user_id is "helen" | "omar" { :adviser } else { :employee }
  rule_broken_in(saved_state.fake_tx(user_id, Moment.epoch(), role.rank()), before, make_edit)
}

fn rule_broken_in(take tx: saved_state.Tx, before: State, make_edit: fn(edit State)) -> Text {
  var after = copy before
  make_edit(edit after)
  saved_state.run_rules(before, after, edit tx)
  if tx.broken_rule is some(broken) { "{broken.text()}" } else { "" }
}

fn save(edit db: State, conversation: Conversation) {
  db.conversations.put("talk", Private("talk", conversation))
}

fn state_with(conversation: Conversation) -> State {
  var db = State {}
  save(edit db, conversation)
  db
}

test "only an adviser changes the groups" {
  var start = State {}
  start.groups.put("leave", Synonyms { entries: ["holiday", "vacation"] })
  other = Synonyms { entries: ["pay", "salary"] }
  (user_id, expected) = each(("helen", ""), ("priya", "only an adviser changes the groups"))
  expect broken_rule(user_id, start, db => db.groups.put(each("leave", "pay"), other)) == expected
  expect broken_rule(user_id, start, db => db.groups.remove("leave")) == expected
}

test "nobody asks in someone else's name" {
  rule = "nobody asks in someone else's name"
  expect broken_rule("priya", State {}, db => save(edit db, question)) == ""
  expect broken_rule("helen", State {}, db => save(edit db, question)) == rule

  stolen = Conversation { ..question, asker_id: "marek" }
  expect broken_rule("marek", state_with(question), db => save(edit db, stolen)) == rule
}

test "only the asker can move a conversation to another adviser" {
  rule = "only the asker can move a conversation to another adviser"
  moved = Conversation { ..question, adviser_id: "omar" }
  expect broken_rule("priya", state_with(question), db => save(edit db, moved)) == ""
  expect broken_rule(each("helen", "omar"), state_with(question), db => save(edit db, moved))
    == rule

  waiting = state_with(Conversation { ..question, adviser_id: none })
  expect broken_rule("omar", waiting, db => save(edit db, moved)) == ""
  expect broken_rule("helen", waiting, db => save(edit db, moved)) == rule
  seized = Conversation { ..question, adviser_id: "marek" }
  expect broken_rule("marek", waiting, db => save(edit db, seized)) == rule
}

test "people write in their own name, and what's written stays" {
  rule = "people write in their own name, and what's written stays"
  var start = state_with(question)
  write(edit start, 0, "priya", "Can I?")
  expect broken_rule("helen", start, db => write(edit db, 1, "helen", "Yes.")) == ""
  expect broken_rule("helen", start, db => write(edit db, 1, "priya", "I agree.")) == rule
  expect broken_rule("priya", start, db => write(edit db, 0, "priya", "May I?")) == rule
  expect broken_rule("priya", start, db => db.entries.remove(("talk", 0))) == rule
}

test "only the asker and their adviser change a conversation, or write in it" {
  rule = "only the asker and their adviser change a conversation, or write in it"
  (user_id, adviser_id, expected) = each(
    ("priya", "helen", ""),
    ("helen", "helen", ""),
    ("omar", "helen", rule),
    ("marek", "helen", rule),
    ("marek", "marek", rule),  // He has been demoted.
    ("omar", "", rule),        // He hasn't picked it up.
  )
  was = Conversation { ..question, adviser_id: if adviser_id == "" { none } else { adviser_id } }
  settled = Conversation { ..was, is_settled: true }
  expect broken_rule(user_id, state_with(was), db => save(edit db, settled)) == expected
  expect broken_rule(user_id, state_with(was), db => write(edit db, 0, user_id, "Hi.")) == expected
}

test "no message is accepted while its conversation's adviser is off the team"
    with Fs, Disk, FileInfo, FileControl = FakeDisk.new() {
  rule = "no message is accepted while its conversation's adviser is off the team"
  (role, is_disabled, expected) = each(
    (Role.adviser, false, ""),
    (Role.admin, false, ""),
    (Role.adviser, true, rule),
    (Role.employee, false, rule),
  )
  (is_settled, is_message) = (each(false, true), each(false, true))
  var tx = saved_state.fake_tx("priya", Moment.epoch())
  adviser_id = members.add_account(edit tx, "helen@example.com", hashed_password(), database).id
  members.set_role(edit tx, adviser_id, role.rank(), members.allowed_by_app(), database)
  if is_disabled {
    members.disable(edit tx, adviser_id, members.allowed_by_app(), database)
  }

  event: Event = if is_message { :said("Any news?") } else { :took_down }
  entry = Private("talk", Entry { author_id: "priya", at: Moment.epoch(), event })
  start = state_with(Conversation { ..question, adviser_id, is_settled })
  expect rule_broken_in(tx, start, db => db.entries.put(("talk", 0), entry))
    == if is_message { expected } else { "" }
}

fn write(edit db: State, position: Int, author_id: Str, message: Message) {
  entry = Entry { author_id, at: Moment.epoch(), event: :said(message) }
  db.entries.put(("talk", position), Private("talk", entry))
}

test "only the asker can change their forbidden words" {
  start = state_with(Conversation { ..question, forbidden_words: ["Leeds"] })
  expect broken_rule("priya", start, db => save(edit db, question)) == ""
  expect broken_rule("helen", start, db => save(edit db, question))
    == "only the asker can change their forbidden words"
}

// ## Publishing

const clean = Wording { topic: :leave, question: "Is carer's leave paid?", answer: "Yes." }
const revealing = Wording { ..clean, answer: "Yes, in LEEDS." }

fn drafted(wording: Wording, status: ProposalStatus) -> Conversation {
  proposal = Proposal { number: 1, wording, previous: none, status }
  Conversation { ..question, forbidden_words: ["Leeds"], proposal }
}

fn publish(edit db: State, wording: Wording, id: Str = "talk") {
  db.answers.put(id, Answer { public_id: "public {id}", wording, published_at: Moment.epoch() })
}

fn approve(edit db: State, wording: Wording) {
  save(edit db, drafted(wording, :approved))
  publish(edit db, wording)
}

fn published_state() -> State {
  var db = State {}
  approve(edit db, clean)
  db
}

test "nothing is published unless the asker approved that exact wording" {
  rule = "nothing is published unless the asker approved that exact wording"
  (start, altered) = (state_with(drafted(clean, :waiting)), Wording { ..clean, answer: "Yes!" })
  expect broken_rule("priya", start, db => approve(edit db, clean)) == ""
  expect broken_rule("helen", start, db => approve(edit db, clean)) == rule
  expect broken_rule("priya", start, db => approve(edit db, altered)) == rule
  expect broken_rule("priya", start, db => publish(edit db, clean)) == rule
  expect broken_rule("helen", published_state(), db => publish(edit db, altered)) == rule
  expect broken_rule("priya", start, db => {
    approve(edit db, clean)
    publish(edit db, clean, id: "a second copy")
  }) == rule

  decided = state_with(drafted(clean, each(:approved, :declined, :withdrawn)))
  expect broken_rule("priya", decided, db => approve(edit db, clean)) == rule
}

test "only the asker approves a draft, and never with a forbidden word in it" {
  rule = "only the asker approves a draft, and never with a forbidden word in it"
  start = state_with(drafted(revealing, :waiting))
  expect broken_rule("priya", start, db => approve(edit db, revealing)) == rule
  expect broken_rule("helen", start, db => save(edit db, drafted(clean, :approved))) == rule
}

test "no published answer has a word that its asker forbids" {
  rule = "no published answer has a word that its asker forbids"
  stricter = Conversation { ..drafted(clean, :approved), forbidden_words: ["CARER"] }
  expect broken_rule("priya", published_state(), db => save(edit db, stricter)) == rule
}

test "only its asker or an adviser takes an answer down" {
  expect broken_rule(each("priya", "omar"), published_state(), db => db.answers.remove("talk"))
    == ""
  expect broken_rule("marek", published_state(), db => db.answers.remove("talk"))
    == "only its asker or an adviser takes an answer down"
}

// ## Retired answers

fn retire(edit db: State, id: Str = "talk", at: Moment = Moment.epoch()) {
  db.retired.put(id, Retired { answer: db.answers.get(id) else never, retired_at: at })
  db.answers.remove(id)
}

fn retired_state() -> State {
  var db = published_state()
  retire(edit db)
  db
}

test "a retired answer is kept as it was, and only while its conversation has none up" {
  rule = "a retired answer is kept as it was, and only while its conversation has none up"
  expect broken_rule("omar", published_state(), db => retire(edit db)) == ""
  expect broken_rule("priya", published_state(), db => retire(edit db)) == rule
  expect broken_rule("omar", published_state(), db => retire(edit db, at: Moment.epoch() + 1h))
    == rule
  expect broken_rule("omar", each(published_state(), retired_state(), state_with(question)), db => {
    publish(edit db, revealing)
    retire(edit db)
  }) == rule

  expect broken_rule("omar", published_state(), db => {
    retire(edit db)
    publish(edit db, clean)
  }) == rule

  var revised = retired_state()
  save(edit revised, drafted(clean, :waiting))
  expect broken_rule("priya", revised, db => approve(edit db, clean)) == rule
}

test "a change with no caller drops a retired answer only once its time is up" {
  (age, expected) =
    each((168h - 1ms, "only its asker or an adviser takes an answer down"), (168h, ""))
  tx = saved_state.fake_tx("", Moment.epoch() + age, Role.employee.rank())
  expect rule_broken_in(tx, retired_state(), db => db.retired.remove("talk")) == expected
}

fn put_back(edit db: State, wording: Wording = clean) {
  db.retired.remove("talk")
  publish(edit db, wording)
}

test "only an adviser puts an answer back, and only within seven days" {
  rule = "nothing is published unless the asker approved that exact wording"
  expect broken_rule("priya", retired_state(), db => put_back(edit db)) == rule
  (age, expected) = each((168h - 1ms, ""), (168h, rule))
  tx = saved_state.fake_tx("omar", Moment.epoch() + age, Role.adviser.rank())
  expect rule_broken_in(tx, retired_state(), db => put_back(edit db)) == expected
}

test "only the very answer that was retired goes back up with no new approval" {
  rule = "nothing is published unless the asker approved that exact wording"
  expect broken_rule("omar", retired_state(), db => put_back(edit db, wording: revealing)) == rule
  expect broken_rule("omar", state_with(drafted(clean, :approved)), db => put_back(edit db)) == rule
  expect broken_rule("omar", retired_state(), db => {
    put_back(edit db)
    _ = db.answers.update("talk", answer => { answer.published_at += 1h })
  }) == rule
}

test "a retired answer is kept clean, and out of a colleague's reach" {
  stricter = Conversation { ..drafted(clean, :approved), forbidden_words: ["CARER"] }
  expect broken_rule("priya", retired_state(), db => save(edit db, stricter))
    == "no published answer has a word that its asker forbids"
  expect broken_rule("priya", retired_state(), db => db.retired.remove("talk")) == ""
  expect broken_rule("marek", retired_state(), db => db.retired.remove("talk"))
    == "only its asker or an adviser takes an answer down"
}

// ## Take-down links

test "only the asker makes a take-down link, and none is ever changed or removed" {
  rule = "only the asker makes a take-down link, and none is ever changed or removed"
  hash = links.hash_of("secret")
  expect broken_rule("priya", published_state(), db => db.links.put(hash, "talk")) == ""
  expect broken_rule(each("helen", ""), published_state(), db => db.links.put(hash, "talk")) == rule
  expect broken_rule("priya", linked_state(), db => db.links.remove(hash)) == rule
  expect broken_rule("priya", linked_state(), db => db.links.put(hash, "other")) == rule
  expect broken_by_link("secret", db => db.links.put(links.hash_of("new"), "talk")) == rule
}

// Priya has two answers up. The first has a link, and a revision waiting.
fn linked_state() -> State {
  var db = state_with(drafted(clean, :waiting))
  db.conversations.put("other", Private("other", drafted(clean, :waiting)))
  for id in ["talk", "other"] { publish(edit db, clean, id: id) }
  db.links.put(links.hash_of("secret"), "talk")
  db.last_link_use.note("secret")  // An earlier use allows nothing now.
  db
}

fn broken_by_link(secret: Str, make_edit: fn(edit State)) -> Text {
  broken_rule("", linked_state(), db => {
    db.last_link_use.note(secret)
    make_edit(edit db)
  })
}

fn take_down(edit db: State, author_id: Str) {
  db.answers.remove("talk")
  save(edit db, drafted(clean, :declined))
  entry = Entry { author_id, at: Moment.epoch(), event: :took_down }
  db.entries.put(("talk", 0), Private("talk", entry))
}

test "a take-down with no account needs the link's secret, and is recorded as the asker's" {
  rule = "only its asker or an adviser takes an answer down"
  expect broken_by_link("secret", db => take_down(edit db, "priya")) == ""
  expect broken_by_link("guess", db => take_down(edit db, "priya")) == rule
  expect broken_rule("", linked_state(), db => take_down(edit db, "priya")) == rule
  expect broken_by_link("secret", db => take_down(edit db, ""))
    == "people write in their own name, and what's written stays"
}

test "a link does nothing but take its own answer down" {
  rule = "a link does nothing but take its own answer down"
  expect broken_by_link("secret", db => db.answers.remove("other")) == rule
  expect broken_by_link("secret", db => retire(edit db)) == rule
  expect broken_by_link("secret", db => publish(edit db, revealing)) == rule
  expect broken_by_link("secret", db => save(edit db, drafted(clean, :approved))) == rule
  expect broken_by_link("secret", db => write(edit db, 0, "priya", "Hello.")) == rule
  expect broken_by_link("secret", db => {
    db.conversations.put("other", Private("other", drafted(clean, :declined)))
  }) == rule
}

// ## Drafts

test "only a conversation's adviser sends or withdraws a draft" {
  rule = "only a conversation's adviser sends or withdraws a draft"
  waiting = drafted(clean, :waiting)
  (was, updated) = each(
    (Conversation { ..waiting, proposal: none }, waiting),
    (waiting, drafted(revealing, :waiting)),
    (waiting, drafted(clean, :withdrawn)),
    (waiting, Conversation { ..waiting, proposal: none }),
    (drafted(clean, :declined), waiting),
  )
  expect broken_rule("helen", state_with(was), db => save(edit db, updated)) == ""
  for other in ["priya", "omar", "marek"] {
    expect broken_rule(other, state_with(was), db => save(edit db, updated)) == rule
  }

  // Marek stands for an adviser who has been demoted, and whom the row still names.
  left = state_with(Conversation { ..was, adviser_id: "marek" })
  changed = Conversation { ..updated, adviser_id: "marek" }
  expect broken_rule("marek", left, db => save(edit db, changed)) == rule
}

test "an asker can't bring a draft of their own, or reword one as they decline it" {
  rule = "only a conversation's adviser sends or withdraws a draft"
  expect broken_rule("priya", State {}, db => save(edit db, drafted(clean, :waiting))) == rule
  start = state_with(drafted(clean, :waiting))
  expect broken_rule("priya", start, db => save(edit db, drafted(revealing, :declined))) == rule
}

test "only the asker declines a draft" {
  (start, declined) = (state_with(drafted(clean, :waiting)), drafted(clean, :declined))
  expect broken_rule("priya", start, db => save(edit db, declined)) == ""
  expect broken_rule("helen", start, db => save(edit db, declined))
    == "only the asker declines a draft"
}

// ## Names

const names_rule = "only an admin renames someone who has joined"

test "people name themselves as they join, but can't rename themselves" {
  id = each("priya", "helen")
  var db = State {}
  expect broken_rule(id, db, after => after.names.put(id, "First")) == ""
  db.names.put(id, "First")
  expect broken_rule(id, db, after => after.names.put(id, "Second")) == names_rule
}

test "an admin can set anyone's name, an adviser only an invitee's, and an employee nobody's"
    with Fs, Disk, FileInfo, FileControl = FakeDisk.new() {
  (role, has_joined, is_allowed) = each(
    (Role.admin, true, true),
    (Role.admin, false, true),
    (Role.adviser, true, false),
    (Role.adviser, false, true),
    (Role.employee, true, false),
    (Role.employee, false, false),
  )
  var tx = saved_state.fake_tx("someone", Moment.epoch(), role.rank())
  id = if has_joined {
    members.add_account(edit tx, "priya@example.com", hashed_password(), database).id
  } else {
    password_reset.invite(edit tx, "priya@example.com", members.allowed_by_app(), database).id
  }

  (had_name, has_name) = each((false, true), (true, true), (true, false))
  var db = State {}
  if had_name { db.names.put(id, "Priya") }
  broken = rule_broken_in(tx, db, after => {
    if has_name { after.names.put(id, "Impostor") } else { after.names.remove(id) }
  })

  expect broken == if is_allowed { "" } else { names_rule }
}

// A member with no password counts as invited, and hashing one takes an open store.
fn hashed_password() -> members.PasswordHash {
  with saved_state.Store = database.open_in("data") {
    members.hash_password("a-password", database)
  }
}

// These tests break each rule in `State.rules` on purpose. The mutations never do, so nothing else
// would notice if a rule were weakened or removed.

const question = Conversation { asker_id: "priya", adviser_id: "helen", subject: "Carer's leave" }

// Helen and Omar are advisers. Returns the rule that `user_id` breaks by going from one State to
// the other, or "" if that's allowed.
fn broken_rule(user_id: Str, before: State, make_edit: fn(edit State)) -> Text {
  role: Role = if user_id is "helen" | "omar" { :adviser } else { :employee }
  var after = copy before, tx = saved_state.fake_tx(user_id, Moment.epoch(), role.rank())
  make_edit(edit after)
  saved_state.run_rules(before, after, edit tx)
  if tx.broken_rule is some(broken) { "{broken.text()}" } else { "" }
}

fn save(edit db: State, conversation: Conversation) {
  db.conversations.put("talk", Private("talk", conversation))
}

fn state_with(conversation: Conversation) -> State {
  var db = State {}
  save(edit db, conversation)
  db
}

test "only an adviser can set someone else's name" {
  rule = "only an adviser can set someone else's name"
  expect broken_rule(each("priya", "helen"), State {}, db => db.names.put("priya", "Priya")) == ""
  expect broken_rule("marek", State {}, db => db.names.put("priya", "Priya")) == rule
}

test "nobody asks in someone else's name" {
  rule = "nobody asks in someone else's name"
  expect broken_rule("priya", State {}, db => save(edit db, question)) == ""
  expect broken_rule("helen", State {}, db => save(edit db, question)) == rule

  stolen = Conversation { ..question, asker_id: "marek" }
  expect broken_rule("marek", state_with(question), db => save(edit db, stolen)) == rule
}

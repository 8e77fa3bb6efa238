import server/scenarios
import ./main { play }
import ./office { after_asking, after_drafting, general, revealing }
import ./conversations

with scenarios

test "only the adviser drafts, and only once the question is settled" {
  play(() => {
    office = after_asking()
    expect office.propose(general) fails e and e.message.contains("Settle the question before")
    office.priya.send(Server.conversations.settle(office.id, 1))
    own_draft = Server.drafts.propose(office.id, Edit.of(none, some(general)))
    expect office.priya.send(own_draft) fails e and e.message == "Only your adviser can do that."
    office.propose(general)
    expect office.thread().proposal
      == Proposal { number: 1, wording: general, previous: none, status: :waiting }
  })
}

test "only the asker declines a draft, and the adviser can then send another" {
  play(() => {
    office = after_drafting(revealing)
    declining = Server.drafts.decline(office.id, office.seen(), "Too close to home.")
    expect office.helen.send(declining) fails e and e.kind is :forbidden
    office.priya.send(declining)
    expect office.thread().posts.last()?.event == some(:declined(1, "Too close to home."))

    office.propose(general)
    expect office.priya.send(declining) fails e and e.message.contains("There's a newer draft")
    expect office.thread().proposal
      == Proposal { number: 2, wording: general, previous: revealing, status: :waiting }
  })
}

test "only the adviser withdraws a draft" {
  play(() => {
    office = after_drafting(general)
    withdrawing = Server.drafts.withdraw(office.id, office.seen())
    expect office.priya.send(withdrawing) fails e and e.kind is :forbidden
    office.helen.send(withdrawing)
    expect office.seen().value.status is :withdrawn
  })
}

test "the asker's list starts with their name, has no repeats, and is theirs alone to change" {
  play(() => {
    office = after_asking()
    expect office.thread().forbidden_words == ["Priya"]
    office.priya.send(Server.drafts.change_words(office.id, ["Leeds", "PRIYA", "Payroll"], []))
    removing = Server.drafts.change_words(office.id, [], ["Leeds"])
    expect office.helen.send(removing) fails e and e.kind is :forbidden
    office.priya.send(removing)
    expect office.thread().forbidden_words == ["Priya", "Payroll"]
  })
}

test "a list holds 50 words" {
  play(() => {
    office = after_asking()
    teams = List.filled_by(49, i => Word.of("Team {i}") else never)
    office.priya.send(Server.drafts.change_words(office.id, teams, []))
    expect office.priya.send(Server.drafts.change_words(office.id, ["Leeds"], [])) fails e
      and e.message == "You can list up to 50 words."
  })
}

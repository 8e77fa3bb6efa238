import tasks
import server/scenarios { kill, start }
import ./account { joined, signed_in }
import ./answers
import ./people { disable }
import ./main { play }
import ./office { after_asking, after_drafting, after_publishing, general, revealing, stocked }
import ./conversations

with scenarios

test "only the adviser drafts, and only once the question is settled" {
  play(() => {
    office = after_asking()
    expect office.propose(general) fails e and e.message.contains("Settle the question before")
    office.priya.send(Server.conversations.settle(office.id, 1))
    own_draft = Server.drafts.propose(office.id, Edit.of(none, some(general)))
    expect office.priya.send(own_draft) fails e and e.message == "Only your adviser can do that."
    office.propose(general)
    expect office.thread().proposal
      == Proposal { number: 1, wording: general, previous: none, status: :waiting }
  })
}

test "only the asker declines a draft, and the adviser can then send another" {
  play(() => {
    office = after_drafting(revealing)
    declining = Server.drafts.decline(office.id, office.seen(), "Too close to home.")
    expect office.helen.send(declining) fails e and e.kind is :forbidden
    office.priya.send(declining)
    expect office.thread().posts.last()?.event == some(:declined(1, "Too close to home."))

    office.propose(general)
    expect office.priya.send(declining) fails e and e.message.contains("There's a newer draft")
    expect office.thread().proposal
      == Proposal { number: 2, wording: general, previous: revealing, status: :waiting }
  })
}

test "only the adviser withdraws a draft" {
  play(() => {
    office = after_drafting(general)
    withdrawing = Server.drafts.withdraw(office.id, office.seen())
    expect office.priya.send(withdrawing) fails e and e.kind is :forbidden
    office.helen.send(withdrawing)
    expect office.seen().value.status is :withdrawn
  })
}

// ## Publishing

test "only the asker can publish a draft, or take it down as theirs" {
  play(() => {
    office = after_drafting(general)
    others = [copy office.helen, joined("Marek"), signed_in("admin")]
    for other in others {
      expect other.send(Server.drafts.approve(office.id, office.seen())) fails _
    }

    expect office.thread().published is none
    office.approve()
    for other in others {
      expect other.send(Server.drafts.take_down(office.id)) fails _
    }

    expect office.thread().published?.wording == general
  })
}

test "a draft can't be approved while it has a forbidden word, even one that was listed after it" {
  play(() => {
    office = after_drafting(revealing)
    approving = Server.drafts.approve(office.id, office.seen())
    office.forbid(["lEEds"])
    expect office.priya.send(approving) fails e
      and e.message == "This draft can't be approved, since it has “lEEds” in it."
    office.priya.send(Server.drafts.change_words(office.id, [], ["lEEds"]))
    office.priya.send(approving)
  })
}

test "an approval is refused unless it's of the very draft that's waiting" {
  play(() => {
    office = after_drafting(general)
    forged = Seen.of(Proposal { ..office.seen().value, wording: revealing })
    expect office.priya.send(Server.drafts.approve(office.id, forged)) fails e
      and e.code == "changed_elsewhere"

    approving = Server.drafts.approve(office.id, office.seen())
    office.propose(revealing)
    expect office.priya.send(approving) fails e and e.message.contains("There's a newer draft")
    office.helen.send(Server.drafts.withdraw(office.id, office.seen()))
    expect office.approve() fails e and e.message == "The latest draft has already been withdrawn."
    expect office.thread().published is none
  })
}

test "a draft that's swapped during an approval isn't published" {
  // A simulation tries about ten orders for each choice of these.
  (approval_delay, swap_delay) = (1ms * each(0..5), 1ms * each(0..5))
  play(() => {
    office = after_drafting(general)
    approving = Server.drafts.approve(office.id, office.seen())
    swapping = Server.drafts.propose(office.id, Edit.of(some(general), some(revealing)))
    simulate(only: [], () => {
      replies = tasks.map_index(2, i => if i == 0 {
        scenarios.wait(approval_delay)
        office.priya.post_call(approving)
      } else {
        scenarios.wait(swap_delay)
        office.helen.post_call(swapping)
      })

      expected: Wording? = if replies[0].status() == 200 { general } else { none }
      expect office.thread().published?.wording == expected
      expect replies[0].status() == 200 or replies[0].contains("There's a newer draft")
      expect office.thread().proposal
        == Proposal { number: 2, wording: revealing, previous: general, status: :waiting }
    })
  })
}

test "the approved version stays up until a revision is approved" {
  play(() => {
    office = after_publishing()
    office.propose(revealing)
    office.priya.send(Server.drafts.decline(office.id, office.seen(), ""))
    office.propose(revealing)
    expect office.thread().published?.wording == general
    office.approve()
    expect office.thread().published?.wording == revealing
  })
}

test "an answer that's taken down stays down, through a late approval and a restart" {
  play(() => {
    office = after_publishing()
    office.propose(revealing)
    late = Server.drafts.approve(office.id, office.seen())
    office.helen.send(Server.conversations.reopen(office.id))
    disable("helen")
    office.priya.send(Server.drafts.take_down(office.id))
    kill()
    start([])
    expect office.priya.send(late) fails e and e.message.contains("already been declined")
    expect office.thread().published is none
  })
}

test "a take-down stops a late approval, even if an adviser had just retired the answer" {
  play(() => {
    office = after_publishing()
    office.propose(revealing)
    late = Server.drafts.approve(office.id, office.seen())
    office.retire(reason: "Out of date.")
    office.priya.send(Server.drafts.take_down(office.id))
    expect office.priya.send(late) fails e and e.message.contains("already been declined")
    expect office.thread().published is none
  })
}

test "a take-down leaves the asker's other answer up, with its thanks" {
  play(() => {
    (office, marek) = (stocked([general, revealing]), joined("Marek"))
    browsing = Server.answers.browse("", none, :newest, 1)
    for answer in marek.send(browsing).answers {
      marek.send(Server.answers.set_helped(answer.id, true))
    }

    office.priya.send(Server.drafts.take_down(office.id))
    expect marek.send(browsing).answers is [left] and left.wording == general and left.helped == 1
  })
}

test "an approval is saved once, even if the server crashes or its disk fails" {
  play(() => {
    office = after_drafting(general)
    approving = Server.drafts.approve(office.id, office.seen())
    same_call = office.priya.with_header("idempotency-key", "approval")
    _ = simulate(() => same_call.post_call(approving))
    same_call.send(approving)
    expect office.thread().published?.wording == general
    expect office.thread().posts.count(post => post.event is :approved(_)) == 1
  })
}

test "the last of 50 words is found at the very end of the longest draft" {
  play(() => {
    office = after_drafting(Wording { ..general, answer: "{"é".repeat(4_993)}TEAM 48" })
    teams = List.filled_by(49, i => Word.of("Team {i.zero_pad(2)}") else never)
    office.forbid(teams)
    expect office.approve() fails e and e.message.contains("since it has “Team 48” in it")
  })
}

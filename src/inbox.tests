import test_tabs { css }
import server/scenarios { TestClient, wait }
import ./account { joined }
import ./advisers
import ./conversations
import ./drafts
import ./main { play }
import ./office { after_asking, after_publishing, after_settling, stocked, general }
import ./people { invited }

with scenarios

fn counts(person: TestClient) -> (Int, Int) {
  found = person.send(Server.inbox.attention())
  (found.asked, found.desk)
}

test "a conversation's stage follows it from the question to the take-down" {
  play(() => {
    office = after_asking()
    expect office.thread().stage is :advisers_turn
    office.helen.send(Server.conversations.reply(office.id, "Yes."))
    expect office.thread().stage is :askers_turn
    office.priya.send(Server.conversations.settle(office.id, 2))
    expect office.thread().stage is :settled
    office.propose(general)
    expect office.thread().stage is :awaiting_approval
    office.priya.send(Server.drafts.decline(office.id, office.seen(), ""))
    expect office.thread().stage is :declined
    office.propose(general)
    office.approve()
    expect office.thread().stage is :published
    office.priya.send(Server.drafts.take_down(office.id))
    expect office.thread().stage is :settled
    office.priya.send(Server.conversations.reopen(office.id))
    expect office.thread().stage is :advisers_turn
  })
}

test "a reply needs its reader until it's read, but a question or a draft until it's answered" {
  play(() => {
    office = after_asking()
    office.helen.send(Server.inbox.mark_read(office.id, 1))
    expect counts(office.priya) == (0, 0) and counts(office.helen) == (0, 1)

    // Nobody can mark what hasn't been written yet, and a late call doesn't undo a newer one.
    office.priya.send(Server.inbox.mark_read(office.id, 99))
    office.helen.send(Server.conversations.reply(office.id, "Yes."))
    expect counts(office.priya) == (1, 0) and counts(office.helen) == (0, 0)
    for count in [2, 1, -1] { office.priya.send(Server.inbox.mark_read(office.id, count)) }
    expect counts(office.priya) == (0, 0)

    office.helen.send(Server.conversations.settle(office.id, 2))
    office.propose(general)
    office.priya.send(Server.inbox.mark_read(office.id, 4))
    expect counts(office.priya) == (1, 0) and counts(office.helen) == (0, 0)
  })
}

test "a question to the team is on each desk but its asker's, and then on just one" {
  play(() => {
    team = ["Helen", "Omar", "Ines"].map(name => invited(name, :adviser).0)
    id = team[0].send(Server.conversations.ask("Pay", "When?", none))
    expect team.map(it => it.send(Server.inbox.desk()).size) == [0, 1, 1]
    team[1].send(Server.advisers.pick_up(id))
    expect team.map(it => it.send(Server.inbox.desk()).size) == [0, 1, 0]
    expect joined("Marek").send(Server.inbox.desk()) fails e and e.kind is :forbidden
  })
}

// ## Through the page

test "an asker's list puts what's new first, until they've read it" with test_tabs {
  play(() => {
    office = after_settling()
    wait(1h)
    _ = office.priya.send(Server.conversations.ask("Pay", "When?", none))
    tab = office.open_sharing(office.priya)  // The messages aren't shown there.
    tab.visit("/questions")
    expect tab.texts(css(".question h2")) == ["Time off for Dad", "Pay"]
    expect tab.texts(css(".stage")) == ["Settled", "Waiting for an adviser"]
    expect tab.texts(css(".question small")) == ["With Helen · 1 hour ago", "With the team · now"]
    expect tab.texts(css(".count")) == ["1"] and tab.count(css(".status")) == 1

    tab.click("Time off for Dad")
    tab.back()
    expect tab.texts(css(".question h2")) == ["Pay", "Time off for Dad"]
    expect tab.count(css(".count")) == 0 and not tab.is_visible("New")
    expect not tab.is_visible("Desk") and not tab.is_visible("People")
    expect office.helen.open_tab("/questions").is_visible("You haven't asked anything yet.")
  })
}

test "every screen opens, even if the header's counts never come" with test_tabs {
  play(() => {
    office = after_publishing()
    (person, link, shown) = each(
      (office.priya, "Answers", general.question),
      (office.priya, "My questions", "Time off for Dad"),
      (office.helen, "People", "Invite someone"),
    )
    tab = person.open_tab("/forgot-password")
    tab.set_network(:lost_reply(1_000), only: "inbox/attention")
    tab.click("Back")
    wait(1m)
    tab.click(link)
    expect tab.is_visible(shown)
  })
}

test "the desk counts and lists an adviser's own work, and no one else's" with test_tabs {
  play(() => {
    (office, (omar, omar_id)) = (stocked([general, general, general]), invited("Omar", :adviser))
    expect omar.open_tab("/desk").is_visible("Nobody is waiting for you.")
    questions: List<(Text, Text?)> = [
      ("A", none),
      ("B", office.helen_id),
      ("C", omar_id),
      ("D", none),
    ]
    for (subject, adviser_id) in questions {
      wait(1m)
      _ = office.priya.send(Server.conversations.ask(subject, "Well?", adviser_id))
    }

    tab = office.helen.open_tab("/desk")
    expect tab.texts(css("dt")) == ["To pick up", "Your turn", "Awaiting approval", "Published"]
    expect tab.texts(css("dd")) == ["2", "1", "0", "3"]
    expect tab.texts(css(".row-link")) == ["D", "B", "A", "More", "More", "Time off for Dad"]
    expect tab.texts(css("tbody tr:first-child td")) == ["D New", "Priya", "To pick up", "now"]
    expect tab.texts(css(".stage"))[1..4] == ["Your turn", "To pick up", "Published"]
    expect tab.texts(css(".count")) == ["6"]
  })
}

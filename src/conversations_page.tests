// Asking and talking, through the page.
import test_tabs { css }
import server/scenarios { becomes_true, wait }
import ./account { joined, joined_as }
import ./advisers
import ./conversations
import ./drafts
import ./inbox
import ./main { play }
import ./office { Office, after_asking, after_publishing, first_message, general }
import ./people { disable, invited }

with scenarios, test_tabs

test "someone who is asking is shown related answers, and has to say who the question is for" {
  play(() => {
    _ = after_publishing()
    tab = joined("Marek").open_tab("/ask")
    tab.type("Your question, in a line", "Can I take my pension early?")
    wait(1s)
    expect tab.count(css(".related")) == 0
    tab.type("Your question, in a line", "A sick parent")
    wait(1s)
    expect tab.texts(css(".related a")) == [general.question]

    tab.type("What's the situation?", "My mother is ill.")
    tab.click("Send privately")
    expect tab.address() == "/ask"
    tab.click("Only Helen")
    tab.click("Send privately")
    expect tab.texts(css(".readers strong")) == ["Marek", "Helen"]
  })
}

test "two people talk, each sees the other's words arrive, and they settle and reopen it" {
  play(() => {
    office = after_asking()
    (priya, helen) = (office.open_as(office.priya), office.open_as(office.helen))
    helen.type("Your message", "Yes, you can.")
    helen.click("Send")
    expect becomes_true(
      3s,
      () => priya.texts(css(".message p")) == [first_message, "Yes, you can."],
    )
    expect priya.texts(css(".message strong")) == ["You", "Helen"]
    expect priya.texts(css(".readers strong")) == ["Priya", "Helen"]

    wait(1s)
    priya.click("Mark as settled")
    wait(2s)
    helen.click("Reopen")
    expect helen.texts(css(".event span")) == ["Priya marked this as settled", "You reopened this"]
  })
}

test "a long conversation is read a page at a time, and can still be answered and settled" {
  play(() => {
    office = after_asking()
    numbers = List.filled_by(200, i => Text("{i}"))
    for number in numbers {
      office.priya.send(Server.conversations.reply(office.id, "{number}"))
    }

    tab = office.open_as(office.helen)
    expect tab.texts(css(".message p")) == numbers[100..] and not tab.is_visible("Later messages")
    expect not office.helen.send(Server.inbox.desk())[0].is_unread
    for _ in 0..2 { tab.click("Earlier messages") }
    expect tab.texts(css(".message p")) == [first_message]
      and not tab.is_visible("Earlier messages")
    tab.click("Mark as settled")
    expect not office.thread().is_settled
    tab.click("Later messages")
    expect tab.texts(css(".message p")) == numbers[..100]

    tab.type("Your message", "Yes to all.")
    tab.click("Send")
    expect tab.texts(css(".message p"))[98..] == ["199", "Yes to all."]
    tab.click("Mark as settled")
    expect office.thread().is_settled

    for (page, earlier) in [(Int.min_value(), 103), (Int.max_value(), 0)] {
      expect office.priya.send(Server.conversations.thread(office.id, page: page)).earlier
        == earlier
    }
  })
}

test "a blank message is explained, and a real one is sent once, whatever the network does" {
  play(() => {
    office = after_asking()
    tab = office.open_as(office.priya)
    tab.type("Your message", "  ")
    tab.click("Send")
    expect tab.is_visible("Write a message of up to 5,000 characters.")
    tab.type("Your message", "Is it paid?")
    tab.set_network(each(:lost_request(1), :lost_reply(1), :repeat(5s)))
    tab.click("Send")
    wait(45s)
    expect office.thread().posts.size == 2 and tab.value("Your message") == ""
  })
}

test "a question leaves one adviser's screen when another picks it up" {
  play(() => {
    id = joined("Priya").send(Server.conversations.ask("Pay", "When is it?", none))
    helen = invited("Helen", :adviser).0.open_tab("/conversations/{id}")
    omar = invited("Omar", :adviser).0.open_tab("/conversations/{id}")
    expect omar.is_visible("When is it?") and not omar.is_visible("Send")
    helen.click("Pick it up")
    expect helen.is_visible("Send")
    expect becomes_true(3s, () => not omar.is_visible("When is it?"))
  })
}

test "a conversation keeps a record of each draft and each decision" {
  play(() => {
    office = after_publishing()
    office.propose(general)
    office.priya.send(Server.drafts.decline(office.id, office.seen(), ""))
    office.propose(general)
    office.helen.send(Server.drafts.withdraw(office.id, office.seen()))
    office.priya.send(Server.drafts.take_down(office.id))
    expect office.open_as(office.priya).texts(css(".event span")) == [
      "Helen marked this as settled",
      "Helen asked to publish draft 1",
      "You approved draft 1, and it was published",
      "Helen asked to publish draft 2",
      "You declined draft 2",
      "Helen asked to publish draft 3",
      "Helen withdrew draft 3",
      "You took the published answer down",
    ]
  })
}

test "Helen can tell two Priya Shahs apart, and no published answer shows either's address" {
  play(() => {
    (helen, helen_id) = invited("Helen", :adviser)
    for (login, other) in [("priya", "impostor"), ("impostor", "priya")] {
      priya = joined_as(login, "Priya Shah")
      id = priya.send(Server.conversations.ask("Pay", "What do I earn?", helen_id))
      office = Office { priya, helen, helen_id, id }
      screen = office.open_as(helen).screen()
      expect screen.contains("{login}@example.com") and not screen.contains("{other}@example.com")

      priya.send(Server.conversations.settle(id, 1))
      office.propose(general)
      office.approve()
      for address in [Text("/"), "/answers/{office.public_id()}"] {
        tab = helen.open_tab(address, browser: "phone")
        expect tab.is_visible(general.question) and not tab.received_text().contains("@example.com")
      }
    }
  })
}

type WayIn = looking_on | picking_up | being_chosen

test "whichever adviser opens a conversation, each part of it shows who really asked" {
  (way_in, has_left) = (each(WayIn.looking_on, :picking_up, :being_chosen), each(false, true))
  play(() => {
    (helen, helen_id) = invited("Helen", :adviser)
    marek = joined_as("marek", "Asked by priya@example.com")
    id = marek.send(Server.conversations.ask("Pay", "What do I earn?", none))
    match way_in {
      :looking_on => {}
      :picking_up => helen.send(Server.advisers.pick_up(id))
      :being_chosen => marek.send(Server.advisers.move_to(id, helen_id))
    }

    if has_left { disable("marek") }
    for part in ["talk", "sharing"] {
      tab = helen.open_tab("/conversations/{id}?part={part}")
      expect tab.texts(css(".asker-email")) == ["Asked by marek@example.com"]
    }
  })
}

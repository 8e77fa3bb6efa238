import test_tabs { css, open_tab }
import server/scenarios { anonymous, kill, start }
import ./account { join_by_form, joined, signed_in }
import ./main { play }
import ./office { Office, after_asking, first_message }
import ./people { invited }

with scenarios

test "a question is listed for its asker alone, and a sign-out clears every tab" with test_tabs {
  play(() => {
    tab = open_tab("/questions")
    join_by_form(tab, "priya")
    tab.click("Ask privately")
    tab.type("Your question, in a line", "Carer's leave")
    tab.type("What's the situation?", "How much can I take?")
    tab.click("Whoever is free")
    tab.click("Send privately")
    expect tab.is_visible("Every adviser can too, until one of them picks it up.")
    tab.click("My questions")
    expect tab.texts(css(".question h2")) == ["Carer's leave"]
    expect joined("marek").send(Server.inbox.asked()).is_empty()
    second = open_tab("/")
    second.click("Account")
    second.click("Sign out")
    expect tab.is_visible("Sign in") and not tab.is_visible("Carer's leave")
  })
}

test "the asker and the adviser both see all that was said, in order" {
  play(() => {
    Office { priya, helen, id, .. } = after_asking()
    helen.send(Server.conversations.reply(id, "Yes, you can."))
    priya.send(Server.conversations.settle(id, 2))
    posts = helen.send(Server.conversations.thread(id)).posts
    expect posts.map(post => post.event) == [:said(first_message), :said("Yes, you can."), :settled]
    expect posts.map(post => post.author) == ["Priya", "Helen", "Priya"]
    expect posts.map(post => post.is_mine) == [false, true, false]
    expect priya.send(Server.conversations.thread(id)).posts.size == 3
  })
}

test "a colleague, another adviser and the admin can't read or join a conversation" {
  play(() => {
    id = after_asking().id
    for other in [joined("Marek"), invited("Omar", :adviser).0, signed_in("admin")] {
      expect other.send(Server.conversations.thread(id)) fails e and e.kind is :not_found
      expect other.send(Server.conversations.reply(id, "Hello")) fails e and e.kind is :not_found
      expect other.send(Server.conversations.settle(id, 1)) fails e and e.kind is :not_found
      expect other.send(Server.conversations.reopen(id)) fails e and e.kind is :not_found
    }

    expect anonymous().send(Server.conversations.thread(id)) fails e and e.kind is :signed_out
  })
}

test "an outsider's open tab is sent nothing when someone writes in private" with test_tabs {
  play(() => {
    office = after_asking()
    (insider, outsider) = (office.open_as(office.helen), signed_in("admin").open_tab("/desk"))
    scenarios.wait(2s)
    received = outsider.received_text()
    office.priya.send(Server.conversations.reply(office.id, "One more thing."))
    scenarios.wait(2s)
    expect insider.received_text().contains("One more thing.")
    expect outsider.received_text() == received
  })
}

test "an adviser can't ask themselves" {
  play(() => {
    (helen, helen_id) = invited("Helen", :adviser)
    expect helen.send(Server.advisers.list()).map(it => it.name) == ["Admin"]
    expect helen.send(Server.conversations.ask("Pay", "When?", helen_id)) fails e
      and e.message == "You can't advise on your own question."
  })
}

test "a conversation isn't settled over a message that hasn't been seen, and can be reopened" {
  play(() => {
    Office { priya, helen, id, .. } = after_asking()
    priya.send(Server.conversations.reply(id, "And is it paid?"))
    expect helen.send(Server.conversations.settle(id, 1)) fails e
      and e.message.contains("Something new has just arrived")
    helen.send(Server.conversations.settle(id, 2))
    expect priya.send(Server.conversations.thread(id)).is_settled
    priya.send(Server.conversations.reopen(id))
    expect not helen.send(Server.conversations.thread(id)).is_settled
  })
}

test "a reply is saved once, even if it's sent again after the server is killed" {
  play(() => {
    Office { priya, helen, id, .. } = after_asking()
    same_call = helen.with_header("idempotency-key", "k1")
    same_call.send(Server.conversations.reply(id, "Yes."))
    kill()
    start([])
    same_call.send(Server.conversations.reply(id, "Yes."))
    expect priya.send(Server.conversations.thread(id)).posts.size == 2
  })
}

// A conversation whose adviser has left the team.
import tasks
import test_tabs { BrowserTab, css }
import server/scenarios { becomes_true, checkpoint, wait }
import ./account { signed_in }
import ./advisers
import ./conversations
import ./drafts
import ./inbox
import ./main { play }
import ./office { Office, after_asking, after_drafting, after_publishing, general }
import ./people { demote, disable, enable, invited, set_role_of }

with scenarios, test_tabs

type WayOut = disabled | demoted

fn set_away(name: Str, way: WayOut, is_away: Bool) {
  match way {
    :disabled => if is_away { disable(name) } else { enable(name) }
    :demoted => if is_away { demote(name) } else { set_role_of(name, :adviser) }
  }
}

// What "My questions" says of each question, and then its count, if it has one.
fn listing(tab: BrowserTab) -> List<Text> { tab.texts(css(".stage")) + tab.texts(css(".count")) }

fn expect_refusal(tab: BrowserTab) {
  tab.type("Your message", "Any news?")
  tab.click("Send")
  expect tab.has_text(css("form"), "Choose another adviser")
  expect tab.value("Your message") == "Any news?" and not tab.has_text(css(".posts"), "Any news?")
}

test "someone who leaves the team can't read their old conversations, or be asked" {
  play(() => {
    Office { priya, helen, helen_id, id } = after_asking()
    expect priya.send(Server.advisers.list()).map(it => it.name).sorted() == ["Admin", "Helen"]
    demote("helen")
    expect helen.send(Server.conversations.thread(id)) fails e and e.kind is :not_found
    expect priya.send(Server.advisers.list()).map(it => it.name) == ["Admin"]
    expect priya.send(Server.conversations.ask("Pay", "When?", helen_id)) fails e
      and e.message.contains("isn't on the personnel team now")
  })
}

test "an asker is told that their adviser has left, and chooses another" {
  play(() => {
    (office, _) = (after_asking(), invited("Omar", :adviser))
    expect not office.open_as(office.helen).is_visible("Change adviser")
    disable("helen")
    tab = office.open_as(office.priya)
    expect tab.has_text(css(".readers"), "Helen has left the team.")
    tab.click("Change adviser")
    tab.click("Omar")
    tab.click("Move it")
    expect tab.texts(css(".readers strong")) == ["Priya", "Omar"]
  })
}

test "an asker is told to choose another adviser, until she does or hers returns" {
  (way, does_return) = (each(WayOut.disabled, :demoted), each(false, true))
  play(() => {
    (office, (omar, _)) = (after_asking(), invited("Omar", :adviser))
    list = office.priya.open_tab("/questions")
    expect listing(list) == ["With your adviser"]
    since = checkpoint()
    set_away("helen", way, true)
    expect becomes_true(5s, () => listing(list) == ["Choose another adviser", "1"])

    tab = office.open_as(office.priya)
    expect tab.texts(css(".stage")) == ["Choose another adviser"]
    expect_refusal(tab)
    wait(1h)
    expect since.outgoing_calls("MAIL").is_empty()
    expect omar.send(Server.inbox.desk()).is_empty()
    expect omar.send(Server.conversations.thread(office.id)) fails e and e.kind is :not_found

    if does_return {
      set_away("helen", way, false)
    } else {
      tab.click("Change adviser")
      tab.click("Omar")
      tab.click("Move it")
    }

    expect becomes_true(5s, () => listing(list) == ["With your adviser"])
    tab.click("Send")
    expect tab.texts(css(".message p"))[1..] == ["Any news?"] and tab.value("Your message") == ""
  })
}

test "a settled question needs no adviser, and its asker can do all but send a message" {
  play(() => {
    office = after_publishing()
    tab = office.open_as(office.priya)
    disable("helen")
    list = office.priya.open_tab("/questions")
    expect listing(list) == ["Published"]
    expect_refusal(tab)

    tab.click("Public version")
    tab.click("Keep out Leeds")
    tab.click("Get a take-down link")
    expect tab.value("Your take-down link").contains("/take-down#")
    tab.click("Take it down")
    tab.click("Take it down now")
    expect office.thread().forbidden_words == ["Priya", "Leeds"]
      and office.thread().published is none

    tab.click("Conversation")
    tab.click("Reopen")
    expect becomes_true(5s, () => listing(list) == ["Choose another adviser", "1"])
  })
}

test "a published conversation warns that its adviser has left, and names her when she returns" {
  play(() => {
    office = after_publishing()
    demote("helen")
    tab = office.open_as(office.priya)
    expect tab.texts(css(".stage")) == ["Published"]
    expect tab.texts(css(".readers .warning"))
      == ["Helen has left the team. Choose another adviser to carry on."]

    set_role_of("helen", :adviser)
    expect becomes_true(5s, () => tab.texts(css(".readers strong")) == ["Priya", "Helen"])
    expect tab.texts(css(".readers .person small")) == ["Asked the question", "Adviser"]
    expect tab.count(css(".readers .warning")) == 0
  })
}

test "an adviser who returns sees why a draft was declined, and no stage that's only an asker's" {
  play(() => {
    office = after_drafting(general)
    demote("helen")
    tab = office.open_sharing(office.priya)
    tab.click("Decline")
    tab.type("Reason (optional)", "Leave out the days.")
    tab.click("Decline it")

    set_role_of("helen", :adviser)
    desk = office.open_as(office.helen)
    expect desk.is_visible("Leave out the days.")
    desk.visit("/desk")
    expect desk.texts(css(".stage")) == ["Draft declined"]
    desk.click("Filter by Stage")
    expect desk.texts(css("[popover] label span")) == [
      "To pick up", "Your turn", "You replied", "Settled", "Awaiting approval", "Draft declined",
      "Published",
    ]
  })
}

type Step = flip(WayOut) | move | settle_or_reopen | send_draft | decline
type Steps = List<Step> where it.size <= 8

test "whatever has happened, a question that nobody can read says so, and takes no message" (
  steps: Steps,
) {
  set_time_limit(2m)
  play(() => {
    (office, (_, omar_id)) = (after_asking(), invited("Omar", :adviser))
    (priya, id) = (office.priya, office.id)
    (names, ids) = (["helen", "omar"], [office.helen_id, omar_id])
    var ways_out: List<List<WayOut>> = [[], []], hers = 0
    var is_settled = false, has_draft = false
    tab = priya.open_tab("/questions")
    for step in steps {
      match step {
        :flip(way) => {
          is_away = not ways_out[hers].has(way)
          set_away(names[hers], way, is_away)
          if is_away { ways_out[hers].push(way) } else { ways_out[hers].retain(it => it != way) }
        }
        :move => if ways_out[1 - hers].is_empty() {
          hers = 1 - hers
          priya.send(Server.advisers.move_to(id, ids[hers]))
        }
        :settle_or_reopen => {
          is_settled = not is_settled
          if is_settled {
            priya.send(Server.conversations.settle(id, 99))
          } else {
            priya.send(Server.conversations.reopen(id))
          }
        }
        :send_draft => if is_settled and ways_out[hers].is_empty() {
          Office { ..office, helen: signed_in(names[hers]) }.propose(general)
          has_draft = true
        }
        :decline => if has_draft {
          priya.send(Server.drafts.decline(id, office.seen(), "No."))
          has_draft = false
        }
      }

      is_gone = not ways_out[hers].is_empty()
      posts = office.thread().posts.size
      reply = priya.post_call(Server.conversations.reply(id, "Any news?"))
      expect reply.contains("Choose another adviser") == is_gone
      expect office.thread().posts.size == posts + Int(not is_gone)

      priya.send(Server.inbox.mark_read(id, 99))
      tab.reload()
      match listing(tab) {
        shown if has_draft => expect shown == ["Draft to review", "1"]
        shown if is_settled => expect shown is ["Settled" | "Draft declined"]
        shown if is_gone => expect shown == ["Choose another adviser", "1"]
        shown => expect shown == ["With your adviser"]
      }
    }
  })
}

test "a message that's sent as its adviser is disabled is either saved or explained" {
  delays = [each(0..3), each(0..3)]
  play(() => {
    (office, admin) = (after_asking(), signed_in("admin"))
    simulate(only: [], () => {
      replies = tasks.map_index(2, i => {
        wait(1ms * delays[i])
        if i == 0 {
          office.priya.post_call(Server.conversations.reply(office.id, "Any news?"))
        } else {
          admin.post_call(Server.people.set_disabled(office.helen_id, true))
        }
      })

      is_saved = office.thread().posts.size == 2
      expect (replies[0].status() == replies[1].status()) == is_saved
      expect replies[0].contains("Choose another adviser") != is_saved
    })
  })
}

// A conversation whose adviser has left the team.
import test_tabs { BrowserTab, css }
import server/scenarios { TestClient, becomes_true, checkpoint, wait }
import ./account { signed_in }
import ./conversations
import ./inbox
import ./main { play }
import ./office { Office, after_asking, after_publishing }
import ./people { invited }

with scenarios, test_tabs

type WayOut = disabled | demoted

fn set_away(admin: TestClient, id: Text, way: WayOut, is_away: Bool) {
  match way {
    :disabled => admin.send(Server.people.set_disabled(id, is_away))
    :demoted => admin.send(Server.people.set_role(id, if is_away { :employee } else { :adviser }))
  }
}

// What "My questions" says of each question, and then its count, if it has one.
fn listing(tab: BrowserTab) -> List<Text> { tab.texts(css(".stage")) + tab.texts(css(".count")) }

fn expect_refusal(tab: BrowserTab) {
  tab.type("Your message", "Any news?")
  tab.click("Send")
  expect tab.has_text(css("form"), "Choose another adviser")
  expect tab.value("Your message") == "Any news?" and not tab.has_text(css(".posts"), "Any news?")
}

test "an asker is told to choose another adviser, until she does or hers returns" {
  (way, does_return) = (each(WayOut.disabled, :demoted), each(false, true))
  play(() => {
    (office, (omar, _), admin) = (after_asking(), invited("Omar", :adviser), signed_in("admin"))
    list = office.priya.open_tab("/questions")
    expect listing(list) == ["With your adviser"]
    since = checkpoint()
    set_away(admin, office.helen_id, way, true)
    expect becomes_true(5s, () => listing(list) == ["Choose another adviser", "1"])

    tab = office.open_as(office.priya)
    expect tab.texts(css(".stage")) == ["Choose another adviser"]
    expect_refusal(tab)
    wait(1h)
    expect since.outgoing_calls("MAIL").is_empty()
    expect omar.send(Server.inbox.desk()).is_empty()
    expect omar.send(Server.conversations.thread(office.id)) fails e and e.kind is :not_found

    if does_return {
      set_away(admin, office.helen_id, way, false)
    } else {
      tab.click("Change adviser")
      tab.click("Omar")
      tab.click("Move it")
    }

    expect becomes_true(5s, () => listing(list) == ["With your adviser"])
    tab.click("Send")
    expect tab.texts(css(".message p"))[1..] == ["Any news?"] and tab.value("Your message") == ""
  })
}

test "a settled question needs no adviser, and its asker can do all but send a message" {
  play(() => {
    office = after_publishing()
    tab = office.open_as(office.priya)
    set_away(signed_in("admin"), office.helen_id, :disabled, true)
    list = office.priya.open_tab("/questions")
    expect listing(list) == ["Published"]
    expect_refusal(tab)

    tab.click("Public version")
    tab.click("Keep out Leeds")
    tab.click("Get a take-down link")
    expect tab.value("Your take-down link").contains("/take-down#")
    tab.click("Take it down")
    tab.click("Take it down now")
    expect office.thread().forbidden_words == ["Priya", "Leeds"]
      and office.thread().published is none

    tab.click("Conversation")
    tab.click("Reopen")
    expect becomes_true(5s, () => listing(list) == ["Choose another adviser", "1"])
  })
}

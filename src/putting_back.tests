// The week in which the team can put back an answer that it has retired.
import calls { Seen }
import tasks
import test_tabs { BrowserTab, css }
import server/scenarios { TestClient, anonymous, becomes_true, day, kill, start, stored_rows, wait }
import ../share/wording { Wording }
import ./account { joined, signed_in }
import ./answers { results }
import ./conversations
import ./drafts
import ./inbox
import ./main { play }
import ./office { Office, everyday, lettered, retirement, stocked, type_word }
import ./people { demote, disable, invited }

with scenarios, test_tabs

// A published answer, and the conversation behind it.
data Story { office: Office, id: Text, wording: Wording }

// Priya's answers A and B are up, and Marek has said that A helped him.
data Cast {
  a: Story,
  b: Story,
  priya: TestClient,
  helen: TestClient,
  omar: TestClient,
  marek: TestClient,
}

fn cast() -> Cast {
  (second, marek) = (stocked(everyday[..2]), joined("Marek"))
  asked = second.priya.send(Server.inbox.asked())
  first = Office { ..second, id: asked.first_where(it => it.id != second.id)?.id else never }
  marek.send(Server.answers.set_helped(first.public_id(), true))
  Cast {
    a: Story { office: first, id: first.public_id(), wording: everyday[0] },
    b: Story { office: second, id: second.public_id(), wording: everyday[1] },
    priya: first.priya,
    helen: first.helen,
    omar: invited("Omar", :adviser).0,
    marek,
  }
}

fn retire(adviser: TestClient, story: Story) {
  adviser.send(retirement(story.id, story.wording, reason: "Out of date."))
}

fn put_back(adviser: TestClient, story: Story) {
  adviser.send(Server.answers.put_back(story.id, Seen.of(story.wording)))
}

fn expect_refusal(adviser: TestClient, story: Story) {
  shelf = Server.answers.browse("", none, :newest, 1)
  before = (adviser.send(shelf), story.office.thread(), listed(adviser))
  expect put_back(adviser, story) fails e
    and e.message.starts_with("That answer can't be put back.")
  expect (adviser.send(shelf), story.office.thread(), listed(adviser)) == before
}

// Gives a text such as "BA".
fn listed(adviser: TestClient) -> Text {
  lettered(adviser.send(Server.answers.recently_retired()).map(it => Text(it.wording.question)))
}

const six_days = Wording { ..everyday[0], answer: "Up to six days. They will lapse in June." }

test "an answer is nowhere while it's retired, and comes back in April just as it was in March" {
  play(() => {
    Cast { a, omar, marek, .. } = cast()
    before = marek.send(Server.answers.one(a.id))
    wait(day * 29)
    retire(omar, a)
    expect marek.send(Server.answers.one(a.id)) fails e and e.kind is :not_found
    expect marek.send(Server.answers.set_helped(a.id, false)) fails e and e.kind is :not_found
    expect results(marek, "carry") == "" and marek.send(Server.answers.related("carry")).is_empty()
    shelf = marek.send(Server.answers.browse("", none, :newest, 1))
    expect shelf.topics.map(it => it.count) == [1, 0, 0, 0, 0, 0, 0]

    // Their sessions have ended by now.
    wait(day * 3)
    (helen, reader) = (signed_in("helen"), signed_in("marek"))
    put_back(helen, a)
    after = reader.send(Server.answers.one(a.id))
    expect listed(helen) == "" and after == before
    expect ("{after.month}", after.helped, after.helped_me) == ("2027-03-01", 1, true)
    expect results(reader, "carry") == "A" and results(reader, "", order: :newest) == "BA"
  })
}

test "retiring it again starts a new seven days" {
  play(() => {
    Cast { a, omar, .. } = cast()
    retire(omar, a)
    wait(day * 6 + 23h)
    put_back(omar, a)
    retire(omar, a)
    wait(day * 2)
    expect listed(omar) == "A"
    wait(day * 5)
    expect listed(omar) == ""
    expect_refusal(omar, a)
  })
}

test "of two advisers who put it back at once, one succeeds and the other is told" {
  first = each(0, 1)
  play(() => {
    Cast { a, helen, omar, .. } = cast()
    retire(omar, a)
    team = [copy omar, copy helen]
    statuses = tasks.map_index(2, i => {
      wait(1ms * Int(i != first))
      team[i].post_call(Server.answers.put_back(a.id, Seen.of(a.wording))).status()
    })

    expect statuses.sorted() == [200, 404] and results(omar, "") == "AB"
    authors = a.office.thread().posts.filter(it => it.event is :put_back).map(it => copy it.author)
    expect authors == [if statuses[0] == 200 { "Omar" } else { "Helen" }]
    expect_refusal(helen, a)
  })
}

test "a revision waits on, and then takes the place of the answer that was put back" {
  play(() => {
    Cast { a, omar, marek, .. } = cast()
    a.office.propose(six_days)
    retire(omar, a)
    put_back(omar, a)
    expect marek.send(Server.answers.one(a.id)).wording == a.wording
    expect a.office.seen().value.status is :waiting
    a.office.approve()
    revised = marek.send(Server.answers.one(a.id))
    expect revised.wording == six_days and revised.helped == 1

    // A screen that still shows the first retirement can't put up what it doesn't show.
    retire(omar, Story { ..a, wording: six_days })
    expect put_back(omar, a) fails e and e.message.contains("revised and retired again")
    expect results(marek, "") == "B"
  })
}

test "a leaver's answer can be put back" {
  play(() => {
    Cast { a, omar, marek, .. } = cast()
    disable("priya")
    retire(omar, a)
    put_back(omar, a)
    expect marek.send(Server.answers.one(a.id)).wording == a.wording
  })
}

test "a visitor, a colleague, the asker and a former adviser can't see the list or put it back" {
  play(() => {
    Cast { a, priya, helen, omar, marek, .. } = cast()
    retire(omar, a)
    demote("helen")
    expect listed(anonymous()) fails e and e.kind is :signed_out
    expect put_back(anonymous(), a) fails e and e.kind is :signed_out
    for outsider in [marek, priya, helen] {
      expect listed(outsider) fails e and e.kind is :forbidden
      expect put_back(outsider, a) fails e and e.kind is :forbidden
    }

    expect listed(omar) == "A"
  })
}

test "putting back is saved once and whole, even if the server crashes or its disk fails" {
  play(() => {
    Cast { a, omar, marek, .. } = cast()
    retire(omar, a)
    pressing = Server.answers.put_back(a.id, Seen.of(a.wording))
    same_call = omar.with_header("idempotency-key", "putting-back")
    _ = simulate(() => same_call.post_call(pressing))
    same_call.send(pressing)
    expect listed(omar) == "" and marek.send(Server.answers.one(a.id)).helped == 1
    expect a.office.thread().posts.count(post => post.event is :put_back) == 1
  })
}

test "the latest retirement is listed first, after a restart too, and for just seven days" {
  play(() => {
    Cast { a, b, helen, omar, .. } = cast()
    (first, second, expected) = if each(true, false) { (a, b, "BA") } else { (b, a, "AB") }
    retire(helen, first)
    wait(1h)
    retire(helen, second)
    kill()
    start([])
    wait(166h + 59m)
    expect listed(omar) == expected
    wait(1m)
    expect listed(omar) == expected[..1]
    wait(1h)
    expect listed(omar) == ""
  })
}

test "a revision that's approved first goes up as a new answer, and the retired one isn't listed" {
  play(() => {
    Cast { a, omar, marek, .. } = cast()
    a.office.propose(six_days)
    retire(omar, a)
    a.office.approve()
    revised = marek.send(Server.answers.one(a.office.public_id()))
    expect revised.wording == six_days and revised.id != a.id and revised.helped == 0
    expect listed(omar) == ""
    expect_refusal(omar, a)
  })
}

type Ending = time_is_up | revised | taken_down | forbidden

test "once an answer can't be put back, nothing is kept of who it helped, and the other's stays" {
  ending = Ending.all[each(0..Ending.all.size)]
  play(() => {
    Cast { a, b, priya, omar, marek, .. } = cast()
    marek.send(Server.answers.set_helped(b.id, true))
    a.office.propose(six_days)
    retire(omar, a)
    expect stored_rows(table: "retired").size == 1 and stored_rows(table: "thanks").size == 2
    match ending {
      :time_is_up => wait(day * 7 + 1s)
      :revised => a.office.approve()
      :taken_down => priya.send(Server.drafts.take_down(a.office.id))
      :forbidden => a.office.forbid(["lapse"])
    }

    expect stored_rows(table: "retired").size == 0 and stored_rows(table: "thanks").size == 1
    expect marek.send(Server.answers.one(b.id)).helped == 1
  })
}

// ## The asker keeps the last word

test "an answer that its asker takes down while it's retired can't be put back" {
  play(() => {
    Cast { a, b, priya, omar, .. } = cast()
    secret = a.office.new_link()
    retire(omar, a)
    retire(omar, b)
    if each(true, false) {
      priya.send(Server.drafts.take_down(a.office.id))
    } else {
      anonymous().send(Server.drafts.take_down_by_link(secret))
    }

    expect listed(omar) == "B" and a.office.thread().posts.last()?.event == some(:took_down)
    expect_refusal(omar, a)
  })
}

test "nor can one with a word that they forbid meanwhile, though its revision can be approved" {
  play(() => {
    Cast { a, omar, .. } = cast()
    a.office.propose(six_days)
    retire(omar, a)
    a.office.forbid(["Leeds"])
    expect listed(omar) == "A"
    a.office.forbid(["MARCH"])
    expect listed(omar) == ""
    expect_refusal(omar, a)
    a.office.approve()
    expect a.office.thread().published?.wording == six_days
  })
}

// ## The list's screen

fn cards(tab: BrowserTab) -> Text { lettered(tab.texts(css("article h2"))) }

fn press_put_back(tab: BrowserTab, story: Story) {
  tab.click("Put it back: {story.wording.question}")
}

test "an adviser puts an answer back from a list that names nobody, and its conversation says so" {
  play(() => {
    Cast { a, b, priya, helen, omar, marek } = cast()
    retire(helen, a)
    retire(helen, b)
    kill()
    start([])

    tab = omar.open_tab("/desk")
    tab.click("Recently retired")
    expect cards(tab) == "BA" and tab.texts(css(".written")) == [b.wording.answer, a.wording.answer]
    expect tab.texts(css(".topic")) == ["Pay and benefits", "Leave and absence"]
    press_put_back(tab, a)
    expect cards(tab) == "B" and tab.is_visible("The answer is up again.")
    for private in [Text("Priya"), "Helen", a.office.helen_id, a.office.id, b.office.id] {
      expect not tab.received_text().contains(private)
    }

    deeds = a.office.open_as(priya).texts(css(".event span"))
    expect deeds[deeds.size - 2..]
      == ["Helen retired the published answer", "Omar put the retired answer back"]
    expect omar.send(Server.conversations.thread(a.office.id)) fails e and e.kind is :not_found
    page = marek.open_tab("/answers/{a.id}")
    expect page.is_visible("March 2027 · Helped 1 colleague")
    expect page.attribute("This helped me", "aria-pressed") == "true"

    press_put_back(tab, b)
    expect tab.is_visible("There's no retired answer to put back.")
    expect marek.open_tab("/desk/retired")
      .is_visible("Only an adviser can see the retired answers.")
  })
}

test "an adviser who is beaten to it is told so, even though the card has gone" {
  play(() => {
    Cast { a, helen, omar, .. } = cast()
    retire(omar, a)
    tab = helen.open_tab("/desk/retired")
    tab.set_network(:late_request(5s))
    press_put_back(tab, a)
    tab.set_network(:ok)
    put_back(omar, a)
    expect becomes_true(3s, () => cards(tab) == "")
    expect becomes_true(10s, () => tab.screen().contains("That answer can't be put back."))
    expect not tab.is_visible("The answer is up again.")
    wait(10s)
    expect a.office.thread().posts.count(post => post.event is :put_back) == 1
  })
}

test "a screen that was left open is refused once the time is up, or a revision has gone up" {
  is_revised = each(false, true)
  play(() => {
    Cast { a, omar, marek, .. } = cast()
    a.office.propose(six_days)
    retire(omar, a)
    wait(day * 7 - 10s)
    tab = omar.open_tab("/desk/retired")

    // A screen that's online drops the card by itself.
    tab.set_network(:offline)
    if is_revised { a.office.approve() } else { wait(10s) }
    press_put_back(tab, a)
    tab.set_network(:ok)
    expect becomes_true(10s, () => tab.screen().contains("That answer can't be put back."))
    expect marek.send(Server.answers.one(a.id)) fails e and e.kind is :not_found
    expect becomes_true(1m, () => cards(tab) == "")
  })
}

test "the list fits a phone, even with the longest answer in one word" {
  set_time_limit(2m)
  play(() => {
    long = Wording { topic: :wellbeing, question: "W".repeat(200), answer: "W".repeat(5_000) }
    office = stocked([long])
    retire(office.helen, Story { office, id: office.public_id(), wording: long })
    tab = office.helen.open_tab("/desk/retired")
    tab.resize(360, 800)
    expect tab.texts(css(".written")) == [long.answer]
    expect not tab.overflows_horizontally(css("html"))
    tab.click(css("article button"))
    expect office.thread().published?.wording == long
  })
}

// ## The asker's screen

const could_return = "Retired, but it could be put back"

test "the asker is shown that a retired answer could come back, and can take it down" {
  has_revision = each(false, true)
  play(() => {
    Cast { a, priya, helen, omar, .. } = cast()
    if has_revision { a.office.propose(six_days) }
    retire(omar, a)
    advisers_tab = a.office.open_sharing(helen)
    expect advisers_tab.is_visible(could_return) and not advisers_tab.is_visible("Take it down")

    tab = a.office.open_sharing(priya)
    expect tab.is_visible(could_return)
      and tab.texts(css(".retired .written")) == [a.wording.answer]
    expect tab.is_visible("Get a take-down link") and not tab.screen().contains("new approval")
    tab.click("Take it down")
    tab.click("Take it down now")
    expect tab.is_visible("Nothing is published") and not tab.is_visible(could_return)
    expect_refusal(omar, a)
  })
}

test "the asker is shown a retired answer for seven days, and then that it was taken down" {
  play(() => {
    Cast { a, priya, omar, .. } = cast()
    retire(omar, a)
    wait(167h)
    expect a.office.open_sharing(priya).is_visible(could_return)

    wait(2h)
    tab = a.office.open_sharing(priya)
    expect tab.is_visible("The answer was taken down. It would take a new approval to put it back.")
    expect not tab.is_visible(could_return) and not tab.is_visible("Take it down")
    expect not tab.is_visible(a.wording.question) and not tab.is_visible(a.wording.answer)
  })
}

test "a take-down that's being confirmed as the answer is retired or put back still goes through" {
  was_retired = each(false, true)
  play(() => {
    Cast { a, priya, omar, .. } = cast()
    if was_retired { retire(omar, a) }
    tab = a.office.open_sharing(priya)
    tab.click("Take it down")
    if was_retired { put_back(omar, a) } else { retire(omar, a) }
    wait(5s)
    tab.click("Take it down now")
    expect listed(omar) == "" and results(omar, "") == "B"
  })
}

test "the asker is warned before they forbid a word that's in the retired answer" {
  play(() => {
    Cast { a, priya, omar, .. } = cast()
    retire(omar, a)
    tab = a.office.open_sharing(priya)
    type_word(tab, "lapse")
    expect tab.has_text(css("dialog"), "It has “lapse” in it, so it can't be put back")
    expect listed(omar) == "A"
    tab.click("Save and take the answer down")
    expect listed(omar) == "" and not tab.is_visible(could_return)
  })
}

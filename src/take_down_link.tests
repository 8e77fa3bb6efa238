// The link by which an asker takes their answer down without an account.
import test_tabs { css, open_tab }
import server/scenarios { kill, start }
import ./account { signed_in }
import ./answers
import ./conversations
import ./inbox
import ./main { play }
import ./office { Office, general, revealing, stocked }
import ./people { id_of }

with scenarios, test_tabs

const is_down = "The answer is down."

// Returns the link's address on this site.
fn keep_link(office: Office) -> Text {
  tab = office.open_sharing(office.priya)
  tab.click("Get a take-down link")
  expect tab.has_text(css(".take-down-link"), "Keep it outside work")
  link = tab.value("Your take-down link")
  tab.close()
  "/take-down#{link.cut_text("/take-down#").1 else panic("not a take-down link")}"
}

fn disable_priya() {
  admin = signed_in("admin")
  admin.send(Server.people.set_disabled(id_of(admin, "priya"), true))
}

fn answers_up(office: Office) -> List<Text> {
  shelf = office.helen.send(Server.answers.browse("", none, :newest, 1))
  shelf.answers.map(it => Text(it.wording.answer))
}

test "a leaver's link takes down its own answer, once, and as theirs" {
  play(() => {
    office = stocked([revealing, general])
    link = keep_link(office)
    office.propose(revealing)
    disable_priya()
    kill()
    start([])

    tab = open_tab(link, browser: "home")
    expect answers_up(office) == [general.answer, revealing.answer]
    tab.click("Take it down")
    expect tab.is_visible(is_down) and answers_up(office) == [revealing.answer]
    thread = office.helen.send(Server.conversations.thread(office.id))
    expect thread.proposal?.status is some(:declined)
    expect office.open_as(office.helen).is_visible("Priya took the published answer down")

    tab.click("Take it down")
    expect tab.is_visible(is_down)
    expect office.helen.send(Server.conversations.thread(office.id)) == thread
    for private in [Text("Priya"), "Helen", general.question, "Time off for Dad", office.id] {
      expect not tab.received_text().contains(private)
    }
  })
}

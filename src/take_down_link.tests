// The link by which an asker takes their answer down without an account.
import test_tabs { css, open_tab }
import server/scenarios { anonymous, checkpoint, count_writes_containing, day, kill, start, wait }
import ./account { joined, mailed_code, signed_in }
import ./answers
import ./conversations
import ./drafts
import ./main { play }
import ./office { Office, after_publishing, general, revealing, stocked }
import ./people { disable, set_role_of }
import ./reset

with scenarios, test_tabs

const is_down = "The answer is down."

// Returns the link's address on this site.
fn keep_link(office: Office) -> Text {
  tab = office.open_sharing(office.priya)
  tab.click("Get a take-down link")
  expect tab.has_text(css(".take-down-link"), "Keep it outside work")
  link = tab.value("Your take-down link")
  tab.close()
  "/take-down#{link.cut_text("/take-down#").1 else panic("not a take-down link")}"
}

fn answers_up(office: Office) -> List<Text> {
  shelf = office.helen.send(Server.answers.browse("", none, :newest, 1))
  shelf.answers.map(it => Text(it.wording.answer))
}

test "a leaver's link takes down its own answer, once, and as theirs" {
  play(() => {
    office = stocked([revealing, general])
    link = keep_link(office)
    office.propose(revealing)
    disable("priya")
    kill()
    start([])

    tab = open_tab(link, browser: "home")
    expect answers_up(office) == [general.answer, revealing.answer]
    tab.click("Take it down")
    expect tab.is_visible(is_down) and answers_up(office) == [revealing.answer]
    thread = office.helen.send(Server.conversations.thread(office.id))
    expect thread.proposal?.status is some(:declined)
    expect office.open_as(office.helen).is_visible("Priya took the published answer down")

    tab.click("Take it down")
    expect tab.is_visible(is_down)
    expect office.helen.send(Server.conversations.thread(office.id)) == thread
    for private in [Text("Priya"), "Helen", general.question, "Time off for Dad", office.id] {
      expect not tab.received_text().contains(private)
    }
  })
}

type Fate = unchanged | signed_out | long_away | password_reset | promoted | disabled

fn Fate.befall(self, office: Office) {
  match self {
    :unchanged => {}
    :signed_out => _ = office.priya.post("/_calls/sign_out", "")
    :long_away => wait(day * 400)
    :password_reset => {
      since = checkpoint()
      anonymous().send(Server.reset.send_link("priya@example.com"))
      anonymous().send(Server.reset.set_password(mailed_code("priya", since), "not-hers-any-more"))
    }
    :promoted => set_role_of("priya", :adviser)
    :disabled => disable("priya")
  }
}

test "a link works whatever has happened to the account, in anyone's browser" {
  set_time_limit(2m)
  (fate, is_open_already) = (Fate.all[each(0..Fate.all.size)], each(false, true))
  play(() => {
    office = after_publishing()
    link = keep_link(office)
    owner = copy [anonymous(), copy office.priya, joined("Marek")][each(0..3)]
    if not is_open_already { fate.befall(office) }
    tab = owner.open_tab(link)
    if is_open_already { fate.befall(office) }

    tab.click("Take it down")
    thread = signed_in("helen").send(Server.conversations.thread(office.id))
    expect tab.is_visible(is_down) and thread.published is none
    expect thread.posts.last() is some(post) and post.author == "Priya" and post.event is :took_down
  })
}

test "a wrong link says so, even in a tab where another has just worked" {
  play(() => {
    office = stocked([revealing, general])
    tab = open_tab(keep_link(office), browser: "home")
    tab.set_network(each(:ok, :lost_reply(1)))
    tab.click("Take it down")
    wait(10s)
    expect tab.is_visible(is_down)

    tab.visit("/take-down#{office.id}")
    expect not tab.is_visible(is_down)
    tab.click("Take it down")
    expect tab.has_text(css("form"), "That link isn't right") and not tab.is_visible(is_down)
    expect answers_up(office) == [revealing.answer]
  })
}

test "only the asker can get a link" {
  play(() => {
    office = after_publishing()
    getting = Server.drafts.new_take_down_link(office.id)
    expect office.helen.send(getting) fails e and e.kind is :forbidden
    expect signed_in("admin").send(getting) fails e and e.kind is :not_found
    expect anonymous().send(getting) fails e and e.kind is :signed_out
    expect not office.open_sharing(office.helen).is_visible("Get a take-down link")
  })
}

test "a link outlasts a republication and a newer link, and nothing like it works" {
  play(() => {
    office = after_publishing()
    secret = office.new_link()
    office.priya.send(Server.drafts.take_down(office.id))
    office.propose(revealing)
    office.approve()
    expect secret.size == 32 and office.new_link() != secret

    before = office.thread()
    altered: Text = "{secret[..31]}{if secret.ends_with("0") { 1 } else { 0 }}"
    for wrong in [altered, office.public_id(), office.id, ""] {
      expect anonymous().send(Server.drafts.take_down_by_link(wrong)) fails e
        and e.message.starts_with("That link isn't right")
    }

    expect office.thread() == before
    anonymous().send(Server.drafts.take_down_by_link(secret))
    expect office.thread().published is none
  })
}

test "a link's secret is never mailed, logged or saved" {
  play(() => {
    (office, since) = (after_publishing(), checkpoint())
    secret = office.new_link()
    office.propose(revealing)
    wait(1h)
    expect anonymous().send(Server.drafts.take_down_by_link("{secret}0")) fails _
    anonymous().send(Server.drafts.take_down_by_link(secret))
    wait(1h)
    expect since.was_logged("take_down_by_link") and since.outgoing_calls("MAIL priya").size == 1
    expect since.places_reached(secret).is_empty() and count_writes_containing(secret) == 0
  })
}

test "a take-down by link is saved once, even if the server crashes or its disk fails" {
  play(() => {
    office = after_publishing()
    pressing = Server.drafts.take_down_by_link(office.new_link())
    reply = simulate(() => anonymous().post_call(pressing))
    expect reply.end is not :status(200) or office.thread().published is none
    anonymous().send(pressing)
    expect office.thread().published is none
    expect office.thread().posts.count(post => post.event is :took_down) == 1
  })
}

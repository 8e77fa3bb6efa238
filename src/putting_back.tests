// The week in which the team can put back an answer that it has retired.
import calls { Seen }
import server/scenarios { TestClient, anonymous, kill, start, wait }
import ../share/wording { Wording }
import ./account { joined }
import ./answers
import ./drafts
import ./inbox
import ./main { play }
import ./office { Office, everyday, lettered, stocked }
import ./people { invited }

with scenarios

// A published answer, and the conversation behind it.
data Story { office: Office, id: Text, wording: Wording }

// Priya's answers A and B are up, and Marek has said that A helped him.
data Cast {
  a: Story,
  b: Story,
  priya: TestClient,
  helen: TestClient,
  omar: TestClient,
  marek: TestClient,
}

fn cast() -> Cast {
  (second, marek) = (stocked(everyday[..2]), joined("Marek"))
  asked = second.priya.send(Server.inbox.asked())
  first = Office { ..second, id: asked.first_where(it => it.id != second.id)?.id else never }
  marek.send(Server.answers.set_helped(first.public_id(), true))
  Cast {
    a: Story { office: first, id: first.public_id(), wording: everyday[0] },
    b: Story { office: second, id: second.public_id(), wording: everyday[1] },
    priya: first.priya,
    helen: first.helen,
    omar: invited("Omar", :adviser).0,
    marek,
  }
}

fn retire(adviser: TestClient, story: Story) {
  adviser.send(Server.answers.retire(story.id, Seen.of(story.wording), "Out of date."))
}

// Gives a text such as "BA".
fn listed(adviser: TestClient) -> Text {
  lettered(adviser.send(Server.answers.recently_retired()).map(it => Text(it.wording.question)))
}

const six_days = Wording { ..everyday[0], answer: "Up to six days. They will lapse in June." }

test "the latest retirement is listed first, after a restart too, and for just seven days" {
  play(() => {
    Cast { a, b, helen, omar, .. } = cast()
    (first, second, expected) = if each(true, false) { (a, b, "BA") } else { (b, a, "AB") }
    retire(helen, first)
    wait(1h)
    retire(helen, second)
    kill()
    start([])
    wait(166h + 59m)
    expect listed(omar) == expected
    wait(1m)
    expect listed(omar) == expected[..1]
    wait(1h)
    expect listed(omar) == ""
  })
}

test "a revision that's approved first goes up as a new answer, and the retired one isn't listed" {
  play(() => {
    Cast { a, omar, marek, .. } = cast()
    a.office.propose(six_days)
    retire(omar, a)
    a.office.approve()
    revised = marek.send(Server.answers.one(a.office.public_id()))
    expect revised.wording == six_days and revised.id != a.id and revised.helped == 0
    expect listed(omar) == ""
  })
}

// ## The asker keeps the last word

test "an answer that its asker takes down while it's retired can't be put back" {
  play(() => {
    Cast { a, b, priya, omar, .. } = cast()
    secret = a.office.new_link()
    retire(omar, a)
    retire(omar, b)
    if each(true, false) {
      priya.send(Server.drafts.take_down(a.office.id))
    } else {
      anonymous().send(Server.drafts.take_down_by_link(secret))
    }

    expect listed(omar) == "B" and a.office.thread().posts.last()?.event == some(:took_down)
  })
}

test "nor can one with a word that they forbid meanwhile, though its revision can be approved" {
  play(() => {
    Cast { a, priya, omar, .. } = cast()
    a.office.propose(six_days)
    retire(omar, a)
    priya.send(Server.drafts.change_words(a.office.id, ["Leeds"], []))
    expect listed(omar) == "A"
    priya.send(Server.drafts.change_words(a.office.id, ["MARCH"], []))
    expect listed(omar) == ""
    a.office.approve()
    expect a.office.thread().published?.wording == six_days
  })
}

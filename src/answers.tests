import server/scenarios { TestClient, anonymous, kill, start, wait }
import ./account { joined }
import ./groups { first_seen }
import ./main { play }
import ./office {
  Office, after_drafting, after_publishing, everyday, general, lettered, retirement, stocked,
}
import ./people { invited }
import ./inbox

with scenarios

fn questions(reader: TestClient, search: Search = "", page: Int = 1) -> List<Text> {
  shelf = reader.send(Server.answers.browse(search, none, :newest, page))
  shelf.answers.map(answer => Text(answer.wording.question))
}

test "a colleague can read an answer from its approval until it's taken down" {
  play(() => {
    (office, marek) = (after_drafting(general), joined("Marek"))
    expect questions(marek).is_empty()
    wait(48h)
    office.approve()
    id = office.public_id()
    answer = marek.send(Server.answers.one(id))
    expect answer.wording == general and "{answer.month}" == "2027-03-01"
    expect questions(anonymous()) fails e and e.kind is :signed_out
    expect marek.send(Server.answers.one(office.id)) fails e and e.kind is :not_found

    office.priya.send(Server.drafts.take_down(office.id))
    expect questions(marek).is_empty()
    expect marek.send(Server.answers.one(id)) fails e
      and e.message == "That answer isn't published any more."
    expect marek.send(Server.answers.set_helped(id, true)) fails e and e.kind is :not_found
  })
}

test "each reader counts once, and a revision keeps the link and the count, but a return doesn't" {
  play(() => {
    (office, marek) = (after_publishing(), joined("Marek"))
    id = office.public_id()
    for _ in 0..2 { marek.send(Server.answers.set_helped(id, true)) }
    office.propose(Wording { ..general, answer: "Yes, ten days." })
    office.approve()
    answer = office.helen.send(Server.answers.one(id))
    expect answer.helped == 1 and not answer.helped_me

    office.priya.send(Server.drafts.take_down(office.id))
    office.propose(general)
    office.approve()
    expect marek.send(Server.answers.one(office.public_id())).helped == 0
  })
}

test "any adviser can retire the answer that they saw, but no employee can" {
  play(() => {
    (office, (omar, _)) = (after_publishing(), invited("Omar", :adviser))
    stale = retirement(office.public_id(), Wording { ..general, answer: "No." })
    expect omar.send(stale) fails e and e.message.contains("has just been revised")
    retiring = office.retirement(reason: "The policy changed.")
    expect joined("Marek").send(retiring) fails e and e.kind is :forbidden
    omar.send(retiring)
    expect questions(omar).is_empty()
    expect office.thread().posts.last()?.event == some(:retired("The policy changed."))
    expect office.approve() fails e and e.message.contains("already been approved")
  })
}

test "the second page starts where the first ends, and a page that's gone shows the last" {
  play(() => {
    office = stocked(List.filled_by(13, i => Wording { ..general, question: "Question {i}" }))
    expect questions(office.priya).size == 12 and questions(office.priya)[11] == "Question 1"
    for page in [2, 3, Int.max_value()] {
      expect questions(office.priya, page: page) == ["Question 0"]
    }

    expect questions(office.priya, search: "12", page: -1) == ["Question 12"]
  })
}

// ## Searching

fn letters(answers: [Shared]) -> Text { lettered(answers.map(it => Text(it.wording.question))) }

// The letters of the everyday answers that a search gives.
pub fn results(reader: TestClient, search: Search, order: Order = :best_match) -> Text {
  letters(reader.send(Server.answers.browse(search, none, order, 1)).answers)
}

test "an answer is found by a form of a word, or a part of one, but not by its topic" {
  play(() => {
    reader = copy stocked(everyday).priya
    cases: [(Search, Str)] = [
      ("sickness", "B"), ("ill", "B"), ("BULLIED", "C"), ("bul", "C"), ("conduct", "C"),
      ("it", "C"), ("holidays", "D"), ("nótice", "D"), ("notice period", "D"), ("HR", ""),
      ("pension", ""), ("absence", ""), (" ? ", "DCBA"), ("", "DCBA"),
    ]
    for (search, expected) in cases {
      expect (search, results(reader, search)) == (search, expected)
    }
  })
}

test "the best match has most terms, then most in its question, then most thanks, then is newest" {
  play(() => {
    (office, marek) = (stocked(everyday), joined("Marek"))
    expect results(marek, "can I carry over my leave") == "AD"
    shelf = marek.send(Server.answers.browse("pay leave", none, :best_match, 1))
    expect letters(shelf.answers) == "DBA" and shelf.total == 3
    expect shelf.topics.map(it => it.count) == [1, 1, 0, 0, 0, 0, 1]

    marek.send(Server.answers.set_helped(shelf.answers[2].id, true))
    expect results(marek, "pay leave") == "DAB" and results(marek, "sick sick leave") == "ABD"
    expect results(marek, "pay leave", order: :most_helpful) == "ADB"
    expect results(marek, "pay leave", order: :newest) == "DBA"
    expect results(marek, "sick lapse") == "BA"

    // The asker and her adviser get what anyone does.
    for reader in [copy office.priya, copy office.helen] {
      expect results(reader, "pay leave") == "DAB"
    }
  })
}

test "someone who is asking is offered the best three, and none before they've typed a word" {
  play(() => {
    reader = copy stocked(everyday).priya
    cases: [(Search, Str)] = [
      ("can I carry over my leave", "AD"),
      ("pay leave adviser", "DBA"),
      (" ? ", ""),
      ("", ""),
    ]
    for (typed, expected) in cases {
      expect letters(reader.send(Server.answers.related(typed))) == expected
    }

    expect results(reader, "pay leave adviser") == "DBAC"
  })
}

test "the pages and the counts follow what a search finds, with the best match on the first page" {
  play(() => {
    best = Wording { ..general, topic: :pay, question: "Parental pay" }
    reader = copy stocked([best, everyday[2]] + List.filled(12, general)).priya
    first = reader.send(Server.answers.browse("parent pay", none, :best_match, 1))
    expect (first.total, first.page_count, first.answers[0].wording) == (13, 2, best)
    narrowed = reader.send(Server.answers.browse("parent pay", :leave, :best_match, 2))
    expect (narrowed.total, narrowed.page, narrowed.topics) == (12, 1, first.topics)
  })
}

test "a group applies at once and after a restart, until it's removed" {
  play(() => {
    (office, (omar, _)) = (stocked(everyday), invited("Omar", :adviser))
    office.helen.send(Server.groups.add(["holiday", "annual leave", "vacation"]))
    office.helen.send(Server.groups.add(["vacation", "PTO"]))
    expect letters(office.priya.send(Server.answers.related("holidays"))) == "AD"
    kill()
    start([])
    cases: [(Search, Str)] = [
      ("holidays", "AD"), ("vacations", "AD"), ("annual", "A"), ("PTO", ""), ("vaca", ""),
    ]
    for (search, expected) in cases {
      expect (search, results(office.priya, search)) == (search, expected)
    }

    omar.send(Server.groups.remove(first_seen(omar)))
    expect results(office.priya, "holidays") == "D"
  })
}

test "a search sees nothing of a conversation, not even its forbidden words" {
  play(() => {
    office = stocked(everyday)
    asked = office.priya.send(Server.inbox.asked())
    behind_a = Office { ..office, id: asked.first_where(it => it.subject != "More")?.id else never }
    expect behind_a.thread().posts[0].event is :said(message) and message.contains("Leeds")
    behind_a.propose(Wording { ..everyday[0], answer: "Take a sabbatical." })
    for search in ["Leeds", "Priya", "sabbatical"] {
      expect results(office.helen, Search.of(Text(search)) else never) == ""
    }

    office.helen.send(Server.groups.add(["holiday", "annual leave", "vacation"]))
    behind_a.forbid(["vacation"])
    expect results(office.helen, "vacation") == "AD"
    reply = joined("Marek").post_call(Server.answers.browse("vacation", none, :best_match, 1))
    expect reply.contains("annual leave") and not reply.contains("vacation")

    anonymous().send(Server.drafts.take_down_by_link(behind_a.new_link()))
    expect results(office.helen, "vacation") == "D"
  })
}

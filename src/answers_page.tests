// The published answers, through the page.
import test_tabs { css }
import server/scenarios { becomes_true }
import ../share/wording { Wording }
import ./account { joined }
import ./drafts
import ./main { play }
import ./office { after_publishing, general, stocked }

with scenarios, test_tabs

const payday = Wording {
  topic: :pay,
  question: "When is payday?",
  answer: "You're paid on the 25th.",
}

const holiday = Wording {
  topic: :leave,
  question: "Can I carry holiday over?",
  answer: "Up to a week.",
}

test "a reader searches, filters and orders the answers, and the counts follow" {
  play(() => {
    tab = stocked([general, payday, holiday]).priya.open_tab("/")
    expect tab.texts(css("h3")) == [holiday.question, payday.question, general.question]
    expect tab.texts(css(".topics small")) == ["3", "1", "2", "0", "0", "0", "0", "0"]

    tab.type("Search the answers", "PAID")
    expect tab.is_visible("2 answers")
      and tab.texts(css("h3")) == [payday.question, general.question]
    tab.click("Leave and absence 1")
    expect tab.is_visible("1 answer") and tab.is_visible("All topics 2")

    tab.click(general.question)
    tab.click("This helped me")
    expect tab.is_visible(general.answer) and tab.is_visible("March 2027 · Helped 1 colleague")
    expect not tab.is_visible("Retire")
    tab.click("All answers")
    expect tab.texts(css("h3")) == [general.question, holiday.question, payday.question]
    tab.type("Order", "newest")
    expect tab.texts(css("h3")) == [holiday.question, payday.question, general.question]

    tab.click(general.question)
    tab.click("This helped me")
    expect tab.texts(css(".byline")) == ["March 2027"]
  })
}

test "an answer leaves the screens that are open as soon as it's taken down" {
  play(() => {
    (office, marek) = (after_publishing(), joined("Marek"))
    (list, page) =
      (marek.open_tab("/"), marek.open_tab("/answers/{office.public_id()}", browser: "phone"))
    office.priya.send(Server.drafts.take_down(office.id))
    expect becomes_true(3s, () => page.is_visible("That answer isn't published any more."))
    expect becomes_true(
      3s,
      () => list.has_text(css(".empty"), "Nothing has been published here yet."),
    )
  })
}

test "an adviser retires an answer" {
  play(() => {
    office = after_publishing()
    tab = office.helen.open_tab("/answers/{office.public_id()}")
    tab.click("Retire")
    tab.type("Reason (optional)", "It's ten days now.")
    tab.click("Retire it")
    expect tab.is_visible("0 answers")
    expect office.thread().posts.last()?.event == some(:retired("It's ten days now."))
  })
}

test "a reader turns to the second page, and a new search goes back to the first" {
  play(() => {
    office = stocked(List.filled_by(13, i => Wording { ..general, question: "Question {i}" }))
    tab = office.priya.open_tab("/")
    tab.click(css("main nav button", text: "2"))
    expect tab.texts(css("h3")) == ["Question 0"] and tab.is_visible("13 answers")
    tab.type("Search the answers", "question")
    expect tab.count(css("h3")) == 12
  })
}

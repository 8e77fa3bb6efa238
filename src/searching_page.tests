// Searching, through the page.
import test_tabs { BrowserTab, TabStorageArea, css }
import server/scenarios { becomes_true, checkpoint, count_writes_containing, wait }
import ../share/wording { Wording }
import ./account { joined, sign_in_by_form }
import ./drafts
import ./groups
import ./inbox
import ./main { play }
import ./office { everyday, general, lettered, stocked }

with scenarios, test_tabs

const search_box = "Search the answers"
const subject = "Your question, in a line"
const owed = "am I owed sick pay"

fn cards(tab: BrowserTab) -> Text { lettered(tab.texts(css("h3"))) }

// Marek's tab, after Priya has published the everyday answers.
fn searching_for(search: Str) -> BrowserTab {
  _ = stocked(everyday)
  tab = joined("Marek").open_tab("/")
  tab.type(search_box, search)
  tab
}

test "each search starts with the best match, and browsing keeps its own order" {
  play(() => {
    tab = searching_for("pay leave")
    expect cards(tab) == "DBA" and tab.value("Order") == "best_match"
    expect tab.texts(css(".topics small")) == ["3", "1", "1", "0", "0", "0", "0", "1"]
    tab.click(everyday[0].question)
    tab.click("This helped me")
    tab.back()
    expect cards(tab) == "DAB"
    tab.type("Order", "most_helpful")
    expect cards(tab) == "ADB"
    tab.type("Order", "newest")
    expect cards(tab) == "DBA"

    tab.type(search_box, "sick sick leave")
    expect cards(tab) == "ABD" and tab.value("Order") == "best_match"
    tab.type(search_box, " ? ")
    expect cards(tab) == "ADCB" and tab.value(search_box) == " ? "
    expect tab.texts(css("option")) == ["Most helpful first", "Newest first"]
    expect not tab.is_visible("Ask an adviser")
  })
}

test "going back from an answer restores the search, its order, its topic and its page" {
  play(() => {
    office = stocked(List.filled_by(14, i => Wording { ..general, question: "Question {i}" }))
    tab = office.priya.open_tab("/")
    tab.type(search_box, "question 0")
    tab.type("Order", "newest")
    tab.click("Leave and absence 14")
    tab.click(css("main nav button", text: "2"))
    tab.click("Question 1")
    if each(true, false) { tab.back() } else { tab.click("Back to your search") }
    expect tab.value(search_box) == "question 0" and tab.value("Order") == "newest"
    expect tab.texts(css("h3")) == ["Question 1", "Question 0"]
    expect tab.attribute("Leave and absence 14", "aria-pressed") == "true"
  })
}

test "a link to all the answers shows them all, and Back returns to the search" {
  play(() => {
    tab = searching_for("sick")
    tab.click("Answers")
    expect cards(tab) == "DCBA" and tab.value(search_box) == ""
    tab.click(everyday[0].question)
    expect not tab.is_visible("Back to your search")
    tab.back()
    tab.type(search_box, "bullied")
    tab.back()
    expect cards(tab) == "B" and tab.value(search_box) == "sick"
  })
}

test "a reload clears the search, and the subject that came from it" {
  play(() => {
    tab = searching_for(owed)
    tab.reload()
    expect tab.value(search_box) == "" and cards(tab) == "DCBA"

    tab.type(search_box, owed)
    tab.click("Ask an adviser")
    tab.reload()
    expect tab.value(subject) == ""
    tab.back()
    expect tab.value(search_box) == "" and not tab.screen().contains(owed)
  })
}

test "Ask an adviser follows any search, and starts the subject with its first 120 characters" {
  play(() => {
    (search, expected, suggested) = each(
      (Text("can I carry over my leave"), Text("can I carry over my leave"), "AD"),
      ("é".repeat(200), "é".repeat(120), ""),
    )
    tab = searching_for(search)
    expect tab.is_visible("No answer here has any of those words.") == suggested.is_empty()
    tab.click("Ask an adviser")
    wait(1s)
    expect tab.value(subject) == expected and lettered(tab.texts(css(".related a"))) == suggested

    tab.type("What's the situation?", "I'd like to know.")
    tab.click("Only Helen")
    tab.click("Send privately")
    expect tab.texts(css("h1")) == [expected]
    tab.click("Ask privately")
    expect tab.value(subject) == "" and tab.count(css(".related")) == 0
  })
}

test "a result leaves the screen as soon as it's taken down" {
  play(() => {
    office = stocked(everyday)
    tab = joined("Marek").open_tab("/")
    tab.type(search_box, "pay leave")
    office.priya.send(Server.drafts.take_down(office.id))
    expect becomes_true(3s, () => cards(tab) == "BA")
  })
}

test "a search that can't be made says so, and doesn't show an earlier one's results" {
  play(() => {
    tab = searching_for("sick")
    tab.set_network(:offline)
    tab.type(search_box, "bullied")
    wait(10s)
    expect cards(tab) == "" and tab.count(css("main .alert.danger")) == 1
    tab.set_network(:ok)
    expect becomes_true(30s, () => cards(tab) == "C")
  })
}

// ## Highlights

test "a card highlights the words that matched, and not the one that was typed for them" {
  play(() => {
    office = stocked(everyday)
    tab = joined("Marek").open_tab("/")
    expect tab.count(css("mark")) == 0
    tab.type(search_box, "sickness pay")
    expect tab.texts(css("mark")) == ["sick", "pay", "pay", "pay"]

    tab.type(search_box, each("holidays", "vacations", "vacation"))
    office.helen.send(Server.groups.add(["holiday", "annual leave", "vacation"]))
    expect becomes_true(3s, () => cards(tab) == "AD")
    expect tab.texts(css("h3 mark")) == ["annual leave"] and tab.texts(css("p mark")) == ["holiday"]
    expect tab.texts(css(".answer-card p")) == [everyday[0].answer, everyday[3].answer]
  })
}

test "a match at the end of the longest answer is in sight on a phone" {
  set_time_limit(2m)
  play(() => {
    last = "Time off to serve on a jury is paid."
    long = Wording { ..general, answer: "{"Ask us first. ".repeat(354)}Really. {last}" }
    expect long.answer.char_count() == 5_000
    _ = stocked(everyday + [long])
    tab = joined("Marek").open_tab("/")
    tab.resize(320, 800)
    tab.type(search_box, "jury duty")
    expect tab.texts(css("h3")) == [long.question] and tab.texts(css("mark")) == ["jury"]
    expect tab.texts(css(".answer-card p")) == ["…Ask us first. Ask us first. Really. {last}"]

    (mark, card) = (tab.bounding_box(css("mark")), tab.bounding_box(css(".answer-card p")))
    expect card.y <= mark.y and mark.y + mark.height <= card.y + card.height
    expect not tab.overflows_horizontally(css("main"))
    tab.click(long.question)
    expect tab.texts(css(".written")) == [long.answer]
  })
}

// ## A search is private

fn expect_no_trace(tab: BrowserTab) {
  expect not tab.address().contains("owed") and not tab.title().contains("owed")
  for area in TabStorageArea.all {
    for key in tab.stored_keys(area) {
      expect not "{key} {tab.stored(area, key) else ""}".contains("owed")
    }
  }
}

test "a search is in no address, title, storage, log or saved data, and a sign-out clears it" {
  set_time_limit(2m)
  play(() => {
    office = stocked(everyday)
    (marek, _, since) = (joined("Marek"), joined("ines"), checkpoint())
    (tab, advisers) = (marek.open_tab("/"), office.helen.open_tab("/"))
    tab.type(search_box, owed)
    expect_no_trace(tab)
    tab.click(everyday[1].question)
    tab.click("This helped me")
    expect_no_trace(tab)
    tab.back()
    expect tab.value(search_box) == owed and cards(tab) == "BD"
    tab.click("Ask an adviser")
    wait(1s)
    expect tab.value(subject) == owed and marek.send(Server.inbox.asked()).is_empty()
    tab.hide()
    expect_no_trace(tab)
    tab.show()

    // A sign-out replaces the address that it's made at, and this leaves the Ask screen's.
    tab.click("My questions")
    tab.click("Account")
    tab.click("Sign out")
    sign_in_by_form(tab, "ines", "a-password")
    expect tab.value(search_box) == ""
    tab.back()
    expect tab.value(subject) == "" and not tab.screen().contains("owed")
    tab.back()
    expect tab.value(search_box) == "" and cards(tab) == "BDCA"
    expect_no_trace(tab)

    expect advisers.received_text().contains("sick pay")
      and not advisers.received_text().contains(owed)
    wait(1h)
    expect office.helen.send(Server.inbox.desk()).size == 4 and since.was_logged("set_helped")
    expect since.places_reached(owed).is_empty() and count_writes_containing(owed) == 0
  })
}

test "a search isn't shown to someone else who signs in after the session has ended" {
  play(() => {
    _ = stocked(everyday)
    marek = joined("Marek")
    tab = marek.open_tab("/")
    tab.type(search_box, owed)
    _ = marek.post("/_calls/sign_out", "")
    expect becomes_true(1m, () => tab.is_visible("Your session has ended."))
    sign_in_by_form(tab, "priya", "a-password")
    expect tab.value(search_box) == "" and not tab.screen().contains("owed")
    expect_no_trace(tab)
  })
}

test "nor is a subject logged or saved for its suggestions, or a search that's refused as too long" {
  play(() => {
    (_, marek, since) = (stocked(everyday), joined("Marek"), checkpoint())
    tab = marek.open_tab("/ask")
    tab.type(subject, owed)
    wait(1s)
    too_long = "\{\"typed\": \"{owed.repeat(20)}\"}"
    expect marek.post("/_calls/answers/related", too_long).status() >= 400
    expect since.places_reached(owed).is_empty() and count_writes_containing(owed) == 0
  })
}

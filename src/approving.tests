// What an asker does with a draft, through the page.
import test_tabs { BrowserTab, css }
import server/scenarios { wait }
import ../share/wording { Wording }
import ./drafts
import ./main { play }
import ./office {
  Office, after_drafting, after_publishing, after_settling, general, revealing, type_word, word_box,
}

with scenarios, test_tabs

test "an asker reviews a draft, approves it, and later takes it down" {
  play(() => {
    office = after_drafting(general)
    tab = office.open_as(office.priya)
    tab.click("Review the draft")
    expect tab.texts(css(".draft > *")) == ["Leave and absence", general.question, general.answer]
    expect not tab.is_visible("Withdraw the draft")
    tab.click("Approve and publish")
    expect office.thread().published is none
    tab.click("Publish")
    expect tab.texts(css(".published p")) == [general.answer] and tab.is_visible("Published")

    tab.click("Take it down")
    tab.click("Take it down now")
    expect tab.is_visible("Nothing is published") and office.thread().published is none
  })
}

test "forbidden words are pointed out and stop the approval, and the asker declines" {
  play(() => {
    office = after_drafting(revealing)
    tab = office.open_sharing(office.priya)
    expect tab.is_visible("None of the words to keep out is in this draft.")
    for word in ["leeds", "York", "Parent"] { type_word(tab, word) }
    expect tab.texts(css("mark")) == ["parent", "LEEDS"] and tab.is_disabled("Approve and publish")
    expect tab.is_visible("This draft can't be approved, since it has “leeds” and “Parent” in it.")
    tab.click(css(".chip:nth-child(4) .chip-remove"))
    expect tab.texts(css("mark")) == ["LEEDS"]
    type_word(tab, "--")
    expect tab.has_text(css(".words"), "A word needs a letter or a digit")

    tab.click("Decline")
    tab.type("Reason (optional)", "Leave out the town.")
    tab.click("Decline it")
    expect tab.is_visible("Draft 1 was declined.")
    expect office.open_as(office.helen).is_visible("Leave out the town.")
  })
}

// Priya has listed `word`, and is looking at a draft whose answer is `answer`.
fn reviewing(word: Str, answer: Str) -> (Office, BrowserTab) {
  office = after_drafting(Wording { topic: :pay, question: "Who knows?", answer: "{answer}" })
  tab = office.open_sharing(office.priya)
  type_word(tab, word)
  (office, tab)
}

test "a word is marked and stops the approval" {
  (word, answer, marked) = each(
    ("St Albans", "St. Albans", "St. Albans"),
    ("St. Albans", "ST ALBANS", "ST ALBANS"),
    ("King's Lynn", "Kings Lynn", "Kings Lynn"),
    ("night shift", "nightshifts", "nightshift"),
    ("nightshift", "night shift", "night shift"),
    ("R&D", "R & D", "R & D"),
    ("Leeds.", "Leeds", "Leeds"),
    ("HR", "H.R.", "H.R"),
    ("Ana", "ANA's", "ANA"),
    ("Zoë", "ZOE", "ZOE"),
    ("HR", "HR-led", "HR"),
    ("HR", "HR部", "HR"),
    ("IT", "it", "it"),
    ("Leeds", "Leedsbound", "Leeds"),
    ("night shift", "midnight shifts", "night shift"),
    ("東京", "東京都", "東京"),
  )
  play(() => {
    (office, tab) = reviewing(word, answer)
    expect tab.texts(css("mark")) == [marked] and tab.is_disabled("Approve and publish")
    expect office.approve() fails e and e.message.contains("since it has “{word}” in it")
  })
}

test "an innocent draft isn't marked, and can be approved" {
  (word, answer) = each(
    ("Ana", "Ask your manager"),
    ("HR", "three"),
    ("Tim", "time"),
    ("Tim", "it impacts"),
    ("Andy", "and you"),
    ("R&D", "word"),
    ("IT", "Yes."),  // The topic is "Pay and benefits".
  )
  play(() => {
    (office, tab) = reviewing(word, answer)
    expect tab.texts(css("mark")).is_empty()
    tab.click("Approve and publish")
    tab.click("Publish")
    expect office.thread().published?.wording.answer == answer
  })
}

test "a draft that changes while the asker is confirming isn't published" {
  play(() => {
    office = after_drafting(general)
    tab = office.open_sharing(office.priya)
    tab.click("Approve and publish")
    is_withdrawn_first = each(false, true)
    if is_withdrawn_first {
      office.helen.send(Server.drafts.withdraw(office.id, office.seen()))
      wait(2s)
    }

    office.propose(revealing)
    wait(2s)
    if is_withdrawn_first {
      expect tab.has_text(css("body"), "This page changed before you could answer")
    } else {
      tab.click("Publish")
      expect tab.has_text(css("body"), "has changed since")
    }

    expect office.thread().published is none and tab.texts(css(".draft p")) == [revealing.answer]
  })
}

test "drafts that arrive while the asker is confirming don't stop a take-down" {
  play(() => {
    office = after_publishing()
    tab = office.open_sharing(office.priya)
    tab.click("Take it down")
    for wording in [revealing, general, revealing] {
      office.propose(wording)
      wait(2s)
    }

    tab.click("Take it down now")
    expect office.thread().published is none
  })
}

test "words that are typed quickly on a slow line are all kept, and a lost one is reported" {
  play(() => {
    office = after_settling()
    tab = office.open_sharing(office.priya)
    tab.set_network(:late_request(2s))
    for word in ["Leeds", "Payroll"] { type_word(tab, word) }
    wait(20s)
    expect office.thread().forbidden_words.sorted() == ["Leeds", "Payroll", "Priya"]

    tab.set_network(:offline)
    type_word(tab, "York")
    wait(1m)
    expect tab.has_text(css(".words"), "Your list may not have changed.")
      and tab.count(css(".chip")) == 3
  })
}

test "an approval can't follow a word that's on its way, and will be refused" {
  play(() => {
    office = after_drafting(revealing)
    office.forbid_teams(49)
    tab = office.open_sharing(office.priya)
    tab.set_network(:late_request(5s))
    type_word(tab, "Leeds")
    if tab.is_enabled("Approve and publish") {
      tab.click("Approve and publish")
      tab.click("Publish")
    }

    wait(20s)
    expect office.thread().published is none
    expect tab.has_text(css(".words"), "You can list up to 50 words.")
  })
}

test "at every moment, a draft is judged by the list that the asker sees" {
  set_time_limit(2m)
  play(() => {
    office = after_drafting(revealing)
    if each(false, true) { office.forbid_teams(49) }
    tab = office.open_sharing(office.priya)
    tab.set_network(each(:ok, :late_request(5s), :lost_request(2), :lost_reply(2), :offline))
    type_word(tab, "Leeds")
    for _ in 0..45 {
      is_listed = tab.texts(css(".chip")).any(chip => chip.contains("Leeds"))
      expect tab.is_disabled("Approve and publish") == is_listed
      expect tab.is_visible(css("mark")) == is_listed
      expect tab.is_visible("None of the words to keep out is in this draft.") != is_listed
      wait(1s)
    }
  })
}

test "an asker is warned that forbidding a published word takes the answer down" {
  play(() => {
    office = after_publishing()
    tab = office.open_sharing(office.priya)
    type_word(tab, "parent")
    expect office.thread().published is not none
    tab.click("Save and take the answer down")
    expect tab.is_visible("Nothing is published")
  })
}

test "listing Ana leaves an answer up, and listing St Albans takes it down after a warning" {
  play(() => {
    office = after_drafting(Wording { ..general, answer: "Ask your manager in St. Albans" })
    office.approve()
    tab = office.open_sharing(office.priya)
    for word in ["Ana", "St Albans"] { type_word(tab, word) }
    expect office.thread().forbidden_words == ["Priya", "Ana"]
    expect office.thread().published is not none
    tab.click("Save and take the answer down")
    expect office.thread().published is none
  })
}

test "the names in a conversation are offered as words to keep out" {
  play(() => {
    office = after_settling()
    tab = office.open_sharing(office.priya)
    expect tab.texts(css(".suggestions button")) == ["+ Leeds", "+ Payroll"]
    tab.click("Keep out Leeds")
    expect tab.texts(css(".suggestions button")) == ["+ Payroll"]
    expect office.thread().forbidden_words == ["Priya", "Leeds"]
  })
}

test "a pasted list adds its good parts, and the asker is told of any others" {
  parts = [each("Leeds", "--", "x".repeat(61)), each("York", "?", "y".repeat(61))]
  play(() => {
    office = after_settling()
    tab = office.open_sharing(office.priya)
    tab.press_in(word_box, "backspace")
    tab.paste(word_box, parts.join(", "))
    good = parts.filter(it => it is "Leeds" | "York")
    expect office.thread().forbidden_words.map(it => Text(it)) == [Text("Priya")] + good
    expect tab.has_text(css(".words"), "can have up to 60 characters") == (good.size < 2)
  })
}

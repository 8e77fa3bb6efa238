// Drafts, through the page.
import test_tabs { BrowserTab, css }
import server/scenarios { becomes_true, wait }
import ../share/wording { PublicAnswer, Wording }
import ./drafts
import ./main { play }
import ./office {
  Office, after_asking, after_drafting, after_publishing, after_settling, general, revealing,
  type_word,
}

with scenarios, test_tabs

// ## What an adviser does

test "an adviser sees forbidden words as they type, and then sends and withdraws a draft" {
  play(() => {
    office = after_settling()
    (helen, priya) = (office.open_as(office.helen), office.open_as(office.priya))
    helen.click("Go to the public version")
    expect helen.texts(css(".words .badge")) == ["Priya"] and not helen.is_visible("Add a word")
    helen.click("Write a draft")
    helen.type("Topic", "leave")
    helen.type("General question", general.question)
    helen.type("General answer", "Yes, PRIYA can.")
    expect helen.texts(css("mark")) == ["PRIYA"]
    expect helen.is_visible("This draft can't be approved, since it has “Priya” in it.")
    helen.type("General answer", general.answer)
    helen.click("Send for approval")
    expect office.seen().value.wording == general and not helen.is_visible("Approve and publish")
    expect becomes_true(3s, () => priya.is_visible("Review the draft"))

    helen.click("Withdraw the draft")
    expect helen.is_visible("Draft 1 was withdrawn.")
  })
}

test "a revision starts from the last draft, and the asker sees what has changed" {
  play(() => {
    office = after_publishing()
    helen = office.open_sharing(office.helen)
    expect not helen.is_visible("Take it down")
    helen.click("Write a new draft")
    expect helen.value("General answer") == general.answer
    helen.type("General answer", "Yes, ten days a year are paid.")
    helen.click("Send for approval")

    priya = office.open_sharing(office.priya)
    expect priya.texts(css(".draft p")) == ["Yes, ten days a year are paid."]
    expect priya.texts(css(".published p")) == [general.answer]
    priya.click("What has changed since draft 1")
    expect priya.has_text(css("del"), "five") and priya.has_text(css("ins"), "ten")
    expect not priya.is_visible("Write a new draft")
  })
}

test "a change of topic is marked, and a draft that's the same as the last has no changes" {
  play(() => {
    office = after_publishing()
    office.propose(Wording { ..general, topic: :wellbeing })
    tab = office.open_sharing(office.priya)
    tab.click("What has changed since draft 1")
    expect tab.texts(css("del")) == ["Leave", "absence"]
    expect tab.texts(css("ins")) == ["Health", "wellbeing"]

    office.propose(Wording { ..general, topic: :wellbeing })
    expect becomes_true(3s, () => tab.screen().contains("This is draft 3."))
    expect not tab.screen().contains("What has changed")
  })
}

test "a repetitive draft is shown whole and marked, and compared as one change" {
  play(() => {
    office = after_publishing()
    (before, after) = ("!,".repeat(2_490) + " Priya", "?,".repeat(2_490) + " Priya")
    for answer in [before, after] {
      office.propose(Wording { ..general, answer: PublicAnswer.of(answer) else never })
    }

    tab = office.open_sharing(office.priya)
    expect tab.texts(css(".draft p")) == [after] and tab.texts(css("mark")) == ["Priya"]
    tab.click("What has changed since draft 2")
    expect tab.count(css("del")) == 1 and tab.has_text(css("del"), before.first_bytes(4_979))
    expect tab.count(css("ins")) == 1 and tab.has_text(css("ins"), after.first_bytes(4_979))
  })
}

test "no draft is offered before the question is settled" {
  play(() => {
    office = after_asking()
    expect not office.open_sharing(office.helen).is_visible("Write a draft")
  })
}

// ## What an asker does

test "an asker reviews a draft, approves it, and later takes it down" {
  play(() => {
    office = after_drafting(general)
    tab = office.open_as(office.priya)
    tab.click("Review the draft")
    expect tab.texts(css(".draft > *")) == ["Leave and absence", general.question, general.answer]
    expect not tab.is_visible("Withdraw the draft")
    tab.click("Approve and publish")
    expect office.thread().published is none
    tab.click("Publish")
    expect tab.texts(css(".published p")) == [general.answer] and tab.is_visible("Published")

    tab.click("Take it down")
    tab.click("Take it down now")
    expect tab.is_visible("Nothing is published") and office.thread().published is none
  })
}

test "forbidden words are pointed out and stop the approval, and the asker declines" {
  play(() => {
    office = after_drafting(revealing)
    tab = office.open_sharing(office.priya)
    expect tab.is_visible("None of the words to keep out is in this draft.")
    for word in ["leeds", "York", "Parent"] { type_word(tab, word) }
    expect tab.texts(css("mark")) == ["parent", "LEEDS"] and tab.is_disabled("Approve and publish")
    expect tab.is_visible("This draft can't be approved, since it has “leeds” and “Parent” in it.")
    tab.click(css(".chip:nth-child(4) .chip-remove"))
    expect tab.texts(css("mark")) == ["LEEDS"]
    type_word(tab, "--")
    expect tab.has_text(css(".words"), "A word needs a letter or a digit")

    tab.click("Decline")
    tab.type("Reason (optional)", "Leave out the town.")
    tab.click("Decline it")
    expect tab.is_visible("Draft 1 was declined.")
    expect office.open_as(office.helen).is_visible("Leave out the town.")
  })
}

// Priya has listed `word`, and is looking at a draft whose answer is `answer`.
fn reviewing(word: Str, answer: Str) -> (Office, BrowserTab) {
  office = after_drafting(Wording { topic: :pay, question: "Who knows?", answer: "{answer}" })
  tab = office.open_sharing(office.priya)
  type_word(tab, word)
  (office, tab)
}

test "a word is marked and stops the approval" {
  (word, answer, marked) = each(
    ("St Albans", "St. Albans", "St. Albans"),
    ("St. Albans", "ST ALBANS", "ST ALBANS"),
    ("King's Lynn", "Kings Lynn", "Kings Lynn"),
    ("night shift", "nightshifts", "nightshift"),
    ("nightshift", "night shift", "night shift"),
    ("R&D", "R & D", "R & D"),
    ("Leeds.", "Leeds", "Leeds"),
    ("HR", "H.R.", "H.R"),
    ("Ana", "ANA's", "ANA"),
    ("Zoë", "ZOE", "ZOE"),
    ("HR", "HR-led", "HR"),
    ("HR", "HR部", "HR"),
    ("IT", "it", "it"),
    ("Leeds", "Leedsbound", "Leeds"),
    ("night shift", "midnight shifts", "night shift"),
    ("東京", "東京都", "東京"),
  )
  play(() => {
    (office, tab) = reviewing(word, answer)
    expect tab.texts(css("mark")) == [marked] and tab.is_disabled("Approve and publish")
    expect office.approve() fails e and e.message.contains("since it has “{word}” in it")
  })
}

test "an innocent draft isn't marked, and can be approved" {
  (word, answer) = each(
    ("Ana", "Ask your manager"),
    ("HR", "three"),
    ("Tim", "time"),
    ("Tim", "it impacts"),
    ("Andy", "and you"),
    ("R&D", "word"),
    ("IT", "Yes."),  // The topic is "Pay and benefits".
  )
  play(() => {
    (office, tab) = reviewing(word, answer)
    expect tab.texts(css("mark")).is_empty()
    tab.click("Approve and publish")
    tab.click("Publish")
    expect office.thread().published?.wording.answer == answer
  })
}

test "a draft that changes while the asker is confirming isn't published" {
  play(() => {
    office = after_drafting(general)
    tab = office.open_sharing(office.priya)
    tab.click("Approve and publish")
    is_withdrawn_first = each(false, true)
    if is_withdrawn_first {
      office.helen.send(Server.drafts.withdraw(office.id, office.seen()))
      wait(2s)
    }

    office.propose(revealing)
    wait(2s)
    if is_withdrawn_first {
      expect tab.has_text(css("body"), "This page changed before you could answer")
    } else {
      tab.click("Publish")
      expect tab.has_text(css("body"), "has changed since")
    }

    expect office.thread().published is none and tab.texts(css(".draft p")) == [revealing.answer]
  })
}

test "drafts that arrive while the asker is confirming don't stop a take-down" {
  play(() => {
    office = after_publishing()
    tab = office.open_sharing(office.priya)
    tab.click("Take it down")
    for wording in [revealing, general, revealing] {
      office.propose(wording)
      wait(2s)
    }

    tab.click("Take it down now")
    expect office.thread().published is none
  })
}

// What an adviser does with a draft, through the page.
import test_tabs { css }
import server/scenarios { becomes_true }
import ../share/wording { PublicAnswer, Wording }
import ./main { play }
import ./office { after_asking, after_publishing, after_settling, general }

with scenarios, test_tabs

test "an adviser sees forbidden words as they type, and then sends and withdraws a draft" {
  play(() => {
    office = after_settling()
    (helen, priya) = (office.open_as(office.helen), office.open_as(office.priya))
    helen.click("Go to the public version")
    expect helen.texts(css(".words .badge")) == ["Priya"] and not helen.is_visible("Add a word")
    helen.click("Write a draft")
    helen.type("Topic", "leave")
    helen.type("General question", general.question)
    helen.type("General answer", "Yes, PRIYA can.")
    expect helen.texts(css("mark")) == ["PRIYA"]
    expect helen.is_visible("This draft can't be approved, since it has “Priya” in it.")
    helen.type("General answer", general.answer)
    helen.click("Send for approval")
    expect office.seen().value.wording == general and not helen.is_visible("Approve and publish")
    expect becomes_true(3s, () => priya.is_visible("Review the draft"))

    helen.click("Withdraw the draft")
    expect helen.is_visible("Draft 1 was withdrawn.")
  })
}

test "a revision starts from the last draft, and the asker sees what has changed" {
  play(() => {
    office = after_publishing()
    helen = office.open_sharing(office.helen)
    expect not helen.is_visible("Take it down")
    helen.click("Write a new draft")
    expect helen.value("General answer") == general.answer
    helen.type("General answer", "Yes, ten days a year are paid.")
    helen.click("Send for approval")

    priya = office.open_sharing(office.priya)
    expect priya.texts(css(".draft p")) == ["Yes, ten days a year are paid."]
    expect priya.texts(css(".published p")) == [general.answer]
    priya.click("What has changed since draft 1")
    expect priya.has_text(css("del"), "five") and priya.has_text(css("ins"), "ten")
    expect not priya.is_visible("Write a new draft")
  })
}

test "a repetitive draft is shown whole and marked, and compared as one change" {
  play(() => {
    office = after_publishing()
    (before, after) = ("!,".repeat(2_490) + " Priya", "?,".repeat(2_490) + " Priya")
    for answer in [before, after] {
      office.propose(Wording { ..general, answer: PublicAnswer.of(answer) else never })
    }

    tab = office.open_sharing(office.priya)
    expect tab.texts(css(".draft p")) == [after] and tab.texts(css("mark")) == ["Priya"]
    tab.click("What has changed since draft 2")
    expect tab.count(css("del")) == 1 and tab.has_text(css("del"), before.first_bytes(4_979))
    expect tab.count(css("ins")) == 1 and tab.has_text(css("ins"), after.first_bytes(4_979))
  })
}

test "no draft is offered before the question is settled" {
  play(() => {
    office = after_asking()
    expect not office.open_sharing(office.helen).is_visible("Write a draft")
  })
}

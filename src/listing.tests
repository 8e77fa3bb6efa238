// A word that an asker has seen on their list stays there, or else they're told.
import test_tabs { BrowserTab, css }
import server/scenarios
import ./drafts
import ./main { play }
import ./office { Office, after_drafting, after_settling, general }
import ../share/wording { Wording }

with scenarios, test_tabs

const box = "Add a word"

// Priya's list is "Priya" and "Shah".
fn open_list(office: Office) -> BrowserTab {
  office.priya.send(Server.drafts.change_words(office.id, ["Shah"], []))
  office.open_sharing(office.priya)
}

fn Office.words(self) -> List<Text> { @thread().forbidden_words.map(it => Text(it)) }

// ## Keys

test "one Backspace too many leaves the list alone, and the keyboard reaches a Remove button" {
  play(() => {
    office = after_drafting(Wording { ..general, answer: "Ms Shah asked this" })
    tab = open_list(office)
    tab.type(box, "Yr")
    for key in ["backspace", "backspace", "backspace", "Y", "o", "r", "k", "enter"] {
      tab.press(key)
    }

    expect office.words() == ["Priya", "Shah", "York"] and tab.is_disabled("Approve and publish")
    expect office.approve() fails e and e.message.contains("since it has “Shah” in it")

    for key in ["backspace", "delete"] {
      for _ in 0..20 { tab.press(key) }
    }

    expect office.words() == ["Priya", "Shah", "York"] and tab.value(box) == ""
    tab.press("shift+tab")
    expect tab.is_focused("Remove: York")
    tab.press("enter")
    expect office.words() == ["Priya", "Shah"]
  })
}

// A word that an asker has seen on their list stays there, or else they're told.
import test_tabs { BrowserTab, css }
import server/scenarios
import ./drafts
import ./main { play }
import ./office { Office, after_drafting, after_settling, general }
import ../share/wording { Wording }

with scenarios, test_tabs

const box = "Add a word"

// Priya's list is "Priya" and "Shah".
fn open_list(office: Office) -> BrowserTab {
  office.priya.send(Server.drafts.change_words(office.id, ["Shah"], []))
  office.open_sharing(office.priya)
}

fn Office.words(self) -> List<Text> { @thread().forbidden_words.map(it => Text(it)) }

// ## Keys

test "one Backspace too many leaves the list alone, and the keyboard reaches a Remove button" {
  play(() => {
    office = after_drafting(Wording { ..general, answer: "Ms Shah asked this" })
    tab = open_list(office)
    tab.type(box, "Yr")
    for key in ["backspace", "backspace", "backspace", "Y", "o", "r", "k", "enter"] {
      tab.press(key)
    }

    expect office.words() == ["Priya", "Shah", "York"] and tab.is_disabled("Approve and publish")
    expect office.approve() fails e and e.message.contains("since it has “Shah” in it")

    for key in ["backspace", "delete"] {
      for _ in 0..20 { tab.press(key) }
    }

    expect office.words() == ["Priya", "Shah", "York"] and tab.value(box) == ""
    tab.press("shift+tab")
    expect tab.is_focused("Remove: York")
    tab.press("enter")
    expect office.words() == ["Priya", "Shah"]
  })
}

table Key    | pressed: Str {
  backspace  | "backspace"
  delete     | "delete"
  left       | "left"
  right      | "right"
  up         | "up"
  down       | "down"
  home       | "home"
  end        | "end"
  enter      | "enter"
  escape     | "escape"
  space      | "space"
  comma      | ","
  letter     | "y"
  select_all | "ctrl+a"
  undo       | "ctrl+z"
}

type Keys = List<Key> where it.size <= 20

test "no keys that are pressed in the box remove or change a listed word" (keys: Keys) {
  set_time_limit(2m)
  play(() => {
    office = after_settling()
    tab = open_list(office)
    tab.focus(box)
    var listed = office.words()
    for key in keys + [Key.enter] {
      tab.press(key.pressed)
      expect tab.is_focused(box)
      now = office.words()
      expect now.size >= listed.size and now[..listed.size] == listed
      expect tab.count(css(".chip")) == now.size
      listed = now
    }
  })
}

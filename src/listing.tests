// A word that an asker has seen on their list stays there, or else they're told.
import test_tabs { BrowserTab, css }
import server/scenarios { wait }
import ./drafts
import ./main { play }
import ./office { Office, after_drafting, after_settling, general }
import ../share/wording { Wording }

with scenarios, test_tabs

const box = "Add a word"

// Priya's list is "Priya" and "Shah".
fn open_list(office: Office) -> BrowserTab {
  office.priya.send(Server.drafts.change_words(office.id, ["Shah"], []))
  office.open_sharing(office.priya)
}

fn Office.words(self) -> List<Text> { @thread().forbidden_words.map(it => Text(it)) }

// ## Keys

test "one Backspace too many leaves the list alone, and the keyboard reaches a Remove button" {
  play(() => {
    office = after_drafting(Wording { ..general, answer: "Ms Shah asked this" })
    tab = open_list(office)
    tab.type(box, "Yr")
    for key in ["backspace", "backspace", "backspace", "Y", "o", "r", "k", "enter"] {
      tab.press(key)
    }

    expect office.words() == ["Priya", "Shah", "York"] and tab.is_disabled("Approve and publish")
    expect office.approve() fails e and e.message.contains("since it has “Shah” in it")

    for key in ["backspace", "delete"] {
      for _ in 0..20 { tab.press(key) }
    }

    expect office.words() == ["Priya", "Shah", "York"] and tab.value(box) == ""
    tab.press("shift+tab")
    expect tab.is_focused("Remove: York")
    tab.press("enter")
    expect office.words() == ["Priya", "Shah"]
  })
}

table Key    | pressed: Str {
  backspace  | "backspace"
  delete     | "delete"
  left       | "left"
  right      | "right"
  up         | "up"
  down       | "down"
  home       | "home"
  end        | "end"
  enter      | "enter"
  escape     | "escape"
  space      | "space"
  comma      | ","
  letter     | "y"
  select_all | "ctrl+a"
  undo       | "ctrl+z"
}

type Keys = List<Key> where it.size <= 20

test "no keys that are pressed in the box remove or change a listed word" (keys: Keys) {
  set_time_limit(2m)
  play(() => {
    office = after_settling()
    tab = open_list(office)
    tab.focus(box)
    var listed = office.words()
    for key in keys + [Key.enter] {
      tab.press(key.pressed)
      expect tab.is_focused(box)
      now = office.words()
      expect now.size >= listed.size and now[..listed.size] == listed
      expect tab.count(css(".chip")) == now.size
      listed = now
    }
  })
}

// ## Changes that aren't saved

fn notices(tab: BrowserTab) -> List<Text> { tab.texts(css(".toast")) }

fn is_told(tab: BrowserTab, part: Str) -> Bool { notices(tab).any(it => it.contains(part)) }

const lost_leeds = "“Leeds” may not have been saved"
const still_up = "may still be up"

// The line comes back after `gap`, and the page has time to notice.
fn come_back(tab: BrowserTab, gap: Duration) {
  wait(gap)
  tab.set_network(:ok)
  wait(20s)
}

test "a word that's lost in an outage is named in a notice, wherever the asker goes" {
  (link, gap) = (each("Conversation", "My questions"), each(20s, 35s))
  play(() => {
    office = after_settling()
    tab = open_list(office)
    tab.set_network(:offline)
    tab.click("Keep out Leeds")
    tab.click(link)
    come_back(tab, gap)
    is_lost = gap == 35s
    expect office.words().has("Leeds") != is_lost and is_told(tab, lost_leeds) == is_lost

    wait(10m)
    expect is_told(tab, lost_leeds) == is_lost
    tab.click("My questions")
    expect tab.address() == "/questions" and is_told(tab, lost_leeds) == is_lost
    expect notices(tab).size == Int(is_lost) and not is_told(tab, still_up)
    if not is_lost { expect not tab.screen().contains("saved") }
  })
}

const in_leeds = Wording { ..general, answer: "Even in Leeds." }

test "a lost take-down says that the answer may still be up, until it's made again" {
  play(() => {
    office = after_drafting(in_leeds)
    office.approve()
    tab = open_list(office)
    tab.set_network(:offline)
    tab.click("Keep out Leeds")
    tab.click("Save and take the answer down")
    tab.click("Conversation")
    come_back(tab, 35s)
    expect office.thread().published is not none
    expect is_told(tab, lost_leeds) and is_told(tab, still_up)

    tab.click("Public version")
    tab.click("Keep out Leeds")
    expect is_told(tab, still_up)
    tab.click("Save and take the answer down")
    expect office.thread().published is none and notices(tab).is_empty()
    expect not tab.screen().contains("may not have")
  })
}

// A word that an asker has seen on their list stays there, or else they're told.
import test_tabs { BrowserTab, TabStorageArea, css }
import server/scenarios { kill, start, wait }
import ../share/wording { Wording }
import ./account { sign_in_by_form }
import ./conversations
import ./main { play }
import ./office {
  Office, after_drafting, after_publishing, after_settling, general, type_word, word_box,
}
import ./people { disable, enable }

with scenarios, test_tabs

// Priya's list is "Priya" and "Shah".
fn open_list(office: Office) -> BrowserTab {
  office.forbid(["Shah"])
  office.open_sharing(office.priya)
}

// ## Keys

test "one Backspace too many leaves the list alone, and the keyboard reaches a Remove button" {
  play(() => {
    office = after_drafting(Wording { ..general, answer: "Ms Shah asked this" })
    tab = open_list(office)
    tab.type(word_box, "Yr")
    for key in ["backspace", "backspace", "backspace", "Y", "o", "r", "k", "enter"] {
      tab.press(key)
    }

    expect office.words() == ["Priya", "Shah", "York"] and tab.is_disabled("Approve and publish")
    expect office.approve() fails e and e.message.contains("since it has “Shah” in it")

    for key in ["backspace", "delete"] {
      for _ in 0..20 { tab.press(key) }
    }

    expect office.words() == ["Priya", "Shah", "York"] and tab.value(word_box) == ""
    tab.press("shift+tab")
    expect tab.is_focused("Remove: York")
    tab.press("enter")
    expect office.words() == ["Priya", "Shah"]
  })
}

table Key    | pressed: Str {
  backspace  | "backspace"
  delete     | "delete"
  left       | "left"
  right      | "right"
  up         | "up"
  down       | "down"
  home       | "home"
  end        | "end"
  enter      | "enter"
  escape     | "escape"
  space      | "space"
  comma      | ","
  letter     | "y"
  select_all | "ctrl+a"
  undo       | "ctrl+z"
}

type Keys = List<Key> where it.size <= 20

test "no keys that are pressed in the box remove or change a listed word" (keys: Keys) {
  set_time_limit(2m)
  play(() => {
    office = after_settling()
    tab = open_list(office)
    tab.focus(word_box)
    var listed = office.words()
    for key in keys + [Key.enter] {
      tab.press(key.pressed)
      expect tab.is_focused(word_box)
      now = office.words()
      expect now.size >= listed.size and now[..listed.size] == listed
      expect tab.count(css(".chip")) == now.size
      listed = now
    }
  })
}

// ## Changes that aren't saved

fn notices(tab: BrowserTab) -> List<Text> { tab.texts(css(".toast")) }

fn is_told(tab: BrowserTab, part: Str) -> Bool { notices(tab).any(it => it.contains(part)) }

fn my_questions() -> Text { css("nav a", showing: "My questions") }

const lost_leeds = "“Leeds” may not have been saved"
const still_up = "may still be up"

// The line comes back after `gap`, and the page has time to notice.
fn come_back(tab: BrowserTab, gap: Duration) {
  wait(gap)
  tab.set_network(:ok)
  wait(20s)
}

test "a word that's lost in an outage is named in a notice, wherever the asker goes" {
  (link, gap) = (each(Text("Conversation"), my_questions()), each(20s, 35s))
  play(() => {
    office = after_settling()
    tab = open_list(office)
    tab.set_network(:offline)
    tab.click("Keep out Leeds")
    tab.click(link)
    come_back(tab, gap)
    is_lost = gap == 35s
    expect office.words().has("Leeds") != is_lost and is_told(tab, lost_leeds) == is_lost

    wait(10m)
    expect is_told(tab, lost_leeds) == is_lost
    tab.click(my_questions())
    expect tab.address() == "/questions" and is_told(tab, lost_leeds) == is_lost
    expect notices(tab).size == Int(is_lost) and not is_told(tab, still_up)
    expect tab.count("Dismiss") == Int(is_lost) and tab.screen().contains("saved") == is_lost
  })
}

const in_leeds = Wording { ..general, answer: "Even in Leeds." }

test "a lost take-down says that the answer may still be up, until it's made again" {
  play(() => {
    office = after_drafting(in_leeds)
    office.approve()
    tab = open_list(office)
    tab.set_network(:offline)
    tab.click("Keep out Leeds")
    tab.click("Save and take the answer down")
    tab.click("Conversation")
    come_back(tab, 35s)
    expect office.thread().published is not none
    expect is_told(tab, lost_leeds) and is_told(tab, still_up)

    tab.click("Public version")
    tab.click("Keep out Leeds")
    expect is_told(tab, still_up)
    tab.click("Save and take the answer down")
    expect office.thread().published is none and notices(tab).is_empty()
    expect not tab.screen().contains("may not have")
  })
}

fn lose(tab: BrowserTab, make_change: fn()) {
  tab.set_network(:offline)
  make_change()
  come_back(tab, 35s)
}

fn stores(tab: BrowserTab, word: Str) -> Bool {
  TabStorageArea.all.any(area => {
    tab.stored_keys(area).any(key => (tab.stored(area, key) else "").contains(word))
  })
}

test "a notice stays until each of its words is saved, on the list that it was meant for" {
  play(() => {
    office = after_settling()
    _ = office.priya.send(Server.conversations.ask("Pay", "When?", none))
    tab = open_list(office)
    lose(tab, () => tab.paste(word_box, "Leeds, York"))
    lose(tab, () => tab.click("Remove: Shah"))
    type_word(tab, "Hull")
    expect notices(tab).size == 2 and is_told(tab, "“Leeds” and “York” may not have been saved")
    expect is_told(tab, "“Shah” may not have been removed")

    tab.click("Remove: Shah")
    type_word(tab, "YORK")
    expect notices(tab).size == 1 and is_told(tab, lost_leeds)
    lose(tab, () => type_word(tab, "Leeds"))
    expect notices(tab).size == 1

    tab.click(my_questions())
    tab.click("Pay")
    tab.click("Public version")
    type_word(tab, "Leeds")
    tab.click("See list")
    expect tab.address() == "/conversations/{office.id}?part=sharing" and is_told(tab, lost_leeds)
    type_word(tab, "Leeds")
    expect notices(tab).is_empty() and not stores(tab, "Leeds")
  })
}

test "a refused word is named until that's dismissed, even after a reload" {
  play(() => {
    office = after_settling()
    office.forbid_teams(48)
    tab = open_list(office)
    tab.click("Keep out Leeds")
    tab.reload()
    expect is_told(tab, lost_leeds) and is_told(tab, "You can list up to 50 words.")
    tab.click("Dismiss")
    expect notices(tab).is_empty() and not stores(tab, "Leeds")
    tab.reload()
    expect notices(tab).is_empty()
  })
}

test "a notice comes even if the browser can store nothing" {
  play(() => {
    tab = open_list(after_settling())
    tab.set_storage_full(true)
    lose(tab, () => {
      tab.click("Keep out Leeds")
      expect tab.count(css(".chip")) == 3
    })

    expect is_told(tab, lost_leeds) and tab.count(css(".chip")) == 2
    tab.click("Keep out Leeds")
    expect notices(tab).is_empty()
  })
}

test "a notice is hidden while the session has ended, and a sign-out erases it" {
  play(() => {
    tab = open_list(after_settling())
    lose(tab, () => tab.click("Keep out Leeds"))
    disable("priya")
    wait(5s)
    enable("priya")
    wait(5s)
    expect tab.is_visible("Your session has ended.") and not tab.screen().contains("Leeds")
    sign_in_by_form(tab, "priya", "a-password")
    expect is_told(tab, lost_leeds)

    tab.click("Account")
    tab.click("Sign out")
    expect not tab.screen().contains("Leeds")
    sign_in_by_form(tab, "priya", "a-password")
    expect notices(tab).is_empty() and not stores(tab, "Leeds")
  })
}

test "a lost take-down of a retired answer says that it could still be put back" {
  play(() => {
    office = after_drafting(in_leeds)
    office.approve()
    office.retire()
    tab = open_list(office)
    lose(tab, () => {
      tab.click("Keep out Leeds")
      tab.click("Save and take the answer down")
    })

    expect is_told(tab, lost_leeds) and is_told(tab, "could still be put back")
  })
}

type Deed = pick | enter | remove | take_down | too_long
type Trouble = offline | lost_request | lost_reply | late_request | server_down
type Move = other_part | questions | answers | conversation | no_such_page | reload | linger
type Moves = List<Move> where it.size <= 3

fn make(tab: BrowserTab, office: Office, moves: Moves) {
  for move in moves {
    match move {
      :other_part => if tab.is_visible("Conversation") { tab.click("Conversation") }
      :questions => if tab.is_visible(css("nav")) { tab.click(my_questions()) }
      :answers => if tab.is_visible(css("nav")) { tab.click("Answers") }
      :conversation => tab.visit("/conversations/{office.id}")
      :no_such_page => tab.visit("/nowhere")
      :reload => tab.reload()
      :linger => wait(10s)
    }
  }
}

test "whatever goes wrong and wherever she goes, a change is saved or a notice names it" (
  deed: Deed,
  trouble: Trouble,
  during: Moves,
  later: Moves,
) {
  set_time_limit(5m)
  play(() => {
    office = after_publishing()
    tab = open_list(office)
    match trouble {
      :offline => tab.set_network(:offline)
      :lost_request => tab.set_network(:lost_request(1_000), only: "change_words", optional: true)
      :lost_reply => tab.set_network(:lost_reply(1_000), only: "change_words", optional: true)
      :late_request => tab.set_network(:late_request(1m), only: "change_words", optional: true)
      :server_down => kill()
    }

    word: Text = match deed {
      :pick => "Leeds"
      :enter => "York"
      :remove => "Shah"
      :take_down => "parent"
      :too_long => "x".repeat(61)
    }

    match deed {
      :pick => tab.click("Keep out Leeds")
      :remove => tab.click("Remove: Shah")
      else => type_word(tab, word)
    }

    if deed is :take_down { tab.click("Save and take the answer down") }

    // No page can be loaded without a server.
    can_load = trouble is not :offline | :server_down
    make(
      tab,
      office,
      during.filter(it => can_load or it is not :conversation | :no_such_page | :reload),
    )
    wait(45s)
    if trouble is :server_down { start([]) }
    come_back(tab, 0s)
    make(tab, office, later)

    is_saved = office.words().has(word) != (deed is :remove)
    expect is_saved or is_told(tab, "“{word}”")
    if deed is :take_down {
      expect office.thread().published is none or is_told(tab, still_up)
    }
  })
}

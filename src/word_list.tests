// An asker's list of forbidden words. Which texts have a word is tested in share/forbidden.tests,
// and approving a draft that has one with the other tests of drafts.
import test_tabs { BrowserTab, TabStorageArea, css }
import server/scenarios { kill, start, wait }
import ../share/wording { Wording }
import ./account { joined_as, sign_in_by_form }
import ./conversations { Message }
import ./drafts
import ./main { play }
import ./office {
  Office, after_asking, after_drafting, after_publishing, after_settling, general, revealing,
  type_word, word_box,
}
import ./people { disable, enable, invited }

with scenarios, test_tabs

// Priya's list is "Priya" and "Shah".
fn open_list(office: Office) -> BrowserTab {
  office.forbid(["Shah"])
  office.open_sharing(office.priya)
}

// ## Making the list

test "the asker's list starts with their name, has no repeats, and is theirs alone to change" {
  play(() => {
    office = after_asking()
    expect office.thread().forbidden_words == ["Priya"]
    office.forbid(["Leeds", "PRIYA", "Payroll"])
    removing = Server.drafts.change_words(office.id, [], ["Leeds"])
    expect office.helen.send(removing) fails e and e.kind is :forbidden
    office.priya.send(removing)
    expect office.thread().forbidden_words == ["Priya", "Payroll"]
  })
}

test "a name of two short parts stops each of them, but not a word that they lie in" {
  play(() => {
    (li, (helen, helen_id)) = (joined_as("li", "Li Na"), invited("Helen", :adviser))
    id = li.send(Server.conversations.ask("A warning", "What now?", helen_id))
    li.send(Server.conversations.settle(id, 1))
    office = Office { priya: li, helen, helen_id, id }
    expect office.thread().forbidden_words == ["Li", "Na"]

    office.propose(Wording { ..general, answer: "Li asked" })
    expect office.approve() fails e and e.message.contains("since it has “Li” in it")
    office.propose(Wording { ..general, answer: "disciplinary" })
    office.approve()
    expect office.thread().published?.wording.answer == "disciplinary"
  })
}

test "a list holds 50 words" {
  play(() => {
    office = after_asking()
    office.forbid_teams(49)
    expect office.forbid(["Leeds"]) fails e and e.message == "You can list up to 50 words."
  })
}

test "the names in a conversation are offered as words to keep out" {
  play(() => {
    office = after_settling()
    tab = office.open_sharing(office.priya)
    expect tab.texts(css(".suggestions button")) == ["+ Leeds", "+ Payroll"]
    tab.click("Keep out Leeds")
    expect tab.texts(css(".suggestions button")) == ["+ Payroll"]
    expect office.thread().forbidden_words == ["Priya", "Leeds"]
  })
}

test "eight words are offered, in the order that they came, and one that's picked makes room" {
  play(() => {
    office = after_settling()
    message: Message = "I asked Anna, Boris, Carla, Dev, Elif, Femi, Gita and Hugo."
    office.priya.send(Server.conversations.reply(office.id, message))
    tab = office.open_sharing(office.priya)
    expect offers(tab) == "+ Leeds + Payroll + Anna + Boris + Carla + Dev + Elif + Femi"
    tab.click("Keep out Leeds")
    expect offers(tab) == "+ Payroll + Anna + Boris + Carla + Dev + Elif + Femi + Gita"
  })
}

fn offers(tab: BrowserTab) -> Text { tab.texts(css(".suggestions button")).join(" ") }

test "a pasted list adds its good parts, and the asker is told of any others" {
  parts = [each("Leeds", "--", "x".repeat(61)), each("York", "?", "y".repeat(61))]
  play(() => {
    office = after_settling()
    tab = office.open_sharing(office.priya)
    tab.press_in(word_box, "backspace")
    tab.paste(word_box, parts.join(", "))
    good = parts.filter(it => it is "Leeds" | "York")
    expect office.thread().forbidden_words.map(it => Text(it)) == [Text("Priya")] + good
    expect tab.has_text(css(".words"), "can have up to 60 characters") == (good.size < 2)
  })
}

// ## Changes that take an answer down

test "forbidding a word that's in the published answer takes it down" {
  play(() => {
    office = after_publishing()
    office.forbid(["Leeds"])
    expect office.thread().published is not none
    office.forbid(["PARENT"])
    expect office.thread().published is none
  })
}

test "an asker is warned that forbidding a published word takes the answer down" {
  play(() => {
    office = after_publishing()
    tab = office.open_sharing(office.priya)
    type_word(tab, "parent")
    expect office.thread().published is not none
    tab.click("Save and take the answer down")
    expect tab.is_visible("Nothing is published")
  })
}

test "listing Ana leaves an answer up, and listing St Albans takes it down after a warning" {
  play(() => {
    office = after_drafting(Wording { ..general, answer: "Ask your manager in St. Albans" })
    office.approve()
    tab = office.open_sharing(office.priya)
    for word in ["Ana", "St Albans"] { type_word(tab, word) }
    expect office.thread().forbidden_words == ["Priya", "Ana"]
    expect office.thread().published is not none
    tab.click("Save and take the answer down")
    expect office.thread().published is none
  })
}

test "Cancel leaves the answer and the list as they were, whether the answer is up or retired" {
  (is_retired, question, fate) = each(
    (false, "Take the published answer down?", "stay up"),
    (true, "Take the retired answer down?", "be put back"),
  )
  play(() => {
    office = after_drafting(revealing)
    office.approve()
    if is_retired { office.retire() }
    tab = office.open_sharing(office.priya)
    tab.click("Keep out Leeds")
    expect tab.is_visible(question)
    expect tab.is_visible("It has “Leeds” in it, so it can't {fate} after this change.")
    tab.click("Cancel")
    wait(1m)
    expect office.words() == ["Priya"] and tab.count(css(".chip")) == 1 and notices(tab).is_empty()
    expect (office.thread().published is none) == is_retired
    expect office.helen.open_tab("/desk/retired").is_visible(revealing.answer) == is_retired
  })
}

// ## Keys

test "one Backspace too many leaves the list alone, and the keyboard reaches a Remove button" {
  play(() => {
    office = after_drafting(Wording { ..general, answer: "Ms Shah asked this" })
    tab = open_list(office)
    tab.type(word_box, "Yr")
    for key in ["backspace", "backspace", "backspace", "Y", "o", "r", "k", "enter"] {
      tab.press(key)
    }

    expect office.words() == ["Priya", "Shah", "York"] and tab.is_disabled("Approve and publish")
    expect office.approve() fails e and e.message.contains("since it has “Shah” in it")

    for key in ["backspace", "delete"] {
      for _ in 0..20 { tab.press(key) }
    }

    expect office.words() == ["Priya", "Shah", "York"] and tab.value(word_box) == ""
    tab.press("shift+tab")
    expect tab.is_focused("Remove: York")
    tab.press("enter")
    expect office.words() == ["Priya", "Shah"]
  })
}

table Key    | pressed: Str {
  backspace  | "backspace"
  delete     | "delete"
  left       | "left"
  right      | "right"
  up         | "up"
  down       | "down"
  home       | "home"
  end        | "end"
  enter      | "enter"
  escape     | "escape"
  space      | "space"
  comma      | ","
  letter     | "y"
  select_all | "ctrl+a"
  undo       | "ctrl+z"
}

type Keys = List<Key> where it.size <= 20

test "no keys that are pressed in the box remove or change a listed word" (keys: Keys) {
  set_time_limit(2m)
  play(() => {
    office = after_settling()
    tab = open_list(office)
    tab.focus(word_box)
    var listed = office.words()
    for key in keys + [Key.enter] {
      tab.press(key.pressed)
      expect tab.is_focused(word_box)
      now = office.words()
      expect now.size >= listed.size and now[..listed.size] == listed
      expect tab.count(css(".chip")) == now.size
      listed = now
    }
  })
}

// ## Changes that are on their way

test "words that are typed quickly on a slow line are all kept, and a lost one is reported" {
  play(() => {
    office = after_settling()
    tab = office.open_sharing(office.priya)
    tab.set_network(:late_request(2s))
    for word in ["Leeds", "Payroll"] { type_word(tab, word) }
    wait(20s)
    expect office.thread().forbidden_words.sorted() == ["Leeds", "Payroll", "Priya"]

    tab.set_network(:offline)
    type_word(tab, "York")
    wait(1m)
    expect tab.has_text(css(".words"), "Your list may not have changed.")
      and tab.count(css(".chip")) == 3
  })
}

test "an approval can't follow a word that's on its way, and will be refused" {
  play(() => {
    office = after_drafting(revealing)
    office.forbid_teams(49)
    tab = office.open_sharing(office.priya)
    tab.set_network(:late_request(5s))
    type_word(tab, "Leeds")
    if tab.is_enabled("Approve and publish") {
      tab.click("Approve and publish")
      tab.click("Publish")
    }

    wait(20s)
    expect office.thread().published is none
    expect tab.has_text(css(".words"), "You can list up to 50 words.")
  })
}

test "at every moment, a draft is judged by the list that the asker sees" {
  set_time_limit(2m)
  play(() => {
    office = after_drafting(revealing)
    if each(false, true) { office.forbid_teams(49) }
    tab = office.open_sharing(office.priya)
    tab.set_network(each(:ok, :late_request(5s), :lost_request(2), :lost_reply(2), :offline))
    type_word(tab, "Leeds")
    for _ in 0..45 {
      is_listed = tab.texts(css(".chip")).any(chip => chip.contains("Leeds"))
      expect tab.is_disabled("Approve and publish") == is_listed
      expect tab.is_visible(css("mark")) == is_listed
      expect tab.is_visible("None of the words to keep out is in this draft.") != is_listed
      wait(1s)
    }
  })
}

// ## Changes that aren't saved

fn notices(tab: BrowserTab) -> List<Text> { tab.texts(css(".toast")) }

fn is_told(tab: BrowserTab, part: Str) -> Bool { notices(tab).any(it => it.contains(part)) }

fn my_questions() -> Text { css("nav a", showing: "My questions") }

const lost_leeds = "“Leeds” may not have been saved"
const still_up = "may still be up"

// The line comes back after `gap`, and the page has time to notice.
fn come_back(tab: BrowserTab, gap: Duration) {
  wait(gap)
  tab.set_network(:ok)
  wait(20s)
}

test "a word that's lost in an outage is named in a notice, wherever the asker goes" {
  (link, gap) = (each(Text("Conversation"), my_questions()), each(20s, 35s))
  play(() => {
    office = after_settling()
    tab = open_list(office)
    tab.set_network(:offline)
    tab.click("Keep out Leeds")
    tab.click(link)
    come_back(tab, gap)
    is_lost = gap == 35s
    expect office.words().has("Leeds") != is_lost and is_told(tab, lost_leeds) == is_lost

    wait(10m)
    expect is_told(tab, lost_leeds) == is_lost
    tab.click(my_questions())
    expect tab.address() == "/questions" and is_told(tab, lost_leeds) == is_lost
    expect notices(tab).size == Int(is_lost) and not is_told(tab, still_up)
    expect tab.count("Dismiss") == Int(is_lost) and tab.screen().contains("saved") == is_lost
  })
}

const in_leeds = Wording { ..general, answer: "Even in Leeds." }

test "a lost take-down says that the answer may still be up, until it's made again" {
  play(() => {
    office = after_drafting(in_leeds)
    office.approve()
    tab = open_list(office)
    tab.set_network(:offline)
    tab.click("Keep out Leeds")
    tab.click("Save and take the answer down")
    tab.click("Conversation")
    come_back(tab, 35s)
    expect office.thread().published is not none
    expect is_told(tab, lost_leeds) and is_told(tab, still_up)

    tab.click("Public version")
    tab.click("Keep out Leeds")
    expect is_told(tab, still_up)
    tab.click("Save and take the answer down")
    expect office.thread().published is none and notices(tab).is_empty()
    expect not tab.screen().contains("may not have")
  })
}

test "a notice of a lost word outlasts a take-down by the button" {
  play(() => {
    office = after_drafting(revealing)
    office.approve()
    tab = office.open_sharing(office.priya)
    lose(tab, () => {
      tab.click("Keep out Leeds")
      tab.click("Save and take the answer down")
    })

    tab.click("Take it down")
    tab.click("Take it down now")
    expect office.thread().published is none and office.words() == ["Priya"]
    expect notices(tab).size == 1 and is_told(tab, lost_leeds)
  })
}

test "pasted text that isn't a word is named in one notice, which follows the asker" {
  play(() => {
    office = after_settling()
    tab = office.open_sharing(office.priya)
    for _ in 0..each(1, 2) { tab.paste(word_box, "York, --") }
    expect office.words() == ["Priya", "York"]
    expect notices(tab) is [notice]
      and notice.contains("“--” may not have been saved")
      and notice.contains("A word needs a letter or a digit")

    shown = notices(tab)
    tab.click(my_questions())
    expect tab.address() == "/questions" and notices(tab) == shown
  })
}

fn lose(tab: BrowserTab, make_change: fn()) {
  tab.set_network(:offline)
  make_change()
  come_back(tab, 35s)
}

fn stores(tab: BrowserTab, word: Str) -> Bool {
  TabStorageArea.all.any(area => {
    tab.stored_keys(area).any(key => (tab.stored(area, key) else "").contains(word))
  })
}

test "a notice stays until each of its words is saved, on the list that it was meant for" {
  play(() => {
    office = after_settling()
    _ = office.priya.send(Server.conversations.ask("Pay", "When?", none))
    tab = open_list(office)
    lose(tab, () => tab.paste(word_box, "Leeds, York"))
    lose(tab, () => tab.click("Remove: Shah"))
    type_word(tab, "Hull")
    expect notices(tab).size == 2 and is_told(tab, "“Leeds” and “York” may not have been saved")
    expect is_told(tab, "“Shah” may not have been removed")

    tab.click("Remove: Shah")
    type_word(tab, "YORK")
    expect notices(tab).size == 1 and is_told(tab, lost_leeds)
    lose(tab, () => type_word(tab, "Leeds"))
    expect notices(tab).size == 1

    tab.click(my_questions())
    tab.click("Pay")
    tab.click("Public version")
    type_word(tab, "Leeds")
    tab.click("See list")
    expect tab.address() == "/conversations/{office.id}?part=sharing" and is_told(tab, lost_leeds)
    type_word(tab, "Leeds")
    expect notices(tab).is_empty() and not stores(tab, "Leeds")
  })
}

test "a refused word is named until that's dismissed, even after a reload" {
  play(() => {
    office = after_settling()
    office.forbid_teams(48)
    tab = open_list(office)
    tab.click("Keep out Leeds")
    tab.reload()
    expect is_told(tab, lost_leeds) and is_told(tab, "You can list up to 50 words.")
    tab.click("Dismiss")
    expect notices(tab).is_empty() and not stores(tab, "Leeds")
    tab.reload()
    expect notices(tab).is_empty()
  })
}

test "notices that were stored in the first format are still shown" {
  play(() => {
    office = after_settling()
    tab = office.open_sharing(office.priya)
    type_word(tab, "--")
    key = tab.stored_keys(:session).first_where(it => it.contains("unsaved-words")) else never
    stored = """
      [\{"id":1,"conversation_id":"ID","added":["Leeds"],"takes_down":"published","problem":""},
      \{"id":2,"conversation_id":"ID","added":["York"],"takes_down":"retired","problem":"Full."},
      \{"id":3,"conversation_id":"ID","added":[],"removed":["Priya"],"takes_down":"nothing"}]
      """
    tab.store(:session, key, stored.replace("ID", office.id), is_heard: false)
    tab.reload()
    expect notices(tab).size == 3 and is_told(tab, "“Priya” may not have been removed")
    expect notices(tab).count(it => it.contains("taken down")) == 2
    expect notices(tab).any(it => it.contains(lost_leeds) and it.contains(still_up))
    expect notices(tab).any(it => it.contains("“York”") and it.contains("be put back. Full."))
    tab.click("Keep out Leeds")
    expect notices(tab).size == 2 and not is_told(tab, lost_leeds)
  })
}

test "a notice comes even if the browser can store nothing" {
  play(() => {
    tab = open_list(after_settling())
    tab.set_storage_full(true)
    lose(tab, () => {
      tab.click("Keep out Leeds")
      expect tab.count(css(".chip")) == 3
    })

    expect is_told(tab, lost_leeds) and tab.count(css(".chip")) == 2
    tab.click("Keep out Leeds")
    expect notices(tab).is_empty()
  })
}

test "a notice is hidden while the session has ended, and a sign-out erases it" {
  play(() => {
    tab = open_list(after_settling())
    lose(tab, () => tab.click("Keep out Leeds"))
    disable("priya")
    wait(5s)
    enable("priya")
    wait(5s)
    expect tab.is_visible("Your session has ended.") and not tab.screen().contains("Leeds")
    sign_in_by_form(tab, "priya", "a-password")
    expect is_told(tab, lost_leeds)

    tab.click("Account")
    tab.click("Sign out")
    expect not tab.screen().contains("Leeds")
    sign_in_by_form(tab, "priya", "a-password")
    expect notices(tab).is_empty() and not stores(tab, "Leeds")
  })
}

test "a lost take-down of a retired answer says that it could still be put back" {
  play(() => {
    office = after_drafting(in_leeds)
    office.approve()
    office.retire()
    tab = open_list(office)
    lose(tab, () => {
      tab.click("Keep out Leeds")
      tab.click("Save and take the answer down")
    })

    expect is_told(tab, lost_leeds) and is_told(tab, "could still be put back")
  })
}

type Deed = pick | enter | remove | take_down | too_long
type Trouble = offline | lost_request | lost_reply | late_request | server_down
type Move = other_part | questions | answers | conversation | no_such_page | reload | linger
type Moves = List<Move> where it.size <= 3

fn make(tab: BrowserTab, office: Office, moves: Moves) {
  for move in moves {
    match move {
      :other_part => if tab.is_visible("Conversation") { tab.click("Conversation") }
      :questions => if tab.is_visible(css("nav")) { tab.click(my_questions()) }
      :answers => if tab.is_visible(css("nav")) { tab.click("Answers") }
      :conversation => tab.visit("/conversations/{office.id}")
      :no_such_page => tab.visit("/nowhere")
      :reload => tab.reload()
      :linger => wait(10s)
    }
  }
}

test "whatever goes wrong and wherever she goes, a change is saved or a notice names it" (
  deed: Deed,
  trouble: Trouble,
  during: Moves,
  later: Moves,
) {
  set_time_limit(5m)
  play(() => {
    office = after_publishing()
    tab = open_list(office)
    match trouble {
      :offline => tab.set_network(:offline)
      :lost_request => tab.set_network(:lost_request(1_000), only: "change_words", optional: true)
      :lost_reply => tab.set_network(:lost_reply(1_000), only: "change_words", optional: true)
      :late_request => tab.set_network(:late_request(1m), only: "change_words", optional: true)
      :server_down => kill()
    }

    word: Text = match deed {
      :pick => "Leeds"
      :enter => "York"
      :remove => "Shah"
      :take_down => "parent"
      :too_long => "x".repeat(61)
    }

    match deed {
      :pick => tab.click("Keep out Leeds")
      :remove => tab.click("Remove: Shah")
      else => type_word(tab, word)
    }

    if deed is :take_down { tab.click("Save and take the answer down") }

    // No page can be loaded without a server.
    can_load = trouble is not :offline | :server_down
    make(
      tab,
      office,
      during.filter(it => can_load or it is not :conversation | :no_such_page | :reload),
    )
    wait(45s)
    if trouble is :server_down { start([]) }
    come_back(tab, 0s)
    make(tab, office, later)

    is_saved = office.words().has(word) != (deed is :remove)
    expect is_saved or is_told(tab, "“{word}”")
    if deed is :take_down {
      expect office.thread().published is none or is_told(tab, still_up)
    }
  })
}

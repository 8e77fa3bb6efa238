// Data that the first release saved, when a word wasn't yet found through spaces and marks, and
// there were no take-down links or retired answers to put back.
import calls { Seen }
import test_tabs { BrowserTab, css, open_tab }
import server/members
import server/private_rows { Private }
import server/rules
import server/saved_state
import server/scenarios { kill, main_host, start }
import server/store
import ../share/forbidden { Word }
import ../share/wording { Wording }
import ./account { signed_in }
import ./answers
import ./conversations
import ./drafts
import ./main { play }
import ./office { first_message, general, retirement }
import ./state { Answer, Conversation, Entry, Proposal, UserName }

with scenarios, test_tabs

// The first release's tables. With no rules, they can be given a row that today's would refuse.
type OlderState {
  names: store.Table<Text, UserName> = store.Table(),
  conversations: store.Table<Text, Private<Conversation>> = store.Table(),
  entries: store.Table<(Text, Int), Private<Entry>> = store.Table(),
  read_counts: store.Table<(Text, Text), Int> = store.Table(),
  answers: store.Table<Text, Answer> = store.Table(),
  thanks: store.Table<(Text, Text), Bool> = store.Table(),
}

OlderState is store.Tables

OlderState is saved_state.Stored {
  keeps_members = true
  keeps_jobs = true

  fn rules(_before: OlderState, _after: OlderState, edit _tx: saved_state.Tx) {}
}

const older_database = saved_state.Database<OlderState>.new()

// Priya's answer with "St. Albans" is up, though she had listed "St Albans". Li Na's list started
// with her whole name.
fn write_older_data() {
  wording = Wording { ..general, answer: "Ask in St. Albans." }
  proposal = Proposal { number: 1, wording, previous: none, status: :approved }
  with saved_state.Store = older_database.open(state.store_options) {
    password = members.hash_password("a-password", older_database)
    older_database.change(rules.no_caller(), (db, tx) => {
      asker_id = members.add_account(edit tx, "priya@example.com", password, older_database).id
      forbidden_words: List<Word> = ["Priya", "St Albans"]
      asked = Conversation { asker_id, adviser_id: none, subject: "Dad", forbidden_words, proposal }
      entry = Entry { author_id: asker_id, at: tx.now, event: :said(first_message) }
      db.names.insert(asker_id, "Priya")
      db.conversations.insert("older", Private("older", asked))
      db.entries.insert(("older", 0), Private("older", entry))
      db.answers.insert("older", Answer { public_id: "public", wording, published_at: tx.now })

      li_id = members.add_account(edit tx, "li@example.com", password, older_database).id
      by_li = Conversation {
        asker_id: li_id,
        adviser_id: none,
        subject: "Pay",
        forbidden_words: ["Li Na"],
      }

      db.names.insert(li_id, "Li Na")
      db.conversations.insert("li", Private("li", by_li))
      db.entries.insert(("li", 0), Private("li", Entry { ..entry, author_id: li_id }))
    })
  }
}

// Starts today's server on that data, and opens Priya's answer.
fn after_upgrading() -> BrowserTab {
  kill()
  main_host().edit_disk(disk => disk.files.retain((path, _) => not path.contains("data/")))
  main_host().run_function(() => write_older_data())
  start([])
  signed_in("priya").open_tab("/conversations/older?part=sharing")
}

test "an older answer stays up until its list changes, and the asker is warned of any change" {
  play(() => {
    tab = after_upgrading()
    if each(true, false) {
      tab.click("Keep out Leeds")
    } else {
      tab.click(css(".chip:nth-child(1) .chip-remove"))
    }

    expect tab.has_text(css("dialog"), "It has “St Albans” in it")
    expect tab.is_visible("Published for everyone")
    tab.click("Save and take the answer down")
    expect tab.is_visible("Nothing is published")
  })
}

test "an older answer stays up if the word that it has is taken off the list" {
  play(() => {
    tab = after_upgrading()
    tab.click(css(".chip:nth-child(2) .chip-remove"))
    expect tab.count(css(".chip")) == 1 and tab.is_visible("Published for everyone")
  })
}

test "an older answer can have a take-down link" {
  play(() => {
    tab = after_upgrading()
    tab.click("Get a take-down link")
    secret = tab.value("Your take-down link").cut('#').1 else never
    open_tab("/take-down#{secret}", browser: "home").click("Take it down")
    tab.reload()
    expect tab.is_visible("Nothing is published")
  })
}

test "an older answer can be retired and put back, until its list changes" {
  play(() => {
    _ = after_upgrading()
    admin = signed_in("admin")
    answer = admin.send(Server.answers.one("public"))
    retiring = retirement("public", answer.wording)
    admin.send(retiring)
    admin.send(Server.answers.put_back("public", Seen.of(answer.wording)))
    expect admin.send(Server.answers.one("public")) == answer

    admin.send(retiring)
    signed_in("priya").send(Server.drafts.change_words("older", ["Leeds"], []))
    expect admin.send(Server.answers.recently_retired()).is_empty()
  })
}

test "a list that started under the older rule for names is as it was" {
  play(() => {
    _ = after_upgrading()
    expect signed_in("li").send(Server.conversations.thread("li")).forbidden_words == ["Li Na"]
  })
}

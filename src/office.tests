// The situations that many scenes begin from, and the steps that they share.
import calls { Edit, ExportCall, Seen }
import test_tabs { BrowserTab }
import server/scenarios { TestClient }
import ../share/forbidden { Word }
import ../share/wording { Wording }
import ./account { joined }
import ./answers
import ./conversations { Proposal, Thread }
import ./drafts { Reason }
import ./people { invited }

// Priya has asked Helen, who is an adviser, the question whose id is `id`.
pub data Office { priya: TestClient, helen: TestClient, helen_id: Text, id: Text }

pub const first_message = "My father in Leeds is ill. Can I take a week off from the Payroll team?"

pub fn after_asking() -> Office {
  (priya, (helen, helen_id)) = (joined("Priya"), invited("Helen", :adviser))
  id = priya.send(Server.conversations.ask("Time off for Dad", first_message, helen_id))
  Office { priya, helen, helen_id, id }
}

pub fn after_settling() -> Office {
  office = after_asking()
  office.helen.send(Server.conversations.reply(office.id, "Yes, five days are paid."))
  office.helen.send(Server.conversations.settle(office.id, 2))
  office
}

pub const general = Wording {
  topic: :leave,
  question: "Can I take time off to care for a parent?",
  answer: "Yes, five days a year are paid.",
}

pub const revealing = Wording { ..general, answer: "Yes, even in LEEDS." }

pub fn after_drafting(wording: Wording) -> Office {
  office = after_settling()
  office.propose(wording)
  office
}

pub fn after_publishing() -> Office {
  office = after_drafting(general)
  office.approve()
  office
}

// Priya has one conversation for each of these published answers. `id` is the last one's.
pub fn stocked(wordings: [Wording]) -> Office {
  var office = after_asking()
  for i, wording in wordings {
    if i > 0 {
      office.id = office.priya.send(Server.conversations.ask("More", "And?", office.helen_id))
    }

    office.priya.send(Server.conversations.settle(office.id, 1))
    office.propose(wording)
    scenarios.wait(1s)
    office.approve()
  }

  office
}

// Four answers to search in, which tests call A, B, C and D.
pub const everyday: List<Wording> = [
  Wording {
    topic: :leave,
    question: "How much annual leave can I carry over?",
    answer: "Up to five days. They will lapse in March.",
  },
  Wording {
    topic: :pay,
    question: "What sick pay do I get?",
    answer: "Full pay for six weeks of illness.",
  },
  Wording {
    topic: :conduct,
    question: "How do I report bullying?",
    answer: "Write to any adviser. It counts as misconduct.",
  },
  Wording {
    topic: :general,
    question: "How much notice do I give?",
    answer: "Three months. We pay for unused holiday when you leave.",
  },
]

// Gives a text such as "AD" for questions of those.
pub fn lettered(questions: [Text]) -> Text {
  positions = questions.map(question => everyday.find_where(it => it.question == question))
  positions.map(at => ["A", "B", "C", "D"][at else panic("not an everyday question")]).join("")
}

// The conversation as Priya sees it now.
pub fn Office.thread(self) -> Thread { @priya.send(Server.conversations.thread(@id)) }

pub fn Office.seen(self) -> Seen<Proposal> { Seen.of(@thread().proposal else panic("no draft")) }

pub fn Office.propose(self, wording: Wording) {
  change = Edit.of(@thread().proposal?.wording, some(wording))
  _ = @helen.send(Server.drafts.propose(@id, change))
}

pub fn Office.approve(self) { @priya.send(Server.drafts.approve(@id, @seen())) }

// Returns the secret of a take-down link.
pub fn Office.new_link(self) -> Text { @priya.send(Server.drafts.new_take_down_link(@id)) }

pub fn Office.public_id(self) -> Text { @thread().published?.public_id else panic("not published") }

pub fn Office.open_as(self, person: TestClient) -> BrowserTab {
  person.open_tab("/conversations/{@id}")
}

pub fn Office.open_sharing(self, person: TestClient) -> BrowserTab {
  person.open_tab("/conversations/{@id}?part=sharing")
}

// ## Forbidden words

pub fn Office.words(self) -> List<Text> { @thread().forbidden_words.map(it => Text(it)) }

pub fn Office.forbid(self, words: List<Word>) {
  @priya.send(Server.drafts.change_words(@id, words, []))
}

pub fn Office.forbid_teams(self, count: Size) {
  @forbid(List.filled_by(count, i => Word.of("Team {i}") else never))
}

pub const word_box = "Add a word"

pub fn type_word(tab: BrowserTab, word: Str) {
  tab.type(word_box, word)
  tab.press("enter")
}

// ## Retiring

pub fn retirement(public_id: Text, seen: Wording, reason: Reason = "") -> ExportCall<()> {
  Server.answers.retire(public_id, Seen.of(seen), reason)
}

// The call that retires the answer that's up now, for any adviser to send.
pub fn Office.retirement(self, reason: Reason = "") -> ExportCall<()> {
  up = @thread().published else panic("not published")
  retirement(up.public_id, up.wording, reason: reason)
}

pub fn Office.retire(self, reason: Reason = "") { @helen.send(@retirement(reason: reason)) }

// The asker can take their answer down at any time, which includes when the server has no room.
import runtime
import server/scenarios { anonymous, kill, main_host, set_disk_fault, start, wait }
import ../share/forbidden { Word }
import ../share/wording { Wording }
import ./answers
import ./conversations
import ./drafts
import ./main { play }
import ./office { Office, after_publishing, general }

with scenarios

type Shortage = memory | disk

fn run_out_of(shortage: Shortage) {
  match shortage {
    :memory => runtime.simulate_memory_shortage(true)
    :disk => main_host().edit_disk(disk => { disk.free_bytes = 0 })
  }
}

// A take-down frees a short answer, and has to write 50 long words and two long drafts again.
fn with_largest_row() -> Office {
  office = after_publishing()
  words = List.filled_by(50, i => Word.of("{i.zero_pad(2)}{"𠀁".repeat(58)}") else never)
  office.priya.send(Server.drafts.change_words(office.id, words, ["Priya"]))
  for _ in 0..2 {
    office.propose(Wording { ..general, question: "𠀀".repeat(200), answer: "𠀀".repeat(5_000) })
  }

  office
}

type Way = signed_in | by_link | by_word

fn Way.take_down(self, office: Office, secret: Text) {
  match self {
    :signed_in => office.priya.send(Server.drafts.take_down(office.id))
    :by_link => anonymous().send(Server.drafts.take_down_by_link(secret))
    :by_word => {
      replaced = office.thread().forbidden_words[0]
      office.priya.send(Server.drafts.change_words(office.id, ["parent"], [replaced]))
    }
  }
}

test "an answer comes down while the store is too full to take a message" {
  (shortage, way) = (each(Shortage.memory, :disk), each(Way.signed_in, :by_link, :by_word))
  play(() => {
    office = with_largest_row()
    secret = office.new_link()
    run_out_of(shortage)
    replying = Server.conversations.reply(office.id, "é".repeat(5_000))
    expect office.priya.post_call(replying).status() == 507

    way.take_down(office, secret)
    Way.by_link.take_down(office, secret)  // It still says that the answer is down.
    kill()
    start([])
    expect office.thread().published is none and office.seen().value.status is :declined
  })
}

test "an adviser can retire the longest answer while the store is too full to take a message" {
  play(() => {
    office = with_largest_row()
    office.approve()
    retiring = office.retirement()
    run_out_of(each(Shortage.memory, :disk))
    office.helen.send(retiring)
    expect office.thread().published is none
  })
}

test "a retired answer is kept down while the store is too full to take a message" {
  (shortage, way) = (each(Shortage.memory, :disk), each(Way.signed_in, :by_link, :by_word))
  play(() => {
    office = with_largest_row()
    secret = office.new_link()
    office.retire()
    run_out_of(shortage)
    way.take_down(office, secret)
    expect office.helen.send(Server.answers.recently_retired()).is_empty()
  })
}

// The store lets a change through if it removes a row, so only this one needs `allow_when_full`.
test "with the disk full, a take-down declines the revision of a retired answer" {
  play(() => {
    office = with_largest_row()
    office.retire(reason: "Out of date.")
    secret = office.new_link()
    wait(each(0h, 169h))  // After a week it has no row to remove.
    run_out_of(:disk)
    each(Way.signed_in, :by_link).take_down(office, secret)
    expect office.seen().value.status is :declined
  })
}

test "with memory short, many words at once are refused whole, and a take-down still works" {
  play(() => {
    office = after_publishing()
    run_out_of(:memory)
    var words = List.filled_by(48, i => Word.of("{i}".pad_end(60, 'x')) else never)
    words.push("parent")
    expect office.priya.post_call(Server.drafts.change_words(office.id, words, [])).status() == 507
    expect office.thread().forbidden_words == ["Priya"]
    office.priya.send(Server.drafts.take_down(office.id))
    expect office.thread().published is none
  })
}

test "if the disk takes no write at all, the asker is told, and a later try works" {
  play(() => {
    office = after_publishing()
    taking_down = Server.drafts.take_down(office.id)
    set_disk_fault(:full)
    expect office.priya.post_call(taking_down).status() == 507
    expect office.thread().published?.wording == general
    set_disk_fault(:ok)
    office.priya.send(taking_down)
    expect office.thread().published is none
  })
}

import calls { Seen }
import test_tabs
import server/scenarios { Checkpoint, checkpoint, kill, last_as_reply, start, wait }
import ./account { joined }
import ./answers
import ./conversations
import ./main { play }
import ./office { after_asking, after_drafting, after_publishing, general }
import ./people { demote, invited }

with scenarios

fn mail_count(since: Checkpoint, name: Str) -> Int {
  since.outgoing_calls("MAIL {name}@example.com").size
}

test "two unread replies bring one mail, even after a restart, and it gives nothing away" {
  play(() => {
    (office, since) = (after_asking(), checkpoint())
    for _ in 0..2 {
      office.helen.send(Server.conversations.reply(office.id, "Yes."))
    }

    office.helen.send(Server.inbox.mark_read(office.id, 3))
    kill()
    start([])
    wait(9m)
    expect mail_count(since, "priya") == 0
    wait(10m)
    expect mail_count(since, "priya") == 1 and mail_count(since, "helen") == 0
    sent = last_as_reply(since.outgoing_calls("MAIL priya@example.com"))
    expect sent.body.lines() == ["Sign in to read it:", "", "https://app.example"]
  })
}

test "a question to the team is mailed to each adviser, and one to Helen only to her" {
  play(() => {
    (priya, (_, helen_id), _) =
      (joined("Priya"), invited("Helen", :adviser), invited("Omar", :adviser))
    since = checkpoint()
    _ = priya.send(Server.conversations.ask("Pay", "When?", none))
    _ = priya.send(Server.conversations.ask("Leave", "How much?", helen_id))
    wait(20m)
    expect ["priya", "helen", "omar"].map(name => mail_count(since, name)) == [0, 2, 1]
  })
}

test "an asker is told of a draft" {
  play(() => {
    (office, since) = (after_asking(), checkpoint())
    office.priya.send(Server.conversations.settle(office.id, 1))
    office.propose(general)
    wait(20m)
    expect mail_count(since, "priya") == 1
  })
}

test "putting an answer back brings no mail, even just after a message, and holds none up" {
  has_later_message = each(false, true)
  play(() => {
    (office, (omar, _)) = (after_publishing(), invited("Omar", :adviser))
    (id, since) = (office.public_id(), checkpoint())
    omar.send(office.retirement())
    office.helen.send(Server.conversations.reply(office.id, "That was a slip."))
    office.priya.send(Server.conversations.reply(office.id, "Never mind."))
    for person in [copy office.priya, copy office.helen] {
      person.send(Server.inbox.mark_read(office.id, office.thread().posts.size))
    }

    omar.send(Server.answers.put_back(id, Seen.of(general)))
    if has_later_message {
      office.helen.send(Server.conversations.reply(office.id, "It's back."))
    }

    wait(1h)
    expect ["priya", "helen"].map(name => mail_count(since, name)) == [Int(has_later_message), 0]
  })
}

test "mail doesn't tell an adviser who has been demoted that the asker has written again" {
  play(() => {
    (office, since) = (after_asking(), checkpoint())
    office.helen.send(Server.inbox.mark_read(office.id, 1))
    office.priya.send(Server.conversations.reply(office.id, "Are you there?"))
    demote("helen")
    office.priya.send(Server.conversations.settle(office.id, 2))
    wait(20m)
    expect mail_count(since, "helen") == 0
  })
}

test "once a question has been picked up, only its adviser is mailed about it" {
  play(() => {
    (priya, (helen, _), _) =
      (joined("Priya"), invited("Helen", :adviser), invited("Omar", :adviser))
    since = checkpoint()
    helen.send(Server.advisers.pick_up(priya.send(Server.conversations.ask("Pay", "When?", none))))
    wait(20m)
    expect mail_count(since, "helen") == 1 and mail_count(since, "omar") == 0
  })
}

test "an asker who reads and approves a draft isn't mailed about it" with test_tabs {
  play(() => {
    (office, since) = (after_drafting(general), checkpoint())
    tab = office.open_as(office.priya)
    for button in ["Review the draft", "Approve and publish", "Publish"] { tab.click(button) }
    wait(20m)
    expect mail_count(since, "priya") == 0
  })
}

test "a message gets its own ten minutes, if the one before it has been read" {
  play(() => {
    (office, since) = (after_asking(), checkpoint())
    office.helen.send(Server.inbox.mark_read(office.id, 1))
    wait(9m)
    office.priya.send(Server.conversations.reply(office.id, "One more thing."))
    wait(9m)
    expect mail_count(since, "helen") == 0
    wait(2m)
    expect mail_count(since, "helen") == 1
  })
}

type Step = helen_writes | priya_writes | priya_reads | nothing

test "mail comes just when another's message has been unread for ten minutes" {
  chosen = [each(0..4), each(0..4), each(0..4)].map(i => Step.all[i])
  steps = [Step.helen_writes] + chosen + List.filled(3, Step.nothing)
  play(() => {
    (office, since) = (after_asking(), checkpoint())

    // For each message that Priya hasn't read: its step, and how many mails she'd had by then.
    var unread = List<(Int, Int)>()
    for now, step in steps {
      mailed = mail_count(since, "priya")
      match step {
        :helen_writes => {
          office.helen.send(Server.conversations.reply(office.id, "Yes."))
          unread.push((now, mailed))
        }
        :priya_writes => office.priya.send(Server.conversations.reply(office.id, "And?"))
        :priya_reads => {
          office.priya.send(Server.inbox.mark_read(office.id, office.thread().posts.size))
          unread.clear()
        }
        :nothing => {}
      }

      wait(4m)
      overdue = unread.filter(((written, _)) => 4m * (now + 1 - written) > 10m)
      expect overdue.all(((_, had)) => mail_count(since, "priya") > had)
      expect mail_count(since, "priya") <= mailed + min(1, overdue.size)
    }
  })
}

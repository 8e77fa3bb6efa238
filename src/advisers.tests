import tasks
import server/scenarios
import ./account { joined }
import ./conversations
import ./main { play }
import ./office { Office, after_asking }
import ./people { invited }

with scenarios

test "every adviser can read a question to the team, until one of them picks it up" {
  play(() => {
    (helen, omar) = (invited("Helen", :adviser).0, invited("Omar", :adviser).0)
    id = joined("Priya").send(Server.conversations.ask("Pay", "When?", none))
    expect omar.send(Server.conversations.thread(id)).side is :onlooker
    expect omar.send(Server.conversations.reply(id, "Soon.")) fails e
      and e.message == "Pick up this question first."
    expect omar.send(Server.conversations.settle(id, 1)) fails e and e.kind is :forbidden
    expect joined("Marek").send(Server.advisers.pick_up(id)) fails e and e.kind is :not_found

    helen.send(Server.advisers.pick_up(id))
    expect helen.send(Server.conversations.thread(id)).side is :adviser
    expect omar.send(Server.conversations.thread(id)) fails e and e.kind is :not_found
  })
}

test "of three advisers who pick up a question at once, one gets it" {
  // A simulation tries about ten orders for each choice of these, which are in milliseconds.
  delays = [each(0..3), each(0..3), each(0..3)]
  play(() => {
    team = ["Helen", "Omar", "Ines"].map(name => invited(name, :adviser).0)
    priya = joined("Priya")
    id = priya.send(Server.conversations.ask("Pay", "When?", none))
    simulate(only: [], () => {
      replies = tasks.map_index(team.size, i => {
        scenarios.wait(1ms * delays[i])
        team[i].post_call(Server.advisers.pick_up(id))
      })

      expect replies.count(reply => reply.contains("Another adviser may have picked it up")) == 2
      expect priya.send(Server.conversations.thread(id)).posts.size == 2
      for i, adviser in team {
        expect adviser.post_call(Server.conversations.thread(id)).status() == replies[i].status()
      }
    })
  })
}

test "an adviser can't pick up their own question, or move it to themselves" {
  play(() => {
    (helen, helen_id) = invited("Helen", :adviser)
    id = helen.send(Server.conversations.ask("Pay", "When?", none))
    for call in [Server.advisers.pick_up(id), Server.advisers.move_to(id, helen_id)] {
      expect helen.send(call) fails e and e.message == "You can't advise on your own question."
    }
  })
}

test "only the asker moves a conversation, only to an adviser, and the old one is shut out" {
  play(() => {
    Office { priya, helen, id, .. } = after_asking()
    ((omar, omar_id), (_, marek_id)) = (invited("Omar", :adviser), invited("Marek"))
    expect helen.send(Server.advisers.move_to(id, omar_id)) fails e and e.kind is :forbidden
    expect priya.send(Server.advisers.move_to(id, marek_id)) fails e and e.kind is :invalid
    priya.send(Server.advisers.move_to(id, omar_id))
    expect omar.send(Server.conversations.thread(id)).posts[1].event == :moved_to("Omar")
    expect helen.send(Server.conversations.thread(id)) fails e and e.kind is :not_found
  })
}

test "a question that its asker settles before anyone picks it up is closed to the team" {
  play(() => {
    (priya, (helen, _)) = (joined("Priya"), invited("Helen", :adviser))
    id = priya.send(Server.conversations.ask("Pay", "When?", none))
    priya.send(Server.conversations.settle(id, 1))
    expect helen.send(Server.conversations.thread(id)) fails e and e.kind is :not_found
    expect helen.send(Server.advisers.pick_up(id)) fails e and e.kind is :not_found
    expect priya.send(Server.conversations.reply(id, "Hello?")) fails e
      and e.message.contains("No adviser would see this")
    priya.send(Server.conversations.reopen(id))
    helen.send(Server.advisers.pick_up(id))
  })
}

import calls { Seen }
import server/access_test { Customer }
import server/scenarios { Reply, TestClient, anonymous, as_user }
import server/two_worlds
import ../share/wording { Wording }
import ./account { joined, signed_in }
import ./advisers
import ./answers
import ./conversations { Proposal }
import ./drafts
import ./groups
import ./inbox
import ./main { play }
import ./office {
  Office, after_asking, after_drafting, after_publishing, after_settling, general, revealing,
}
import ./people { demote, invited }

// This fails if a user can see or change what's another's, or use what's only for staff. It finds
// each export by itself, and the list says what the app is meant to share.
test "each route keeps users apart" with scenarios {
  set_time_limit(5m)
  access_test.run(play, set_up_users, [
    :shared("/_calls/account/join"),
    :shared("/_calls/reset/*"),
    :shared("/_calls/advisers/list"),
    :shared(
      "/_calls/answers/browse /_calls/answers/related /_calls/answers/one /_calls/answers/set_helped"
    ),
    // Anyone may choose any adviser.
    :shared_input("/_calls/advisers/move_to /_calls/conversations/ask", "adviser_id"),
    // A take-down link works for whoever has it.
    :shared_input("/_calls/drafts/take_down_by_link", "secret"),
  ])
}

// The test above lets a `:shared` route send anything. This one plays a scene twice, changing only
// a secret, and fails if any route then sends an outsider something different.
test "only the team can tell what an employee's email address is" with scenarios {
  set_time_limit(5m)
  two_worlds.run(play, worlds => {
    (admin, (bo, _)) = (signed_in("admin"), invited("bo"))
    _ = worlds.secretly_either(
      owner: admin,
      outsiders: [bo, anonymous()],
      () => admin.post_call(Server.people.invite("Ann", "ann@example.com", :employee)),
      () => admin.post_call(Server.people.invite("Ann", "amy@example.com", :employee)),
    )
  })
}

test "no colleague, other adviser or admin can tell that someone has asked Helen" with scenarios {
  set_time_limit(5m)
  two_worlds.run(play, worlds => {
    (priya, (_, helen_id)) = (joined("Priya"), invited("Helen", :adviser))
    _ = worlds.secretly(
      owner: priya,
      outsiders: [joined("Marek"), invited("Omar", :adviser).0, signed_in("admin")],
      () => priya.post_call(Server.conversations.ask("Bullying", "It's my manager.", helen_id)),
    )
  })
}

test "nobody can tell that an adviser who leaves had a question waiting" with scenarios {
  set_time_limit(5m)
  two_worlds.run(play, worlds => {
    (priya, (_, helen_id), admin) =
      (joined("Priya"), invited("Helen", :adviser), signed_in("admin"))
    outsiders = [invited("Omar", :adviser).0, copy admin]
    _ = worlds.secretly(
      owner: priya,
      outsiders: outsiders,
      () => priya.post_call(Server.conversations.ask("Bullying", "It's my manager.", helen_id)),
    )
    _ = admin.post_call(Server.people.set_disabled(helen_id, true))
    for outsider in outsiders { _ = outsider.post_call(Server.people.withdraw(helen_id)) }
  })
}

test "a reader can't tell that a revision is waiting, or which words are forbidden" with scenarios {
  set_time_limit(5m)
  two_worlds.run(play, worlds => {
    (office, readers) = (after_publishing(), [joined("Marek"), signed_in("admin")])
    _ = worlds.secretly(owner: office.priya, outsiders: readers, () => {
      office.propose(revealing)
      office.priya.post_call(Server.drafts.change_words(office.id, ["Leeds"], []))
    })

    try_putting_back(readers, office.public_id())
  })
}

// A two-worlds test can't make up this call by itself.
fn try_putting_back(outsiders: [TestClient], public_id: Text) {
  for outsider in outsiders {
    _ = outsider.post_call(Server.answers.put_back(public_id, Seen.of(general)))
  }
}

test "not even the adviser can tell that the asker has looked in and got a link" with scenarios {
  set_time_limit(5m)
  two_worlds.run(
    play,
    worlds => {
      office = after_publishing()
      office.propose(revealing)
      office.helen.send(Server.drafts.withdraw(office.id, office.seen()))
      outsiders = [copy office.helen, signed_in("admin"), anonymous()]
      _ = worlds.secretly(owner: office.priya, outsiders: outsiders, () => {
        office.priya.send(Server.inbox.mark_read(office.id, 7))
        office.priya.post_call(Server.drafts.new_take_down_link(office.id))
      })

      try_putting_back(outsiders, office.public_id())
    },
    except: ["POST /_calls/drafts/take_down_by_link"],
  )  // The test would hand them the secret.
}

test "a reader can't tell who asked for a published answer, or who advised" with scenarios {
  set_time_limit(5m)
  two_worlds.run(play, worlds => {
    (first, second) = two_alike()
    readers = [joined("Marek"), signed_in("admin")]
    _ = worlds.secretly_either(
      owner: first.priya,
      outsiders: readers,
      () => first.priya.post_call(Server.drafts.approve(first.id, first.seen())),
      () => second.priya.post_call(Server.drafts.approve(second.id, second.seen())),
    )

    for reader in readers {
      shelf = reader.send(Server.answers.browse("", none, :newest, 1))
      expect shelf.total == 1
      try_putting_back([copy reader], shelf.answers[0].id)
    }
  })
}

test "an adviser can't tell who asked or advised from a retired answer, or by putting it back"
    with scenarios {
  set_time_limit(5m)
  two_worlds.run(play, worlds => {
    (first, second) = two_alike()
    admin = signed_in("admin")
    _ = worlds.secretly_either(
      owner: first.priya,
      outsiders: [copy admin],
      () => publish_and_retire(first),
      () => publish_and_retire(second),
    )

    [retired] = admin.send(Server.answers.recently_retired()) else panic("one is listed")
    admin.send(Server.answers.put_back(retired.id, Seen.of(general)))
    for office in [first, second] { _ = admin.post_call(Server.people.withdraw(office.helen_id)) }
  })
}

// Two askers, with different advisers, each have the same draft waiting.
fn two_alike() -> (Office, Office) {
  (first, ines, (omar, omar_id)) = (after_settling(), joined("Ines"), invited("Omar", :adviser))
  id = ines.send(Server.conversations.ask("Mum", "May I?", omar_id))
  ines.send(Server.conversations.settle(id, 1))
  second = Office { priya: ines, helen: omar, helen_id: omar_id, id }
  first.propose(general)
  second.propose(general)
  (first, second)
}

fn publish_and_retire(office: Office) -> Reply {
  office.approve()
  office.helen.post_call(office.retirement(reason: "Out of date."))
}

test "only the team can tell what the groups are, while no answer has their words" with scenarios {
  set_time_limit(5m)
  two_worlds.run(play, worlds => {
    (helen, _) = invited("Helen", :adviser)
    _ = worlds.secretly(
      owner: helen,
      outsiders: [joined("Marek"), anonymous()],
      () => helen.post_call(Server.groups.add(["holiday", "vacation"])),
    )
  })
}

// ## People who could once read the conversation, and so know its id

test "an adviser learns nothing more once the asker has moved to another" with scenarios {
  set_time_limit(5m)
  two_worlds.run(play, worlds => {
    (office, (omar, omar_id)) = (after_asking(), invited("Omar", :adviser))
    office.helen.send(Server.inbox.mark_read(office.id, 1))
    office.priya.send(Server.advisers.move_to(office.id, omar_id))
    moved = Office { ..office, helen: omar, helen_id: omar_id }
    _ = worlds.secretly(owner: office.priya, outsiders: [copy office.helen], () => carry_on(moved))
  })
}

test "an adviser learns nothing more once they've been demoted" with scenarios {
  set_time_limit(5m)
  two_worlds.run(play, worlds => {
    office = after_drafting(general)
    office.helen.send(Server.inbox.mark_read(office.id, 4))
    demote("helen")
    _ = worlds.secretly(owner: office.priya, outsiders: [copy office.helen], () => {
      office.priya.send(Server.drafts.decline(office.id, office.seen(), "Helen got it wrong."))
      office.priya.send(Server.conversations.reopen(office.id))
      expect office.priya.send(Server.conversations.reply(office.id, "Is anyone there?")) fails _
      office.priya.post_call(Server.drafts.change_words(office.id, ["Leeds"], []))
    })
  })
}

test "the rest of the team learns nothing more once one of them has picked it up" with scenarios {
  set_time_limit(5m)
  two_worlds.run(play, worlds => {
    (priya, (helen, helen_id)) = (joined("Priya"), invited("Helen", :adviser))
    rest = [invited("Omar", :adviser).0, signed_in("admin")]
    id = priya.send(Server.conversations.ask("Pay", "When?", none))
    for onlooker in rest { onlooker.send(Server.inbox.mark_read(id, 1)) }
    helen.send(Server.advisers.pick_up(id))
    office = Office { priya, helen, helen_id, id }
    _ = worlds.secretly(owner: office.priya, outsiders: rest, () => carry_on(office))

    // The test can't make up these two calls by itself.
    guess = Seen.of(Proposal { number: 1, wording: revealing, previous: none, status: :waiting })
    for onlooker in rest {
      _ = onlooker.post_call(Server.drafts.withdraw(id, guess))
      _ = onlooker.post_call(Server.people.withdraw(helen_id))
    }
  })
}

fn carry_on(office: Office) -> Reply {
  office.priya.send(Server.conversations.reply(office.id, "It's really about my manager."))
  office.helen.send(Server.conversations.settle(office.id, office.thread().posts.size))
  office.propose(revealing)
  office.priya.post_call(Server.drafts.change_words(office.id, ["Leeds"], []))
}

// ## Setting up the first test

// List what a lower role may use after `except`, so that a route that's added later is refused too.
const only_for_admins =
  "/_calls/people/* except /_calls/people/list /_calls/people/invite /_calls/people/withdraw"

// This is called for each of two users, on one server. If the test can't make an export work, it
// prints a line to add here, and a release waits for that.
fn set_up_users(name: Str) -> Customer {
  (newcomer, signed_out, admin) = (joined(name), joined("old-{name}"), signed_in("admin"))
  changing = Server.account.change_password("a-password", "a-password")
  user = as_user(name).with_login(newcomer.post_call(changing))
  expect signed_out.post("/_calls/sign_out", "").status() == 204
  ((clerk, clerk_id), (leaver, leaver_id)) =
    (invited("clerk-{name}", :adviser), invited("left-{name}", :adviser))
  id = user.send(Server.conversations.ask("Subject of {name}", "Message of {name}", none))
  clerk.send(Server.advisers.pick_up(id))
  clerk.send(Server.groups.add(["holiday", "leave of {name}"]))
  go_through_every_step(
    Office { priya: copy user, helen: copy clerk, helen_id: clerk_id, id },
    name,
  )
  _ = user.send(
    Server.conversations.ask(
      "Subject for a leaver of {name}",
      "Message for a leaver of {name}",
      leaver_id,
    )
  )
  Customer {
    people: [user],
    staff: [copy admin, copy clerk],  // The tests above say what's hidden from these.
    staff_only: [
      "/_calls/people/*", "/_calls/inbox/desk", "/_calls/advisers/pick_up",
      "/_calls/answers/retire", "/_calls/drafts/propose", "/_calls/drafts/withdraw",
      "/_calls/groups/*", "/_calls/answers/recently_retired", "/_calls/answers/put_back",
    ],
    refused: [(signed_out, "/_calls/account/me"), (clerk, only_for_admins)],
    leavers: [(leaver, admin.new_call(Server.people.set_disabled(leaver_id, true)))],
  }
}

// This leaves one answer published, and a private revision of it waiting.
fn go_through_every_step(office: Office, name: Str) {
  office.priya.send(Server.conversations.settle(office.id, 2))
  office.propose(general)
  office.helen.send(Server.drafts.withdraw(office.id, office.seen()))
  office.propose(general)
  office.priya.send(Server.drafts.decline(office.id, office.seen(), "Reason of {name}"))
  office.propose(general)
  office.approve()
  public_id = office.public_id()
  office.retire(reason: "Retired for {name}")
  office.helen.send(Server.answers.put_back(public_id, Seen.of(general)))
  office.propose(Wording { ..general, answer: "Draft for {name}" })
}

// The store makes one change at a time, so a race has to end as some order of its calls would.
// These tests try every such order against a plain model, and then make the calls overlap.
import calls { Edit, Seen }
import tasks
import server/scenarios { Call, anonymous, wait }
import ../share/wording { Wording }
import ./answers
import ./drafts
import ./main { play }
import ./office { Office, after_publishing, general, retirement, revealing }
import ./state { ProposalStatus }

with scenarios

// Returns whether the call was accepted. A refusal has to be the app's own, and not a broken rule.
fn is_accepted(call: Call) -> Bool {
  status = call.send().status()
  expect status < 500
  status == 200
}

// Each call starts up to 3 ms late, which is less than it takes to answer one.
fn send_together(racing: [Call], delays: [u8]) -> List<Bool> {
  tasks.map_index(racing.size, i => {
    wait(1ms * Int(delays[i] % 4))
    is_accepted(racing[i])
  })
}

// `general` is published, and everyone's screen shows that `revealing` is waiting.
type Move = approve | swap | withdraw | forbid | take_down | retire | put_back | forbid_parent

const about_revision: List<Move> = [:approve, :swap, :withdraw, :forbid, :take_down, :retire]
const about_retirement: List<Move> = [:approve, :take_down, :retire, :put_back, :forbid_parent]

const swapped_in = Wording { ..general, answer: "The asker has never seen this." }

// These are in the order of `Move.all`.
fn moves_in(office: Office, is_by_link: Bool = false) -> List<Call> {
  Office { priya, helen, id, .. } = office
  (seen, public_id) = (office.seen(), office.public_id())
  Move.all.map(move => match move {
    :approve => priya.new_call(Server.drafts.approve(id, seen))
    :swap => helen.new_call(Server.drafts.propose(id, Edit.of(some(revealing), some(swapped_in))))
    :withdraw => helen.new_call(Server.drafts.withdraw(id, seen))
    :forbid => priya.new_call(Server.drafts.change_words(id, ["Leeds"], []))
    :take_down if is_by_link =>
      anonymous().new_call(Server.drafts.take_down_by_link(office.new_link()))
    :take_down => priya.new_call(Server.drafts.take_down(id))
    :retire => helen.new_call(retirement(public_id, general))
    :put_back => helen.new_call(Server.answers.put_back(public_id, Seen.of(general)))
    :forbid_parent => priya.new_call(Server.drafts.change_words(id, ["parent"], []))
  })
}

data Model {
  published: Wording? = general,
  retired: Wording? = none,
  draft: Wording = revealing,
  status: ProposalStatus = :waiting,
  forbids_leeds: Bool = false,
  forbids_parent: Bool = false,  // Every wording here has that word.
}

// This is written from NOTES.md. It returns whether the move is accepted.
fn Model.make(edit self, move: Move) -> Bool {
  is_as_seen = @draft == revealing and @status is :waiting
  match move {
    :approve if is_as_seen and not @forbids_leeds and not @forbids_parent => {
      @published = revealing
      @retired = none
      @status = :approved
    }
    :swap => {
      @draft = swapped_in
      @status = :waiting
    }
    :withdraw if is_as_seen => @status = :withdrawn
    :forbid => {
      @forbids_leeds = true
      if @published == revealing { @take_down() }
    }
    :take_down => @take_down()
    :retire if @published == general => @retired = @published.take()
    :put_back if @retired == general => @published = @retired.take()
    :forbid_parent => {
      @forbids_parent = true
      @retired = none
      if @published is not none { @take_down() }
    }
    else => return false
  }

  true
}

fn Model.take_down(edit self) {
  @published = none
  @retired = none
  if @status is :waiting { @status = :declined }
}

fn as_saved(office: Office) -> Model {
  thread = office.thread()
  proposal = thread.proposal else panic("no draft")
  Model {
    published: thread.published?.wording,
    retired: thread.retired,
    draft: proposal.wording,
    status: proposal.status,
    forbids_leeds: thread.forbidden_words.has("Leeds"),
    forbids_parent: thread.forbidden_words.has("parent"),
  }
}

fn orders_of(moves: [Move]) -> List<List<Move>> {
  if moves.is_empty() { return [[]] }
  moves.flat_map(first => orders_of(moves.filter(it => it != first)).map(rest => [first] + rest))
}

const orders = orders_of(about_revision)
const retirement_orders = orders_of(about_retirement)

expect orders.size == 720 and retirement_orders.size == 120

test "six calls about one revision follow the model, in each of their orders" {
  set_time_limit(5m)
  expect_as_model(orders[each(0..orders.size)])
}

test "five calls about one retirement follow the model, in each of their orders" {
  set_time_limit(5m)
  expect_as_model(retirement_orders[each(0..retirement_orders.size)])
}

fn expect_as_model(order: [Move]) {
  play(() => {
    office = after_publishing()
    office.propose(revealing)
    racing = moves_in(office)
    var model = Model {}
    for move in order {
      expect is_accepted(racing[Int(move)]) == model.make(move)
      expect as_saved(office) == model
    }

    // Wherever the take-down comes, it has the last word.
    expect as_saved(office).published is none and as_saved(office).retired is none
  })
}

test "six calls about one revision that overlap end as one of their orders would" (
  delays: [u8; 6],
  is_by_link: Bool,
) {
  set_time_limit(5m)
  expect_as_some_order(about_revision, delays, is_by_link)
}

test "five calls about one retirement that overlap end as one of their orders would" (
  delays: [u8; 5],
  is_by_link: Bool,
) {
  set_time_limit(5m)
  expect_as_some_order(about_retirement, delays, is_by_link)
}

fn expect_as_some_order(moves: [Move], delays: [u8], is_by_link: Bool) {
  play(() => {
    office = after_publishing()
    office.propose(revealing)
    racing = moves_in(office, is_by_link: is_by_link)
    accepted = send_together(moves.map(move => copy racing[Int(move)]), delays)
    ending = as_saved(office)
    expect orders_of(moves).any(order => {
      var model = Model {}
      order.all(move => model.make(move) == accepted[moves.find(move) else never])
        and model == ending
    })
  })
}

// The tests behind `State.rules`. Each compares the rows before and after a change. `was` is a
// conversation before it, `updated` is that conversation afterward, and `now` is the time.
import server/members { Members }
import server/private_rows { Private }
import server/saved_state { Tx }
import ../share/forbidden
import ./roles { Role }
import ./state { Conversation, Proposal, Retired, State }

// A rule has to see every row, whoever made the change.
fn unlock<T: Copy + Owned>(stored: Private<T>) -> T {
  copy (stored.read(private_rows.read_as(stored.owner)) else never)
}

// ## Publishing

// An answer only appears or changes as its asker approves a draft that was waiting for them, or as
// an adviser puts it back in time. By `retired_as_it_was`, that's the one that they had approved.
pub fn published_as_approved(
  before: State,
  after: State,
  user_id: Str,
  now: Moment,
  is_adviser: Bool,
) -> Bool {
  after.answers.all_changes(before.answers, (id, _, new_row) => {
    answer = new_row else return true
    is_put_back = before.retired.get(id) is some(retired)
      and retired.answer == answer
      and not is_out_of_time(retired, now)
    if is_adviser and is_put_back { return true }
    was = unlock(before.conversations.get(id) else return false)
    updated = unlock(after.conversations.get(id) else return false)
    (offered, decided) = (was.proposal else return false, updated.proposal else return false)
    was.asker_id == user_id
      and offered.status is :waiting
      and decided.status is :approved
      and answer.wording == offered.wording
      and answer.wording == decided.wording
  })
}

pub fn approvals_are_clean(before: State, after: State, user_id: Str) -> Bool {
  after.conversations.all_changes(before.conversations, (_, old_row, new_row) => {
    updated = unlock(new_row else return true)
    proposal = updated.proposal else return true
    if proposal.status is not :approved { return true }
    if old_row is some(stored) and unlock(stored).proposal == updated.proposal { return true }
    updated.asker_id == user_id and forbidden.is_clean(proposal.wording, updated.forbidden_words)
  })
}

// The two rules above make an answer clean when it's published, and this one keeps it so, even
// while it's retired.
pub fn answers_stay_clean(before: State, after: State) -> Bool {
  after.conversations.all_changes(before.conversations, (id, old_row, new_row) => {
    (was, updated) = (unlock(old_row else return true), unlock(new_row else return true))
    answer = after.answers.get(id) else after.retired.get(id)?.answer else return true
    updated.forbidden_words == was.forbidden_words
      or forbidden.is_clean(answer.wording, updated.forbidden_words)
  })
}

// Every answer that changed, whether it's up or retired, is the user's own. The one exception is a
// retired answer whose time is up, which the server itself drops.
pub fn changed_by_asker(before: State, after: State, user_id: Str, now: Moment) -> Bool {
  after.answers.all_changes(before.answers, (id, _, _) => is_asker(before, id, user_id))
    and after.retired.all_changes(before.retired, (id, old_row, _) => {
      is_asker(before, id, user_id) or (old_row is some(retired) and is_out_of_time(retired, now))
    })
}

fn is_asker(db: State, id: Str, user_id: Str) -> Bool {
  db.conversations.get(id) is some(stored) and unlock(stored).asker_id == user_id
}

// ## Retired answers

pub fn retired_as_it_was(before: State, after: State, now: Moment, is_adviser: Bool) -> Bool {
  after.retired.all_changes(before.retired, (id, _, new_row) => {
    retired = new_row else return true
    is_adviser
      and before.answers.get(id) == retired.answer
      and retired.retired_at == now
      and not after.answers.has(id)
  })
    and after.answers.all_changes(before.answers, (id, _, new_row) => {
      new_row is none or not after.retired.has(id)
    })
}

fn is_out_of_time(retired: Retired, now: Moment) -> Bool { now >= retired.retired_at + 168h }

// ## Take-down links

pub fn asker_makes_links(before: State, after: State, user_id: Str) -> Bool {
  after.links.all_changes(before.links, (_, old_row, new_row) => {
    stored = before.conversations.get(new_row else return false) else return false
    old_row is none and unlock(stored).asker_id == user_id
  })
}

// The conversation whose link this change came by, if any.
fn linked_id(before: State, after: State) -> Text? {
  if after.last_link_use.count == before.last_link_use.count { return none }
  before.links.get(try after.last_link_use.hash)
}

pub fn asker_by_link(before: State, after: State) -> Text? {
  unlock(try before.conversations.get(try linked_id(before, after))).asker_id
}

pub fn link_only_takes_down(before: State, after: State) -> Bool {
  linked = linked_id(before, after) else return true
  after.answers.all_changes(before.answers, (id, _, new_row) => id == linked and new_row is none)
    and after.retired.all_changes(
      before.retired,
      (id, _, new_row) => id == linked and new_row is none,
    )
    and after.entries.all_changes(before.entries, (key, _, new_row) => {
      key.0 == linked and new_row is some(added) and unlock(added).event is :took_down
    })
    and after.conversations.all_changes(before.conversations, (id, old_row, new_row) => {
      (was, updated) = (unlock(old_row else return false), unlock(new_row else return false))
      is_declined = was.proposal is some(draft)
        and draft.status is :waiting
        and updated == Conversation { ..was, proposal: Proposal { ..draft, status: :declined } }
      id == linked and (updated == was or is_declined)
    })
}

// ## Drafts

// Any change to a draft is its adviser's to make, apart from a yes or a no to one that's waiting.
pub fn drafted_by_adviser(before: State, after: State, user_id: Str, is_adviser: Bool) -> Bool {
  after.conversations.all_changes(before.conversations, (_, old_row, new_row) => {
    updated = unlock(new_row else return true)
    was = unlock(old_row else return updated.proposal is none)
    is_decision = was.proposal is some(offered)
      and offered.status is :waiting
      and updated.proposal is some(decided)
      and decided.status is :approved | :declined
      and decided == Proposal { ..offered, status: decided.status }
    updated.proposal == was.proposal or is_decision or (is_adviser and was.adviser_id == user_id)
  })
}

pub fn declined_by_asker(before: State, after: State, user_id: Str) -> Bool {
  after.conversations.all_changes(before.conversations, (_, old_row, new_row) => {
    (was, updated) = (unlock(old_row else return true), unlock(new_row else return true))
    updated.proposal == was.proposal
      or updated.proposal?.status is not some(:declined)
      or was.asker_id == user_id
  })
}

// ## Conversations

pub fn asked_in_own_name(before: State, after: State, user_id: Str) -> Bool {
  after.conversations.all_changes(before.conversations, (_, old_row, new_row) => {
    updated = unlock(new_row else return false)
    was = unlock(old_row else return updated.asker_id == user_id)
    updated.asker_id == was.asker_id
  })
}

// An adviser may also pick up a question that has none.
pub fn asker_chooses_adviser(before: State, after: State, user_id: Str, is_adviser: Bool) -> Bool {
  after.conversations.all_changes(before.conversations, (_, old_row, new_row) => {
    (was, updated) = (unlock(old_row else return true), unlock(new_row else return true))
    is_picked_up = was.adviser_id is none and updated.adviser_id == user_id and is_adviser
    updated.adviser_id == was.adviser_id or was.asker_id == user_id or is_picked_up
  })
}

pub fn asker_chooses_words(before: State, after: State, user_id: Str) -> Bool {
  after.conversations.all_changes(before.conversations, (_, old_row, new_row) => {
    (was, updated) = (unlock(old_row else return true), unlock(new_row else return true))
    updated.forbidden_words == was.forbidden_words or was.asker_id == user_id
  })
}

// Any adviser can retire an answer or put it back, which adds an entry that tells its asker.
pub fn only_its_people_write(before: State, after: State, user_id: Str, is_adviser: Bool) -> Bool {
  after.conversations.all_changes(before.conversations, (id, _, _) => {
    takes_part(after, id, user_id, is_adviser)
  })
    and after.entries.all_changes(before.entries, (key, _, new_row) => {
      entry = unlock(new_row else return true)
      takes_part(after, key.0, user_id, is_adviser)
        or (is_adviser and entry.event is :retired(_) | :put_back)
    })
}

fn takes_part(db: State, id: Str, user_id: Str, is_adviser: Bool) -> Bool {
  conversation = unlock(db.conversations.get(id) else return false)
  conversation.asker_id == user_id or (is_adviser and conversation.adviser_id == user_id)
}

pub fn history_is_honest(before: State, after: State, user_id: Str) -> Bool {
  after.entries.all_changes(before.entries, (_, old_row, new_row) => {
    old_row is none and new_row is some(added) and unlock(added).author_id == user_id
  })
}

// Only a message needs a reader. The asker's other doings are recorded whoever has left.
pub fn adviser_is_there(before: State, after: State, accounts: Members) -> Bool {
  after.entries.all_changes(before.entries, (key, _, new_row) => {
    if unlock(new_row else return true).event is not :said(_) { return true }
    conversation = unlock(after.conversations.get(key.0) else return true)
    adviser = accounts.get(conversation.adviser_id else return true) else return true
    adviser.role >= Role.adviser.rank() and not adviser.disabled
  })
}

// ## Names

// People give their own name as they join. Until someone accepts an invitation, an adviser can send
// it again with another name, or withdraw it.
pub fn only_names_newcomers(before: State, after: State, tx: Tx, is_adviser: Bool) -> Bool {
  after.names.all_changes(before.names, (id, old_name, _) => {
    if id == tx.user_id { return old_name is none }
    is_adviser and (tx.members.get(id)?.invited else true)
  })
}

// What the server saves, and the rules that it follows. Rows are held in memory, and each change is
// synced to a log on disk before the reply is sent.
import server/members
import server/private_rows { Private }
import server/saved_state
import server/store
import ../share/forbidden { Word }
import ../share/wording { Wording }
import ./links { Hash, LastUse }
import ./roles { Role }
import ./state_rules

// A form shows the message that follows each `where`.
pub type UserName = Text
  where not it.is_blank() and it.char_count() <= 100, "Enter a name of up to 100 characters."

pub type Subject = Text
  where not it.is_blank() and it.char_count() <= 120,
    "Sum up your question in up to 120 characters."

pub type Message = Text
  where not it.is_blank() and it.char_count() <= 5_000, "Write a message of up to 5,000 characters."

pub type Reason = Text where it.char_count() <= 1_000, "Keep this to 1,000 characters."

pub type ProposalStatus = waiting | approved | declined | withdrawn

// A draft that has been sent to the asker. They're numbered from 1, and `previous` is the wording
// of the one before, so that the asker can see what has changed.
pub data Proposal { number: Int, wording: Wording, previous: Wording?, status: ProposalStatus }

// `adviser_id` is none while the question waits for any adviser to pick it up.
pub data Conversation {
  asker_id: Text,
  adviser_id: Text?,
  subject: Subject,
  is_settled: Bool = false,
  forbidden_words: List<Word> = [],
  proposal: Proposal? = none,  // the latest one
} where adviser_id != some(asker_id)

// A question that nobody has picked up is under the adviser "".
pub data ConversationIndexes { asker: store.Index<Text>, adviser: store.Index<Text> }

pub ConversationIndexes is store.Indexes<Text, Private<Conversation>> {
  fn add_keys(edit self, _id: Text, stored: Private<Conversation>) {
    @asker.add(stored.read_for_index(@asker).asker_id)
    @adviser.add(stored.read_for_index(@adviser).adviser_id else "")
  }
}

pub type Event =
  | said(Message)
  | picked_up
  | moved_to(adviser_name: Text)
  | settled
  | reopened
  | proposed(number: Int)
  | withdrew(number: Int)
  | declined(number: Int, reason: Reason)
  | approved(number: Int)
  | took_down
  | retired(reason: Reason)
  | put_back

// One thing that happened in a conversation.
pub data Entry { author_id: Text, at: Moment, event: Event }

// A published answer. Readers know it by its `public_id`, which says nothing of where it came from.
pub data Answer { public_id: Text, wording: Wording, published_at: Moment }

pub data AnswerIndexes { public_id: store.Index<Text> }

pub AnswerIndexes is store.Indexes<Text, Answer> {
  fn add_keys(edit self, _conversation_id: Text, answer: Answer) {
    @public_id.add_unique(answer.public_id)
  }
}

// An answer that an adviser has retired. It keeps its thanks for as long as it can be put back.
pub data Retired { answer: Answer, retired_at: Moment }

pub fn Retired.deadline(self) -> Moment { @retired_at + 168h }

pub data RetiredIndexes { public_id: store.Index<Text>, deadline: store.Due }

pub RetiredIndexes is store.Indexes<Text, Retired> {
  fn add_keys(edit self, _conversation_id: Text, retired: Retired) {
    @public_id.add_unique(retired.answer.public_id)
    @deadline.add(retired.deadline())
  }
}

pub const max_groups = 100

pub type Phrase = Text where it.char_count() <= 40

// A group of words or phrases that mean the same to a search.
pub data Synonyms { entries: List<Phrase> } where 2 <= entries.size <= 10

// The owner of each private row is the id of its conversation.
pub type State {
  // By user id. Show these to others. Only the team may see an email address.
  pub names: store.Table<Text, UserName> = store.Table(),
  pub conversations: store.Table<Text, Private<Conversation>, store.InMemory, ConversationIndexes> =
    store.Table(),
  // By conversation and position, which starts at 0.
  pub entries: store.Table<(Text, Int), Private<Entry>> = store.Table(),
  // How many entries someone has read, by conversation and user.
  pub read_counts: store.Table<(Text, Text), Int> = store.Table(),
  // By conversation, so readers must never be sent a key or a cursor from this table.
  pub answers: store.Table<Text, Answer, store.InMemory, AnswerIndexes> = store.Table(),
  // Who has said that an answer helped, by its public id and their own.
  pub thanks: store.Table<(Text, Text), Bool> = store.Table(),
  // The conversation that each take-down link is for, by the hash of its secret.
  pub links: store.Table<Hash, Text> = store.Table(),
  pub last_link_use: LastUse = LastUse(),
  pub groups: store.Table<Text, Synonyms> = store.Table(),  // by id
  // By conversation, so its keys are as private as those of `answers`.
  pub retired: store.Table<Text, Retired, store.InMemory, RetiredIndexes> = store.Table(),
}

pub State is store.Tables

pub const database = saved_state.Database<State>.new()

// Users sign in with an email address that they've shown is theirs. Their session is in a cookie.
pub const store_options: saved_state.Options = saved_state.Options {
  members: members.Options {
    token_transport: :cookie,
    names: :confirmed_emails,
    // This lets an admin who leaves be removed by another.
    top_role: Role.admin.rank(),
  },
}

pub State is saved_state.Stored {
  keeps_members = true
  keeps_jobs = true
  staff_role = Role.adviser.rank()  // The lowest rank for an export that takes `Staff`.

  // This runs after every change, whichever mutation, job or sign-up made it. If a rule is broken,
  // nothing is saved. Each `proved require` also has the prover show that no mutation breaks it.
  fn rules(before: State, after: State, edit tx: saved_state.Tx) {
    is_adviser = tx.role >= Role.adviser.rank()

    // A link stands in for its asker, but only in the rules that a take-down has to pass.
    actor_id = state_rules.asker_by_link(before, after) else copy tx.user_id

    kept_link_maker = tx.keeps_rule(
      "only the asker makes a take-down link, and none is ever changed or removed",
      state_rules.asker_makes_links(before, after, tx.user_id),
    )
    proved require kept_link_maker

    kept_link_use = tx.keeps_rule(
      "a link does nothing but take its own answer down",
      state_rules.link_only_takes_down(before, after),
    )
    proved require kept_link_use

    kept_names = tx.keeps_rule(
      "only an admin renames someone who has joined",
      tx.role >= Role.admin.rank()
        or state_rules.only_names_newcomers(before, after, tx, is_adviser),
    )
    proved require kept_names

    kept_approval = tx.keeps_rule(
      "nothing is published unless the asker approved that exact wording",
      state_rules.published_as_approved(before, after, tx.user_id, tx.now, is_adviser),
    )
    proved require kept_approval

    kept_clean_approval = tx.keeps_rule(
      "only the asker approves a draft, and never with a forbidden word in it",
      state_rules.approvals_are_clean(before, after, tx.user_id),
    )
    proved require kept_clean_approval

    kept_clean_answers = tx.keeps_rule(
      "no published answer has a word that its asker forbids",
      state_rules.answers_stay_clean(before, after),
    )
    proved require kept_clean_answers

    kept_removal = tx.keeps_rule(
      "only its asker or an adviser takes an answer down",
      is_adviser or state_rules.changed_by_asker(before, after, actor_id, tx.now),
    )
    proved require kept_removal

    kept_retired = tx.keeps_rule(
      "a retired answer is kept as it was, and only while its conversation has none up",
      state_rules.retired_as_it_was(before, after, tx.now, is_adviser),
    )
    proved require kept_retired

    kept_drafter = tx.keeps_rule(
      "only a conversation's adviser sends or withdraws a draft",
      state_rules.drafted_by_adviser(before, after, tx.user_id, is_adviser),
    )
    proved require kept_drafter

    kept_decliner = tx.keeps_rule(
      "only the asker declines a draft",
      state_rules.declined_by_asker(before, after, actor_id),
    )
    proved require kept_decliner

    kept_asker = tx.keeps_rule(
      "nobody asks in someone else's name",
      state_rules.asked_in_own_name(before, after, tx.user_id),
    )
    proved require kept_asker

    kept_adviser = tx.keeps_rule(
      "only the asker can move a conversation to another adviser",
      state_rules.asker_chooses_adviser(before, after, tx.user_id, is_adviser),
    )
    proved require kept_adviser

    kept_words = tx.keeps_rule(
      "only the asker can change their forbidden words",
      state_rules.asker_chooses_words(before, after, tx.user_id),
    )
    proved require kept_words

    kept_history = tx.keeps_rule(
      "people write in their own name, and what's written stays",
      state_rules.history_is_honest(before, after, actor_id),
    )
    proved require kept_history

    kept_outsiders_out = tx.keeps_rule(
      "only the asker and their adviser change a conversation, or write in it",
      state_rules.only_its_people_write(before, after, actor_id, is_adviser),
    )
    proved require kept_outsiders_out

    kept_readable = tx.keeps_rule(
      "no message is accepted while its conversation's adviser is off the team",
      state_rules.adviser_is_there(before, after, tx.members),
    )
    proved require kept_readable

    kept_groups = tx.keeps_rule(
      "only an adviser changes the groups",
      after.groups.all_changes(before.groups, (_, _, _) => is_adviser),
    )
    proved require kept_groups
  }
}

// The published answers, which everyone who is signed in can read. Nothing here opens a
// conversation, or sends the id of one.
import calls { Seen }
import time
import server/backend { Now, Staff, Tx, User }
import server/jobs
import ../share/highlights { Highlights }
import ../share/wording { Topic, Wording }
import ./access
import ./drafts { Reason }
import ./groups
import ./saving
import ./searching { Score, Sought }
import ./state { Answer, Retired, State, database }
import ./terms

pub type Search = Text where it.char_count() <= 200, "Search for up to 200 characters."

// `month` is the first day of the month, since the very day might show who had asked.
pub data Shared {
  key id: Text,
  wording: Wording,
  month: time.Date,
  helped: Int,
  helped_me: Bool,
  highlights: Highlights,
}

pub data TopicCount { key topic: Topic, count: Int }
pub type Order = best_match | most_helpful | newest

// `topics` counts what the search finds under every topic, and `total` under the chosen one.
pub data Shelf {
  answers: List<Shared>,
  topics: List<TopicCount>,
  total: Int,
  page: Int,
  page_count: Int,
}

const page_size = 12

fn shared(db: State, user: User, answer: Answer, highlights: Highlights = Highlights {}) -> Shared {
  claim if is_saved(db, answer) { is_published(db, result) }

  day = time.date(answer.published_at)
  Shared {
    id: answer.public_id,
    wording: answer.wording,
    month: day.plus_days(1 - day.day) else panic("every month has a first day"),
    helped: db.thanks.count_under(answer.public_id),
    helped_me: db.thanks.has((answer.public_id, user.id)),
    highlights,
  }
}

// A reader is sent the very wording that was published, under its public id.
spec fn is_published(db: State, sent: Shared) -> Bool {
  any id: Text {
    db.answers.row(id) is some(saved)
      and saved.public_id == sent.id
      and saved.wording == sent.wording
  }
}

spec fn is_saved(db: State, answer: Answer) -> Bool {
  opaque
  any id: Text { db.answers.row(id) == answer }
}

fn newest_first(db: State) -> List<Answer> {
  claim every answer in result { is_saved(db, answer) }
  claim every id: Text {
    if db.answers.row(id) is some(saved) { result.has(saved) }
  }

  db.answers.all().values().sorted_by(answer => (-answer.published_at.ms(), answer.public_id[..]))
}

fn sought_in(db: State, typed: Str) -> Sought { Sought.of(typed, db.groups.all().values()) }

data Found { answer: Answer, score: Score }

// What a search finds, with the newest first.
fn found_by(db: State, sought: Sought) -> List<Found> {
  claim every found in result {
    is_saved(db, found.answer) and sought.finds(found.answer.wording)
  }

  claim every answer: Answer {
    if sought.finds(answer.wording) returns true {
      not is_saved(db, answer) or has_answer(result, answer)
    }
  }

  var found = List<Found>()
  all = newest_first(db)
  spec published = all
  for at, answer in take all {
    invariant every done in published[..at] {
      if sought.finds(done.wording) returns true { has_answer(found, done) }
    }

    if sought.score(answer.wording) is some(score) { found.push(Found { answer, score }) }
  }

  found
}

// Sorts are stable, so each of these leaves its ties in the order before it.
fn put_in_order(db: State, edit found: List<Found>, order: Order) {
  if order is not :newest {
    found.sort_by(it => -db.thanks.count_under(it.answer.public_id))
  }

  if order is :best_match {
    found.sort_by(it => (-it.score.terms, -it.score.in_question))
  }
}

export query browse(
  user: User,
  db: State,
  search: Search,
  topic: Topic?,
  order: Order,
  page: Int,
) -> Shelf {
  claim if succeeds {
    every sent in result.answers { is_published(db, sent) }
  }

  sought = sought_in(db, search)
  var found = found_by(db, sought)
  topics = Topic.all.map(counted => TopicCount {
    topic: counted,
    count: found.count(it => it.answer.wording.topic == counted),
  })

  found.retain(it => topic is none or topic == it.answer.wording.topic)
  put_in_order(db, edit found, order)
  prove every it in found { is_saved(db, it.answer) }
  page_count = max(1, found.size.ceil_div(page_size))
  shown_page = page.clamp(1, page_count)
  shown = found[(shown_page - 1) * page_size..min(shown_page * page_size, found.size)]
  answers =
    shown.map(it => shared(db, user, it.answer, highlights: sought.highlights(it.answer.wording)))
  Shelf { answers, topics, total: found.size, page: shown_page, page_count }
}

// A few answers that may save someone from asking what they've begun to type.
export query related(user: User, db: State, typed: Search) -> List<Shared> {
  claim if succeeds {
    every sent in result { is_published(db, sent) }
  }

  sought = sought_in(db, typed)
  if sought.is_empty() { return [] }
  var found = found_by(db, sought)
  put_in_order(db, edit found, :best_match)
  prove every it in found { is_saved(db, it.answer) }
  found.truncate(3)
  found.map(it => shared(db, user, it.answer))
}

export query one(user: User, db: State, id: Text) -> Shared {
  claim if succeeds { result.id == id and is_published(db, result) }

  shared(db, user, access.answer(db, id))
}

export mutation set_helped(user: User, edit db: State, id: Text, helped_me: Bool) {
  _ = access.answer(db, id)
  if helped_me { db.thanks.put((id, user.id), true) } else { db.thanks.remove((id, user.id)) }
}

// ## Retiring an answer, and putting it back

// Any adviser can take down an answer that has gone out of date. Its asker is told why, and the
// adviser doesn't learn who that is.
export mutation retire(
  user: User,
  edit db: State,
  edit tx: Tx,
  id: Text,
  seen: Seen<Wording>,
  reason: Reason,
) {
  // No answer comes down but the one that the adviser was looking at.
  claim every key: Text {
    if (old db).answers.row(key) is some(saved) and db.answers.row(key) != saved {
      saved.public_id == id and saved.wording == seen.value
    }
  }

  claim identical(db.thanks, old db.thanks)

  (conversation_id, answer) = access.answer_to_retire(db, user, id)
  seen.check_unchanged(
    answer.wording,
    message: "This answer has just been revised. Read it again first.",
  )
  db.answers.remove(conversation_id)
  db.retired.put(conversation_id, Retired { answer, retired_at: tx.now })
  saving.record(edit db, edit tx, conversation_id, :retired(reason))
}

pub data RetiredAnswer { key id: Text, wording: Wording }

// The latest retirement comes first.
export query recently_retired(user: User, db: State, now: Now) -> List<RetiredAnswer> {
  claim succeeds == terms.is_on_team(user)
  claim if succeeds {
    every listed in result { is_recently_retired(db, now, listed.id, listed.wording) }
  }

  claim if succeeds {
    every key: Text {
      if terms.recently_retired(db, key, now) is some(answer) {
        any listed in result { listed.id == answer.public_id }
      }
    }
  }

  access.recently_retired(db, user, now)
    .sorted_by(it => (-it.retired_at.micros(), it.answer.public_id[..]))
    .map(it => RetiredAnswer { id: it.answer.public_id, wording: it.answer.wording })
}

spec fn is_recently_retired(db: State, now: Moment, id: Str, wording: Wording) -> Bool {
  any key: Text {
    terms.recently_retired(db, key, now) is some(answer)
      and answer.public_id == id
      and answer.wording == wording
  }
}

export mutation put_back(user: User, edit db: State, edit tx: Tx, id: Text, seen: Seen<Wording>) {
  claim succeeds == (terms.is_on_team(user) and is_recently_retired(old db, tx.now, id, seen.value))
  claim if fails { identical(db, old db) }

  // The answer that was chosen is up just as it was retired, and no other changes.
  claim if succeeds {
    any key: Text {
      terms.recently_retired(old db, key, tx.now) is some(answer)
        and answer.public_id == id
        and db.answers.row(key) == answer
        and db.retired.row(key) is none
        and db.answers.differs_only_at(old db.answers, key)
    }
  }

  // Its thanks are still there, and a revision that's waiting stays waiting.
  claim identical(db.thanks, old db.thanks) and identical(db.conversations, old db.conversations)

  (conversation_id, answer) = access.answer_to_put_back(db, user, id, tx.now)
  seen.check_unchanged(
    answer.wording,
    message: "This answer has been revised and retired again. Read it again first.",
  )
  db.retired.remove(conversation_id)
  db.answers.put(conversation_id, answer)
  saving.record(edit db, edit tx, conversation_id, :put_back)
}

// Drops each retired answer and its thanks as its time runs out, until the server stops. That can
// be late, so the two exports above look at the deadline themselves.
pub fn forget_retired_when_due() {
  jobs.when_due(
    database,
    db => db.retired.times(it => it.deadline),
    (db, tx, id) => {
      if db.retired.get(id) is some(retired) and tx.now >= retired.deadline() {
        saving.forget_retired(edit db.retired, edit db.thanks, id)
      }
    },
  )
}

// ## Adding a group never loses a result

spec fn has_answer(found: [Found], answer: Answer) -> Bool {
  any it in found { it.answer == answer }
}

// The server never runs this. It searches before and after a real call that adds a group.
pub fn a_new_group_loses_no_result(
  staff: Staff,
  edit db: State,
  edit tx: Tx,
  entries: List<Text>,
  search: Search,
) -> ProofOnly<Bool> {
  claim if succeeds { result }

  spec fewer = db.groups.all().values()
  first = sought_in(db, search)
  before = found_by(db, first)
  groups.add(staff, edit db, edit tx, entries)
  second = sought_in(db, search)
  after = found_by(db, second)
  proof searching.more_groups_lose_nothing(search, fewer, db.groups.all().values())
  proof_only(every found in before { has_answer(after, found.answer) })
}

// Saving changes to an asker's words, and telling them of each that wasn't saved. They may be on
// any screen by then, so none of this is kept in the conversation's.
import json { Json }
import router
import storage
import widgets/toasts
import ../../share/forbidden { Word }
import ../../share/forbidden_list
import ../../share/quoting { quoted }
import ../../src/drafts
import ./approved { Standing }

// An attempt stays `sent` until the server answers, or for good if the page is reloaded first.
// `not_words` is for typing that couldn't be sent at all.
type Status = sent | failed(problem: Text) | not_words

// Something that the asker tried to do to one conversation's list.
data Attempt {
  key id: Int,
  conversation_id: Text,
  status: Status,
  added: List<Text>,
  removed: List<Text> = [],
  takes_down: Standing? = none,  // the answer that it would take down, if any
}

Attempt is Json {
  is_saved = true
  version = 2
  fn upgrade(take old: AttemptV1) -> Attempt { from_first_format(old) }
}

// Each attempt that isn't known to be saved, oldest first. It's stored before it's sent, so that a
// reload can't hide it. This area is one tab's, and a sign-out erases it.
live unsaved = storage.slot("unsaved-words", List<Attempt>(), area: :session, shows_notice: false)

// The ids of those that this page is still waiting to hear about.
var waiting = Set<Int>()

live lost = @unsaved.value.filter(it => not @waiting.has(it.id))

// The words that are being added to a conversation's list.
pub fn on_their_way(conversation_id: Str) -> List<Word> {
  sent = @unsaved.value.filter(it => @waiting.has(it.id) and it.conversation_id == conversation_id)
  sent.flat_map(it => it.added.filter_map(text => Word.of(text)))
}

// What went wrong with the latest attempt on a conversation's list that still has a notice.
pub fn last_problem(conversation_id: Str) -> Text? {
  explained(try @lost.last_where(it => it.conversation_id == conversation_id)?.status)
}

// ## Making an attempt

pub action save(
  conversation_id: Text,
  added: List<Word>,
  removed: List<Word>,
  takes_down: Standing?,
) {
  overlap if running

  attempt = Attempt {
    id: new_id(),
    conversation_id,
    status: :sent,
    added: texts(added),
    removed: texts(removed),
    takes_down,
  }

  @waiting.add(attempt.id)
  @unsaved.change(all => all.push(attempt))
  await Server.drafts.change_words(conversation_id, added, removed) catch error {
    note_failure(attempt, error.message)
    return
  }

  note_success(attempt)
}

pub fn note_not_words(conversation_id: Text, typed: List<Text>) {
  attempt = Attempt { id: new_id(), conversation_id, status: :not_words, added: typed }
  @unsaved.change(all => {
    all.push(attempt)
    drop_earlier_tries(edit all, attempt)
  })
}

fn note_success(saved: Attempt) {
  @unsaved.change(all => {
    drop_earlier_tries(edit all, saved)
    all.retain(it => it.id != saved.id)
  })

  @waiting.swap_remove(saved.id)
}

fn note_failure(failed: Attempt, problem: Text) {
  @unsaved.change(all => {
    drop_earlier_tries(edit all, failed)
    if all.find_where(it => it.id == failed.id) is some(at) { all[at].status = :failed(problem) }
  })

  @waiting.swap_remove(failed.id)
}

// Only the latest try for a word counts, so an earlier attempt loses that word, and goes if it has
// no other.
fn drop_earlier_tries(edit all: List<Attempt>, latest: Attempt) {
  at = all.find_where(it => it.id == latest.id) else return
  for edit earlier in all[..at] {
    if earlier.conversation_id != latest.conversation_id { continue }
    earlier.added = forbidden_list.other_than(earlier.added, latest.added)
    earlier.removed = forbidden_list.other_than(earlier.removed, latest.removed)
  }

  all.retain(it => not (it.added.is_empty() and it.removed.is_empty()))
}

// A counter would start again after a reload.
fn new_id() -> Int { Random.below(1_000_000_000) }

fn texts(words: [Word]) -> List<Text> { words.map(it => Text(it)) }

// ## Notices

pub view LostChanges() {
  for attempt in @lost { <LostChange attempt={attempt}/> }
}

view LostChange(attempt: Attempt) {
  live text = notice(attempt)

  // The toast goes when this view does.
  task tell {
    restart on @text

    while await toasts.show_with_button(@text, "See list", kind: :error, duration: 0s) {
      router.push("/conversations/{attempt.conversation_id}?part=sharing")
    }

    id = attempt.id
    @unsaved.change(all => all.retain(it => it.id != id))
  }
}

fn notice(attempt: Attempt) -> Text {
  words: Text = if attempt.removed.is_empty() {
    "{quoted(attempt.added)} may not have been saved to your words to keep out."
  } else {
    "{quoted(attempt.removed)} may not have been removed from your words to keep out."
  }

  answer = match attempt.takes_down {
    none => ""
    some(:published) => " The answer may not have been taken down, and may still be up."
    some(:retired) =>
      " The retired answer may not have been taken down, and could still be put back."
  }

  "{words}{answer} {explained(attempt.status)}"
}

fn explained(status: Status) -> Text {
  match status {
    :sent => ""
    :failed(problem) => problem
    :not_words => "A word needs a letter or a digit, and can have up to 60 characters."
  }
}

// ## The first stored format, which a tab that has stayed open may still hold

type TakeDownV1 = nothing | published | retired

data AttemptV1 {
  id: Int,
  conversation_id: Text,
  added: List<Text>,
  removed: List<Text> = [],
  takes_down: TakeDownV1 = :nothing,
  problem: Text = "",
}

AttemptV1 is Json

fn from_first_format(first: AttemptV1) -> Attempt {
  Attempt {
    id: first.id,
    conversation_id: first.conversation_id,
    status: if first.problem.is_empty() { :sent } else { :failed(first.problem) },
    added: first.added,
    removed: first.removed,
    takes_down: match first.takes_down {
      :nothing => none
      :published => :published
      :retired => :retired
    },
  }
}

// Saving changes to an asker's words, and telling them of each that wasn't saved. They may be on
// any screen by then, so none of this is kept in the conversation's.
import json { Json }
import router
import storage
import widgets/toasts
import ../../share/forbidden { Word }
import ../../src/drafts
import ./approved { Standing }

// The answer that a change takes down, if any.
type TakeDown = nothing | published | retired

data Change {
  key id: Int,
  conversation_id: Text,
  added: List<Text>,
  removed: List<Text> = [],
  takes_down: TakeDown = :nothing,
  problem: Text = "",
}

Change is Json

// Each change that isn't known to be saved, oldest first. It's stored before it's sent, so that a
// reload can't hide it. This area is one tab's, and a sign-out erases it.
live unsaved = storage.slot("unsaved-words", List<Change>(), area: :session, shows_notice: false)

// The ids of those that this page is still waiting to hear about.
var waiting = Set<Int>()

live lost = @unsaved.value.filter(it => not @waiting.has(it.id))

// The words that are being added to a conversation's list.
pub fn on_their_way(conversation_id: Str) -> List<Word> {
  sent = @unsaved.value.filter(it => @waiting.has(it.id) and it.conversation_id == conversation_id)
  sent.flat_map(it => it.added.filter_map(text => Word.of(text)))
}

// What went wrong with the latest change to a conversation's list that still has a notice.
pub fn last_problem(conversation_id: Str) -> Text? {
  copy @lost.last_where(it => it.conversation_id == conversation_id)?.problem
}

pub action save(
  conversation_id: Text,
  added: List<Word>,
  removed: List<Word>,
  takes_down: Standing?,
) {
  overlap if running

  change = Change {
    id: new_id(),
    conversation_id,
    added: texts(added),
    removed: texts(removed),
    takes_down: match takes_down {
      none => :nothing
      some(:published) => :published
      some(:retired) => :retired
    },
  }

  @waiting.add(change.id)
  @unsaved.change(all => all.push(change))
  await Server.drafts.change_words(conversation_id, added, removed) catch error {
    finish(change, error.message)
    return
  }

  finish(change, none)
}

// For what was typed and can't be sent, since it isn't a word.
pub fn refuse(conversation_id: Text, typed: List<Text>, problem: Text) {
  change = Change { id: new_id(), conversation_id, added: typed }
  @unsaved.change(all => all.push(change))
  finish(change, problem)
}

// A counter would start again after a reload.
fn new_id() -> Int { Random.below(1_000_000_000) }

fn texts(words: [Word]) -> List<Text> { words.map(it => Text(it)) }

// A change takes the place of any earlier try for the same words, and goes itself if it was saved.
fn finish(ended: Change, problem: Text?) {
  @unsaved.change(all => {
    at = all.find_where(it => it.id == ended.id) else return
    for edit earlier in all[..at] {
      if earlier.conversation_id != ended.conversation_id { continue }
      earlier.added = forbidden.other_than(earlier.added, ended.added)
      earlier.removed = forbidden.other_than(earlier.removed, ended.removed)
    }

    if problem is some(text) { all[at].problem = text } else { all.remove(at) }
    all.retain(it => not (it.added.is_empty() and it.removed.is_empty()))
  })

  @waiting.swap_remove(ended.id)
}

pub view LostChanges() {
  for change in @lost { <LostChange change={change}/> }
}

view LostChange(change: Change) {
  live text = notice(change)

  // The toast goes when this view does.
  task tell {
    restart on @text

    while await toasts.show_with_button(@text, "See list", kind: :error, duration: 0s) {
      router.push("/conversations/{change.conversation_id}?part=sharing")
    }

    id = change.id
    @unsaved.change(all => all.retain(it => it.id != id))
  }
}

fn notice(change: Change) -> Text {
  words: Text = if change.removed.is_empty() {
    "{forbidden.quoted(change.added)} may not have been saved to your words to keep out."
  } else {
    "{forbidden.quoted(change.removed)} may not have been removed from your words to keep out."
  }

  answer = match change.takes_down {
    :nothing => ""
    :published => " The answer may not have been taken down, and may still be up."
    :retired => " The retired answer may not have been taken down, and could still be put back."
  }

  "{words}{answer} {change.problem}"
}

// The words that have to stay out. The asker edits the list, and their adviser reads it.
import widgets/combobox { MultiSelect }
import widgets/dialog
import ../../share/forbidden { Word }
import ../../share/forbidden_list
import ../../share/quoting { quoted }
import ../../src/conversations { Thread }
import ./approved { Standing, approved_in }
import ./suggestions
import ./word_changes

// `thread` already lists the words that are on their way to the server.
pub view WordList(thread: Thread) {
  <div class="card stack words" data-never-store="">
    <h2>"Words to keep out"</h2>
    if thread.side is :asker {
      <WordEditor thread={thread}/>
    } else {
      <div class="row">
        for word in thread.forbidden_words { <span class="badge">{word}</span> }
        if thread.forbidden_words.is_empty() { "{thread.asker} hasn't listed any." }
      </div>
    }
    <small class="muted">
      "A draft can't be approved if it has one of these, in any capitals. One of four letters or more counts even inside a longer word."
    </small>
  </div>
}

view WordEditor(thread: Thread) {
  live shown = thread.forbidden_words

  fn add(typed: List<Text>) {
    var added = List<Word>(), refused = List<Text>()
    for text in typed {
      if Word.of(Text(text.trim())) is some(word) { added.push(word) } else { refused.push(text) }
    }

    if not refused.is_empty() { word_changes.note_not_words(thread.id, refused) }
    if not added.is_empty() { change(added, []) }
  }

  action change(added: List<Word>, removed: List<Word>) {
    overlap if running

    // The whole list counts, since an answer may have gone up under an older way of finding words.
    (answer, words) = (approved_in(thread), forbidden_list.edited(@shown, added, removed))
    found = answer.map(it => forbidden.found_in(it.wording, words)) else []
    takes_down = if found.is_empty() { none } else { answer?.standing }
    if takes_down is some(standing) and not await confirm_take_down(standing, found) { return }
    word_changes.save(thread.id, added, removed, takes_down)
  }

  <p class="muted">"List anything that could point to you, such as a team or a town."</p>

  // This takes the focus when a word goes, so that the keyboard keeps its place.
  <ul class="chips" aria-label="Listed words" tabindex="-1">
    for word in @shown key word {
      <li class="chip">
        {word}
        <button class="chip-remove" aria-label="Remove: {word}" on.click={change([], [word])}>
          "×"
        </button>
      </li>
    }
  </ul>

  // The box is never given the list, since its keys would then edit that.
  <MultiSelect
    aria-label="Add a word"
    placeholder="Type one, then Enter"
    allows_custom={true}
    options={[]}
    chosen={[]}
    on.change={add(value.map(option => copy option.value))}
  />
  if word_changes.last_problem(thread.id) is some(problem) {
    <p class="danger">"Your list may not have changed. {problem}"</p>
  }
  <Suggestions thread={thread} listed={@shown} on.pick={add([value])}/>
}

fn confirm_take_down(standing: Standing, found: List<Word>) -> Bool {
  (question, fate) = match standing {
    :published => ("Take the published answer down?", "stay up")
    :retired => ("Take the retired answer down?", "be put back")
  }

  await dialog.confirm(
    question,
    detail: "It has {quoted(found)} in it, so it can't {fate} after this change.",
    accept: "Save and take the answer down",
    is_destructive: true,
  )
}

view Suggestions(thread: Thread, listed: List<Word>, on.pick: Text) {
  live messages =
    thread.posts.filter_map(post => if post.event is :said(text) { some(Text(text)) } else { none })
  live suggested = suggestions.suggest(@messages, listed)

  if not @suggested.is_empty() {
    <div class="row suggestions">
      <small class="muted">"From your conversation"</small>
      for word in @suggested {
        <button class="small" aria-label="Keep out {word}" on.click={on.pick(word)}>
          "+ {word}"
        </button>
      }
    </div>
  }
}

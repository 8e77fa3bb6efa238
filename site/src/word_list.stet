// The words that have to stay out. The asker edits the list, and their adviser reads it.
import widgets/combobox { MultiSelect }
import widgets/dialog
import ../../share/forbidden { Word }
import ../../src/conversations { Thread }
import ../../src/drafts
import ./suggestions

// `unsaved` has the words that are on their way to the server, and `thread` already lists them.
pub view WordList(thread: Thread, edit unsaved: List<Word>) {
  <div class="card stack words" data-never-store="">
    <h2>"Words to keep out"</h2>
    if thread.side is :asker {
      <WordEditor thread={thread} unsaved={edit @unsaved}/>
    } else {
      <div class="row">
        for word in thread.forbidden_words { <span class="badge">{word}</span> }
        if thread.forbidden_words.is_empty() { "{thread.asker} hasn't listed any." }
      </div>
    }
    <small class="muted">
      "A draft can't be approved if it has one of these, in any capitals. One of four letters or more counts even inside a longer word."
    </small>
  </div>
}

view WordEditor(thread: Thread, edit unsaved: List<Word>) {
  var problem = ""
  live shown = thread.forbidden_words

  fn add(typed: List<Text>) {
    added = typed.filter_map(text => Word.of(Text(text.trim())))
    @problem = if added.size < typed.size {
      "A word needs a letter or a digit, and can have up to 60 characters."
    } else {
      ""
    }

    if not added.is_empty() { change(added, []) }
  }

  fn remove(word: Word) {
    @problem = ""
    change([], [word])
  }

  action change(added: List<Word>, removed: List<Word>) {
    overlap if running

    if not await is_sure(forbidden.edited(@shown, added, removed)) { return }
    @unsaved += added
    await Server.drafts.change_words(thread.id, added, removed) catch error {
      @problem = "Your list may not have changed. {error.message}"
    }

    @unsaved.retain(word => not added.has(word))
  }

  // The whole list counts, since an answer may have gone up under an older way of finding words.
  fn is_sure(words: List<Word>) -> Bool {
    found =
      forbidden.found_in(thread.published?.wording else thread.retired else return true, words)
    if found.is_empty() { return true }
    (state, fate) = if thread.published is none {
      ("retired", "be put back")
    } else {
      ("published", "stay up")
    }

    detail: Text = "It has {forbidden.quoted(found)} in it, so it can't {fate} after this change."
    await dialog.confirm(
      "Take the {state} answer down?",
      detail: detail,
      accept: "Save and take the answer down",
      is_destructive: true,
    )
  }

  <p class="muted">"List anything that could point to you, such as a team or a town."</p>
  // This takes the focus when a word goes, so that the keyboard keeps its place.
  <ul class="chips" aria-label="Listed words" tabindex="-1">
    for word in @shown key word {
      <li class="chip">
        {word}
        <button class="chip-remove" aria-label="Remove: {word}" on.click={remove(word)}>"×"</button>
      </li>
    }
  </ul>
  // The box is never given the list, since its keys would then edit that.
  <MultiSelect
    aria-label="Add a word"
    placeholder="Type one, then Enter"
    allows_custom={true}
    options={[]}
    chosen={[]}
    on.change={add(value.map(option => copy option.value))}
  />
  if not @problem.is_empty() { <p class="danger" role="alert">{@problem}</p> }
  <Suggestions thread={thread} listed={@shown} on.pick={add([value])}/>
}

view Suggestions(thread: Thread, listed: List<Word>, on.pick: Text) {
  live messages =
    thread.posts.filter_map(post => if post.event is :said(text) { some(Text(text)) } else { none })
  live suggested = suggestions.suggest(@messages, listed)

  if not @suggested.is_empty() {
    <div class="row suggestions">
      <small class="muted">"From your conversation"</small>
      for word in @suggested {
        <button class="small" aria-label="Keep out {word}" on.click={on.pick(word)}>
          "+ {word}"
        </button>
      }
    </div>
  }
}

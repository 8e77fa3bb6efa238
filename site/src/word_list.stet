// The words that have to stay out. The asker edits the list, and their adviser reads it.
import widgets/combobox { MultiSelect, Option }
import widgets/dialog
import ../../share/forbidden { Word }
import ../../src/conversations { Thread }
import ../../src/drafts
import ./suggestions

// `unsaved` has the words that are on their way to the server, and `thread` already lists them.
pub view WordList(thread: Thread, edit unsaved: List<Word>) {
  <div class="card stack words" data-never-store="">
    <h2>"Words to keep out"</h2>
    if thread.side is :asker {
      <WordEditor thread={thread} unsaved={edit @unsaved}/>
    } else {
      <div class="row">
        for word in thread.forbidden_words { <span class="badge">{word}</span> }
        if thread.forbidden_words.is_empty() { "{thread.asker} hasn't listed any." }
      </div>
    }
    <small class="muted">
      "A draft can't be approved if it has one of these, in any capitals. One of four letters or more counts even inside a longer word."
    </small>
  </div>
}

view WordEditor(thread: Thread, edit unsaved: List<Word>) {
  var problem = ""
  live shown = thread.forbidden_words

  action change(typed: List<Text>, removed: List<Word>) {
    overlap if running

    added = typed.filter_map(text => Word.of(Text(text.trim())))
    is_any_refused = added.size < typed.size
    @problem = if is_any_refused {
      "A word needs a letter or a digit, and can have up to 60 characters."
    } else {
      ""
    }

    // A correction that's refused mustn't remove the word that it was meant to replace.
    dropped: List<Word> = if is_any_refused { [] } else { removed }
    if added.is_empty() and dropped.is_empty() { return }
    if not await is_sure(forbidden.edited(@shown, added, dropped)) { return }
    @unsaved += added
    await Server.drafts.change_words(thread.id, added, dropped) catch error {
      @problem = "Your list may not have changed. {error.message}"
    }

    @unsaved.retain(word => not added.has(word))
  }

  // The whole list counts, since an answer may have gone up under an older way of finding words.
  fn is_sure(words: List<Word>) -> Bool {
    found =
      forbidden.found_in(thread.published?.wording else thread.retired else return true, words)
    if found.is_empty() { return true }
    (state, fate) = if thread.published is none {
      ("retired", "be put back")
    } else {
      ("published", "stay up")
    }

    detail: Text = "It has {forbidden.quoted(found)} in it, so it can't {fate} after this change."
    await dialog.confirm(
      "Take the {state} answer down?",
      detail: detail,
      accept: "Save and take the answer down",
      is_destructive: true,
    )
  }

  fn choose(options: List<Option>) {
    listed = options.map(option => copy option.value)
    change(
      listed.filter(text => not @shown.any(word => word == text)),
      @shown.filter(word => not listed.has(word)),
    )
  }

  <p class="muted">"List anything that could point to you, such as a team or a town."</p>
  <MultiSelect
    aria-label="Add a word"
    placeholder="Type one, then Enter"
    allows_custom={true}
    options={[]}
    chosen={@shown.map(word => Option { value: word, label: word })}
    on.change={choose(value)}
  />
  if not @problem.is_empty() { <p class="danger" role="alert">{@problem}</p> }
  <Suggestions thread={thread} listed={@shown} on.pick={change([value], [])}/>
}

view Suggestions(thread: Thread, listed: List<Word>, on.pick: Text) {
  live messages =
    thread.posts.filter_map(post => if post.event is :said(text) { some(Text(text)) } else { none })
  live suggested = suggestions.suggest(@messages, listed)

  if not @suggested.is_empty() {
    <div class="row suggestions">
      <small class="muted">"From your conversation"</small>
      for word in @suggested {
        <button class="small" aria-label="Keep out {word}" on.click={on.pick(word)}>
          "+ {word}"
        </button>
      }
    </div>
  }
}

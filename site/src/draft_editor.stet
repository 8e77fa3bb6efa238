// Where an adviser writes a general version, and sees the asker's forbidden words as they type.
import editing { Draft }
import ../../share/wording { Topic, Wording }
import ../../src/conversations { Thread }
import ../../src/drafts
import ./wording_card { Verdict, WordingCard }

pub view DraftEditor(thread: Thread, on.close) {
  // A first draft starts blank, so that no private words are carried into it by accident.
  var draft = Draft.of(thread.proposal?.wording)
  live question: Text = @draft.question.text()
  live answer: Text = @draft.answer.text()

  <form
    data-never-store=""
    edits={edit @draft}
    key={thread.id}
    on.submit={
      await Server.drafts.propose(thread.id, form)
      on.close()
    }
  >
    <hgroup>
      <h2>"Draft a general version"</h2>
      <p>
        "Write it for any colleague. It's only published if {thread.asker} approves every word."
      </p>
    </hgroup>
    <div>
      <label>
        "Topic"
        <select value={edit @draft.topic} required>
          <option value="">"Choose one"</option>
          for topic in Topic.all { <option value={topic.name}>{topic.label}</option> }
        </select>
      </label>
    </div>
    <div>
      <label>
        "General question" <input value={edit @draft.question} autocomplete="off" required/>
      </label>
    </div>
    <div>
      <label>
        "General answer" <textarea value={edit @draft.answer} rows="6" required></textarea>
      </label>
    </div>
    if not (@question.is_blank() and @answer.is_blank()) {
      <WordingCard
        class="draft"
        aria-label="Preview"
        topic={@draft.topic.value() else :general}
        question={@question}
        answer={@answer}
        words={thread.forbidden_words}
      />
    }
    if @draft.value() is some(wording) {
      <Verdict wording={wording} words={thread.forbidden_words}/>
    }
    <div class="row">
      <button class="primary">"Send for approval"</button>
      <button type="button" on.click={on.close()}>"Cancel"</button>
    </div>
  </form>
}

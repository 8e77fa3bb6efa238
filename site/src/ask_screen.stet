// Asking a new question.
import icons { Icon }
import router
import ../../src/advisers { Adviser }
import ../../src/answers { Search }
import ../../src/conversations
import ./searches
import ./shell { Shell }

// The subject starts as the search that `memo` stands for.
view AskScreen(memo: Int? = none) at "/ask" in Shell {
  live team = await Server.advisers.list()
  live searched = Text(searches.recall(memo).search.first_chars(120))
  var typed: Text? = none

  <title>"Ask privately"</title>
  <header>
    <hgroup>
      <h1>"Ask privately"</h1>
      <p>"Nothing that you write here is published. No question is too small."</p>
    </hgroup>
  </header>
  <div class="with-aside">
    <form
      class="card"
      data-never-store=""
      key={1}
      on.submit={
        // allow(unchecked-edit): This only adds, and the saved values are just the advisers to pick.
        id = await Server.conversations.ask(form)
        router.push("/conversations/{id}")
      }
    >
      <div>
        <label>
          "Your question, in a line"
          <input
            name="subject"
            maxlength="120"
            autocomplete="off"
            required
            value={@searched}
            on.input={@typed = value}
          />
        </label>
      </div>
      <div>
        <label>"What's the situation?" <textarea name="message" required></textarea></label>
      </div>
      <AdviserChoice team={@team}/>
      <button class="primary"><Icon name={icons.lock}/>"Send privately"</button>
    </form>
    <aside>
      <Related subject={@typed else @searched}/>
      <WhatHappensNext/>
    </aside>
  </div>
}

// Nothing is chosen to begin with, so a question never goes to the whole team by an oversight.
view AdviserChoice(team: List<Adviser>) {
  <fieldset>
    <legend>"Who should it go to?"</legend>
    for adviser in team {
      <label>
        <input type="radio" name="adviser_id" value={adviser.id} required/>"Only {adviser.name}"
      </label>
    }
    <label><input type="radio" name="adviser_id" value="" required/>"Whoever is free"</label>
    <small class="muted">
      "If you choose whoever is free, every adviser can read it until one picks it up."
    </small>
  </fieldset>
}

view Related(subject: Str) {
  var paused_at: Search = ""
  live related = Server.answers.related(@paused_at)

  task wait_for_pause {
    restart on subject

    await sleep(500ms)
    @paused_at = Search.of(Text(subject)) else ""
  }

  if @related is some(found) and not found.is_empty() {
    <div class="card stack related">
      <h2>"These may help already"</h2>
      for answer in found {
        <a href="/answers/{answer.id}" target="_blank">{answer.wording.question}</a>
      }
    </div>
  }
}

view WhatHappensNext() {
  <div class="card stack">
    <h2>"What happens next"</h2>
    <ol>
      <li>"An adviser replies, and you talk until it's settled."</li>
      <li>"If others could use the answer, they may draft a general version without your name."</li>
      <li>"You list any words that must stay out, and approve or decline the draft."</li>
      <li>"If you approve, you can still take it down at any time."</li>
    </ol>
  </div>
}

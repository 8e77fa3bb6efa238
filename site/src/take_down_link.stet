// The link by which an asker takes their answer down without signing in. Its secret follows the #,
// which a browser leaves out of its requests, and so out of any proxy's log.
import browser
import router
import ../../src/drafts
import ./layout { Brand }

pub view TakeDownLink(conversation_id: Text) {
  var link: Text? = none

  <div class="card stack take-down-link" data-never-store="">
    <h3>"If you ever leave"</h3>
    <p>
      "A private link lets you take this answer down without signing in. "
      <strong>"Keep it outside work,"</strong>
      " such as on your own phone. Anyone who has it can take the answer down, and do nothing else."
    </p>
    if @link is some(link) {
      // An input would cut it off on a phone, and so in a picture that someone keeps.
      <textarea
        aria-label="Your take-down link"
        value={link}
        readonly
        autocomplete="off"
        autofocus
      ></textarea>
      <small class="muted">
        "Copy it now, since it isn't shown again or mailed. If you get another, this one still works."
      </small>
    } else {
      <div class="row">
        <button
          on.click={
            secret = await Server.drafts.new_take_down_link(conversation_id)
            @link = "{window.origin}/take-down#{secret}"
          }
        >
          "Get a take-down link"
        </button>
      </div>
    }
  </div>
}

// This isn't in Layout, which would cover it with a sign-in form if a session had just ended.
view TakeDownScreen() at "/take-down" {
  <title>"Take an answer down"</title>
  <main class="flow narrow">
    <Brand/>
    <h1>"Take an answer down"</h1>
    // Opening a second link in the same tab changes only the secret.
    <TakeDownForm key={router.fragment()} secret={router.fragment()}/>
  </main>
}

view TakeDownForm(secret: Text) {
  var is_down = false

  <form
    class="card"
    on.submit={
      @is_down = false
      await Server.drafts.take_down_by_link(secret)
      @is_down = true
    }
  >
    <p>
      "Nobody will be able to open the answer that this link is for, unless you sign in and approve a new draft."
    </p>
    <button class="danger">"Take it down"</button>
    <div role="status">
      if @is_down { <p class="alert success">"The answer is down."</p> }
    </div>
  </form>
}

// One published answer.
import calls
import icons { Icon }
import router
import widgets/toasts
import ../../src/account
import ../../src/answers { Shared }
import ./answer_parts { Byline, TopicBadge }
import ./reason_dialog { ReasonDialog }
import ./searches
import ./shell { Shell }

view AnswerScreen(id: Text) at "/answers/{id}" in Shell {
  live answer = await Server.answers.one(id)
  live me = await Server.account.me()

  <title>{@answer.wording.question}</title>
  <div class="reading stack">
    <div class="row">
      if searches.last_shown is some(number) {
        <button class="plain back" on.click={router.return_to("/?memo={number}")}>
          <Icon name={icons.arrow_left}/>"Back to your search"
        </button>
        <a class="back end" href="/">"All answers"</a>
      } else {
        <a class="back" href="/"><Icon name={icons.arrow_left}/>"All answers"</a>
      }
    </div>
    <article class="card wording">
      <div class="row"><TopicBadge topic={@answer.wording.topic}/><Byline answer={@answer}/></div>
      <h1>{@answer.wording.question}</h1>
      <p class="written">{@answer.wording.answer}</p>
      <div class="row">
        <button
          aria-pressed={@answer.helped_me}
          on.click={await Server.answers.set_helped(id, not @answer.helped_me)}
        >
          <Icon name={if @answer.helped_me { icons.check } else { icons.thumbs_up }}/>
          "This helped me"
        </button>
        if @me.is_adviser { <RetireButton answer={@answer}/> }
      </div>
    </article>
    <p class="note">
      <Icon name={icons.shield_check}/>
      "An adviser wrote this from a private conversation, and the colleague who asked approved it."
    </p>
  </div>
}

view RetireButton(answer: Shared) {
  live decision = calls.deciding_on(answer.wording)
  var is_asking = false

  <button class="ghost end" on.click={@is_asking = true}>
    <Icon name={icons.archive}/>"Retire"
  </button>
  if @is_asking {
    <ReasonDialog
      title="Retire this answer?"
      accept="Retire it"
      on.accept={
        await Server.answers.retire(answer.id, @decision.seen, value)
        toasts.show("The answer has been retired.")
        router.replace("/")
      }
      on.close={@is_asking = false}
    >
      "It comes down for everyone. The person who asked will see your name and your reason."
      " For seven days, any adviser can put it back from “Recently retired” on their desk."
    </ReasonDialog>
  }
}

// The answers that the team can still put back. For anyone else the query is refused.
import calls
import icons { Icon }
import widgets/toasts
import ../../src/answers { RetiredAnswer }
import ./answer_parts { TopicBadge }
import ./shell { Shell }

view RetiredScreen() at "/desk/retired" in Shell {
  live retired = await Server.answers.recently_retired()

  <title>"Recently retired"</title>
  <div class="reading stack">
    <a class="back" href="/desk"><Icon name={icons.arrow_left}/>"Your desk"</a>
    <hgroup>
      <h1>"Recently retired"</h1>
      <p>"For seven days, any adviser can put a retired answer back, just as it was."</p>
    </hgroup>
    for answer in @retired { <RetiredCard answer={answer}/> }
    if @retired.is_empty() {
      <div class="empty">
        <Icon name={icons.archive}/>
        <p>"There's no retired answer to put back."</p>
      </div>
    }
  </div>
}

view RetiredCard(answer: RetiredAnswer) {
  live decision = calls.deciding_on(answer.wording)

  fn put_back() {
    await Server.answers.put_back(answer.id, @decision.seen)
    toasts.show("The answer is up again.")
  }

  <article class="card wording">
    <TopicBadge topic={answer.wording.topic}/>
    <h2>{answer.wording.question}</h2>
    <p class="written">{answer.wording.answer}</p>
    <div class="row">
      <button aria-label="Put it back: {answer.wording.question}" on.click={await put_back()}>
        <Icon name={icons.archive_restore}/>"Put it back"
      </button>
    </div>
  </article>
}

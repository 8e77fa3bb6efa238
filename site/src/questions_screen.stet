// The questions that this person has asked.
import icons { Icon }
import widgets/relative_time { RelativeTime }
import ../../src/inbox { Summary }
import ./shell { Shell }
import ./stage_badge { StageBadge }

view QuestionsScreen() at "/questions" in Shell {
  live asked = await Server.inbox.asked()

  <title>"My questions"</title>
  <div class="reading stack">
    <hgroup>
      <h1>"My questions"</h1>
      <p>"Your private conversations with the personnel team."</p>
    </hgroup>
    for summary in @asked { <QuestionCard summary={summary}/> }
    if @asked.is_empty() {
      <div class="empty">
        <Icon name={icons.lock}/>
        <p>"You haven't asked anything yet."</p>
        <a class="button primary" href="/ask">"Ask an adviser"</a>
      </div>
    }
  </div>
}

view QuestionCard(summary: Summary) {
  <div class="card question">
    <div>
      <h2><a href="/conversations/{summary.id}">{summary.subject}</a></h2>
      <small class="muted">
        "With {summary.adviser else "the team"} · "
        <RelativeTime at={summary.updated_at} is_past={true}/>
      </small>
    </div>
    if summary.is_unread { <span class="status primary">"New"</span> }
    <StageBadge stage={summary.stage} is_asker={true}/>
  </div>
}

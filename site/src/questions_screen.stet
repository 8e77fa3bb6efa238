// The questions that this person has asked.
import ../../src/inbox
import ./shell { Shell }

view QuestionsScreen() at "/questions" in Shell {
  live asked = await Server.inbox.asked()

  <header>
    <h1>"My questions"</h1>
  </header>
  <ul class="list">
    for summary in @asked {
      <li><a href="/conversations/{summary.id}">{summary.subject}</a></li>
    }
  </ul>
}

// The questions that this person has asked.
import ../../src/conversations
import ./layout { Field }
import ./shell { Shell }

view QuestionsScreen() at "/questions" in Shell {
  live asked = await Server.conversations.mine()

  <header>
    <h1>"My questions"</h1>
  </header>
  <form
    on.submit={
      _ = await Server.conversations.ask(form)
      form.reset()
    }
  >
    <Field label="Your question" name="subject" required/>
    <Field label="Details" name="message" required/>
    <button class="primary">"Send privately"</button>
  </form>
  <ul class="list">
    for summary in @asked {
      <li><a href="/conversations/{summary.id}">{summary.subject}</a></li>
    }
  </ul>
}

// A draft or a published answer as its readers would see it, with any forbidden words pointed out.
import browser
import icons { Icon }
import extra/diff_view
import ../../share/forbidden { Word }
import ../../share/forbidden_marks
import ../../share/quoting { quoted }
import ../../share/wording { Topic, Wording }
import ./answer_parts { topic_icon }
import ./comparing

// This takes a wording's parts, so that it can also show one that's only half written.
pub view WordingCard(topic: Topic, question: Str, answer: Str, words: List<Word>, ...article) {
  <article class="card wording" ...>
    <span class="topic">
      <Icon name={topic_icon(topic)}/><span><Marked text={topic.label} words={words}/></span>
    </span>
    <h3><Marked text={question} words={words}/></h3>
    <p class="written"><Marked text={answer} words={words}/></p>
  </article>
}

view Marked(text: Str, words: List<Word>) {
  live segments = forbidden_marks.segments(text, words)

  for i, segment in @segments key i {
    if segment.is_forbidden { <mark>{segment.text}</mark> } else { {segment.text} }
  }
}

pub view Verdict(wording: Wording, words: List<Word>) {
  live found = forbidden.found_in(wording, words)

  <p
    class="alert verdict"
    class.success={@found.is_empty()}
    class.danger={not @found.is_empty()}
    role="status"
  >
    if @found.is_empty() {
      <Icon name={icons.shield_check}/>
      "None of the words to keep out is in this draft."
    } else {
      <Icon name={icons.shield_alert}/>
      "This draft can't be approved, since it has {quoted(@found)} in it."
    }
  </p>
}

// Comparing is slow, so it waits until it's asked for. That may be before the script has come.
pub view Changes(number: Int, before: Wording, after: Wording) {
  var is_open = false
  live rows = if @is_open { comparing.compare(before, after) } else { [] }

  fn follow(details: HTMLDetailsElement) {
    @is_open = details.open
    details.on_toggle(_ => @is_open = details.open)
  }

  <details on.mount={follow(element)}>
    <summary>"What has changed since draft {number}"</summary>
    if @is_open { <diff_view.ProseRows rows={@rows} whole_text={true}/> }
  </details>
}

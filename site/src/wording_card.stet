// A draft or a published answer as its readers would see it, with any forbidden words pointed out.
import icons { Icon }
import extra/diff_view
import extra/prose_diff
import ../../share/forbidden { Word }
import ../../share/wording { Topic, Wording }
import ./answer_parts { topic_icon }

// This takes a wording's parts, so that it can also show one that's only half written.
pub view WordingCard(topic: Topic, question: Str, answer: Str, words: List<Word>, ...article) {
  <article class="card wording" ...>
    <span class="topic">
      <Icon name={topic_icon(topic)}/><span><Marked text={topic.label} words={words}/></span>
    </span>
    <h3><Marked text={question} words={words}/></h3>
    <p class="written"><Marked text={answer} words={words}/></p>
  </article>
}

view Marked(text: Str, words: List<Word>) {
  live pieces = forbidden.pieces(text, words)

  for i, piece in @pieces key i {
    if piece.is_forbidden { <mark>{piece.text}</mark> } else { {piece.text} }
  }
}

pub view Verdict(wording: Wording, words: List<Word>) {
  live found = forbidden.found_in(wording, words)

  <p
    class="alert verdict"
    class.success={@found.is_empty()}
    class.danger={not @found.is_empty()}
    role="status"
  >
    if @found.is_empty() {
      <Icon name={icons.shield_check}/>
      "None of the words to keep out is in this draft."
    } else {
      <Icon name={icons.shield_alert}/>
      "This draft can't be approved, since it has {forbidden.quoted(@found)} in it."
    }
  </p>
}

pub view Changes(before: Wording, after: Wording) {
  <diff_view.Prose before={paragraphs(before)} after={paragraphs(after)} whole_text={true}/>
}

fn paragraphs(wording: Wording) -> List<prose_diff.Paragraph> {
  prose_diff.from_text("{wording.topic.label}\n{wording.question}\n{wording.answer}")
}

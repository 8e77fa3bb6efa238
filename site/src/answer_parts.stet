// What the screens that show an answer share.
import icons { Drawing, Icon }
import locale
import ../../share/wording { Topic }
import ../../src/answers { Shared }

pub table topic_icon(topic: Topic) -> Drawing {
  :pay       => icons.wallet
  :leave     => icons.calendar_days
  :hours     => icons.clock
  :wellbeing => icons.heart_pulse
  :career    => icons.sprout
  :conduct   => icons.scale
  :general   => icons.info
}

pub view TopicBadge(topic: Topic) {
  <span class="topic"><Icon name={topic_icon(topic)}/>{topic.label}</span>
}

pub fn helped_text(count: Int) -> Text { "Helped {count.with_noun("colleague", "colleagues")}" }

pub view Byline(answer: Shared) {
  <small class="muted byline">
    {locale.date(answer.month, :month_and_year)}
    if answer.helped > 0 { " · {helped_text(answer.helped)}" }
  </small>
}

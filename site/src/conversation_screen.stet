// One conversation, for its asker and for their adviser.
import icons { Icon }
import tab
import widgets/tabs
import ../../share/forbidden_list
import ../../src/advisers
import ../../src/conversations { Thread }
import ../../src/inbox
import ./readers { Readers }
import ./sharing { Sharing }
import ./shell { Shell }
import ./stage_badge { StageBadge }
import ./talk { Talk, posts_seen }
import ./word_changes
import ./word_list { WordList }

table Part | label: Str       | icon: icons.Drawing {
  talk     | "Conversation"   | icons.messages_square
  sharing  | "Public version" | icons.book_open
}

view ConversationScreen(
  id: Text,
  edit part: Part = :talk,
  edit page: Int = 1,
) at "/conversations/{id}" in Shell {
  live thread = await Server.conversations.thread(id, page: @page)
  live asker_email = await Server.conversations.asker_email(id)
  live team = await Server.advisers.list()
  live seen = posts_seen(@thread)

  // A word is listed, and stops an approval, from the moment that it's typed.
  live as_typed = Thread {
    ..@thread,
    forbidden_words: forbidden_list.without_repeats(
      @thread.forbidden_words + word_changes.on_their_way(id)
    ),
  }

  task mark_read {
    run while tab.visible and @part is :talk
    restart on @seen

    // If this fails, the conversation is just listed as new for longer.
    await Server.inbox.mark_read(id, @seen) catch _ {}
  }

  // The subject stays out of the title, which the browser keeps in its history.
  <title>"Private conversation"</title>
  <header>
    <hgroup>
      <h1>{@thread.subject}</h1>
      <p class="note">
        <Icon name={icons.lock}/>
        if @thread.side is :asker {
          "Your private question"
        } else {
          "A private question from {@thread.asker}"
        }
      </p>
      // This has a line to itself, so that nothing in a name can pass for it.
      if @thread.side is not :asker {
        <p class="note asker-email"><Icon name={icons.mail}/>"Asked by {@asker_email}"</p>
      }
    </hgroup>
    <StageBadge stage={@thread.stage} is_asker={@thread.side is :asker}/>
  </header>
  <tabs.Tabs
    id="parts"
    aria-label="Parts"
    items={Part.all}
    selected={@part}
    on.select={@part = value}
  >
    view label(choice) { <Icon name={choice.icon}/> {choice.label} }
  </tabs.Tabs>
  <tabs.Panel id="parts" class="with-aside">
    // Both parts stay drawn, so that a look at one doesn't lose what was typed in the other.
    <div>
      <div hidden={@part is not :talk}>
        <Talk thread={@thread} page={edit @page} on.open_sharing={@part = :sharing}/>
      </div>
      <div hidden={@part is not :sharing}><Sharing thread={@as_typed}/></div>
    </div>
    <aside>
      if @part is :talk { <Readers thread={@thread} team={@team}/> }
      <div hidden={@part is not :sharing}>
        <WordList thread={@as_typed}/>
      </div>
    </aside>
  </tabs.Panel>
}

// One conversation, for its asker and for their adviser.
import icons { Icon }
import tab
import ../../src/advisers
import ../../src/conversations
import ../../src/inbox
import ./readers { Readers }
import ./shell { Shell }
import ./stage_badge { StageBadge }
import ./talk { Talk }

view ConversationScreen(id: Text) at "/conversations/{id}" in Shell {
  live thread = await Server.conversations.thread(id)
  live team = await Server.advisers.list()

  task mark_read {
    run while tab.visible
    restart on @thread.posts.size

    // If this fails, the conversation is just listed as new for longer.
    await Server.inbox.mark_read(id, @thread.posts.size) catch _ {}
  }

  // The subject stays out of the title, which the browser keeps in its history.
  <title>"Private conversation"</title>
  <header>
    <hgroup>
      <h1>{@thread.subject}</h1>
      <p class="note">
        <Icon name={icons.lock}/>
        if @thread.side is :asker {
          "Your private question"
        } else {
          "A private question from {@thread.asker}"
        }
      </p>
    </hgroup>
    <StageBadge stage={@thread.stage} is_asker={@thread.side is :asker}/>
  </header>
  <div class="with-aside">
    <Talk thread={@thread}/>
    <aside><Readers thread={@thread} team={@team}/></aside>
  </div>
}

// What has been said in a conversation, and the form for saying more.
import avatar { Avatar }
import icons { Icon }
import widgets/relative_time { RelativeTime }
import ../../src/advisers
import ../../src/conversations { Event, Post, Thread }

pub fn posts_seen(thread: Thread) -> Int { thread.earlier + thread.posts.size }

pub view Talk(thread: Thread, edit page: Int, on.open_sharing) {
  <div class="stack">
    if thread.earlier > 0 { <button on.click={@page += 1}>"Earlier messages"</button> }
    <ol class="posts" aria-label="Messages" aria-live="polite">
      for i, post in thread.posts key thread.earlier + i { <PostRow post={post}/> }
    </ol>
    if thread.later > 0 { <button on.click={@page -= 1}>"Later messages"</button> }
    if thread.side is :asker and thread.stage is :awaiting_approval {
      <div class="callout">
        <p>
          "Your adviser would like to share a general version, without your name. It's up to you."
        </p>
        <button class="primary" on.click={on.open_sharing()}>"Review the draft"</button>
      </div>
    }
    if thread.side is :adviser and thread.is_settled and thread.proposal is none {
      <div class="callout">
        <p>
          "Could others use this answer? Draft a general version for {thread.asker} to approve."
        </p>
        <button on.click={on.open_sharing()}>"Go to the public version"</button>
      </div>
    }
    if thread.side is :onlooker {
      <div class="callout">
        <p>"Nobody has picked this up. Once you do, only you and {thread.asker} can read it."</p>
        <button class="primary" on.click={await Server.advisers.pick_up(thread.id)}>
          "Pick it up"
        </button>
      </div>
    } else {
      <ReplyForm thread={thread} on.send={@page = 1}/>
    }
  </div>
}

view PostRow(post: Post) {
  live who: Text = if post.is_mine { "You" } else { post.author }

  if post.event is :said(message) {
    <li class="message" class.mine={post.is_mine}>
      <Avatar name={post.author}/>
      <div>
        <small><strong>{@who}</strong> " · " <RelativeTime at={post.at} is_past={true}/></small>
        <p class="written" class.long={is_long(message)} style.--bytes={message.size}>{message}</p>
      </div>
    </li>
  } else {
    <li class="event">
      <small>
        <span>"{@who} {deed(post.event)}"</span> " · " <RelativeTime at={post.at} is_past={true}/>
      </small>
      if post.event is :declined(_, reason) | :retired(reason) and not reason.is_blank() {
        <q class="written" class.long={is_long(reason)} style.--bytes={reason.size}>{reason}</q>
      }
    </li>
  }
}

fn is_long(text: Str) -> Bool { text.size > 200 }

fn deed(happened: Event) -> Text {
  match happened {
    :said(_) => "wrote"
    :picked_up => "picked this up"
    :moved_to(name) => "moved this to {name}"
    :settled => "marked this as settled"
    :reopened => "reopened this"
    :proposed(number) => "asked to publish draft {number}"
    :withdrew(number) => "withdrew draft {number}"
    :declined(number, _) => "declined draft {number}"
    :approved(number) => "approved draft {number}, and it was published"
    :took_down => "took the published answer down"
    :retired(_) => "retired the published answer"
    :put_back => "put the retired answer back"
  }
}

view ReplyForm(thread: Thread, on.send) {
  // A work computer may be shared, so nothing that's typed here is kept on it.
  <form
    data-never-store=""
    key={thread.id}
    on.submit={
      await Server.conversations.reply(thread.id, form)
      form.reset()
      on.send()
    }
  >
    <div>
      <textarea
        name="message"
        aria-label="Your message"
        placeholder="Write a private message…"
        rows="3"
        required
      ></textarea>
    </div>
    <div class="row">
      <button class="primary"><Icon name={icons.send}/>"Send"</button>
      if thread.is_settled {
        <button
          type="button"
          class="ghost end"
          on.click={await Server.conversations.reopen(thread.id)}
        >
          <Icon name={icons.rotate_ccw}/>
          "Reopen"
        </button>
      } else {
        <button
          type="button"
          class="end"
          on.click={await Server.conversations.settle(thread.id, posts_seen(thread))}
        >
          <Icon name={icons.check}/>
          "Mark as settled"
        </button>
      }
    </div>
  </form>
}

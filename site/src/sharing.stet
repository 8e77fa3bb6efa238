// The public side of a conversation: the draft that's waiting, and the answer that's published or
// has just been retired.
import calls
import icons { Icon }
import widgets/dialog
import ../../share/forbidden
import ../../src/conversations { Proposal, Thread }
import ../../src/drafts
import ./approved { Approved, approved_in }
import ./draft_editor { DraftEditor }
import ./reason_dialog { ReasonDialog }
import ./take_down_link { TakeDownLink }
import ./wording_card { Changes, Verdict, WordingCard }

pub view Sharing(thread: Thread) {
  live answer = approved_in(thread)
  var is_editing = false

  <div class="stack sharing">
    if @is_editing {
      <DraftEditor thread={thread} on.close={@is_editing = false}/>
    } else if thread.proposal is some(proposal) and proposal.status is :waiting {
      <WaitingDraft thread={thread} proposal={proposal}>
        <WriteButton thread={thread} on.click={@is_editing = true}/>
      </WaitingDraft>
    } else if @answer?.standing is not some(:published) {
      <NothingShared thread={thread} is_retired={@answer?.standing is some(:retired)}>
        <WriteButton thread={thread} class="primary" on.click={@is_editing = true}/>
      </NothingShared>
    } else if thread.side is :adviser {
      <div class="callout">
        <p>"If this needs updating, it stays up until {thread.asker} approves the new wording."</p>
        <WriteButton thread={thread} on.click={@is_editing = true}/>
      </div>
    }
    if @answer is some(answer) { <ApprovedAnswer thread={thread} answer={answer}/> }
  </div>
}

view WriteButton(thread: Thread, ...button) {
  if thread.side is :adviser and thread.is_settled {
    <button ...>
      if thread.proposal is none { "Write a draft" } else { "Write a new draft" }
    </button>
  }
}

view NothingShared(thread: Thread, is_retired: Bool, children: view()) {
  <div class="empty">
    <Icon name={icons.lock}/>
    <h2>"Nothing is published"</h2>
    <p>
      match thread.proposal {
        _ if is_retired => "An adviser has retired the answer."
        some(proposal)
          if proposal.status
            is :approved => "The answer was taken down. It would take a new approval to put it back."
        some(proposal) => "Draft {proposal.number} was {proposal.status.name}."
        none
          if thread.side
            is :asker => "If others could use the answer, your adviser may draft a general version without your name. It's only published if you approve it."
        none
          if thread.is_settled => "If others could use the answer, draft a general version for {thread.asker} to approve."
        none => "Once the question is settled, you can draft a general version for {thread.asker} to approve."
      }
    </p>
    children()
  </div>
}

view WaitingDraft(thread: Thread, proposal: Proposal, children: view()) {
  live wording = proposal.wording
  live decision = calls.deciding_on(proposal)
  var is_declining = false

  fn approve() {
    detail = "Everyone who signs in will be able to read it, without your name. You can take it down at any time."
    if await dialog.confirm("Publish this exact wording?", detail: detail, accept: "Publish") {
      await Server.drafts.approve(thread.id, @decision.seen)
    }
  }

  <div class="stack">
    <hgroup>
      <h2>
        if thread.side is :asker {
          "May we publish this?"
        } else {
          "Waiting for {thread.asker} to decide"
        }
      </h2>
      <p>
        "This is draft {proposal.number}. Readers would see just this, and the month it was published."
      </p>
    </hgroup>
    <WordingCard
      class="draft"
      topic={@wording.topic}
      question={@wording.question}
      answer={@wording.answer}
      words={thread.forbidden_words}
    />
    if proposal.previous is some(previous) and previous != @wording {
      <Changes number={proposal.number - 1} before={previous} after={@wording}/>
    }
    <Verdict wording={@wording} words={thread.forbidden_words}/>
    <div class="row">
      if thread.side is :asker {
        <button
          class="primary"
          disabled={not forbidden.is_clean(@wording, thread.forbidden_words)}
          on.click={await approve()}
        >
          "Approve and publish"
        </button>
        <button on.click={@is_declining = true}>"Decline"</button>
      } else {
        children()
        <button on.click={await Server.drafts.withdraw(thread.id, @decision.seen)}>
          "Withdraw the draft"
        </button>
      }
    </div>
    if @is_declining {
      <ReasonDialog
        title="Decline this draft?"
        accept="Decline it"
        on.accept={await Server.drafts.decline(thread.id, @decision.seen, value)}
        on.close={@is_declining = false}
      >
        "You don't have to say why. If you'd approve other wording, tell your adviser what to change."
      </ReasonDialog>
    }
  </div>
}

// A retired answer could be put back, so its asker can take it down just as if it were up.
view ApprovedAnswer(thread: Thread, answer: Approved) {
  fn take_down() {
    detail = "Nobody will be able to open it, unless you approve a new draft."
    if await dialog.confirm(
      "Take this answer down?",
      detail: detail,
      accept: "Take it down now",
      is_destructive: true,
    ) {
      await Server.drafts.take_down(thread.id)
    }
  }

  <div class="stack">
    if answer.standing is :retired {
      <hgroup>
        <h2>"Retired, but it could be put back"</h2>
        <p>
          "For seven days from when it was retired, any adviser can put this back as it was."
          if thread.side is :asker { " To stop that, take it down." }
        </p>
      </hgroup>
    } else {
      <h2>"Published for everyone"</h2>
    }
    <WordingCard
      class={if answer.standing is :retired { "retired" } else { "published" }}
      topic={answer.wording.topic}
      question={answer.wording.question}
      answer={answer.wording.answer}
      words={[]}
    />
    <div class="row">
      if answer.public_id is some(public_id) {
        <a class="button" href="/answers/{public_id}">"See it among the answers"</a>
      }
      if thread.side is :asker {
        <button class="danger end" on.click={await take_down()}>"Take it down"</button>
      }
    </div>
    if thread.side is :asker { <TakeDownLink conversation_id={thread.id}/> }
  </div>
}

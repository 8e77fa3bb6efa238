// Who can read a conversation, which its asker can change.
import avatar { Avatar }
import widgets/dialog
import widgets/menus
import ../../src/advisers { Adviser }
import ../../src/conversations { Thread }

// The stage won't do, since it's only `adviser_left` while the question is unsettled and has no
// draft waiting. `team` is those whom the server has on duty, apart from the user, so only an asker
// can tell from it.
fn has_lost_adviser(thread: Thread, team: [Adviser]) -> Bool {
  thread.side is :asker and thread.adviser is some(adviser) and team.all(it => it.id != adviser.id)
}

pub view Readers(thread: Thread, team: List<Adviser>) {
  live others = team.filter(adviser => adviser.id != thread.adviser?.id)

  fn move_to(adviser: Adviser) {
    detail: Text = "{adviser.name} will be able to read all of it, and no other adviser will."
    if await dialog.confirm("Move this conversation?", detail: detail, accept: "Move it") {
      await Server.advisers.move_to(thread.id, adviser.id)
    }
  }

  <div class="card stack readers">
    <h2>"Who can read this"</h2>
    <Reader name={thread.asker} part="Asked the question"/>
    if thread.adviser is some(adviser) {
      if has_lost_adviser(thread, team) {
        <p class="alert warning">
          "{adviser.name} has left the team. Choose another adviser to carry on."
        </p>
      } else {
        <Reader name={adviser.name} part="Adviser"/>
      }
      <small class="muted">"Managers, other advisers and admins can't open it."</small>
    } else if thread.is_settled {
      <p class="muted">"No adviser can, unless you reopen it or choose one."</p>
    } else {
      <p class="muted">"Every adviser can too, until one of them picks it up."</p>
    }
    if thread.side is :asker and not @others.is_empty() {
      <menus.Menu>
        view label() {
          if thread.adviser is none { "Choose an adviser" } else { "Change adviser" }
        }
        for adviser in @others {
          <menus.MenuItem on.click={await move_to(adviser)}>{adviser.name}</menus.MenuItem>
        }
      </menus.Menu>
    }
  </div>
}

view Reader(name: Str, part: Str) {
  <div class="person">
    <Avatar name={name}/>
    <div><strong>{name}</strong><small>{part}</small></div>
  </div>
}

// What the screens share.
import icons { Icon }
import widgets/toasts
import ./sign_in { SignInAgain }
import ./word_changes { LostChanges }

// Goes around every screen.
pub view Layout(children: view()) {
  <title>"Asked Privately"</title>
  if Server.session_ended { <SignInAgain/> }

  // An invisible screen keeps its typing and its scroll position.
  <div class.signed-out={Server.session_ended}>
    children()
    <toasts.ToastList/>
  </div>

  // These name private words, so they wait for the next sign-in.
  if not Server.session_ended { <LostChanges/> }

  // The last title wins, and the screen's may be private.
  if Server.session_ended { <title>"Sign in again"</title> }
}

// Goes around the screens that need no account.
pub view Doorstep(children: view()) in Layout {
  <main class="flow narrow">
    <Brand/>
    children()
  </main>
}

pub view Brand() {
  <a class="brand" href="/"><Icon name={icons.messages_square}/>"Asked Privately"</a>
}

// An input and its label. If what's typed is refused, Stet puts the reason after the label, inside
// the div.
pub view Field(label: Str, ...input) {<div><label>{label} <input .../></label></div>}

// The page. Each screen is a view with an address. To add one, write it in a file of its own and
// import that file here.
import calls { CallError }
import site
import ../../src/drafts
import ./layout { Brand, Layout }
import ./account_screen
import ./answer_screen
import ./answers_screen
import ./ask_screen
import ./conversation_screen
import ./desk_screen
import ./groups_screen
import ./people_screen
import ./questions_screen
import ./reset_screens
import ./retired_screen
import ./take_down_link
import ./welcome { Welcome }
import ./word_changes

// So no change to an asker's words can fail without a notice.
claim never uses drafts.change_words except [word_changes.save]

// The page's settings, which an ordinary app leaves as they are.
const config = site.Config {}

// This takes a screen's place if there's no such address, or if a query that the screen awaits is
// refused.
view ErrorPage(error: CallError) at else in Layout {
  // If a session has just ended, the layout is already offering a sign-in.
  if error.kind is :signed_out and not Server.session_ended {
    <Welcome/>
  } else {
    <main class="flow narrow">
      <Brand/>
      <h1>{error.message}</h1>
      <a href="/">"Browse the answers"</a>
    </main>
  }
}

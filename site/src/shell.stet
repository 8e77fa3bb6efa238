// The frame round the screens that need an account.
import avatar { Avatar }
import icons { Icon }
import router
import widgets/dialog
import widgets/menus
import widgets/toasts
import ../../src/account
import ./layout { Brand, Layout }

pub view Shell(children: view()) in Layout {
  live me = await Server.account.me()
  live section = router.segments().first() else ""

  task live { await Server.follow_changes() }

  <div class="shell">
    <header>
      <Brand/>
      <nav aria-label="Main">
        <a href="/" aria-current={if @section is "" | "answers" { "page" }}>
          <Icon name={icons.book_open}/>
          "Answers"
        </a>
        <a href="/questions" aria-current={if @section == "questions" { "page" }}>
          <Icon name={icons.lock}/>
          "My questions"
        </a>
        if @me.is_adviser {
          <a href="/people" aria-current={if @section == "people" { "page" }}>
            <Icon name={icons.users}/>
            "People"
          </a>
        }
      </nav>
      <div class="row">
        <a class="button" href="/ask" aria-label="Ask privately">
          <Icon name={icons.pen_line}/>
          <span>"Ask" <span class="wide-only">" privately"</span></span>
        </a>
        <AccountMenu name={@me.name}/>
      </div>
    </header>
    <main class="flow">children()</main>
  </div>
  <dialog.ConfirmDialog/>
  <toasts.ToastList/>
}

view AccountMenu(name: Str) {
  <menus.Menu aria-label="Account" class="ghost">
    view label() {
      <Avatar name={name}/>
      <span class="wide-only own-name">{name}</span>
    }
    <menus.MenuLink href="/account">"Your account"</menus.MenuLink>
    <menus.MenuItem on.click={Server.sign_out("/")}>"Sign out"</menus.MenuItem>
  </menus.Menu>
}

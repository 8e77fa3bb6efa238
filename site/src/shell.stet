// The frame round the screens that need an account.
import avatar { Avatar }
import icons { Icon }
import router
import widgets/dialog
import widgets/menus
import ../../src/account
import ../../src/inbox
import ./layout { Brand, Layout }

pub view Shell(children: view()) in Layout {
  live me = await Server.account.me()

  // No screen waits for these counts, since other people decide how long they take.
  live attention = Server.inbox.attention()
  live section = router.segments().first() else ""

  task live { await Server.follow_changes() }

  <div class="shell">
    <header>
      <Brand/>
      <nav aria-label="Main">
        <NavLink
          href="/"
          label="Answers"
          icon={icons.book_open}
          is_current={@section is "" | "answers"}
        />
        <NavLink
          href="/questions"
          label="My questions"
          icon={icons.lock}
          is_current={@section == "questions"}
          count={@attention?.asked else 0}
        />
        if @me.is_adviser {
          <NavLink
            href="/desk"
            label="Desk"
            icon={icons.inbox}
            is_current={@section == "desk"}
            count={@attention?.desk else 0}
          />
          <NavLink
            href="/groups"
            label="Words"
            icon={icons.equal}
            is_current={@section == "groups"}
          />
          <NavLink
            href="/people"
            label="People"
            icon={icons.users}
            is_current={@section == "people"}
          />
        }
      </nav>
      <div class="row">
        <a class="button" href="/ask" aria-label="Ask privately">
          <Icon name={icons.pen_line}/>
          <span>"Ask" <span class="roomy-only">" privately"</span></span>
        </a>
        <AccountMenu name={@me.name}/>
      </div>
    </header>
    <main class="flow">children()</main>
  </div>
  <dialog.ConfirmDialog/>
}

view NavLink(label: Str, icon: icons.Drawing, is_current: Bool, count: Int = 0, ...a) {
  <a aria-current={if is_current { "page" }} ...>
    <Icon name={icon}/>
    {label}
    if count > 0 { <span class="count" title="Waiting for you">"{count}"</span> }
  </a>
}

view AccountMenu(name: Str) {
  <menus.Menu aria-label="Account" class="ghost">
    view label() {
      <Avatar name={name}/>
      <span class="roomy-only own-name">{name}</span>
    }
    <menus.MenuLink href="/account">"Your account"</menus.MenuLink>
    <menus.MenuItem on.click={Server.sign_out("/")}>"Sign out"</menus.MenuItem>
  </menus.Menu>
}

// The frames that go around the screens.
import avatar { Avatar }
import icons { Icon }
import router
import widgets/dialog
import widgets/menus
import widgets/toasts
import ../../src/account
import ./sign_in { SignInAgain }

// Goes around every screen, including those for visitors.
pub view Layout(children: view()) {
  <title>"The Package Room"</title>
  if Server.session_ended { <SignInAgain/> }

  // An invisible screen keeps its typing and its scroll position.
  <div class.signed-out={Server.session_ended}>children()</div>

  // The last title wins, and the screen's may be private.
  if Server.session_ended { <title>"Sign in again"</title> }
}

// Goes around a short form that needs no account.
pub view Plain(children: view()) in Layout { <main class="stack visitor">children()</main> }

// Goes around the screens that need an account.
pub view Shell(children: view()) in Layout {
  live me = await Server.account.me()

  // Shows what other people have done meanwhile.
  task live { await Server.follow_changes() }

  <div class="shell">
    <header>
      <a class="brand" href="/"><Icon name={icons.package}/>"The Package Room"</a>
      if @me.is_staff {
        <nav>
          <NavLink section="desk" icon={icons.concierge_bell} label="Desk"/>
          <NavLink section="delivery" icon={icons.package_plus} label="Delivery"/>
          <NavLink section="cubbies" icon={icons.layout_grid} label="Cubbies"/>
          <NavLink section="residents" icon={icons.users} label="Residents"/>
          <NavLink section="history" icon={icons.book_open} label="History"/>
        </nav>
      }
      <AccountMenu me={@me}/>
    </header>
    <main class="flow">children()</main>
  </div>
  <dialog.ConfirmDialog/>
  <toasts.ToastList/>
}

view NavLink(section: Str, icon: icons.Drawing, label: Str) {
  <a href="/{section}" aria-current={if router.segments().first() == section { "page" }}>
    <Icon name={icon}/>{label}
  </a>
}

view AccountMenu(me: account.Me) {
  <div class="row end">
    <menus.Menu class="ghost" aria-label="Account menu">
      view label() {
        <Avatar name={me.name}/><span class="wide-only">{me.name}</span>
      }
      if me.is_resident {
        <menus.MenuLink href="/my-parcels">"My parcels"</menus.MenuLink>
      }
      <menus.MenuLink href="/account">"Your account"</menus.MenuLink>
      if me.is_staff {
        <menus.MenuLink href="/people">"Accounts and roles"</menus.MenuLink>
      }
      <menus.MenuItem on.click={Server.sign_out("/")}>"Sign out"</menus.MenuItem>
    </menus.Menu>
  </div>
}

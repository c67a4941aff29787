// The frames that go around the screens.
import avatar { Avatar }
import icons { Icon }
import router
import widgets/dialog
import widgets/menus
import widgets/toasts
import ../../src/account { Me }
import ./sign_in { SignInAgain }

// Goes around every screen.
pub view Layout(children: view()) {
  <title>"Standing Orders"</title>
  if Server.session_ended { <SignInAgain/> }

  // An invisible screen keeps its typing and its scroll position.
  <div class.signed-out={Server.session_ended}>children()</div>

  // The last title wins, and the screen's may be private.
  if Server.session_ended { <title>"Sign in again"</title> }
}

// Goes around the screens that a visitor can open.
pub view Doorway(children: view()) in Layout { <Porch>children()</Porch> }

pub view Porch(children: view()) {
  <div class="porch">
    <aside>
      <Icon name={icons.dam}/>
      <strong>"Standing Orders in Force"</strong>
      <p>"What applies now, and what has changed since your last shift."</p>
    </aside>
    <main class="stack">children()</main>
  </div>
}

// Goes around the screens that need an account.
pub view Shell(children: view()) in Layout {
  live me = await Server.account.me()

  task live { await Server.follow_changes() }

  <div class="shell side">
    <header class="dark">
      <a class="brand" href="/"><Icon name={icons.dam}/>"Standing Orders"</a>
      <nav>
        <NavLink to="/"><Icon name={icons.layout_dashboard}/>"In force"</NavLink>
        <NavLink to="/orders"><Icon name={icons.book_open}/>"Orders"</NavLink>
        <NavLink to="/level"><Icon name={icons.droplets}/>"Level"</NavLink>
        <NavLink to="/ahead"><Icon name={icons.telescope}/>"Ahead"</NavLink>
        <NavLink to="/shifts"><Icon name={icons.clipboard_check}/>"Shifts"</NavLink>
        <NavLink to="/equipment"><Icon name={icons.wrench}/>"Equipment"</NavLink>
      </nav>
      <AccountMenu me={@me}/>
    </header>
    <main class="flow">children()</main>
  </div>
  <dialog.ConfirmDialog/>
  <toasts.ToastList/>
}

view NavLink(to: Href, children: view()) {
  live is_current = "/{router.segments().first() else ""}" == "{to}"

  <a href={to} aria-current={if @is_current { "page" }}>
    children()
  </a>
}

view AccountMenu(me: Me) {
  <div>
    <menus.Menu aria-label="Account" class="ghost account">
      view label() {
        <Avatar name={me.name}/>
        <span class="wide-only">{me.name}<small>{me.role.name}</small></span>
      }
      if me.duties.has(:manage_people) { <menus.MenuLink href="/people">"People"</menus.MenuLink> }
      <menus.MenuLink href="/account">"Your account"</menus.MenuLink>
      <menus.MenuItem on.click={Server.sign_out("/")}>"Sign out"</menus.MenuItem>
    </menus.Menu>
  </div>
}

// An input and its label. If what's typed is refused, Stet puts the reason after the label, inside
// the div.
pub view Field(label: Str, ...input) {<div><label>{label} <input .../></label></div>}

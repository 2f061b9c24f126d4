// What the screens share.
import avatar { Avatar }
import icons { Icon }
import router
import widgets/dialog
import widgets/menus
import ../../src/account
import ../../src/activity
import ./sign_in { SignInAgain }

// Goes around every screen.
pub view Layout(children: view()) {
  <title>"Sell It, Drive It Longer"</title>
  if Server.session_ended { <SignInAgain/> }

  // An invisible screen keeps its typing and its scroll position.
  <div class.signed-out={Server.session_ended}>children()</div>

  // The last title wins, and the screen's may be private.
  if Server.session_ended { <title>"Sign in again"</title> }
}

// Goes around the screens that a visitor can use.
pub view Plain(children: view()) in Layout {
  <main class="flow narrow">children()</main>
}

// Goes around the screens that need an account.
pub view Shell(children: view()) in Layout {
  live name = await Server.account.my_name()
  live waiting = await Server.activity.waiting()

  task live { await Server.follow_changes() }

  <div class="shell">
    <header>
      <a class="brand" href="/"><Icon name={icons.plane_takeoff}/>"Sell It, Drive It Longer"</a>
      <nav>
        <NavLink href="/"><Icon name={icons.layout_grid}/>"Board"</NavLink>
        <NavLink href="/buying" to_answer={@waiting.buying}>
          <Icon name={icons.hand_coins}/>"Buying"
        </NavLink>
        <NavLink href="/selling" to_answer={@waiting.selling}>
          <Icon name={icons.car}/>"Selling"
        </NavLink>
        <NavLink href="/sell"><Icon name={icons.circle_plus}/>"Sell a car"</NavLink>
      </nav>
      <menus.Menu aria-label="Account menu" class="ghost account-menu">
        view label() {
          <Avatar name={@name}/> <span class="wide-only">{@name}</span>
        }
        <menus.MenuLink href="/account">"Your account"</menus.MenuLink>
        <menus.MenuItem on.click={Server.sign_out("/")}>"Sign out"</menus.MenuItem>
      </menus.Menu>
    </header>
    <main class="flow">children()</main>
  </div>
  <dialog.ConfirmDialog/>
}

view NavLink(href: Href, to_answer: Int = 0, children: view()) {
  <a href={href} aria-current={if "/{router.segments().join("/")}" == "{href}" { "page" }}>
    children()
    if to_answer > 0 {
      <span class="count" title="Waiting for your answer">"{to_answer}"</span>
    }
  </a>
}

// An input and its label. If what's typed is refused, Stet puts the reason after the label, inside
// the div.
pub view Field(label: Str, hint: Str = "", ...input) {
  <div>
    <label>{label} <input .../></label>
    if not hint.is_empty() { <small class="hint">{hint}</small> }
  </div>
}

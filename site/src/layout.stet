// The frames that go around the screens.
import avatar { Avatar }
import widgets/dialog
import widgets/menus
import widgets/toasts
import ../../src/account
import ./sign_in { SignInAgain }

// Goes around every screen.
pub view Layout(children: view()) {
  <title>"Who Approved the Extra Tutus"</title>
  if Server.session_ended { <SignInAgain/> }

  // An invisible screen keeps its typing and its scroll position.
  <div class.signed-out={Server.session_ended}>children()</div>
  <dialog.ConfirmDialog/>
  <toasts.ToastList/>

  // The last title wins, and the screen's may be private.
  if Server.session_ended { <title>"Sign in again"</title> }
}

// Goes around the screens that need an account.
pub view Shell(children: view()) in Layout {
  live name = await Server.account.my_name()
  live is_staff = await Server.account.is_staff()

  task live { await Server.follow_changes() }

  <div class="shell">
    <header>
      <Brand/>
      <div class="row end">
        <menus.Menu aria-label="Account" class="ghost">
          view label() {
            <Avatar name={@name}/>
            <span class="wide-only">{@name}</span>
          }
          <menus.MenuLink href="/">"Your productions"</menus.MenuLink>
          <menus.MenuLink href="/account">"Your account"</menus.MenuLink>
          if @is_staff { <menus.MenuLink href="/people">"People"</menus.MenuLink> }
          <menus.MenuItem on.click={Server.sign_out("/")}>"Sign out"</menus.MenuItem>
        </menus.Menu>
      </div>
    </header>
    children()
  </div>
}

// Goes around the small screens that a visitor can open.
pub view Foyer(children: view()) in Layout { <main class="flow narrow">children()</main> }

pub view Brand() {
  <a class="brand" href="/"><Tutu/>"Extra Tutus"</a>
}

pub view Tutu() {
  <svg class="tutu" viewBox="0 0 48 48" aria-hidden="true">
    <path opacity="0.35" d="M19 25 1 32q2 5 7 4 2 5 8 3 3 4 8 2 5 2 8-2 6 2 8-3 5 1 7-4l-18-7z"/>
    <path opacity="0.55" d="M19 25 7 31q3 4 7 2 3 4 7 2 3 2 6 0 4 2 7-2 4 2 7-2l-12-6z"/>
    <path d="M17 5h1.2l.8 6q3 0 5 3 2-3 5-3l.8-6H31v8q0 5-3 10l1 3q-5 3-10 0l1-3q-3-5-3-10z"/>
  </svg>
}

// An input and its label. If what's typed is refused, Stet puts the reason after the label, inside
// the div.
pub view Field(label: Str, hint: Str = "", ...input) {
  <div>
    <label>{label} <input .../></label>
    if not hint.is_empty() { <small class="muted">{hint}</small> }
  </div>
}

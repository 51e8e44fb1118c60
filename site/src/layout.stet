// What the screens share.
import avatar { Avatar }
import icons { Icon }
import widgets/dialog
import widgets/toasts
import ../../share/invisible { as_shown }
import ../../src/account
import ./name { Name }
import ./sign_in { SignInAgain }

// Goes around every screen.
pub view Layout(children: view()) {
  <title>"The Rising House"</title>
  if Server.session_ended { <SignInAgain/> }

  // An invisible screen keeps its typing and its scroll position.
  <div class.signed-out={Server.session_ended}>children()</div>

  // The last title wins, and the screen's may be private.
  if Server.session_ended { <title>"Sign in again"</title> }
}

// Goes around the screens that a visitor can open.
pub view VisitorLayout(children: view()) in Layout {
  <main class="flow narrow">children()</main>
}

// Goes around the screens that need an account.
pub view Shell(children: view()) in Layout {
  live name = await Server.account.my_name()

  task live { await Server.follow_changes() }

  <div class="shell">
    <header>
      <a class="brand" href="/"><Icon name={icons.landmark}/>"The Rising House"</a>
      <div class="row end">
        <a class="row account-link" href="/account" aria-label="Your account">
          <Avatar name={as_shown(@name)}/>
          <span class="wide-only"><Name name={@name}/></span>
        </a>
        <button class="ghost" on.click={Server.sign_out("/")}>"Sign out"</button>
      </div>
    </header>
    children()
    <dialog.ConfirmDialog/>
    <toasts.ToastList/>
  </div>
}

// Goes around the screens about accounts.
pub view AccountLayout(children: view()) in Shell {
  <main class="flow narrow">children()</main>
}

// An input and its label. If what's typed is refused, Stet puts the reason after the label, inside
// the div.
pub view Field(label: Str, ...input) {<div><label>{label} <input .../></label></div>}

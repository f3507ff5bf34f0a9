// What the screens share.
import icons { Icon }
import router
import widgets/dialog
import widgets/toasts
import ../../src/account
import ./sign_in { SignInAgain }

// Goes around every screen.
pub view Layout(children: view()) {
  <title>"Mutual Interest Evening"</title>
  if Server.session_ended { <SignInAgain/> }

  // An invisible screen keeps its typing and its scroll position.
  <div class.signed-out={Server.session_ended}>children()</div>
  <dialog.ConfirmDialog/>
  <toasts.ToastList/>

  // The last title wins, and the screen's may be private.
  if Server.session_ended { <title>"Sign in again"</title> }
}

// Goes around the screens that need no account.
pub view Lobby(children: view()) in Layout {
  <main class="flow narrow">children()</main>
}

// Goes around the screens that need an account, and keeps them up to date.
pub view Shell(children: view()) in Layout {
  live is_admin = await Server.account.is_admin()
  live section = router.segments().first() else "evenings"

  task live { await Server.follow_changes() }

  <div class="shell">
    <header>
      <a class="brand" href="/"><Icon name={icons.blend}/>"Mutual Interest"</a>
      <nav>
        <a href="/" aria-current={if @section == "evenings" { "page" }}>
          <Icon name={icons.calendar_heart}/>"Evenings"
        </a>
        if @is_admin {
          <a href="/people" aria-current={if @section == "people" { "page" }}>
            <Icon name={icons.users}/>"People"
          </a>
        }
        <a href="/account" aria-current={if @section == "account" { "page" }}>
          <Icon name={icons.circle_user}/>"Account"
        </a>
      </nav>
      <div class="row">
        <button class="ghost" on.click={Server.sign_out("/")}>"Sign out"</button>
      </div>
    </header>
    <main class="flow">children()</main>
  </div>
}

// An input and its label. If what's typed is refused, Stet puts the reason after the label, inside
// the div.
pub view Field(label: Str, ...input) {<div><label>{label} <input .../></label></div>}

pub view SaveOrCancel(on.cancel) {
  <footer>
    <button type="button" on.click={on.cancel()}>"Cancel"</button>
    <button class="primary">"Save"</button>
  </footer>
}

// A dialog whose form changes one saved value. The other attributes go to the form. Each caller
// keeps its own draft, since a view can't be generic over one, and says `data-never-store` if
// what's typed has to stay off the device.
pub view EditDialog(label: Str, on.close, children: view(), ...form) {
  <dialog.Dialog aria-label={label} on.close={on.close()}>
    <form ...>
      children()
      <SaveOrCancel on.cancel={on.close()}/>
    </form>
  </dialog.Dialog>
}

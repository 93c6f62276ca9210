// The frames that go around the screens.
import avatar { Avatar }
import icons { Icon }
import router
import widgets/dialog
import widgets/menus
import widgets/toasts
import widgets/tooltips
import ../../src/account
import ./sign_in { SignInAgain }

// Goes around every screen.
pub view Layout(children: view()) {
  <title>"Slip Ledger"</title>
  if Server.session_ended { <SignInAgain/> }

  // An invisible screen keeps its typing and its scroll position.
  <div class.signed-out={Server.session_ended}>
    children()
    <dialog.ConfirmDialog/>
    <toasts.ToastList/>
    <tooltips.Tooltips/>
  </div>

  // The last title wins, and the screen's may be private.
  if Server.session_ended { <title>"Sign in again"</title> }
}

// Goes around the screens that need no account.
pub view VisitorFrame(children: view()) in Layout {
  <main><Doorway>children()</Doorway></main>
}

// A narrow column under the app's name.
pub view Doorway(children: view()) {
  <div class="stack doorway">
    <Brand/>
    children()
  </div>
}

// Goes around the screens that need an account, but aren't about one project.
pub view Shell(children: view()) in Layout {
  live name = await Server.account.my_name()
  live is_staff = await Server.account.is_staff()

  task live { await Server.follow_changes() }

  <div class="shell">
    <header>
      <Brand/>
      <nav>
        <a href="/" aria-current={if router.segments().is_empty() { "page" }}>
          <Icon name={icons.layout_grid}/>"Projects"
        </a>
        if @is_staff {
          <a href="/people" aria-current={if router.segments().has("people") { "page" }}>
            <Icon name={icons.users}/>"People"
          </a>
        }
      </nav>
      <AccountMenu name={@name}/>
    </header>
    <main class="flow">children()</main>
  </div>
}

pub view Brand() {
  <a class="brand" href="/"><Icon name={icons.milestone}/>"Slip Ledger"</a>
}

pub view AccountMenu(name: Str) {
  <div class="row">
    <menus.Menu class="ghost" aria-label="Account">
      view label() {
        <Avatar name={name}/><span class="wide-only">{name}</span>
      }
      <menus.MenuLink href="/">"All projects"</menus.MenuLink>
      <menus.MenuLink href="/account">"Your account"</menus.MenuLink>
      <menus.MenuItem on.click={Server.sign_out("/")}>"Sign out"</menus.MenuItem>
    </menus.Menu>
  </div>
}

// An input and its label. If what's typed is refused, Stet puts the reason after the label, inside
// the div.
pub view Field(label: Str, ...input) {<div><label>{label} <input .../></label></div>}

// For someone else's address. With type="email", the browser would stop or respell one that isn't
// ASCII, before the server could say what's wrong with it.
pub view AddressField(label: Str, ...Field) {
  <Field
    label={label}
    inputmode="email"
    autocomplete="off"
    autocapitalize="none"
    spellcheck="false"
    required
    ...
  />
}

// For a form whose change goes in the ledger.
pub view ReasonField() {
  <div>
    <label>
      "Why"
      <textarea name="reason" aria-label="Why" rows="2" required></textarea>
      <small>"Everyone on the team can read this in the ledger, and it can't be edited."</small>
    </label>
  </div>
}

// Escape cancels it, but a click outside doesn't, since a stray one would lose what was typed.
pub view FormDialog(label: Str, on.close, children: view()) {
  <dialog.AlertDialog role="dialog" aria-label={label} on.close={on.close()}>
    children()
  </dialog.AlertDialog>
}

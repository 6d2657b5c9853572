// What goes around the screens, and the field that their forms share.
import avatar { Avatar }
import icons { Icon }
import router
import widgets/dialog
import widgets/toasts
import widgets/tooltips
import ../../src/account
import ./sign_in { SignInAgain }

// Goes around every screen.
pub view Frame(children: view()) {
  <title>"Room on the Steel Sheet"</title>
  if Server.session_ended { <SignInAgain/> }

  // An invisible screen keeps its typing and its scroll position.
  <div class.signed-out={Server.session_ended}>children()</div>
  <dialog.ConfirmDialog/>
  <toasts.ToastList/>
  <tooltips.Tooltips/>

  // The last title wins, and the screen's may be private.
  if Server.session_ended { <title>"Sign in again"</title> }
}

// Goes around the screens that need no account.
pub view Lobby(children: view()) in Frame { <main class="flow narrow">children()</main> }

// Goes around the screens for members.
pub view Shell(children: view()) in Frame {
  live name = await Server.account.my_name()
  live is_steward = await Server.account.is_steward()
  live section = router.segments().first() else "sheets"

  // Shows other people's orders as they come in.
  task live { await Server.follow_changes() }

  <div class="shell">
    <header>
      <a class="brand" href="/">
        <Icon name={icons.layout_dashboard}/><span>"Room on the Steel Sheet"</span>
      </a>
      <nav>
        <a href="/" aria-current={if @section == "sheets" { "page" }}>
          <Icon name={icons.layers}/>
          "Sheets"
        </a>
        <a href="/my-pieces" aria-current={if @section == "my-pieces" { "page" }}>
          <Icon name={icons.package}/>
          "My pieces"
        </a>
        <a href="/past" aria-current={if @section == "past" { "page" }}>
          <Icon name={icons.archive}/>
          "Past sheets"
        </a>
        if @is_steward {
          <a href="/waiting" aria-current={if @section == "waiting" { "page" }}>
            <Icon name={icons.hourglass}/>
            "Waiting"
          </a>
          <a href="/people" aria-current={if @section == "people" { "page" }}>
            <Icon name={icons.users}/>
            "People"
          </a>
        }
      </nav>
      <div class="row">
        <a class="account-link" href="/account" aria-label="Your account">
          <Avatar name={@name}/>
          <span class="wide-only">{@name}</span>
        </a>
        <button class="ghost small" on.click={Server.sign_out("/")}>"Sign out"</button>
      </div>
    </header>
    <main class="flow">children()</main>
  </div>
}

// An input and its label. If what's typed is refused, Stet puts the reason after the label, inside
// the div.
pub view Field(label: Str, ...input) {<div><label>{label} <input .../></label></div>}

// What the screens share.
import avatar { Avatar }
import icons { Icon }
import router
import widgets/dialog
import widgets/toasts
import widgets/tooltips
import ../../src/account
import ./sign_in { SignInAgain }
import ./unsaved { DiscreetNotices }

// Goes around every screen.
pub view Layout(children: view()) {
  <title>"Point to the Landmark"</title>
  if Server.session_ended { <SignInAgain/> }

  // An invisible screen keeps its typing and its scroll position.
  <div class.signed-out={Server.session_ended}>children()</div>

  // The last title wins, and the screen's may be private.
  if Server.session_ended { <title>"Sign in again"</title> }
}

// Goes around the screens for choosing a password, which need no account.
pub view Porch(children: view()) in Layout { <main class="flow narrow">children()</main> }

// Goes around the screens that need an account.
pub view Shell(children: view()) in Layout {
  live name = await Server.account.my_name()
  live is_admin = await Server.account.is_admin()
  live section = router.segments().first() else ""

  // Everyone's screen moves on by itself when a round opens or closes.
  task live { await Server.follow_changes() }

  <div class="shell">
    <header>
      <a class="brand" href="/"><Icon name={icons.compass}/>"Point to the Landmark"</a>
      <nav>
        <a href="/" aria-current={if @section is "" | "rounds" | "new-round" { "page" }}>
          <Icon name={icons.locate_fixed}/>
          "Rounds"
        </a>
        if @is_admin {
          <a href="/people" aria-current={if @section == "people" { "page" }}>
            <Icon name={icons.users}/>
            "People"
          </a>
        }
        <a href="/account" aria-current={if @section == "account" { "page" }}>
          <Icon name={icons.circle_user}/>
          "Account"
        </a>
      </nav>
      <div class="row">
        <Avatar name={@name} class="wide-only"/>
        <span class="wide-only">{@name}</span>
        <button class="ghost" on.click={Server.sign_out("/")}>"Sign out"</button>
      </div>
    </header>
    <main class="flow"><DiscreetNotices/>children()</main>
    <dialog.ConfirmDialog/>
    <toasts.ToastList/>
    <tooltips.Tooltips/>
  </div>
}

// An input and its label. If what's typed is refused, Stet puts the reason after the label, inside
// the div.
pub view Field(label: Str, ...input) {<div><label>{label} <input .../></label></div>}

// What the screens share.
import avatar { Avatar }
import icons { Icon }
import widgets/dialog
import widgets/toasts
import ../../share/name_rules
import ../../src/account
import ./figures { ChestIcon }
import ./how_to_play { HowToPlay }
import ./sign_in { SignInAgain }

// Goes around every screen.
pub view Layout(children: view()) {
  <title>"The Chest Follows You"</title>
  if Server.session_ended { <SignInAgain/> }

  // An invisible screen keeps its typing and its scroll position.
  <div class.signed-out={Server.session_ended}>children()</div>

  // The last title wins, and the screen's may be private.
  if Server.session_ended { <title>"Sign in again"</title> }
}

// Goes around the screens that look after accounts.
pub view FormLayout(children: view()) in Layout { <main class="flow narrow">children()</main> }

// Goes around the screens where people play.
pub view PlayerLayout(children: view()) in Layout {
  live name = await Server.account.my_name()
  var shows_rules = false

  task live { await Server.follow_changes() }

  <div class="shell">
    <header>
      <a class="brand" href="/" aria-label="Your races">
        <ChestIcon/><span class="wide-only">"The Chest Follows You"</span>
      </a>
      <div class="row end">
        <button class="ghost small" on.click={@shows_rules = true}>
          <Icon name={icons.scroll_text}/>"How to play"
        </button>
        <a href="/account" aria-label="Your account">
          <Avatar name={name_rules.from_initial(@name)}/>
        </a>
        <button class="ghost small" on.click={Server.sign_out("/")}>"Sign out"</button>
      </div>
    </header>
    // This takes the focus from a button that goes when it's pressed.
    <main class="flow" tabindex="-1">children()</main>
  </div>
  <dialog.ConfirmDialog/>
  <toasts.ToastList/>
  if @shows_rules {
    <dialog.Dialog class="wide-dialog" aria-label="The rules" on.close={@shows_rules = false}>
      <div class="stack">
        <h2>"How to play"</h2>
        <HowToPlay/>
        <button on.click={@shows_rules = false}>"Got it"</button>
      </div>
    </dialog.Dialog>
  }
}

// An input and its label. If what's typed is refused, Stet puts the reason after the label, inside
// the div.
pub view Field(label: Str, ...input) {<div><label>{label} <input .../></label></div>}

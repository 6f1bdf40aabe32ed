// What the screens share.
import avatar { Avatar }
import icons { Icon }
import router
import widgets/dialog
import widgets/toasts
import widgets/tooltips
import ../../src/account
import ./sign_in { SignInAgain }

// Goes around every screen.
pub view Layout(children: view()) {
  live viewer = await Server.account.viewer()

  // An open notice mustn't go on showing a translation that has been outdated.
  task live { await Server.follow_changes() }

  <title>"Notices in Your Language"</title>
  if Server.session_ended { <SignInAgain/> }

  // An invisible screen keeps its typing and its scroll position.
  <div class="shell" class.signed-out={Server.session_ended}>
    <Masthead viewer={@viewer}/>
    <main class="flow">children()</main>
    <dialog.ConfirmDialog/>
    <toasts.ToastList/>
    <tooltips.Tooltips/>
  </div>

  // The last title wins, and the screen's may be private.
  if Server.session_ended { <title>"Sign in again"</title> }
}

view Masthead(viewer: account.Viewer?) {
  live allowed = viewer?.allowed else []

  <header>
    <a class="brand" href="/"><Icon name={icons.messages_square}/>"Notices in Your Language"</a>

    // A reader has only the board, and on a phone a bar for that would just cover it.
    if not @allowed.is_empty() { <TeamNav allowed={@allowed}/> }
    <div class="row end">
      if viewer is some(member) {
        <a class="account-link" href="/account" aria-label="Your account, {member.name}">
          <Avatar name={member.name}/>
          <span class="wide-only">{member.name}</span>
        </a>
      } else {
        <a class="button" href="/sign-in">"Sign in or join"</a>
      }
    </div>
  </header>
}

view TeamNav(allowed: List<account.Action>) {
  <nav>
    <a href="/" aria-current={if is_open("notices") { "page" }}>
      <Icon name={icons.megaphone}/>"Notices"
    </a>
    if allowed.has(:translate) {
      <a href="/translate" aria-current={if is_open("translate") { "page" }}>
        <Icon name={icons.languages}/>"Translate"
      </a>
    }
    if allowed.has(:write_notices) {
      <a href="/desk" aria-current={if is_open("desk") { "page" }}>
        <Icon name={icons.pen_line}/>"Desk"
      </a>
    }
    if allowed.has(:manage_people) {
      <a href="/people" aria-current={if is_open("people") { "page" }}>
        <Icon name={icons.users}/>"People"
      </a>
    }
  </nav>
}

fn is_open(section: Str) -> Bool { (router.segments().first() else "notices") == section }

pub view BackLink(children: view(), ...a) {
  <a class="back" ...><Icon name={icons.arrow_left}/>children()</a>
}

// An input and its label. If what's typed is refused, Stet puts the reason after the label, inside
// the div.
pub view Field(label: Str, ...input) {<div><label>{label} <input .../></label></div>}

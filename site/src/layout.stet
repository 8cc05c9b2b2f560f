// What all the screens share.
import widgets/dialog
import widgets/toasts
import ./last_route { KeepRouteTrue }
import ./sign_in { SignInAgain }

pub view Layout(children: view()) {
  // Keeps every screen up to date with what staff and shopkeepers change, and with the time.
  task live { await Server.follow_changes() }

  <title>"Sign by Sign Underground"</title>
  if Server.session_ended { <SignInAgain/> }

  // An invisible screen keeps its typing and its scroll position.
  <div class.signed-out={Server.session_ended}>children()</div>
  <KeepRouteTrue/>
  <dialog.ConfirmDialog/>
  <toasts.ToastList/>

  // The last title wins, and the screen's may be private.
  if Server.session_ended { <title>"Sign in again"</title> }
}

// For a screen that's just one form.
pub view PlainLayout(children: view()) in Layout { <main class="flow narrow">children()</main> }

// An input and its label. If what's typed is refused, Stet puts the reason after the label, inside
// the div.
pub view Field(label: Str, ...input) {<div><label>{label} <input .../></label></div>}

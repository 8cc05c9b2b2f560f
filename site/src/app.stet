// The page. Each screen is a view with an address, in one of the files that's imported here.
import calls { CallError }
import site
import ./layout { Layout }
import ./account_screen
import ./closures_screen
import ./junction_panels
import ./map_screen
import ./passage_panels
import ./passages_screen
import ./people_screen
import ./reset_screens
import ./settings_screen
import ./shopkeeper_screen
import ./start_screens
import ./storefronts_screen
import ./walk_screen
import ./sign_in { SignInForm }

const config = site.Config {}

// This takes a screen's place if there's no such address, or if a query that the screen awaits is
// refused.
view ErrorPage(error: CallError) at else in Layout {
  <div class="error-page">
    // If a session has just ended, the layout is already offering a sign-in.
    if error.kind is :signed_out and not Server.session_ended {
      <SignInForm/>
    } else {
      <h1>{error.message}</h1>
    }
    <a href="/">"Go to the visitors' guide"</a>
  </div>
}

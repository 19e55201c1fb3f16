// The page. Each screen is a view with an address.
import calls { CallError }
import site
import ./layout { Porch, Shell }
import ./account_screen
import ./area_screen
import ./board_screen
import ./leaving_screen
import ./overnight_screen
import ./people_screen
import ./reset_screens
import ./setup_screen
import ./sign_in { SignInForm }
import ./visits_screen

// The page's settings, which an ordinary app leaves as they are.
const config = site.Config {}

// This takes a screen's place if there's no such address, or if a query that the screen awaits is
// refused.
view ErrorPage(error: CallError) at else in Shell {
  // If a session has just ended, the layout is already offering a sign-in.
  if error.kind is :signed_out and not Server.session_ended {
    <Porch><SignInForm/></Porch>
  } else if error.code == "waiting" {
    <Waiting/>
  } else {
    <h1>{error.message}</h1>
    <a href="/">"Go to the board"</a>
  }
}

// The board takes its place as soon as a manager lets them in.
view Waiting() {
  <hgroup>
    <h1>"You're on the list"</h1>
    <p>"Ask the workshop's manager to let you in. The board will appear here when they have."</p>
  </hgroup>
}

// The page. Each screen is a view with an address, in one of the files that's imported here.
import calls { CallError }
import site
import ./layout { Doorway, Layout }
import ./account_screen
import ./route_screen
import ./edit_screen
import ./part_screen
import ./path_screen
import ./people_screen
import ./report_screen
import ./reset_screens
import ./round_screen
import ./sign_in { SignInForm }
import ./times_screen
import ./trips_screen

// The screens come in one download, since the signal may have gone when the next one is wanted.
const config = site.Config { split_by_screen: false }

// This takes a screen's place if there's no such address, or if a query that the screen awaits is
// refused.
view ErrorPage(error: CallError) at else in Layout {
  // If a session has just ended, the layout is already offering a sign-in.
  if error.kind is :signed_out and not Server.session_ended {
    <Doorway><SignInForm/></Doorway>
  } else {
    <div class="empty">
      <h1>{error.message}</h1>
      <a href="/">"Go to the map"</a>
    </div>
  }
}

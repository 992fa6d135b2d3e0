// The page. Each screen is a view with an address, in one of the files that's imported here.
must only panic explicitly

import calls { CallError }
import site
import ./account_screen
import ./household_screen
import ./layout { Layout }
import ./people_screen
import ./reset_screens
import ./sign_in { Welcome }
import ./team_screen
import ./teams_screen
import ./week_screen

const config = site.Config {}

// This takes a screen's place if there's no such address, or if a query that the screen awaits is
// refused.
view ErrorPage(error: CallError) at else in Layout {
  // If a session has just ended, the layout is already offering a sign-in.
  if error.kind is :signed_out and not Server.session_ended {
    <Welcome/>
  } else if error.code == "waiting" {
    <WaitingRoom/>
  } else {
    <div class="message">
      <h1>{error.message}</h1>
      <a href="/">"Go to your week"</a>
    </div>
  }
}

view WaitingRoom() {
  // This brings the screen that was asked for, as soon as they're let in.
  task live { await Server.follow_changes() }

  <div class="message">
    <h1>"Nearly there"</h1>
    <p>
      "Children's matches and rides are only for the club's own families, so someone at the club has to let you in. This page opens by itself once they have."
    </p>
    <div class="row"><button on.click={Server.sign_out("/")}>"Sign out"</button></div>
  </div>
}

// The page. Each screen is a view with an address, in one of the files that's imported here.
import calls { CallError }
import site
import ./frame { Frame }
import ./account_screen
import ./cut_list_screen
import ./home_screen
import ./my_pieces_screen
import ./past_screen
import ./people_screen
import ./reset_screens
import ./sheet_screen
import ./terms_screens
import ./waiting_screen
import ./welcome { Welcome }

const config = site.Config {}

// This takes a screen's place if there's no such address, or if a query that the screen awaits is
// refused.
view ErrorPage(error: CallError) at else in Frame {
  // If a session has just ended, the frame is already offering a sign-in.
  if error.kind is :signed_out and not Server.session_ended {
    <Welcome/>
  } else {
    <main class="flow narrow">
      <h1>{error.message}</h1>
      <a href="/">"Go to the sheets"</a>
    </main>
  }
}

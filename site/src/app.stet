// The page. Each screen is a view with an address. Their files are imported here.
import calls { CallError }
import site
import ./account_screen
import ./ask_screen
import ./browse_screen
import ./confusion_screen
import ./desk_screen
import ./journal_screen
import ./layout { Layout }
import ./people_screen
import ./reset_screens
import ./sign_in { Welcome }
import ./thread_screen
import ./today_screen

const config = site.Config {}

// This takes a screen's place if there's no such address, or if a query that the screen awaits is
// refused.
view ErrorPage(error: CallError) at else in Layout {
  // If a session has just ended, the layout is already offering a sign-in.
  if error.kind is :signed_out and not Server.session_ended {
    <Welcome/>
  } else {
    <main class="flow narrow">
      <h1>{error.message}</h1>
      <a href="/">"Go to the front page"</a>
    </main>
  }
}

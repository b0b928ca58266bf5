// The page. Each screen is a view with an address. To add one, write it in a file of its own and
// import that file here.
import calls { CallError }
import site
import widgets/dialog
import ../../src/desk
import ../../src/sample
import ./layout { Layout }
import ./account_screen
import ./cubbies_screen
import ./delivery_screen
import ./desk_screen
import ./history_screen
import ./home_screen
import ./my_parcels_screen
import ./people_screen
import ./pickup_screen
import ./reset_screens
import ./residents_screen
import ./sign_in { SignInForm }

// These can't be undone, so no screen does them without asking.
claim before Server.desk.send_back(_) { dialog.confirm returned true }
claim before Server.sample.load() { dialog.confirm returned true }

// The page's settings, which an ordinary app leaves as they are.
const config = site.Config {}

// This takes a screen's place if there's no such address, or if a query that the screen awaits is
// refused.
view ErrorPage(error: CallError) at else in Layout {
  <div class="stack visitor">
    // If a session has just ended, the layout is already offering a sign-in.
    if error.kind is :signed_out and not Server.session_ended {
      <SignInForm/>
    } else {
      <h1>{error.message}</h1>
      <a href="/">"Go to the first screen"</a>
    }
  </div>
}

// The page. Each screen is a view with an address, in one of the files that are imported here.
import calls { CallError }
import site
import ./layout { Layout, Porch }
import ./account_screen
import ./ahead_screen
import ./board_screen
import ./briefing_screen
import ./equipment_screen
import ./level_screen
import ./new_order_screen
import ./order_screen
import ./orders_screen
import ./people_screen
import ./reset_screens
import ./shifts_screen
import ./sign_in { SignInForm }

// A control room's computer is shared, so nobody's unsent typing outlasts their session.
const config = site.Config { erase_unsent_at_sign_out: true }

// This takes a screen's place if there's no such address, or if a query that the screen awaits is
// refused.
view ErrorPage(error: CallError) at else in Layout {
  <Porch>
    // If a session has just ended, the layout is already offering a sign-in.
    if error.kind is :signed_out and not Server.session_ended {
      <h1>"Welcome"</h1>
      <SignInForm/>
    } else {
      <h1>{error.message}</h1>
      <a href="/">"Go to the orders in force"</a>
    }
  </Porch>
}

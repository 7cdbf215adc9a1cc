// The page. Each screen is a view with an address. To add one, write it in a file of its own and
// import that file here.
import calls { CallError }
import site
import ./kiln_picture { PlainKiln }
import ./layout { Layout }
import ./account_screen
import ./board_screen
import ./crews_screen
import ./people_screen
import ./plan_screen
import ./record_screen
import ./records_screen
import ./reset_screens
import ./sign_in { SignInForm }

// The page's settings, which an ordinary app leaves as they are.
const config = site.Config {}

// This takes a screen's place if there's no such address, or if a query that the screen awaits is
// refused.
view ErrorPage(error: CallError) at else in Layout {
  // If a session has just ended, the layout is already offering a sign-in.
  if error.kind is :signed_out and not Server.session_ended {
    <main class="flow narrow welcome">
      <PlainKiln is_lit={true}/>
      <hgroup>
        <h1>"Fire Climbing the Hill"</h1>
        <p>"Where the fire is, when your crew is needed, and whether the wood will last."</p>
      </hgroup>
      <SignInForm/>
    </main>
  } else {
    <div class="stack refusal">
      <PlainKiln is_lit={false}/>
      <h1>{error.message}</h1>
      <a href="/">"Go to the board"</a>
    </div>
  }
}

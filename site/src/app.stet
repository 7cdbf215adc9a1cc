// The page. Each screen is a view with an address. To add one, write it in a file of its own and
// import that file here.
import calls { CallError }
import site
import ./kiln_picture { PlainKiln }
import ./layout { Layout }
import ./account_screen
import ./board_screen
import ./crews_screen
import ./people_screen
import ./plan_screen
import ./record_screen
import ./records_screen
import ./reset_screens
import ./sign_in { SignInForm }

// The page's settings, which an ordinary app leaves as they are.
const config = site.Config {}

// This takes a screen's place if there's no such address, or if a query that the screen awaits is
// refused.
view ErrorPage(error: CallError) at else in Layout {
  // If a session has just ended, the layout is already offering a sign-in.
  if error.kind is :signed_out and not Server.session_ended {
    <main class="flow narrow welcome">
      <PlainKiln is_lit={true}/>
      <hgroup>
        <h1>"Fire Climbing the Hill"</h1>
        <p>"Where the fire is, when your crew is needed, and whether the wood will last."</p>
      </hgroup>
      <SignInForm/>
    </main>
  } else if error.kind is :forbidden {
    <NotAllowed message={error.message}/>
  } else {
    <main class="flow narrow">
      <h1>{error.message}</h1>
      <a href="/">"Go to the board"</a>
    </main>
  }
}

// A newcomer waits here, so this keeps asking, and gives way to the screen once they're let in.
view NotAllowed(message: Str) {
  task ask_again {
    loop {
      await sleep(3s)
      Server.refresh()
    }
  }

  <main class="flow narrow">
    <PlainKiln is_lit={false}/>
    <h1>{message}</h1>
    <div class="row">
      <a href="/">"Go to the board"</a>
      <a href="/account">"Your account"</a>
      <button class="ghost end" on.click={Server.sign_out("/")}>"Sign out"</button>
    </div>
  </main>
}

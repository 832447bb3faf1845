// The page. Each screen is a view with an address, in one of the files that's imported here.
import calls { CallError }
import router
import site
import ../../src/account
import ./layout { Layout, Shell }
import ./account_screen
import ./board_screen
import ./my_room_screen
import ./people_screen
import ./reset_screens
import ./room_screen
import ./rooms_screen
import ./round_screen
import ./sign_in { SignInForm }

const config = site.Config {}

view Home() at "/" in Shell {
  live me = await Server.account.me()

  task go_home {
    if @me.role is :guest { router.replace("/my-room") } else { router.replace("/board") }
  }
}

// This takes a screen's place if there's no such address, or if a query that the screen awaits is
// refused.
view ErrorPage(error: CallError) at else in Layout {
  // If a session has just ended, the layout is already offering a sign-in.
  if error.kind is :signed_out and not Server.session_ended {
    <main class="flow narrow"><SignInForm/></main>
  } else {
    <main class="flow narrow">
      <h1>{error.message}</h1>
      <a href="/">"Go to the start"</a>
    </main>
  }
}

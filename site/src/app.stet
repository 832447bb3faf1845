// The page. Each screen is a view with an address, in one of the files that's imported here.
import calls { CallError }
import messages
import router
import site
import ../../src/account
import ./layout { Layout, Shell }
import ./account_screen
import ./board_screen
import ./my_room_screen
import ./my_round_screen
import ./people_screen
import ./reset_screens
import ./room_screen
import ./rooms_screen
import ./sign_in { Doorstep, SignInForm }

table Say     | text: Literal? {
  go_to_start | `Go to the start`
}

Say is translated

const config = site.Config {}

view Home() at "/" in Shell {
  live me = await Server.account.me()

  task go_home {
    if @me.role is :guest { router.replace("/my-room") } else { router.replace("/board") }
  }
}

// This takes a screen's place if there's no such address, or if a query that the screen awaits is
// refused.
view ErrorPage(error: CallError) at else in Layout {
  // If a session has just ended, the layout is already offering a sign-in.
  if error.kind is :signed_out and not Server.session_ended {
    <Doorstep><SignInForm/></Doorstep>
  } else {
    <Doorstep>
      <h1>{error.message}</h1>
      <a class="button" href="/">{say(:go_to_start)}</a>
    </Doorstep>
  }
}

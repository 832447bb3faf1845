// Signing in, which loads the page afresh at the same address.
import icons { Icon }
import messages
import ../../src/account
import ./layout { Field, LanguageSwitch }

table Say       | text: Literal? {
  title         | `Fewer Knocks on the Door`
  pitch         | `Meals, linens and supplies come together, and never while you're resting.`
  email         | `Email`
  password      | `Password`
  sign_in       | `Sign in`
  forgot        | `Forgot your password?`
  by_invitation | `New here? The front desk will mail you an invitation.`
  sign_in_again | `Sign in again`
  session_ended | `Your session has ended.`
  start_over    | `Start over`
}

Say is translated

// Goes around the forms that someone uses before they're signed in.
pub view Doorstep(children: view()) {
  <main class="doorstep">
    <LanguageSwitch/>
    <div class="welcome">
      <Icon name={icons.moon_star}/>
      <p class="welcome-title">{say(:title)}</p>
      <p>{say(:pitch)}</p>
    </div>
    <div class="card stack">children()</div>
  </main>
}

pub view SignInForm() {
  <h1>{say(:sign_in)}</h1>
  <form on.submit={await Server.account.sign_in(form)}>
    <Field label={say(:email)} name="email" type="email" required autocomplete="username"/>
    <Field
      label={say(:password)}
      name="password"
      type="password"
      required
      autocomplete="current-password"
    />
    <button class="primary">{say(:sign_in)}</button>
    // This loads a new page, so that SignInAgain doesn't stay over it.
    <a href="/forgot-password" rel="external">{say(:forgot)}</a>
  </form>
  <small class="muted">{say(:by_invitation)}</small>
}

// For a session that ends while a screen is open. The same person signs in with no reload.
pub view SignInAgain() {
  // Escape does nothing, since there's no screen to go back to.
  <dialog aria-label={say(:sign_in_again)} class="sign-in-again" on.cancel={}>
    <div class="card stack"><SignInForm/></div>

    // This follows the form so that it doesn't get the focus, where a typed space would press it.
    <div class="row">
      <p>{say(:session_ended)}</p>
      <button class="end" on.click={Nav.reload()}>{say(:start_over)}</button>
    </div>
  </dialog>
}

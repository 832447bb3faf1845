// A user's own account.
import editing { Draft }
import messages
import widgets/toasts
import ../../src/account
import ./layout { Field, Shell }

table Say      | text: Literal? {
  your_account | `Your account`
  back         | `Back`
  name         | `Name`
  rename       | `Change name`
  renamed      | `Your name has been changed.`
  old_password | `Current password`
  new_password | `New password`
  change       | `Change password`
  changed      | `Your password has been changed.`
}

Say is translated

view AccountScreen() at "/account" in Shell {
  live me = await Server.account.me()

  <title>{say(:your_account)}</title>
  <main class="flow narrow">
    <header><h1>{say(:your_account)}</h1><a class="button" href="/">{say(:back)}</a></header>
    <NameForm name={@me.name}/>
    <PasswordForm/>
  </main>
}

view NameForm(name: account.UserName) {
  var draft = Draft.of(name)

  <form
    class="card"
    edits={edit @draft}
    key={1}
    on.submit={
      await Server.account.rename(form)
      toasts.show(say(:renamed), kind: :success)
    }
  >
    <Field label={say(:name)} value={edit @draft} required autocomplete="name"/>
    <button>{say(:rename)}</button>
  </form>
}

view PasswordForm() {
  var is_changed = false

  <form
    class="card"
    on.submit={
      @is_changed = false
      await Server.account.change_password(form)
      form.reset()
      @is_changed = true
    }
  >
    <Field
      label={say(:old_password)}
      name="old_password"
      type="password"
      required
      autocomplete="current-password"
    />
    <Field
      label={say(:new_password)}
      name="new_password"
      type="password"
      required
      autocomplete="new-password"
    />
    <button>{say(:change)}</button>
    <p role="status">
      if @is_changed { {say(:changed)} }
    </p>
  </form>
}

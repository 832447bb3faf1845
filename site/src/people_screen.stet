// The staff's list of accounts. For anyone else the query is refused, and they get the error page.
import icons { Icon }
import messages
import extra/data_table { DataTable }
import widgets/dialog
import widgets/menus
import widgets/toasts
import ../../src/account
import ../../src/people { Person }
import ../../src/roles { Role }
import ./form_dialog { FormButtons, FormDialog }
import ./layout { Field, Shell }

table Say                               | text: Literal? {
  people                                | `People`
  about                                 | `A guest gets her account when she's checked in.`
  name                                  | `Name`
  email                                 | `Email`
  role                                  | `Role`
  status                                | `Status`
  actions                               | `Actions`
  guest                                 | `Guest`
  staff                                 | `Staff`
  manager                               | `Manager`
  invited                               | `Invited`
  disabled                              | `Disabled`
  invite_staff                          | `Invite staff`
  invite                                | `Invite`
  manager_warning                       | `A manager can demote or disable any other manager, including you.`
  sent(email: Text)                     | `An invitation is on its way to {email}.`
  more(email: Text)                     | `More for {email}`
  make(role: Text)                      | `Change role to {role}`
  make_question(name: Text, role: Text) | `Change the role of {name} to {role}?`
  role_note                             | `Staff and managers can see every room. Guests see only their own.`
  change_role                           | `Change role`
  invite_again                          | `Invite again`
  withdraw                              | `Withdraw the invitation`
  enable                                | `Enable`
  disable                               | `Disable`
}

Say is translated

table role_row(role: Role) -> Say {
  :guest   => :guest
  :staff   => :staff
  :manager => :manager
}

fn role_name(role: Role) -> Text { say(role_row(role)) }

view PeopleScreen() at "/people" in Shell {
  live everyone = await Server.people.list()
  live me = await Server.account.me()
  var is_inviting = false

  <title>{say(:people)}</title>
  <main class="flow">
    <header>
      <hgroup><h1>{say(:people)}</h1><p>{say(:about)}</p></hgroup>
      if @me.role is :manager {
        <button class="primary" on.click={@is_inviting = true}>
          <Icon name={icons.user_plus}/>{say(:invite_staff)}
        </button>
      }
    </header>
    if @is_inviting { <InviteDialog on.close={@is_inviting = false}/> }
    <PeopleTable everyone={@everyone} is_manager={@me.role is :manager}/>
  </main>
}

view PeopleTable(everyone: List<Person>, is_manager: Bool) {
  live role_options =
    Role.all.map(role => data_table.FilterOption { value: role.name, label: role_name(role) })
  live columns = [
    data_table.column("name", say(:name)),
    data_table.column("email", say(:email)),
    data_table.column("role", say(:role), options: @role_options),
    data_table.column("status", say(:status), has_data: false),
    data_table.actions_column(say(:actions)),
  ]
  live table = data_table.table(everyone, person => person.id, @columns, default_sort: "-role")

  <DataTable table={@table} label={say(:people)}>
    view cell(person, field) {
      match field {
        "status" if person.is_disabled => <span class="badge danger">{say(:disabled)}</span>
        "status" if person.is_invited => <span class="badge warning">{say(:invited)}</span>
        "actions" if person.may_change => <PersonMenu person={person} is_manager={is_manager}/>
        "status" | "actions" => {}
        else => "{@table.cell_text(person, field)}"
      }
    }
  </DataTable>
}

view PersonMenu(person: Person, is_manager: Bool) {
  action change_role(role: Role) {
    skip if running

    question = say(:make_question(person.name, role_name(role)))
    if await dialog.confirm(question, detail: say(:role_note), accept: say(:change_role)) {
      await Server.people.set_role(person.id, role)
    }
  }

  <menus.Menu class="ghost icon" aria-label={say(:more(person.email))}>
    view label() { <Icon name={icons.ellipsis}/> }
    for role in Role.all if is_manager and role != person.role key role {
      <menus.MenuItem on.click={change_role(role)}>{say(:make(role_name(role)))}</menus.MenuItem>
    }
    if person.is_invited {
      <menus.MenuItem on.click={await invite(person.name, person.email, person.role)}>
        {say(:invite_again)}
      </menus.MenuItem>
      <menus.MenuItem on.click={await Server.people.withdraw(person.id)}>
        {say(:withdraw)}
      </menus.MenuItem>
    }
    <menus.MenuItem on.click={await Server.people.set_disabled(person.id, not person.is_disabled)}>
      {say(if person.is_disabled { :enable } else { :disable })}
    </menus.MenuItem>
  </menus.Menu>
}

fn invite(name: account.UserName, email: Text, role: Role) {
  await Server.people.invite(name, email, role)
  toasts.show(say(:sent(email)), kind: :success)
}

view InviteDialog(on.close) {
  <FormDialog title={say(:invite_staff)} on.close={on.close()}>
    <form
      on.submit={
        await invite(form)
        on.close()
      }
    >
      <Field label={say(:name)} name="name" required autocomplete="off" autofocus/>
      <Field label={say(:email)} name="email" type="email" required autocomplete="off"/>
      <label>
        {say(:role)}
        <select name="role">
          for role in Role.all if role is not :guest key role {
            <option value={role}>{role_name(role)}</option>
          }
        </select>
      </label>
      <p class="muted">{say(:manager_warning)}</p>
      <FormButtons submit={say(:invite)} on.cancel={on.close()}/>
    </form>
  </FormDialog>
}

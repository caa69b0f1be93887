// The admins' list of accounts. For anyone else the query is refused, and they get the error page.
import icons { Icon }
import extra/data_table { DataTable }
import widgets/dialog
import widgets/menus
import widgets/toasts
import ../../src/company { Office }
import ../../src/people { Person }
import ../../src/roles { Role }
import ./form_fields { Field, LongField }
import ./layout { Shell }

view PeopleScreen() at "/people" in Shell {
  live everyone = await Server.people.list()
  live columns = [
    data_table.column("email", "Email"),
    data_table.column("role", "Role", filter: true),
    data_table.column("office", "Office"),
    data_table.column("status", "Account", filter: true),
    data_table.actions_column("Change"),
  ]
  live table = data_table.table(@everyone, person => person.id, @columns, default_sort: "email")
  var is_inviting = false
  var appointee: Person? = none

  <title>"People"</title>
  <header>
    <hgroup>
      <h1>"People"</h1>
      <p>"Who has an account. What they've posted, and whether they're paused, is never shown."</p>
    </hgroup>
    <button class="primary" on.click={@is_inviting = true}>"Invite colleagues"</button>
  </header>
  <div class="card">
    <DataTable table={@table} label="People">
      view cell(person, field) {
        match field {
          "role" => "{person.role.label}"
          "office" => if person.office is some(office) { <span class="office">{office}</span> }
          "status" => <span class="status {person.status.tone}">{person.status.label}</span>
          "actions" => <PersonMenu person={person} on.set_office={@appointee = person}/>
          else => "{person.email}"
        }
      }
    </DataTable>
  </div>
  if @is_inviting { <InviteDialog on.close={@is_inviting = false}/> }
  if @appointee is some(person) {
    <OfficeDialog person={person} on.close={@appointee = none}/>
  }
}

view PersonMenu(person: Person, on.set_office) {
  <menus.Menu class="ghost icon small" aria-label="Change {person.email}">
    view label() { <Icon name={icons.ellipsis}/> }
    <menus.MenuItem on.click={on.set_office()}>"Set office…"</menus.MenuItem>
    if person.office is not none {
      <menus.MenuItem on.click={await Server.people.set_office(person.id, none)}>
        "Remove office"
      </menus.MenuItem>
    }
    if not person.is_me and person.status is not :closed { <AccountItems person={person}/> }
  </menus.Menu>
}

view AccountItems(person: Person) {
  live is_disabled = person.status is :disabled

  for role in Role.all.filter(it => it != person.role) key role {
    <menus.MenuItem on.click={await Server.people.set_role(person.id, role)}>
      "Make {role.name}"
    </menus.MenuItem>
  }
  <menus.MenuItem on.click={await Server.people.set_disabled(person.id, not @is_disabled)}>
    if @is_disabled { "Enable" } else { "Disable" }
  </menus.MenuItem>
  if person.status is :invited {
    <menus.MenuItem on.click={await Server.people.withdraw(person.id)}>
      "Withdraw invitation"
    </menus.MenuItem>
  }
}

view OfficeDialog(person: Person, on.close) {
  fn save(office: Office) { await Server.people.set_office(person.id, office) }

  <dialog.AlertDialog aria-label="Office for {person.email}" on.close={on.close()}>
    <form
      on.submit={
        await save(form)
        await on.close()
      }
    >
      <h2>"Set an office"</h2>
      <p class="muted">
        "With an office, {person.email} can answer any thread for the company, under that address."
        if person.office is some(office) { " This replaces “{office}”." }
      </p>
      <Field label="Office" name="office" placeholder="Such as Head of People" autocomplete="off"/>
      <footer>
        <button type="button" on.click={on.close()}>"Cancel"</button>
        <button class="primary">"Save office"</button>
      </footer>
    </form>
  </dialog.AlertDialog>
}

view InviteDialog(on.close) {
  <dialog.AlertDialog aria-label="Invitations" on.close={on.close()}>
    <form
      on.submit={
        count = await Server.people.invite(form)
        toasts.show("Invited {count.with_noun("person", "people")}.", kind: :success)
        await on.close()
      }
    >
      <h2>"Invite colleagues"</h2>
      <LongField label="Email addresses" name="emails" required autocomplete="off"/>
      <p class="muted">
        "Paste up to 200, one for each person. Invite everyone at once if you can, since a mask only works in a crowd."
      </p>
      <footer>
        <button type="button" on.click={on.close()}>"Cancel"</button>
        <button class="primary">"Invite"</button>
      </footer>
    </form>
  </dialog.AlertDialog>
}

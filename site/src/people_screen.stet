// The admins' list of accounts. For anyone else the query is refused, and they get the error page.
import icons { Icon }
import extra/data_table { DataTable }
import widgets/menus
import ../../src/people { Person }
import ../../src/roles { Role }
import ./layout { Field, Shell }

view PeopleScreen() at "/people" in Shell {
  live everyone = await Server.people.list()

  <title>"People"</title>
  <h1>"People"</h1>
  <div class="with-aside">
    <Accounts everyone={@everyone}/>
    <InviteForm/>
  </div>
}

type Lookup = not_asked | nobody | found(id: Text)

// The page isn't sent the addresses, so it has to ask the server whose one is.
view Accounts(everyone: List<Person>) {
  var lookup = Lookup.not_asked

  fn find(email: Text) {
    @lookup = if await Server.people.find(email) is some(id) { :found(id) } else { :nobody }
  }

  <div class="stack">
    <form class="row lookup" data-never-store="" on.submit={await find(form)}>
      <Field
        label="Find by whole address"
        name="email"
        inputmode="email"
        required
        autocomplete="off"
      />
      <button>"Find"</button>
      if @lookup is not :not_asked {
        <button type="button" class="ghost" on.click={@lookup = :not_asked}>"Show everyone"</button>
      }
    </form>
    match @lookup {
      :not_asked => <PeopleTable shown={everyone}/>
      :nobody => <p class="empty" role="status">"No account has that address."</p>
      :found(id) => <PeopleTable key={id} shown={everyone.filter(person => person.id == id)}/>
    }
  </div>
}

view PeopleTable(shown: List<Person>) {
  live columns = [
    data_table.column("name", "Name", cell_class: "wrap"),
    data_table.column("email", "Email", cell_class: "wrap", searchable: false),
    data_table.column("role", "Role", filter: true),
    data_table.actions_column("Change"),
  ]
  live table = data_table.table(shown, person => person.id, @columns, default_sort: "name")

  <div>
    <DataTable table={@table} label="Accounts">
      view cell(person, field) {
        match field {
          "role" => <div class="row">
            {@table.cell_text(person, field)}
            if person.is_invited { <span class="badge">"Invited"</span> }
            if person.is_disabled { <span class="badge danger">"Disabled"</span> }
          </div>
          "actions" => if person.may_change { <PersonMenu person={person}/> }
          else => "{@table.cell_text(person, field)}"
        }
      }
    </DataTable>
  </div>
}

view PersonMenu(person: Person) {
  <menus.Menu class="ghost icon" aria-label="Change {person.email else person.name}">
    view label() { <Icon name={icons.ellipsis}/> }
    for role in Role.all.filter(it => it != person.role) key role {
      <menus.MenuItem on.click={Server.people.set_role(person.id, role)}>
        "Make {role.name}"
      </menus.MenuItem>
    }
    <menus.MenuItem on.click={Server.people.set_disabled(person.id, not person.is_disabled)}>
      if person.is_disabled { "Enable" } else { "Disable" }
    </menus.MenuItem>
    if person.is_invited {
      <menus.MenuItem on.click={Server.people.withdraw(person.id)}>
        "Withdraw the invitation"
      </menus.MenuItem>
    }
  </menus.Menu>
}

view InviteForm() {
  <form
    class="card"
    on.submit={
      await Server.people.invite(form)
      form.reset()
    }
  >
    <h2>"Invite someone"</h2>
    <Field label="Their name" name="name" required autocomplete="off"/>
    <Field label="Their email" name="email" type="email" required autocomplete="off"/>
    <label>
      "Their role"
      <select name="role">
        for role in Role.all key role {
          <option value={role}>{role.name}</option>
        }
      </select>
    </label>
    <p class="muted">
      "Hosts plan and run evenings. An admin can also demote or disable any other admin, including you. An admin can't be a guest."
    </p>
    <button class="primary">"Invite"</button>
  </form>
}

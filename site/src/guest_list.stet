// The host's table of guests, for checking them in and out.
import icons { Icon }
import extra/data_table
import widgets/dialog
import ../../share/genders { Gender }
import ../../src/door { GuestRow }
import ./table_form { TableEditor }

pub view GuestList(
  id: Text,
  guests: List<GuestRow>,
  tables: Int,
  is_over: Bool,
  has_genders: Bool,
) {
  var editing_id: Text? = none
  var query = data_table.Query { page_size: 50 }
  live here = guests.count(guest => guest.presence is :here)
  live columns = [
    data_table.column("name", "Guest", cell_class: "wrap", also_shows: ["full_name"]),
    data_table.column("gender", "Gender", cell_class: "fact", searchable: false),
    data_table.column("presence", "Status", cell_class: "fact"),
    data_table.column("chats", "Chats"),
    data_table.column("sat_out", "Sat out"),
    data_table.column("own_table", "Own table", cell_class: "own-table", searchable: false),
    data_table.actions_column("Check in or out", width: 170),
  ].filter(column => has_genders or column.field != "gender")
  live table = data_table.table(
    guests,
    guest => guest.id,
    @columns,
    @query,
    default_sort: "name",
    on.query: @query = value,
  )

  <div class="stack">
    <div class="row">
      <hgroup><h2>"Guests"</h2><p>"{@here} here, of {guests.size} signed up"</p></hgroup>
      <div class="end"><data_table.Search table={@table} label="Find a guest"/></div>
    </div>
    if has_genders { <Balance guests={guests}/> }
    <data_table.Table
      table={@table}
      label="Guests"
      class="guests"
      empty="Nobody has signed up yet."
    >
      view cell(guest, field) {
        match field {
          "name" => <Names guest={guest}/>
          "gender" => "{guest.gender?.label else ""}"
          "presence" => <Status guest={guest}/>
          "own_table" => <OwnTable
            guest={guest}
            is_over={is_over}
            on.edit={@editing_id = guest.id}
          />
          "actions" => if not is_over { <DoorButtons id={id} guest={guest}/> }
          else => "{@table.cell_text(guest, field)}"
        }
      }
    </data_table.Table>
    if @table.page_count > 1 { <data_table.Footer table={@table}/> }
  </div>
  if not is_over and guests.first_where(guest => guest.id == @editing_id) is some(guest) {
    <TableEditor id={id} guest={guest} tables={tables} on.close={@editing_id = none}/>
  }
}

view Balance(guests: List<GuestRow>) {
  <dl class="stats">
    for gender in Gender.all key gender {
      signed_up = guests.filter(guest => guest.gender == gender)
      <div>
        <dt>{gender.heading}</dt>
        <dd>"{signed_up.count(guest => guest.presence is :here)} here"</dd>
        <dd class="muted">"of {signed_up.size} signed up"</dd>
      </div>
    }
  </dl>
}

// The name on their account tells two guests with the same name tag apart.
view Names(guest: GuestRow) {
  <b>{guest.name}</b>
  if guest.full_name != guest.name { <small class="muted">{guest.full_name}</small> }
}

view Status(guest: GuestRow) {
  match guest.presence {
    :expected => <span class="status">"Expected"</span>
    :here => <span class="status success">"Here"</span>
    :left => <span class="status warning">"Left"</span>
  }
}

view OwnTable(guest: GuestRow, is_over: Bool, on.edit) {
  if is_over {
    if guest.own_table is some(number) { "{number}" } else { "None" }
  } else if guest.own_table is some(number) {
    <button aria-label="Change table {number} for {guest.name}" on.click={on.edit()}>
      "{number}"
    </button>
  } else {
    <button class="ghost" aria-label="Give a table to {guest.name}" on.click={on.edit()}>
      "Give"
    </button>
  }
}

view DoorButtons(id: Text, guest: GuestRow) {
  <div class="row">
    if guest.presence is :here {
      <button
        class="ghost"
        aria-label="Check out {guest.name}"
        on.click={await Server.door.check_out(id, guest.id)}
      >
        "Check out"
      </button>
    } else {
      <button
        aria-label="Check in {guest.name}"
        on.click={await Server.door.check_in(id, guest.id)}
      >
        "Check in"
      </button>
    }
    if guest.presence is :expected {
      <button
        class="ghost icon"
        aria-label="Remove {guest.name}"
        on.click={await remove(id, guest)}
      >
        <Icon name={icons.user_x}/>
      </button>
    }
  </div>
}

fn remove(id: Text, guest: GuestRow) {
  question = "Take {guest.name} off the list?"
  if await dialog.confirm(
    question,
    detail: "This frees their place.",
    accept: "Remove",
    is_destructive: true,
  ) {
    await Server.door.remove(id, guest.id)
  }
}

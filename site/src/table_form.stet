// The host's form for a guest's own table.
import editing { Draft }
import ../../share/names { both_names }
import ../../src/door { GuestRow }
import ../../src/own_tables
import ./layout { EditDialog, Field }

pub view TableEditor(id: Text, guest: GuestRow, tables: Int, on.close) {
  var draft = Draft.of(guest.own_table)
  live title = "A table for {both_names(guest.name, guest.full_name)}"

  <EditDialog
    label={@title}
    edits={edit @draft}
    key={guest.id}
    on.submit={
      await Server.own_tables.change(id, guest.id, form)
      on.close()
    }
    on.close={on.close()}
  >
    <h2>{@title}</h2>
    <Field label="Table number" type="number" value={edit @draft}/>
    <p class="muted">
      "Choose from 1 to {tables}, or leave it blank for none. Their partners come to them from the next round on. Two who each have a table meet at the lower number."
    </p>
  </EditDialog>
}

// The guests whom the host keeps apart, and the form that adds a pair.
import text_search
import extra/data_table
import widgets/combobox { Option }
import widgets/dialog
import ../../share/names { both_names }
import ../../src/apart { KeptApart }
import ../../src/door { GuestRow }

pub view ApartPanel(id: Text, guests: List<GuestRow>, pairs: List<KeptApart>) {
  live options = guests
    .map(guest => Option { value: guest.id, label: both_names(guest.name, guest.full_name) })
    .sorted_by(option => option.label.lower_ascii())

  <section id="apart" class="stack">
    <hgroup>
      <h2>"Kept apart"</h2>
      <p>"They won't share a table, from the next round on. No guest is told."</p>
    </hgroup>
    // allow(unchecked-edit): this only adds a pair, and its fields start blank.
    <form
      class="row"
      data-never-store=""
      on.submit={
        await Server.apart.keep(id, form)
        form.reset()
      }
    >
      <GuestField label="Keep" name="guest_id" options={@options}/>
      <GuestField label="Apart from" name="other_id" options={@options}/>
      <button>"Keep apart"</button>
    </form>
    if not pairs.is_empty() { <PairTable id={id} pairs={pairs}/> }
  </section>
}

view GuestField(label: Str, name: HtmlName, options: List<Option>) {
  var typed = ""

  <div class="guest-field">
    <label>
      {label}
      <combobox.SearchableSelect
        name={name}
        options={options.filter(option => text_search.contains(option.label, @typed))}
        no_options="No guest has that name."
        required
        on.search={@typed = value}
      />
    </label>
  </div>
}

view PairTable(id: Text, pairs: List<KeptApart>) {
  live columns = [
    data_table.column("first", "Guest", cell_class: "wrap"),
    data_table.column("second", "Kept apart from", cell_class: "wrap"),
    data_table.actions_column("Lift"),
  ]
  live table =
    data_table.table(pairs, it => "{it.first_id} {it.second_id}", @columns, default_sort: "first")

  <data_table.Table table={@table} label="Kept apart">
    view cell(pair, field) {
      match field {
        "actions" => <button
          class="ghost"
          aria-label="Lift {pair.first} and {pair.second}"
          on.click={await lift(id, pair)}
        >
          "Lift"
        </button>
        else => "{@table.cell_text(pair, field)}"
      }
    }
  </data_table.Table>
  if @table.page_count > 1 { <data_table.Footer table={@table}/> }
}

fn lift(id: Text, pair: KeptApart) {
  if await dialog.confirm(
    "Stop keeping {pair.first} and {pair.second} apart?",
    detail: "They may be seated together from the next round on.",
    accept: "Lift it",
    decline: "Keep them apart",
  ) {
    await Server.apart.lift(id, pair.first_id, pair.second_id)
  }
}

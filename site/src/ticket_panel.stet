// Reminds a guest what others see of them, and lets them change it.
import locale
import widgets/dialog
import ../../share/genders { Gender }
import ../../src/evenings { Listing }
import ../../src/tickets { Ticket }
import ./answer_forms { GenderEditor, WishesEditor }
import ./guest_parts { ContactLines, Tag }
import ./ticket_forms { ContactEditor, TagEditor }

type Editor = closed | tag | contact | gender | wishes

pub view TicketPanel(listing: Listing, ticket: Ticket) {
  var editor = Editor.closed
  live id = listing.id

  <aside class="card stack" aria-label="Your details">
    <h2 class="eyebrow muted">"Your name tag"</h2>
    <Tag tag={ticket.shown_tag}/>
    if ticket.presence is :expected {
      <button on.click={@editor = :tag}>"Change name tag"</button>
    }
    <hr/>
    <h2 class="eyebrow muted">"Only your matches get"</h2>
    <ContactLines
      contact={ticket.contact}
      if_blank="You're sharing nothing, so a match won't be able to reach you."
    />
    <button on.click={@editor = :contact}>"Change contact details"</button>
    if ticket.gender is some(gender) and ticket.wishes is some(wishes) {
      wanted = Gender.all.filter(it => wishes.has(it)).map(it => Text(it.plural))
      <hr/>
      // Whoever is across the table may see the phone, so this folds up again at each round.
      <details key={listing.round}>
        <summary>"Your gender and wishes"</summary>
        <div class="stack">
          <p>"Gender: {gender.label}"</p>
          if ticket.presence is :expected {
            <button on.click={@editor = :gender}>"Change gender"</button>
          }
          <p>"You'd like to meet {locale.list(wanted)}."</p>
          if not listing.stage.is_over() {
            <button on.click={@editor = :wishes}>"Change wishes"</button>
          }
        </div>
      </details>
    }
    if ticket.presence is :expected {
      <hr/>
      <button class="link" on.click={await give_up(@id, has_answers: ticket.gender is not none)}>
        "Give up my place"
      </button>
    }
  </aside>
  match @editor {
    :closed => {}
    :tag => <TagEditor id={@id} saved={ticket.tag} on.close={@editor = :closed}/>
    :contact => <ContactEditor id={@id} saved={ticket.contact} on.close={@editor = :closed}/>
    :gender => if ticket.gender is some(gender) {
      <GenderEditor
        id={@id}
        saved={gender}
        full_genders={listing.full_genders}
        on.close={@editor = :closed}
      />
    }
    :wishes => if ticket.wishes is some(wishes) {
      <WishesEditor id={@id} saved={wishes} on.close={@editor = :closed}/>
    }
  }
}

fn give_up(id: Text, has_answers: Bool) {
  answers = if has_answers { ", gender, wishes" } else { "" }
  detail: Text = "Your name tag{answers} and contact details for this evening will be deleted."
  if await dialog.confirm(
    "Give up your place?",
    detail: detail,
    accept: "Give it up",
    decline: "Keep it",
    is_destructive: true,
  ) {
    await Server.tickets.give_up(id)
  }
}

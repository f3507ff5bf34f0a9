// Reminds a guest what others see of them, and lets them change it.
import widgets/dialog
import ../../src/tickets { Ticket }
import ./guest_parts { ContactLines, Tag }
import ./ticket_forms { ContactEditor, TagEditor }

type Editor = closed | tag | contact

pub view TicketPanel(id: Text, ticket: Ticket) {
  var editor = Editor.closed

  <aside class="card stack" aria-label="Your details">
    <h2 class="eyebrow muted">"Your name tag"</h2>
    <Tag tag={ticket.shown_tag}/>
    if ticket.presence is :expected {
      <button on.click={@editor = :tag}>"Change name tag"</button>
    }
    <hr/>
    <h2 class="eyebrow muted">"Only your matches get"</h2>
    <ContactLines
      contact={ticket.contact}
      if_blank="You're sharing nothing, so a match won't be able to reach you."
    />
    <button on.click={@editor = :contact}>"Change contact details"</button>
    if ticket.presence is :expected {
      <hr/>
      <button class="link" on.click={await give_up(id)}>"Give up my place"</button>
    }
  </aside>
  match @editor {
    :closed => {}
    :tag => <TagEditor id={id} saved={ticket.tag} on.close={@editor = :closed}/>
    :contact => <ContactEditor id={id} saved={ticket.contact} on.close={@editor = :closed}/>
  }
}

fn give_up(id: Text) {
  detail = "Your name tag and contact details for this evening will be deleted."
  if await dialog.confirm(
    "Give up your place?",
    detail: detail,
    accept: "Give it up",
    decline: "Keep it",
    is_destructive: true,
  ) {
    await Server.tickets.give_up(id)
  }
}

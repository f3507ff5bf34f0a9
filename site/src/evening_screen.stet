// One evening, as a guest sees it.
import ../../src/chats { Chat }
import ../../src/evenings { Listing }
import ../../src/tickets { Ticket }
import ./cards { Cards }
import ./evening_parts { EveningHeader }
import ./layout { Shell }
import ./results { Results }
import ./right_now { RightNow }
import ./ticket_forms { SignUpForm }
import ./ticket_panel { TicketPanel }

view EveningScreen(id: Text) at "/evenings/{id}" in Shell {
  live listing = await Server.evenings.one(id)
  live ticket = await Server.tickets.mine(id)
  live my_chats = await Server.chats.mine(id)

  <EveningHeader listing={@listing}>
    if @listing.may_host {
      <a class="button" href="/evenings/{id}/desk">"Host's desk"</a>
    }
  </EveningHeader>
  if @ticket is some(ticket) {
    <div class="with-aside">
      <div class="stack tonight">
        <Tonight listing={@listing} ticket={ticket} my_chats={@my_chats}/>
      </div>
      <TicketPanel listing={@listing} ticket={ticket}/>
    </div>
  } else {
    <Invitation listing={@listing}/>
  }
}

view Tonight(listing: Listing, ticket: Ticket, my_chats: List<Chat>) {
  if listing.stage is :ended {
    <Results chats={my_chats}/>
    return
  }
  <RightNow key={listing.id} listing={listing} ticket={ticket} chats={my_chats}/>
  if my_chats.is_empty() {
    <About listing={listing}/>
  } else {
    <Cards listing={listing} ticket={ticket} chats={my_chats}/>
  }
}

view Invitation(listing: Listing) {
  <div class="with-aside invitation">
    <About listing={listing}/>
    if listing.sign_up_refusal is some(reason) {
      <p class="alert">{reason}</p>
    } else {
      <SignUpForm listing={listing}/>
    }
  </div>
}

view About(listing: Listing) {
  <div class="stack">
    <h2>"About the evening"</h2>
    if not listing.details.description.is_blank() {
      <p class="description">{listing.details.description}</p>
    }
    <ol>
      <li>"Your host, {listing.host_name}, checks you in at the door."</li>
      <li>
        "Each round, this page shows your table. You chat there for {listing.details.chat_minutes.with_noun("minute", "minutes")} with someone new."
      </li>
      if listing.details.who_meets is :by_preference {
        <li>"You only share a table if each of you would like to meet the other's gender."</li>
      }
      <li>
        "After each chat, tick romance, friendship, both or neither. Only you see your cards."
      </li>
      <li>
        "When the evening ends, you get the contact details of anyone who ticked the same kind of interest."
      </li>
    </ol>
  </div>
}

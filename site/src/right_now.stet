// Tells a guest what to do right now. Above all, that's which table to go to.
import widgets/toasts
import ../../src/chats { Chat }
import ../../src/evenings { Listing }
import ../../src/tickets { Ticket }
import ./countdown { Countdown }

pub view RightNow(listing: Listing, ticket: Ticket, chats: List<Chat>) {
  live current = chats.first_where(chat => chat.id.round == listing.round)
  var announced_round = listing.round

  // They may have scrolled down to their cards when the next round starts.
  task announce {
    restart on @current

    if @current is some(chat) and chat.id.round > @announced_round {
      @announced_round = chat.id.round
      toasts.show("Round {chat.id.round} has started. Go to table {chat.table_number}.")
    }
  }

  <div class="right-now night dark">
    <div class="stack" role="status">
      if listing.stage is :canceled {
        <Message title="This evening was canceled" text="Nobody will see your contact details."/>
      } else if listing.stage is :last_call and not chats.is_empty() {
        <Message title="Last call for cards" text={last_call_reminder(chats)}/>
      } else if ticket.presence is :expected and listing.has_passed {
        <Message title="The date has passed" text="You weren't checked in to this evening."/>
      } else if ticket.presence is :expected {
        <Message
          title="You're on the list"
          text="When you arrive, ask {listing.host_name} to check you in."
        />
      } else if ticket.presence is :left {
        <Message
          title="You've checked out"
          text="Your cards still count, and you can change them until the evening ends."
        />
      } else if @current is some(chat) {
        <p class="eyebrow">"Round {chat.id.round}"</p>
        <h2 class="table"><small>"Table "</small>"{chat.table_number}"</h2>
        <p class="partner">"with {chat.partner.name}"</p>
      } else if ticket.has_nobody_new {
        <Message
          title="There's nobody new for you to meet just now"
          text="Keep this page open for the next round."
        />
      } else if ticket.sat_out.has(listing.round) {
        <Message
          title="You're sitting out round {listing.round}"
          text="Take a breather. Seats go first to whoever has sat out most."
        />
      } else {
        <Message title="You're checked in" text="Keep this page open for the next round."/>
      }
      if ticket.own_table is some(number) and not listing.stage.is_over() {
        <p>"Your own table is {number}"</p>
      }
      if ticket.presence is :here
          and not listing.stage.is_over()
          and ticket.shown_tag.name != ticket.tag.name {
        <p class="muted">
          "Your name was taken, so tonight you're " <b>{ticket.shown_tag.name}</b>"."
        </p>
      }
    </div>
    if listing.stage is :under_way
        and ticket.presence is :here
        and listing.round_ends is some(ends) {
      <Countdown ends={ends}/>
    }
  </div>
}

view Message(title: Str, text: Str) {
  <h2>{title}</h2>
  <p class="muted">{text}</p>
}

fn last_call_reminder(chats: [Chat]) -> Text {
  blank = chats.count(chat => chat.choice is none)
  if blank == 0 {
    return "Yours are all filled in. Any matches will appear here."
  }

  "You have {blank.with_noun("blank card", "blank cards")}. A blank card can't be a match."
}

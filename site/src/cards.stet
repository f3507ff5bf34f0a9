// A guest's cards, while they can still be changed.
import editing { Draft }
import icons { Icon }
import ../../share/stages { Stage }
import ../../src/chats { Chat }
import ../../src/evenings { Listing }
import ../../src/rows { Choice, Details }
import ../../src/tickets { Ticket }
import ./guest_parts { ChoiceIcon, Tag }
import ./layout { EditDialog }

// All that a host can change on a guest's screen. Any of it may move the cards.
data Surroundings { details: Details, stage: Stage, round: Int, ticket: Ticket, chat_count: Int }

pub view Cards(listing: Listing, ticket: Ticket, chats: List<Chat>) {
  live filled = chats.count(chat => chat.choice is not none)
  live surroundings = Surroundings {
    details: listing.details,
    stage: listing.stage,
    round: listing.round,
    ticket,
    chat_count: chats.size,
  }

  // It's kept here, so that a note that's being typed outlasts its card being turned down.
  var writing_about: Int? = none

  <hgroup>
    <h2>"Your cards"</h2>
    <p>"{@filled} of {chats.size} filled in. Nobody else sees them, not even the host."</p>
  </hgroup>
  for chat in chats.reversed() key chat.id.round {
    // The key turns a card face down as it moves, so a tick's button never arrives under a finger.
    <ChatCard
      key={@surroundings}
      chat={chat}
      is_due={chat.id.round < listing.round or listing.stage is :last_call}
      on.write={@writing_about = chat.id.round}
    />
    if @writing_about == chat.id.round {
      <NoteEditor chat={chat} on.close={@writing_about = none}/>
    }
  }
}

// A card is face down until its author opens it. Whoever is across the table may see the phone.
view ChatCard(chat: Chat, is_due: Bool, on.write) {
  var is_open = false
  live name = chat.partner.name
  live verb = if @is_open { "Hide" } else { "Open" }
  live choice: Choice? = if Server.chats.tick.pending_for(chat.id) is some(sent) {
    sent.choice
  } else {
    chat.choice
  }

  <article class="card stack" aria-label="Your card for {@name}">
    <div class="heading">
      <Tag tag={chat.partner}/>
      <small class="muted">"Round {chat.id.round}"<br/>"Table {chat.table_number}"</small>
    </div>
    // This row is above the choices, so if a stray tap opens a card, a second one only hides it.
    <div class="row">
      if @is_open {
        <button class="ghost" aria-label="Note about {@name}" on.click={on.write()}>
          <Icon name={icons.pencil}/>"Note to self"
        </button>
      } else if @choice is none {
        <span class="status warning">
          if is_due { "Not ticked yet" } else { "For after your chat" }
        </span>
      } else {
        <span class="status success">"Filled in"</span>
      }
      <button
        class="ghost end"
        aria-label="{@verb} card for {@name}"
        on.click={@is_open = not @is_open}
      >
        <Icon name={if @is_open { icons.eye_off } else { icons.eye }}/>"{@verb} card"
      </button>
    </div>
    if @is_open {
      <Choices name={@name} chosen={@choice} on.choose={Server.chats.tick(chat.id, value)}/>
      if not chat.note.is_blank() { <p class="note">{chat.note}</p> }
    }
  </article>
}

view Choices(name: Str, chosen: Choice?, on.choose: Choice) {
  <div class="choices">
    for choice in Choice.all key choice {
      <button
        class="interest-{choice.name}"
        aria-label="{name}: {choice.name}"
        aria-pressed={chosen == choice}
        on.click={on.choose(choice)}
      >
        <ChoiceIcon choice={choice}/>{label_of(choice)}
      </button>
    }
  </div>
}

table label_of(choice: Choice) -> Str {
  :romance    => "Romance"
  :friendship => "Friendship"
  :both       => "Both"
  :neither    => "Neither"
}

view NoteEditor(chat: Chat, on.close) {
  var draft = Draft.of(chat.note)

  <EditDialog
    label="Note to self"
    edits={edit @draft}
    key={chat.id.round}
    data-never-store=""
    on.submit={
      await Server.chats.write_note(chat.id, form)
      on.close()
    }
    on.close={on.close()}
  >
    <h2>"Note to self"</h2>
    <div>
      <label>
        "What will remind you of {chat.partner.name}?"
        <textarea rows="3" value={edit @draft} autofocus></textarea>
      </label>
    </div>
  </EditDialog>
}
